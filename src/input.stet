// Reads the file of requests, in which components are nested inside their bundles.
import json { Json }
import ./comparison { Request }
import ./order { Goods, Line, Order, OrderId, Picked, Quantity, Sku, loosens_a_bundle, max_lines }

data RequestJson { order: OrderId, current: List<CurrentLine>, requested: List<RequestedLine> }

// `picked` has no default, since taking a forgotten count for 0 would let picks be canceled.
data CurrentLine {
  sku: Sku,
  quantity: Quantity,
  picked: Picked?,
  components: List<CurrentComponent>?,
} where (picked is none) != (components is none), "needs picked or components, and not both"

data CurrentComponent { sku: Sku, quantity: Quantity, picked: Picked }

// 0 means that the line isn't wanted. Such a line is dropped here, so no Order has one.
type WantedUnits = Int where 0 <= it <= 999_999
data RequestedLine { sku: Sku, quantity: WantedUnits, components: List<RequestedComponent>? }
data RequestedComponent { sku: Sku, quantity: WantedUnits }

RequestJson is Json

pub data InvalidInput { message: Text }

pub fn parse_requests(source: [u8]) -> List<Request> {
  claim if succeeds {
    every request in result {
      not loosens_a_bundle(request.current.lines, request.requested.lines)
    }
  }

  entries = json.decode_strict<List<RequestJson>>(source) catch e {
    fail InvalidInput { message: "{e}" }
  }

  var requests = List<Request>(), seen = Set<Text>()
  for entry in entries {
    // A second amendment's positions would be for the order as it was before the first.
    if seen.has(entry.order) {
      fail InvalidInput { message: "order {entry.order} is listed twice" }
    }

    seen.add(entry.order)

    current = entry.current.flat_map(line => line.flattened())
    requested = wanted_lines(entry.requested, entry.order)
    request = Request {
      id: entry.order,
      current: checked_order(current, "order {entry.order}, current"),
      requested: checked_order(requested, "order {entry.order}, requested"),
    }

    if request.current.loosened_bundle(request.requested) is some(sku) {
      fail InvalidInput {
        message: "order {entry.order}, requested: bundle {sku} needs its `components`",
      }
    }

    requests.push(request)
  }

  requests
}

fn CurrentLine.flattened(self) -> List<Line> {
  if @picked is some(picked) {
    return [Line { goods: Goods { sku: @sku, kind: :item, quantity: @quantity }, picked }]
  }

  components = @components else panic("a line has picks or components")
  bundle_lines(@sku, @quantity, components.map(inner => {
    component_line(inner.sku, inner.quantity, inner.picked)
  }))
}

fn wanted_lines(requested: [RequestedLine], order_id: Str) -> List<Line> {
  // With its bundle dropped, a wanted component would belong to the bundle above, or to none.
  for line in requested {
    if line.quantity == 0 and line.wanted_components().first() is some(component) {
      fail InvalidInput {
        message: "order {order_id}, requested: bundle {line.sku} has a quantity of 0, "
          + "but its component {component.goods.sku} is still wanted",
      }
    }
  }

  requested.filter(line => line.quantity > 0).flat_map(line => line.flattened())
}

fn RequestedLine.flattened(self) -> List<Line> {
  require @quantity > 0

  if @components is none {
    return [Line { goods: Goods { sku: @sku, kind: :item, quantity: @quantity } }]
  }

  bundle_lines(@sku, @quantity, @wanted_components())
}

fn RequestedLine.wanted_components(self) -> List<Line> {
  components = @components else return []
  components
    .filter(inner => inner.quantity > 0)
    .map(inner => component_line(inner.sku, inner.quantity, 0))
}

fn bundle_lines(sku: Sku, quantity: Quantity, components: [Line]) -> List<Line> {
  var lines: List<Line> = [Line { goods: Goods { sku, kind: :bundle, quantity } }]
  lines.extend(components)
  lines
}

fn component_line(sku: Sku, quantity: Quantity, picked: Picked) -> Line {
  Line { goods: Goods { sku, kind: :component, quantity }, picked }
}

fn checked_order(lines: [Line], place: Str) -> Order {
  Order.of(lines) catch e {
    problem = match e {
      :too_long => "there are {lines.size} lines, and records can only reach {max_lines}"
      :overpicked(at) => "line {at + 1} has more units picked than ordered"
      :orphan(_) => panic("components only come from inside a bundle")
    }

    fail InvalidInput { message: "{place}: {problem}" }
  }
}
