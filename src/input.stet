// Reads the file of requests, in which components are nested inside their bundles.
import json { Json }
import ./comparison { Request }
import ./order { Goods, Line, Order, OrderId, Picked, Quantity, Sku, loosens_a_bundle, max_lines }

data RequestJson { order: OrderId, current: List<CurrentLine>, requested: List<RequestedLine> }

// `picked` has no default, since taking a forgotten count for 0 would let picks be canceled.
data CurrentLine {
  sku: Sku,
  quantity: Quantity,
  picked: Picked?,
  components: List<CurrentComponent>?,
} where (picked is none) != (components is none), "needs picked or components, and not both"

data CurrentComponent { sku: Sku, quantity: Quantity, picked: Picked }
data RequestedLine { sku: Sku, quantity: Quantity, components: List<RequestedComponent>? }
data RequestedComponent { sku: Sku, quantity: Quantity }

RequestJson is Json

pub data InvalidInput { message: Text }

pub fn parse_requests(source: [u8]) -> List<Request> {
  claim if succeeds {
    every request in result {
      not loosens_a_bundle(request.current.lines, request.requested.lines)
    }
  }

  entries = json.decode_strict<List<RequestJson>>(source) catch e {
    fail InvalidInput { message: "{e}" }
  }

  var requests = List<Request>(), seen = Set<Text>()
  for entry in entries {
    // A second amendment's positions would be for the order as it was before the first.
    if seen.has(entry.order) {
      fail InvalidInput { message: "order {entry.order} is listed twice" }
    }

    seen.add(entry.order)

    current = entry.current.flat_map(line => line.flattened())
    requested = entry.requested.flat_map(line => line.flattened())
    request = Request {
      id: entry.order,
      current: checked_order(current, "order {entry.order}, current"),
      requested: checked_order(requested, "order {entry.order}, requested"),
    }

    if request.current.loosened_bundle(request.requested) is some(sku) {
      fail InvalidInput {
        message: "order {entry.order}, requested: bundle {sku} needs its `components`",
      }
    }

    requests.push(request)
  }

  requests
}

fn CurrentLine.flattened(self) -> List<Line> {
  if @picked is some(picked) {
    return [Line { goods: Goods { sku: @sku, kind: :item, quantity: @quantity }, picked }]
  }

  components = @components else panic("a line has picks or components")
  bundle_lines(@sku, @quantity, components.map(inner => {
    component_line(inner.sku, inner.quantity, inner.picked)
  }))
}

fn RequestedLine.flattened(self) -> List<Line> {
  components =
    @components else return [Line { goods: Goods { sku: @sku, kind: :item, quantity: @quantity } }]
  bundle_lines(
    @sku,
    @quantity,
    components.map(inner => component_line(inner.sku, inner.quantity, 0)),
  )
}

fn bundle_lines(sku: Sku, quantity: Quantity, components: [Line]) -> List<Line> {
  var lines: List<Line> = [Line { goods: Goods { sku, kind: :bundle, quantity } }]
  lines.extend(components)
  lines
}

fn component_line(sku: Sku, quantity: Quantity, picked: Picked) -> Line {
  Line { goods: Goods { sku, kind: :component, quantity }, picked }
}

fn checked_order(lines: [Line], place: Str) -> Order {
  Order.of(lines) catch e {
    problem = match e {
      :too_long => "there are {lines.size} lines, and records can only reach {max_lines}"
      :overpicked(at) => "line {at + 1} has more units picked than ordered"
      :orphan(_) => panic("components only come from inside a bundle")
    }

    fail InvalidInput { message: "{place}: {problem}" }
  }
}
