// Reads the file of requests, in which components are nested inside their bundles.
import json { Json }
import ./comparison { Request }
import ./order { Goods, Line, Order, OrderId, Picked, Quantity, Sku, loosens_a_bundle, max_lines }
import ./order { Kind, blocks_of, max_quantity }

data RequestJson { order: OrderId, current: List<CurrentLine>, requested: List<RequestedLine> }

// `picked` has no default, since taking a forgotten count for 0 would let picks be canceled.
data CurrentLine {
  sku: Sku,
  quantity: Quantity,
  picked: Picked?,
  components: List<CurrentComponent>?,
} where (picked is none) != (components is none), "needs picked or components, and not both"

data CurrentComponent { sku: Sku, quantity: Quantity, picked: Picked }

// 0 means that the line isn't wanted. Such a line is dropped here, so no Order has one.
type WantedUnits = Int where 0 <= it <= max_quantity
data RequestedLine { sku: Sku, quantity: WantedUnits, components: List<RequestedComponent>? }
data RequestedComponent { sku: Sku, quantity: WantedUnits }

RequestJson is Json

pub data InvalidInput { message: Text }

pub fn parse_requests(source: [u8]) -> List<Request> {
  claim if succeeds {
    every request in result {
      not loosens_a_bundle(request.current.lines, request.requested.lines)
    }
  }

  // Each request holds just the lines above 0 that its entry was decoded with.
  claim if succeeds {
    any json.decode_strict<List<RequestJson>>(_, _, _) returned decoded {
      result.size == decoded.size and every at, request in result {
        are_wanted(request.requested.lines, decoded[at].requested)
      }
    }
  }

  entries = json.decode_strict<List<RequestJson>>(source) catch e {
    fail InvalidInput { message: "{e}" }
  }

  var requests = List<Request>(), seen = Set<Text>()
  for done, entry in entries {
    invariant requests.size == done
    invariant every at, request in requests {
      are_wanted(request.requested.lines, entries[at].requested)
    }

    // A second amendment's positions would be for the order as it was before the first.
    if seen.has(entry.order) {
      fail InvalidInput { message: "order {entry.order} is listed twice" }
    }

    seen.add(entry.order)

    current = entry.current.flat_map(line => line.flattened())
    requested = wanted_lines(entry.requested, entry.order)
    request = Request {
      id: entry.order,
      current: checked_order(current, "order {entry.order}, current"),
      requested: checked_order(requested, "order {entry.order}, requested"),
    }

    if request.current.loosened_bundle(request.requested) is some(sku) {
      fail InvalidInput {
        message: "order {entry.order}, requested: bundle {sku} would become a loose item. "
          + "Give its `components`, or remove it in one run and add the item in the next",
      }
    }

    requests.push(request)
  }

  requests
}

fn CurrentLine.flattened(self) -> List<Line> {
  if @picked is some(picked) {
    return [Line { goods: Goods { sku: @sku, kind: :item, quantity: @quantity }, picked }]
  }

  components = @components else panic("a line has picks or components")
  bundle_lines(@sku, @quantity, components.map(inner => {
    component_line(inner.sku, inner.quantity, inner.picked)
  }))
}

// Each loose item and bundle above 0 has its block, in its turn, and there are no others. No
// component above 0 is lost with its bundle.
spec fn are_wanted(lines: [Line], requested: [RequestedLine]) -> Bool {
  wanted = requested.filter(line => line.quantity > 0)
  blocks_of(lines).size == wanted.size
    and not (any line in requested { strands_a_component(line) })
    and every at, line in wanted { is_block_for(blocks_of(lines)[at], line) }
}

// The block is the requested line, followed by just its own components that are above 0.
spec fn is_block_for(block: [Line], line: RequestedLine) -> Bool {
  wanted = (line.components else []).filter(inner => inner.quantity > 0)
  kind: Kind = if line.components is none { :item } else { :bundle }
  block.size == 1 + wanted.size
    and is_line(block[0], line.sku, kind, line.quantity)
    and every at, inner in wanted {
      is_line(block[at + 1], inner.sku, :component, inner.quantity)
    }
}

spec fn is_line(line: Line, sku: Str, kind: Kind, quantity: Int) -> Bool {
  line.goods.sku == sku and line.goods.kind == kind and line.goods.quantity == quantity
}

spec fn strands_a_component(line: RequestedLine) -> Bool {
  line.quantity == 0 and any inner in (line.components else []) { inner.quantity > 0 }
}

fn wanted_lines(requested: [RequestedLine], order_id: Str) -> List<Line> {
  claim fails == any line in requested { strands_a_component(line) }
  claim if succeeds { are_wanted(result, requested) }

  var lines = List<Line>()
  for at, line in requested {
    // A wanted line adds one whole block, so no component can join the block before it.
    invariant are_wanted(lines, requested[..at])

    if line.quantity > 0 {
      block = line.flattened()
      proof order.block_is_added(lines, block)
      lines.append(block)
    } else if line.wanted_components().first() is some(component) {
      // With its bundle dropped, it would belong to the bundle above, or to none.
      fail InvalidInput {
        message: "order {order_id}, requested: bundle {line.sku} has a quantity of 0, "
          + "but its component {component.goods.sku} is still wanted",
      }
    }
  }

  lines
}

fn RequestedLine.flattened(self) -> List<Line> {
  require @quantity > 0
  claim is_block_for(result, self)

  if @components is none {
    return [Line { goods: Goods { sku: @sku, kind: :item, quantity: @quantity } }]
  }

  bundle_lines(@sku, @quantity, @wanted_components())
}

fn RequestedLine.wanted_components(self) -> List<Line> {
  components = @components else return []
  components
    .filter(inner => inner.quantity > 0)
    .map(inner => component_line(inner.sku, inner.quantity, 0))
}

fn bundle_lines(sku: Sku, quantity: Quantity, components: [Line]) -> List<Line> {
  var lines: List<Line> = [Line { goods: Goods { sku, kind: :bundle, quantity } }]
  lines.extend(components)
  lines
}

fn component_line(sku: Sku, quantity: Quantity, picked: Picked) -> Line {
  Line { goods: Goods { sku, kind: :component, quantity }, picked }
}

fn checked_order(lines: [Line], place: Str) -> Order {
  Order.of(lines) catch e {
    problem = match e {
      :too_long => "there are {lines.size} lines, and records can only reach {max_lines}"
      :overpicked(at) => "line {at + 1} has more units picked than ordered"
      :orphan(_) => panic("components only come from inside a bundle")
    }

    fail InvalidInput { message: "{place}: {problem}" }
  }
}
