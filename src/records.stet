// Writes edits as the warehouse's fixed records, whose layout is in legacy/records.py.
import ./order { Action, Edit, Kind, OrderId, max_lines }

table action_code(action: Action) -> Str {
  :insert       => "I"
  :delete       => "D"
  :set_quantity => "Q"
}

table kind_code(kind: Kind) -> Str {
  :item      => "L"
  :bundle    => "B"
  :component => "C"
}

pub fn encode(order_id: OrderId, edits: [Edit]) -> List<Text> {
  claim result.size == edits.size

  var records = List<Text>()
  for at, step in edits { records.push(record(order_id, at + 1, step)) }
  records
}

fn record(order_id: OrderId, number: Int, step: Edit) -> Text {
  require 1 <= number <= 9999, step.index < max_lines

  goods = step.goods
  "{order_id.pad_end(12)}{number.zero_pad(4)}{action_code(step.action)}"
    + "{(step.index + 1).zero_pad(3)}{kind_code(goods.kind)}"
    + "{goods.sku.pad_end(20)}{goods.quantity.zero_pad(6)}"
}
