// Short ways to write orders in tests.
import ./order { Goods, Kind, Line, Order }

// Reads a line such as "TEA:5/3", which is five of TEA with three picked. A bundle begins with *,
// and a component with +.
pub fn line(word: Str) -> Line {
  kind: Kind = match word[0] {
    '*' => :bundle
    '+' => :component
    else => :item
  }

  (sku, some(numbers)) = word.trim_prefix("*").trim_prefix("+").cut(':') else panic("no quantity")
  (quantity, picked) = numbers.cut('/')
  Line { goods: Goods { sku, kind, quantity: number(quantity) }, picked: number(picked else "0") }
}

fn number(digits: Str) -> Int { digits.to_int() else panic("not a number") }

pub fn lines(words: Str) -> List<Line> { words.words().map(word => line(word)) }

pub fn order_of(words: Str) -> Order { Order.of(lines(words)) }
