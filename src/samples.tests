// Short ways to write orders in tests.
import random
import ./nearest { Return }
import ./order { Goods, Kind, Line, Order }
import ./plan { Change }

// A line as it's written in the file of requests, where its quantity may be out of range.
data Written { sku: Text, kind: Kind, quantity: Int, picked: Int }

// Reads a line such as "TEA:5/3", which is five of TEA with three picked. A bundle begins with *,
// and a component with +.
fn written(word: Str) -> Written {
  kind: Kind = match word[0] {
    '*' => :bundle
    '+' => :component
    else => :item
  }

  (sku, some(numbers)) = word.trim_prefix("*").trim_prefix("+").cut(':') else panic("no quantity")
  (quantity, picked) = numbers.cut('/')
  Written { sku, kind, quantity: number(quantity), picked: number(picked else "0") }
}

pub fn line(word: Str) -> Line {
  Written { sku, kind, quantity, picked } = written(word)
  Line { goods: Goods { sku, kind, quantity }, picked }
}

fn number(digits: Str) -> Int { digits.to_int() else panic("not a number") }

pub fn lines(words: Str) -> List<Line> { words.words().map(word => line(word)) }

pub fn order_of(words: Str) -> Order { Order.of(lines(words)) }

pub fn picked_units(order: Order) -> Int { order.lines.sum(line => Int(line.picked)) }

pub fn file_json(entries: [Text]) -> Text { "[{entries.join(",")}]" }

// An entry in the file of requests, from lines that are written as above.
pub fn entry_json(id: Str, current: Str, requested: Str) -> Text {
  "\{\"order\":\"{id}\",\"current\":{lines_json(current, true)},"
    + "\"requested\":{lines_json(requested, false)}}"
}

fn lines_json(words: Str, is_current: Bool) -> Text {
  var nested = List<List<Written>>()
  for line in words.words().map(word => written(word)) {
    if line.kind != :component { nested.push([]) }
    nested[nested.size - 1].push(line)
  }

  objects = nested.map(block => {
    if block[0].kind == :item { return "\{{line_fields(block[0], is_current)}}" }
    inner = block[1..].map(component => "\{{line_fields(component, is_current)}}")
    "\{{line_fields(block[0], false)},\"components\":[{inner.join(",")}]}"
  })

  "[{objects.join(",")}]"
}

fn line_fields(line: Written, has_picks: Bool) -> Text {
  picked = if has_picks { ",\"picked\":{line.picked}" } else { "" }
  "\"sku\":\"{line.sku}\",\"quantity\":{line.quantity}{picked}"
}

// Each loose item, and each bundle with its components.
pub fn blocks(all: [Line]) -> List<List<Line>> {
  var found = List<List<Line>>()
  for line in all {
    if line.goods.kind != :component { found.push([]) }
    found[found.size - 1].push(line)
  }

  found
}

// Writes a plan as in "TEA:5>3 -JAM:1 +OAT:2".
pub fn plan_text(changes: [Change]) -> Text {
  words = changes.map(change => match change {
    :kept(line, wanted) => "{wanted.sku}:{line.goods.quantity}>{wanted.quantity}"
    :removed(line) => "-{line.goods.sku}:{line.goods.quantity}"
    :added(goods) => "+{goods.sku}:{goods.quantity}"
  })

  words.join(" ")
}

// Writes what's to come back as in "TEA:1 KIT.MUG:2".
pub fn returns_text(returns: [Return], amended: [Line]) -> Text {
  words = returns.map(back => {
    if back.bundle_line is some(index) {
      "{amended[index].goods.sku}.{back.sku}:{back.units}"
    } else {
      "{back.sku}:{back.units}"
    }
  })

  words.join(" ")
}

// Generated orders use two SKUs and small numbers, so that lines often compete for a match.
pub type Name = a | b
pub type Few = Int where 1 <= it <= 3
pub data Unit { name: Name, quantity: Few, is_started: Bool, picks: Few }
pub type Units = List<Unit> where it.size <= 3

// It's a bundle if it has a list of components.
pub data Entry { head: Unit, components: Units? }
pub type Entries = List<Entry> where it.size <= 5

pub fn Unit.picked(self) -> Int {
  if @is_started { min(@picks, @quantity) } else { 0 }
}

// A request has no picks.
pub fn generated_order(entries: [Entry], has_picks: Bool) -> Order {
  order_of(generated_words(entries, has_picks))
}

pub fn generated_words(entries: [Entry], has_picks: Bool) -> Text {
  var words = List<Text>()
  for entry in entries {
    if entry.components is some(components) {
      words.push("*{entry.head.name.name}:{entry.head.quantity}")
      for unit in components { words.push("+" + unit.word(has_picks)) }
    } else {
      words.push(entry.head.word(has_picks))
    }
  }

  words.join(" ")
}

fn Unit.word(self, has_picks: Bool) -> Text {
  "{@name.name}:{@quantity}/{if has_picks { @picked() } else { 0 }}"
}

fn drawn_line(edit rng: random.Rng, has_picks: Bool) -> Text {
  quantity = 1 + rng.below(5)
  picked = if has_picks and rng.below(2) == 0 { 1 + rng.below(quantity) } else { 0 }
  "{Name.all[rng.below(2)].name}:{quantity}/{picked}"
}

// Most of these orders have several bundles of one SKU.
pub fn drawn_order(edit rng: random.Rng, has_picks: Bool) -> Order {
  var words = List<Text>()
  for _ in 0..rng.below(7) {
    if rng.below(3) == 0 {
      words.push(drawn_line(edit rng, has_picks))
    } else {
      words.push("*a:{1 + rng.below(2)}")
      for _ in 0..rng.below(4) { words.push("+" + drawn_line(edit rng, has_picks)) }
    }
  }

  order_of(words.join(" "))
}

// Most requests are refused if the order has picks, so some have none.
pub data SampleRequest { current: Entries, requested: Entries, has_picks: Bool }
pub type SampleFile = List<SampleRequest> where it.size <= 4

// The first requested loose item whose SKU has fewer bundles and more loose items than it had.
pub fn SampleRequest.loosened(self) -> Name? {
  for entry in @requested {
    if entry.components is not none { continue }
    (bundles, items) = tally(@current, entry.head.name)
    (wanted_bundles, wanted_items) = tally(@requested, entry.head.name)
    if wanted_bundles < bundles and wanted_items > items { return entry.head.name }
  }

  none
}

fn tally(entries: [Entry], name: Name) -> (Int, Int) {
  named = entries.filter(entry => entry.head.name == name)
  items = named.count(entry => entry.components is none)
  (named.size - items, items)
}

// Leaves out the requests that are wrong input.
pub fn valid_requests(requests: [SampleRequest]) -> List<SampleRequest> {
  requests.filter(request => request.loosened() is none)
}

// The orders' ids are A0, A1 and so on.
pub fn file_of(requests: [SampleRequest]) -> Text {
  var entries = List<Text>()
  for at, request in requests {
    current = generated_words(request.current, request.has_picks)
    entries.push(entry_json("A{at}", current, generated_words(request.requested, false)))
  }

  file_json(entries)
}
