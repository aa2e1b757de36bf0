import ./samples { SampleFile, entry_json, file_of, generated_order, order_of, valid_requests }

test "bundles are flattened into lines" {
  source = `
    [{"order": "A1",
    "current": [{"sku": "TEA", "quantity": 5, "picked": 3},
      {"sku": "KIT", "quantity": 1, "components": [{"sku": "MUG", "quantity": 2, "picked": 1}]}],
    "requested": [{"sku": "BOX", "quantity": 1, "components": []}, {"sku": "TEA", "quantity": 4},
      {"sku": "KIT", "quantity": 2, "components": [{"sku": "MUG", "quantity": 4}]}]}]
    `
  expect parse_requests(source) == [
    Request {
      id: "A1",
      current: order_of("TEA:5/3 *KIT:1 +MUG:2/1"),
      requested: order_of("*BOX:1 TEA:4 *KIT:2 +MUG:4"),
    },
  ]
}

// The old reader is given the lines that were read, so no later check would notice lost picks.
test "every line of every order is read, with its picks" (drawn: SampleFile) {
  file = valid_requests(drawn)
  requests = parse_requests(file_of(file))
  expect requests.size == file.size
  for at, sample in file {
    expect requests[at] == Request {
      id: "A{at}",
      current: generated_order(sample.current, sample.has_picks),
      requested: generated_order(sample.requested, false),
    }
  }
}

fn problem_in(source: Str) -> Text {
  _ = parse_requests(source) catch e { return e.message }
  "none"
}

fn problem(current: Str, requested: Str = "") -> Text {
  problem_in(`[{"order": "A1", "current": [` + current + `], "requested": [` + requested + "]}]")
}

test "picks have to be stated, and possible" {
  expect problem(`{"sku": "TEA", "quantity": 2}`)
    == `"[0].current[0]": needs picked or components, and not both`
  expect problem(`{"sku": "KIT", "quantity": 2, "picked": 0, "components": []}`)
    == `"[0].current[0]": needs picked or components, and not both`
  expect problem(`{"sku": "KIT", "quantity": 2, "components": [{"sku": "MUG", "quantity": 1}]}`)
    == `"[0].current[0].components[0].picked": is needed`
  expect problem(`{"sku": "TEA", "quantity": 2, "picked": -1}`)
    == `"[0].current[0].picked": must be 0 to 999999`
  expect problem(`{"sku": "TEA", "quantity": 2, "picked": 3}`)
    == "order A1, current: line 1 has more units picked than ordered"
  expect problem("", `{"sku": "TEA", "quantity": 2, "picked": 1}`)
    == `"[0].requested[0]": line 1: the name at column 77 isn't allowed here`
}

test "every value has to fit its field" {
  for quantity in ["-1", "1000000"] {
    tea = `{"sku": "TEA", "quantity": ` + quantity + "}"
    expect problem("", tea) == `"[0].requested[0].quantity": must be 0 to 999999`
    expect problem("", `{"sku": "KIT", "quantity": 1, "components": [` + tea + "]}")
      == `"[0].requested[0].components[0].quantity": must be 0 to 999999`
  }

  for sku in ["", "A B", "THÉ", "A\\n", "A".repeat(21)] {
    for quantity in ["0", "1"] {
      line = `{"quantity": ` + quantity + `, "sku": "` + sku + `"}`
      rule = "must be 1 to 20 ASCII characters, with no spaces"
      expect problem("", line) == `"[0].requested[0].sku": ` + rule
      expect problem("", `{"sku": "KIT", "quantity": 0, "components": [` + line + "]}")
        == `"[0].requested[0].components[0].sku": ` + rule
    }
  }

  expect problem_in(`[{"order": "ABCDEFGHIJKLM", "current": [], "requested": []}]`)
    == `"[0].order": must be 1 to 12 ASCII characters, with no spaces`
  expect problem("", List<Text>.filled(1000, `{"sku": "TEA", "quantity": 1}`).join(","))
    == "order A1, requested: there are 1000 lines, and records can only reach 999"
}

test "a current line can't be at 0" {
  empty_tea = `{"sku": "TEA", "quantity": 0, "picked": 0}`
  expect problem(empty_tea) == `"[0].current[0].quantity": must be 1 to 999999`
  expect problem(`{"sku": "KIT", "quantity": 0, "components": []}`)
    == `"[0].current[0].quantity": must be 1 to 999999`
  expect problem(`{"sku": "KIT", "quantity": 1, "components": [` + empty_tea + "]}")
    == `"[0].current[0].components[0].quantity": must be 1 to 999999`
}

test "only wanted lines count toward the limit" {
  padded = "TEA:1 JAM:0 *BOX:0 +PEN:0 *KIT:1 +MUG:0 +CUP:1 ".repeat(333)
  expect parse_requests("[{entry_json("A1", "", padded)}]")[0].requested
    == order_of("TEA:1 *KIT:1 +CUP:1 ".repeat(333))
  expect problem_in("[{entry_json("A1", "", padded + "OAT:1")}]")
    == "order A1, requested: there are 1000 lines, and records can only reach 999"
}

test "a file is wrong just if a loose item takes a bundle's place, and the first is named" (
  file: SampleFile,
) {
  for at, sample in file {
    if sample.loosened() is some(sku) {
      expect problem_in(file_of(file))
        == "order A{at}, requested: bundle {sku.name} would become a loose item. "
          + "Give its `components`, or remove it in one run and add the item in the next"
      return
    }
  }

  expect problem_in(file_of(file)) == "none"
}

test "a missing request doesn't cancel the order" {
  expect problem_in(`[{"order": "A1", "current": []}]`) == `"[0].requested": is needed`
}

test "an order can't be amended twice in one file" {
  entry = `{"order": "A1", "current": [], "requested": []}`
  expect problem_in("[{entry}, {entry}]") == "order A1 is listed twice"
}
