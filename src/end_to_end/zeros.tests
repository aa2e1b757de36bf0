// Requested lines with a quantity of 0.
import server/scenarios { read_file, write_file }
import ../main { becomes_loose, earlier_records, expect_report, run_requests, with_tool }
import ../main { wrong_input }
import ../order { Line }
import ../samples { SampleRequest, entry_json, generated_order }

test "a line at 0 is deleted, and does nothing if the order doesn't hold it" with scenarios {
  entries = [
    entry_json("A1", "TEA:5/2 JAM:1", "TEA:5 JAM:0"),
    entry_json("A2", "TEA:5/5", "TV:0 TEA:5"),
  ]
  with_tool(() => {
    expect_report(entries, "", 0, """
      Order A1: amended
        A1          0001D002LJAM                 000001
        New writer: 1 record, 0 picked units canceled
        Old writer: 3 records, 2 picked units canceled
        Final orders: the same items and quantities

      Order A2: unchanged
        New writer: 0 records, 0 picked units canceled
        Old writer: 2 records, 5 picked units canceled
        Final orders: the same items and quantities

      2 orders: 1 amended, 1 unchanged, 0 refused

      """)
  })
}

test "a component or a whole bundle can be at 0, and a wanted bundle can be left empty"
    with scenarios {
  entries = [
    entry_json("B1", "*KIT:1 +MUG:2/1 +SPOON:2", "*KIT:1 +MUG:2 +SPOON:0"),
    entry_json("B2", "TEA:1 *KIT:1 +MUG:2", "TEA:1 *KIT:0 +MUG:0"),
    entry_json("B3", "*KIT:2 +MUG:2", "*KIT:2 +MUG:0"),
  ]
  with_tool(() => {
    expect_report(entries, "", 0, """
      Order B1: amended
        B1          0001D003CSPOON               000002
        New writer: 1 record, 0 picked units canceled
        Old writer: 5 records, 1 picked unit canceled
        Final orders: the same items and quantities

      Order B2: amended
        B2          0001D003CMUG                 000002
        B2          0002D002BKIT                 000001
        New writer: 2 records, 0 picked units canceled
        Old writer: 4 records, 0 picked units canceled
        Final orders: the same items and quantities

      Order B3: amended
        B3          0001D002CMUG                 000002
        New writer: 1 record, 0 picked units canceled
        Old writer: 3 records, 0 picked units canceled
        Final orders: the same items and quantities

      3 orders: 3 amended, 0 unchanged, 0 refused

      """)
  })
}

test "a 0 isn't tied to a current line, and doesn't place a new one" with scenarios {
  entries = [entry_json("C1", "TEA:2/2 TEA:3 JAM:1", "TEA:0 TEA:2 JAM:0 CUP:1")]
  with_tool(() => {
    expect_report(entries, "", 0, """
      Order C1: amended
        C1          0001D003LJAM                 000001
        C1          0002D002LTEA                 000003
        C1          0003I002LCUP                 000001
        New writer: 3 records, 0 picked units canceled
        Old writer: 5 records, 2 picked units canceled
        Final orders: the same items and quantities

      1 order: 1 amended, 0 unchanged, 0 refused

      """)
  })
}

test "a picked line at 0 can't be removed, or with --nearest keeps just its picks" with scenarios {
  entries = [entry_json("D1", "TEA:5/3 TV:1 JAM:1", "TEA:0 TV:0 JAM:1")]
  with_tool(() => {
    expect_report(entries, "", 1, """
      Order D1: refused
        Line 1, TEA: can't be removed, with 3 of 5 picked
        New writer: 0 records, 0 picked units canceled
        Old writer: 4 records, 3 picked units canceled
        Final orders: different
          Only with the new writer: TEA x5
          Only with the new writer: TV x1

      1 order: 0 amended, 0 unchanged, 1 refused

      """)

    expect_report(entries, "--nearest", 1, """
      Order D1: partial
        D1          0001D002LTV                  000001
        D1          0002Q001LTEA                 000003
        To come back: TEA x3
        New writer: 2 records, 0 picked units canceled
        Old writer: 4 records, 3 picked units canceled
        Final orders: different
          Only with the new writer: TEA x3

      1 order: 0 amended, 0 unchanged, 1 partial, 0 refused

      """)
  })
}

test "lines at 0 don't count toward the 999, or go to the old writer" with scenarios {
  entries = [entry_json("E1", "TEA:1", "X:0 ".repeat(999) + "TEA:2")]
  with_tool(() => {
    expect_report(entries, "", 0, """
      Order E1: amended
        E1          0001Q001LTEA                 000002
        New writer: 1 record, 0 picked units canceled
        Old writer: 2 records, 0 picked units canceled
        Final orders: the same items and quantities

      1 order: 1 amended, 0 unchanged, 0 refused

      """)
  })
}

test "a current quantity of 0, or a negative one in a request, is wrong input" with scenarios {
  with_tool(() => {
    expect run_requests([entry_json("F1", "TEA:0", "TEA:0")])
      == wrong_input(`"[0].current[0].quantity": must be 1 to 999999`)
    expect run_requests([entry_json("G1", "TEA:1", "TEA:-1")])
      == wrong_input(`"[0].requested[0].quantity": must be 0 to 999999`)
    expect read_file("records") == earlier_records
  })
}

test "a wanted component of a bundle at 0 is never dropped, made loose or given another bundle"
    with scenarios {
  above = each("", "TEA:1", "*BOX:1 +PEN:1")
  options = each("", "--nearest")
  entries = [
    entry_json("Z1", "JAM:1", "JAM:0"),
    entry_json("Z2", "{above} *KIT:1 +MUG:2", "{above} *KIT:0 +CUP:0 +MUG:2 +OAT:1 *SET:0 +PIN:1"),
  ]
  with_tool(() => {
    expect run_requests(entries, "--out records {options}") == wrong_input(
      "order Z2, requested: bundle KIT has a quantity of 0, but its component MUG is still wanted"
    )
    expect read_file("records") == earlier_records
  })
}

test "the component that's named is the wanted one, and not one at 0 above it" with scenarios {
  entry = entry_json("Z1", "TEA:1 *KIT:1 +CUP:1 +MUG:2", "TEA:1 *KIT:0 +CUP:0 +MUG:2")
  with_tool(() => {
    expect run_requests([entry], "--nearest") == wrong_input(
      "order Z1, requested: bundle KIT has a quantity of 0, but its component MUG is still wanted"
    )
  })
}

test "a line at 0 is neither a bundle that stays nor a loose item that takes its place"
    with scenarios {
  with_tool(() => {
    expect run_requests([entry_json("K1", "*KIT:1 +MUG:2", "*KIT:0 +MUG:0 KIT:1")])
      == becomes_loose("K1", "KIT")
    expect run_requests([entry_json("K2", "*KIT:1 +MUG:2", "KIT:0")]).exit_code == 0
    expect read_file("records") == """
      K2          0001D002CMUG                 000002
      K2          0002D001BKIT                 000001

      """
  })
}

// The lines at `zeros` are requested at 0. They count from 0, and go round if the request is
// shorter.
data RequestWithZeros { sample: SampleRequest, zeros: List<u8> }

// Returns the order's entry as the shop sends it, and with the lines at 0 taken out by hand.
// There's no way to take them out if a wanted component would lose its bundle.
fn RequestWithZeros.entries(self) -> (Text, Text?) {
  current = generated_order(@sample.current, @sample.has_picks).lines
    .map(line => "{word(line, line.goods.quantity)}/{line.picked}")
    .join(" ")
  requested = generated_order(@sample.requested, false).lines
  var sent = "", by_hand = "", is_head_wanted = false, has_orphan = false
  for at, line in requested {
    is_wanted = not @zeros.any(zero => Int(zero) % requested.size == at)
    sent.add("{word(line, if is_wanted { line.goods.quantity } else { 0 })} ")
    if is_wanted { by_hand.add("{word(line, line.goods.quantity)} ") }
    if line.goods.kind != :component { is_head_wanted = is_wanted }
    if is_wanted and not is_head_wanted { has_orphan = true }
  }

  (
    entry_json("A1", current, sent),
    if has_orphan { none } else { entry_json("A1", current, by_hand) },
  )
}

fn word(line: Line, quantity: Int) -> Text {
  mark = match line.goods.kind {
    :item => ""
    :bundle => "*"
    :component => "+"
  }

  "{mark}{line.goods.sku}:{quantity}"
}

test "a request goes just as if its lines at 0 had been taken out by hand" (
  request: RequestWithZeros,
  has_nearest_option: Bool,
) with scenarios {
  options = if has_nearest_option { "--nearest" } else { "" }
  (sent, by_hand) = request.entries()
  with_tool(() => {
    write_file("expected", earlier_records)
    ran = run_requests([sent], "--out records {options}")
    if by_hand is some(entry) {
      expect ran == run_requests([entry], "--out expected {options}")
    } else {
      expect ran.exit_code == 2 and ran.stderr.ends_with("is still wanted\n")
    }

    expect read_file("records") == read_file("expected")
    expect not ran.stdout.contains("lowered to 0")
    saved = read_file("records") else panic("the file is never removed")
    expect not saved.lines().any(record => record.ends_with("000000"))
  })
}
