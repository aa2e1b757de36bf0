// The end-to-end tests run the real main on a simulated machine, with the real Python. This file
// has the helpers that they share, and the plainest runs. end_to_end/ has the rest, by subject.
import server/scenarios { CommandResult, read_file, run_command }
import ./samples { entry_json, file_json }

pub const example: [u8] = embed "../example/requests.json"

pub const example_records = """
  A100        0001D001LJAM                 000001
  A100        0002Q001LTEA                 000004
  A100        0003I004CSPOON               000002

  """

// What an earlier run left in the file "records".
pub const earlier_records = "earlier\n"

// Plays the scene on a machine that has the example's requests in "in", and the earlier records.
pub fn with_tool(scene: fn()) {
  files = [("in", example), ("records", earlier_records.bytes)]
  scenarios.run(main, autostart: false, files: files, scene)
}

// Pipes in a file of these entries, which `entry_json` makes.
pub fn run_requests(entries: [Text], options: Str = "--out records") -> CommandResult {
  run_command("- {options}", input: file_json(entries))
}

pub fn wrong_input(message: Str) -> CommandResult {
  CommandResult { exit_code: 2, stderr: "amend: {message}\n" }
}

pub fn becomes_loose(id: Str, sku: Str) -> CommandResult {
  wrong_input(
    "order {id}, requested: bundle {sku} would become a loose item. "
      + "Give its `components`, or remove it in one run and add the item in the next"
  )
}

// The report is as given, and the saved records are the ones in it.
pub fn expect_report(entries: [Text], options: Str, exit_code: Int, stdout: Str) {
  ran = run_requests(entries, "--out records {options}")
  expect ran.stdout == stdout and ran.exit_code == exit_code and ran.stderr == ""
  expect read_file("records") == records_in(stdout)
}

// Of the lines under "Order ID: …", the records are those that begin with that id, which a record
// pads to 12 columns.
fn records_in(report: Str) -> Text {
  var found = "", id = ""
  for line in report.lines() {
    if line.strip_prefix("Order ") is some(heading) {
      id = heading.cut_last(':').0
    } else if line.starts_with("  {id.pad_end(12)}") {
      found.add("{line.trim()}\n")
    }
  }

  found
}

test "accepted orders are saved though another is refused" with scenarios {
  with_tool(() => {
    ran = run_command("in --out records")
    expect ran.exit_code == 1 and ran.stderr == ""
    expect ran.stdout.ends_with("3 orders: 1 amended, 1 unchanged, 1 refused\n")
    expect read_file("records") == example_records
    expect run_command("-", input: example) == ran
  })
}

test "thousands of canceled units have no separator" with scenarios {
  with_tool(() => {
    expect_report([entry_json("N1", "TEA:5000/3000", "TEA:4500")], "", 0, """
      Order N1: amended
        N1          0001Q001LTEA                 004500
        New writer: 1 record, 0 picked units canceled
        Old writer: 2 records, 3000 picked units canceled
        Final orders: the same items and quantities

      1 order: 1 amended, 0 unchanged, 0 refused

      """)
  })
}

test "lines of one SKU are matched to spare their picks, and a new sequence changes nothing"
    with scenarios {
  entries = [
    entry_json("S1", "TEA:5/1 TEA:6/4", "TEA:5 TEA:1"),
    entry_json("S2", "TEA:5/3 *KIT:1 +MUG:2/2 +LID:1", "*KIT:1 +LID:1 +MUG:2 TEA:5"),
  ]
  with_tool(() => {
    expect_report(entries, "", 0, """
      Order S1: amended
        S1          0001Q001LTEA                 000001
        S1          0002Q002LTEA                 000005
        New writer: 2 records, 0 picked units canceled
        Old writer: 4 records, 5 picked units canceled
        Final orders: the same items and quantities

      Order S2: unchanged
        New writer: 0 records, 0 picked units canceled
        Old writer: 8 records, 5 picked units canceled
        Final orders: the same items and quantities

      2 orders: 1 amended, 1 unchanged, 0 refused

      """)
  })
}

test "values may fill their fields, and a SKU's case matters" with scenarios {
  entries = [entry_json("ABCDEFGHIJKL", "tea:1 TEA:2/1", "ABCDEFGHIJKLMNOPQRST:999999 TEA:2 Tea:1")]
  with_tool(() => {
    expect_report(entries, "", 0, """
      Order ABCDEFGHIJKL: amended
        ABCDEFGHIJKL0001D001Ltea                 000001
        ABCDEFGHIJKL0002I001LABCDEFGHIJKLMNOPQRST999999
        ABCDEFGHIJKL0003I003LTea                 000001
        New writer: 3 records, 0 picked units canceled
        Old writer: 5 records, 1 picked unit canceled
        Final orders: the same items and quantities

      1 order: 1 amended, 0 unchanged, 0 refused

      """)
  })
}

test "a refused component is named with its bundle" with scenarios {
  current = "JAM:1 *KIT:1 +LID:1 +MUG:2/1 *BOX:1 +CUP:3/2"
  entries = [entry_json("V1", current, "*KIT:1 +LID:1 MUG:2 *BOX:1 +CUP:1")]
  with_tool(() => {
    expect_report(entries, "", 1, """
      Order V1: refused
        Line 4, MUG in bundle KIT: can't be removed, with 1 of 2 picked
        Line 6, CUP in bundle BOX: can't be lowered to 1, with 2 of 3 picked
        New writer: 0 records, 0 picked units canceled
        Old writer: 11 records, 3 picked units canceled
        Final orders: different
          Only with the new writer: BOX x1 (CUP x3)
          Only with the new writer: JAM x1
          Only with the new writer: KIT x1 (LID x1, MUG x2)
          Only with the old writer: BOX x1 (CUP x1)
          Only with the old writer: KIT x1 (LID x1)
          Only with the old writer: MUG x2

      1 order: 0 amended, 0 unchanged, 1 refused

      """)
  })
}
