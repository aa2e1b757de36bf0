// The end-to-end tests run the real main on a simulated machine, with the real Python. This file
// has the helpers that they share, and the plainest runs. end_to_end/ has the rest, by subject.
import server/scenarios { CommandResult, read_file, run_command }
import ./samples { entry_json, file_json }

pub const example: [u8] = embed "../example/requests.json"

pub const example_records = """
  A100        0001D001LJAM                 000001
  A100        0002Q001LTEA                 000004
  A100        0003I004CSPOON               000002

  """

// What an earlier run left in the file "records".
pub const earlier_records = "earlier\n"

// Plays the scene on a machine that has the example's requests in "in", and the earlier records.
pub fn with_tool(scene: fn()) {
  files = [("in", example), ("records", earlier_records.bytes)]
  scenarios.run(main, autostart: false, files: files, scene)
}

// Pipes in a file of these entries, which `entry_json` makes.
pub fn run_requests(entries: [Text], options: Str = "--out records") -> CommandResult {
  run_command("- {options}", input: file_json(entries))
}

pub fn wrong_input(message: Str) -> CommandResult {
  CommandResult { exit_code: 2, stderr: "amend: {message}\n" }
}

pub fn becomes_loose(id: Str, sku: Str) -> CommandResult {
  wrong_input(
    "order {id}, requested: bundle {sku} would become a loose item. "
      + "Give its `components`, or remove it in one run and add the item in the next"
  )
}

// The report is as given, and the saved records are the ones in it.
pub fn expect_report(entries: [Text], options: Str, exit_code: Int, stdout: Str) {
  ran = run_requests(entries, "--out records {options}")
  expect ran.stdout == stdout and ran.exit_code == exit_code and ran.stderr == ""
  expect read_file("records") == records_in(stdout)
}

// Of the lines under "Order ID: …", the records are those that begin with that id, which a record
// pads to 12 columns.
fn records_in(report: Str) -> Text {
  var found = "", id = ""
  for line in report.lines() {
    if line.strip_prefix("Order ") is some(heading) {
      id = heading.cut_last(':').0
    } else if line.starts_with("  {id.pad_end(12)}") {
      found.add("{line.trim()}\n")
    }
  }

  found
}

test "accepted orders are saved though another is refused" with scenarios {
  with_tool(() => {
    ran = run_command("in --out records")
    expect ran.exit_code == 1 and ran.stderr == ""
    expect ran.stdout.ends_with("3 orders: 1 amended, 1 unchanged, 1 refused\n")
    expect read_file("records") == example_records
    expect run_command("-", input: example) == ran
  })
}

test "thousands of canceled units have no separator" with scenarios {
  with_tool(() => {
    expect_report([entry_json("N1", "TEA:5000/3000", "TEA:4500")], "", 0, """
      Order N1: amended
        N1          0001Q001LTEA                 004500
        New writer: 1 record, 0 picked units canceled
        Old writer: 2 records, 3000 picked units canceled
        Final orders: the same items and quantities

      1 order: 1 amended, 0 unchanged, 0 refused

      """)
  })
}
