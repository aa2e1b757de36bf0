// These tests run the real main on a simulated machine, with the real Python.
import sim
import server/scenarios { CommandResult, check_all_or_nothing, read_file, run_command, write_file }
import server/scenarios { main_host, start_command }
import ./amendment
import ./legacy { FinalOrder, Legacy }
import ./order { Line }
import ./records
import ./samples { Name, SampleFile, SampleRequest, file_of, generated_order, valid_requests }
import ./samples { entry_json, file_json }

pub const example: [u8] = embed "../example/requests.json"

pub const example_records = """
  A100        0001D001LJAM                 000001
  A100        0002Q001LTEA                 000004
  A100        0003I004CSPOON               000002

  """

// What an earlier run left in the file "records".
pub const earlier_records = "earlier\n"

// Plays the scene on a machine that has the example's requests in "in", and the earlier records.
pub fn with_tool(scene: fn()) {
  files = [("in", example), ("records", earlier_records.bytes)]
  scenarios.run(main, autostart: false, files: files, scene)
}

// Pipes in a file of these entries, which `entry_json` makes.
pub fn run_requests(entries: [Text], options: Str = "--out records") -> CommandResult {
  run_command("- {options}", input: file_json(entries))
}

pub fn wrong_input(message: Str) -> CommandResult {
  CommandResult { exit_code: 2, stderr: "amend: {message}\n" }
}

pub fn becomes_loose(id: Str, sku: Str) -> CommandResult {
  wrong_input(
    "order {id}, requested: bundle {sku} would become a loose item. "
      + "Give its `components`, or remove it in one run and add the item in the next"
  )
}

// The report is as given, and the saved records are the ones in it.
pub fn expect_report(entries: [Text], options: Str, exit_code: Int, stdout: Str) {
  ran = run_requests(entries, "--out records {options}")
  expect ran.stdout == stdout and ran.exit_code == exit_code and ran.stderr == ""
  expect read_file("records") == records_in(stdout)
}

// Of the lines under "Order ID: …", the records are those that begin with that id, which a record
// pads to 12 columns.
fn records_in(report: Str) -> Text {
  var found = "", id = ""
  for line in report.lines() {
    if line.strip_prefix("Order ") is some(heading) {
      id = heading.cut_last(':').0
    } else if line.starts_with("  {id.pad_end(12)}") {
      found.add("{line.trim()}\n")
    }
  }

  found
}

test "accepted orders are saved though another is refused" with scenarios {
  with_tool(() => {
    ran = run_command("in --out records")
    expect ran.exit_code == 1 and ran.stderr == ""
    expect ran.stdout.ends_with("3 orders: 1 amended, 1 unchanged, 1 refused\n")
    expect read_file("records") == example_records
    expect run_command("-", input: example) == ran
  })
}

test "every accepted order's records are saved, wherever the refused ones are" (drawn: SampleFile)
    with scenarios {
  file = valid_requests(drawn)
  var expected = "", exit_code = 0
  for at, sample in file {
    current = generated_order(sample.current, sample.has_picks)
    match amendment.decide(current, generated_order(sample.requested, false)) {
      :accepted(accepted) => for record in records.encode("A{at}", accepted.edits) {
        expected.add("{record}\n")
      }
      :partial(_) => panic("only `decide_nearest` gives a partial order")
      :refused(_) => exit_code = 1
    }
  }

  with_tool(() => {
    expect run_command("- --out records", input: file_of(file)).exit_code == exit_code
    expect read_file("records") == expected
  })
}

test "with nothing to change, no earlier records are left to be sent again" with scenarios {
  with_tool(() => {
    unchanged = entry_json("A1", "", "")
    expect run_requests([unchanged]).exit_code == 0
    expect read_file("records") == ""
  })
}

test "bad input saves nothing" with scenarios {
  with_tool(() => {
    expect run_command("x --out records") == wrong_input(`"x": no such file or folder`)
    expect run_command("- --out records", input: `[{"order": "A1", "current": []}]`)
      == wrong_input(`"[0].requested": is needed`)
    expect run_command("in --out in") == wrong_input("--out is the file of requests")
    expect read_file("records") == earlier_records
    expect read_file("in") == example.utf8()
  })
}

const help = """
  usage: amend [options] REQUESTS
  Works out the records that amend each order, and compares them with the old writer's.
    REQUESTS    a JSON file of orders and what's requested, or - for standard input
    --out FILE  save the records for the warehouse here
    --nearest   in place of refusing a request, get as near to it as the picks allow
    -h, --help

  """

test "help saves nothing, so it exits with 2 if any argument is --out" with scenarios {
  with_tool(() => {
    for args in ["in --help --out records", "--out=records -h", "-h --out", "-h -- --out=x"] {
      expect run_command(args) == CommandResult { exit_code: 2, stdout: help }
    }

    for args in ["in --help", "-h", "--help --output", "--help ./--out"] {
      expect run_command(args) == CommandResult { exit_code: 0, stdout: help }
    }

    expect read_file("records") == earlier_records
  })
}

table Argument | word: Str {
  requests     | "in"
  nearest      | "--nearest"
  long_help    | "--help"
  short_help   | "-h"
  version      | "--version"
  bare_out     | "--out"
  other_out    | "--out=other"
  last_option  | "--"
}

type Arguments = List<Argument> where it.size <= 4

test "whatever a script passes on, it never sends the earlier records" (
  passed: Arguments,
  is_joined: Bool,
) with scenarios {
  out = if is_joined { "--out=records" } else { "--out records" }
  partial = if passed.has(:nearest) {
    "A101        0001Q001LTEA                 000003\n"
  } else {
    ""
  }

  with_tool(() => {
    ran = run_command("{passed.map(argument => argument.word).join(" ")} {out}".trim())
    is_sent = ran.exit_code is 0 | 1 | 5
    expect read_file("records") == if is_sent { example_records + partial } else { earlier_records }
  })
}

// A bundle as the warehouse holds it or a request repeats it, with nothing picked.
const kit = "*KIT:2 +MUG:2 +TEA:4"

test "a bundle that's requested without its components is wrong input" with scenarios {
  with_tool(() => {
    expect run_requests([entry_json("K1", kit, "KIT:2")]) == becomes_loose("K1", "KIT")

    // The first such order is named, and the first such SKU in its request.
    expect run_requests([
      entry_json("K3", "*BOX:1 +PEN:1/1 {kit}", "KIT:2 BOX:1"),
      entry_json("K1", kit, "KIT:2"),
    ]) == becomes_loose("K3", "KIT")

    expect read_file("records") == earlier_records
  })
}

test "null components count as missing, on even one of two bundles, picked or not" with scenarios {
  // `entry_json` never writes a null.
  with_null = `
    {"order": "K2",
    "current": [
      {"sku": "KIT", "quantity": 2, "components":
        [{"sku": "MUG", "quantity": 2, "picked": 0}, {"sku": "TEA", "quantity": 4, "picked": 0}]},
      {"sku": "KIT", "quantity": 2, "components":
        [{"sku": "MUG", "quantity": 2, "picked": 2}, {"sku": "TEA", "quantity": 4, "picked": 2}]}],
    "requested": [
      {"sku": "KIT", "quantity": 2, "components":
        [{"sku": "MUG", "quantity": 2}, {"sku": "TEA", "quantity": 4}]},
      {"sku": "KIT", "quantity": 2, "components": null}]}
    `
  with_tool(() => {
    expect run_requests([entry_json("J1", "JAM:1", "JAM:2"), with_null])
      == becomes_loose("K2", "KIT")
    expect read_file("records") == earlier_records
  })
}

// This reads the saved records, as the warehouse would, and doesn't count lines as the rule does.
test "no records delete a bundle and insert a loose item of its SKU" (sample: SampleRequest)
    with scenarios {
  with_tool(() => {
    write_file("records", "")
    expect run_command("- --out records", input: file_of([sample])).exit_code <= 2
    saved = read_file("records") else panic("the file is never removed")
    changes =
      saved.lines().map(record => "{record[16..17]} {record[20..21]} {record[21..41].trim()}")
    for sku in Name.all {
      expect not (changes.has("D B {sku.name}") and changes.has("I L {sku.name}"))
    }
  })
}

test "a bundle can be removed, emptied, lowered, or made from or joined by a loose item"
    with scenarios {
  with_tool(() => {
    ran = run_requests([
      entry_json("K4", kit, "{kit} KIT:1"),
      entry_json("K5", "{kit} KIT:1", "KIT:3"),
      entry_json("K6", kit, "*KIT:2"),
      entry_json("K7", "KIT:2", kit),
      entry_json("K8", "*KIT:2 +MUG:2/2 +TEA:4/4", "*KIT:1 +MUG:2 +TEA:4"),
    ])
    expect ran.exit_code == 0
    expect read_file("records") == """
      K4          0001I004LKIT                 000001
      K5          0001D003CTEA                 000004
      K5          0002D002CMUG                 000002
      K5          0003D001BKIT                 000002
      K5          0004Q001LKIT                 000003
      K6          0001D003CTEA                 000004
      K6          0002D002CMUG                 000002
      K7          0001D001LKIT                 000002
      K7          0002I001BKIT                 000002
      K7          0003I002CMUG                 000002
      K7          0004I003CTEA                 000004
      K8          0001Q001BKIT                 000001

      """
  })
}

test "the records never replace the requests, whichever way those were read" (file: SampleFile)
    with scenarios {
  requests = file_of(valid_requests(file))
  with_tool(() => {
    write_file("in", requests)
    for source in ["in", "-"] {
      expect run_command("{source} --out in", input: requests)
        == wrong_input("--out is the file of requests")
      expect read_file("in") == requests
    }
  })
}

test "an empty pipe isn't mistaken for an empty file of records" with scenarios {
  with_tool(() => {
    write_file("records", "")
    expect run_command("- --out records", input: "") == wrong_input("must be JSON, but is empty")
  })
}

test "whatever fails, the file holds the earlier records or all the new ones" with scenarios {
  with_tool(() => check_all_or_nothing("in --out records"))
}

test "records that are in place count as saved, though their folder couldn't be synced"
    with scenarios {
  with_tool(() => {
    main_host().set_disk_fault(:error_after(1))  // The file's own sync works.
    ran = run_command("in --out records")
    expect read_file("records") == example_records
    expect ran.exit_code == 1 and ran.stdout == run_command("in").stdout
    expect ran.stderr.starts_with("amend: the records were saved, but a power cut could undo that")
  })
}

test "whichever call of the disk fails, the exit code says what's in the file" with scenarios {
  earlier: Text? = each(none, earlier_records, example_records)
  with_tool(() => {
    // Each run fails one call later than the last, until a run makes no more calls than that.
    var working_calls = 0
    loop {
      main_host().edit_disk(disk => { _ = disk.files.swap_remove("records") })
      if earlier is some(text) { write_file("records", text) }
      main_host().edit_disk(disk => { disk.failing_calls = [working_calls] })
      ran = run_command("in --out records")
      was_spared = main_host().edit_disk(disk => replace(edit disk.failing_calls, []).size > 0)
      match ran.exit_code {
        1 => expect read_file("records") == example_records
        else => expect ran.exit_code is 2 | 3 and read_file("records") == earlier
      }

      if was_spared {
        expect ran.exit_code == 1 and ran.stderr == "" and working_calls > 0
        break
      }

      working_calls += 1
    }
  })
}

test "a save that fails isn't taken to have worked because the same records were there"
    with scenarios {
  with_tool(() => {
    write_file("records", example_records)
    main_host().set_disk_fault(each(:full, :error))
    expect run_command("in --out records").exit_code == 3
  })
}

test "if nobody reads the report, the exit code still says that the records were saved"
    with scenarios {
  with_tool(() => {
    process = start_command("- --out records")
    process.close_output()
    process.type_bytes(example)
    process.close_input()
    expect process.wait_for_exit(10s) == 5
    expect process.stderr()
      .starts_with("amend: the records were saved, but the report is incomplete")
    expect read_file("records") == example_records
  })
}

test "nothing is saved if the old reader rejects a record" with scenarios {
  with_tool(() => {
    Legacy.apply.answer_next(:ok(:rejected("record 2: it's out of sequence")))
    message = "order A100: the old reader rejected record 2: it's out of sequence"
    expect run_command("in --out records")
      == CommandResult { exit_code: 4, stderr: "amend: {message}, so no records were saved\n" }
    expect read_file("records") == earlier_records
  })
}

type OldCall = read_new_records | write_old_records | read_old_records

// Stands in for the old programs on unchanged orders, and crashes in one call. An exception in
// Python, or the end of its process, reaches Stet as a panic.
type Crashing { order_id: Text, call: OldCall }

fn Crashing.reach(self, order_id: Str, call: OldCall) {
  if order_id == @order_id and call == @call { panic("Python crashed") }
}

Crashing is Legacy {
  fn write(self, order_id: Str, _current: [Line], _requested: [Line]) -> Legacy.write {
    @reach(order_id, :write_old_records)
    :ok(["an old record"])
  }

  fn apply(self, order_id: Str, current: [Line], written: [Text]) -> Legacy.apply {
    @reach(order_id, if written.is_empty() { :read_new_records } else { :read_old_records })
    :ok(:applied(FinalOrder { lines: copy current, canceled_picks: 0 }))
  }
}

test "whichever call of Python crashes, its order is named and nothing is saved" with scenarios {
  order_id = each("A0", "A1", "A2")
  call = each(OldCall.all)
  program = if call == :write_old_records { "writer" } else { "reader" }
  requests = file_of(List.filled(3, SampleRequest { current: [], requested: [], has_picks: false }))
  sim.allow_panics(1)
  with Legacy = Crashing { order_id, call } {
    with_tool(() => {
      ran = run_command("- --out records", input: requests)
      expect ran.exit_code == 4 and ran.stdout == ""
      expect ran.stderr.ends_with(
        "amend: order {order_id}: the old {program} crashed, so no records were saved\n"
      )
      expect read_file("records") == earlier_records
    })
  }
}

test "thousands of canceled units have no separator" with scenarios {
  with_tool(() => {
    expect_report([entry_json("N1", "TEA:5000/3000", "TEA:4500")], "", 0, """
      Order N1: amended
        N1          0001Q001LTEA                 004500
        New writer: 1 record, 0 picked units canceled
        Old writer: 2 records, 3000 picked units canceled
        Final orders: the same items and quantities

      1 order: 1 amended, 0 unchanged, 0 refused

      """)
  })
}
