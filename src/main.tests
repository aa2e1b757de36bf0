// These tests run the real main on a simulated machine, with the real Python.
import sim
import server/scenarios { CommandResult, check_all_or_nothing, read_file, run_command, write_file }
import server/scenarios { main_host, start_command }
import ./amendment
import ./legacy { FinalOrder, Legacy }
import ./order { Line }
import ./records
import ./samples { Name, SampleFile, SampleRequest, file_of, generated_order, valid_requests }
import ./samples { entry_json, file_json }

const example: [u8] = embed "../example/requests.json"

const example_records = """
  A100        0001D001LJAM                 000001
  A100        0002Q001LTEA                 000004
  A100        0003I004CSPOON               000002

  """

// What an earlier run left in the file "records".
const earlier_records = "earlier\n"

// Plays the scene on a machine that has the example's requests in "in", and the earlier records.
fn with_tool(scene: fn()) {
  files = [("in", example), ("records", earlier_records.bytes)]
  scenarios.run(main, autostart: false, files: files, scene)
}

// Pipes in a file of these entries, which `entry_json` makes.
fn run_requests(entries: [Text], options: Str = "--out records") -> CommandResult {
  run_command("- {options}", input: file_json(entries))
}

fn wrong_input(message: Str) -> CommandResult {
  CommandResult { exit_code: 2, stderr: "amend: {message}\n" }
}

fn becomes_loose(id: Str, sku: Str) -> CommandResult {
  wrong_input(
    "order {id}, requested: bundle {sku} would become a loose item. "
      + "Give its `components`, or remove it in one run and add the item in the next"
  )
}

// The report is as given, and the saved records are the ones in it.
fn expect_report(entries: [Text], options: Str, exit_code: Int, stdout: Str) {
  ran = run_requests(entries, "--out records {options}")
  expect ran.stdout == stdout and ran.exit_code == exit_code and ran.stderr == ""
  expect read_file("records") == records_in(stdout)
}

// Of the lines under "Order ID: …", the records are those that begin with that id, which a record
// pads to 12 columns.
fn records_in(report: Str) -> Text {
  var found = "", id = ""
  for line in report.lines() {
    if line.strip_prefix("Order ") is some(heading) {
      id = heading.cut_last(':').0
    } else if line.starts_with("  {id.pad_end(12)}") {
      found.add("{line.trim()}\n")
    }
  }

  found
}

test "accepted orders are saved though another is refused" with scenarios {
  with_tool(() => {
    ran = run_command("in --out records")
    expect ran.exit_code == 1 and ran.stderr == ""
    expect ran.stdout.ends_with("3 orders: 1 amended, 1 unchanged, 1 refused\n")
    expect read_file("records") == example_records
    expect run_command("-", input: example) == ran
  })
}

test "every accepted order's records are saved, wherever the refused ones are" (drawn: SampleFile)
    with scenarios {
  file = valid_requests(drawn)
  var expected = "", exit_code = 0
  for at, sample in file {
    current = generated_order(sample.current, sample.has_picks)
    match amendment.decide(current, generated_order(sample.requested, false)) {
      :accepted(accepted) => for record in records.encode("A{at}", accepted.edits) {
        expected.add("{record}\n")
      }
      :partial(_) => panic("only `decide_nearest` gives a partial order")
      :refused(_) => exit_code = 1
    }
  }

  with_tool(() => {
    expect run_command("- --out records", input: file_of(file)).exit_code == exit_code
    expect read_file("records") == expected
  })
}

test "with nothing to change, no earlier records are left to be sent again" with scenarios {
  with_tool(() => {
    unchanged = entry_json("A1", "", "")
    expect run_requests([unchanged]).exit_code == 0
    expect read_file("records") == ""
  })
}

test "bad input saves nothing" with scenarios {
  with_tool(() => {
    expect run_command("x --out records") == wrong_input(`"x": no such file or folder`)
    expect run_command("- --out records", input: `[{"order": "A1", "current": []}]`)
      == wrong_input(`"[0].requested": is needed`)
    expect run_command("in --out in") == wrong_input("--out is the file of requests")
    expect read_file("records") == earlier_records
    expect read_file("in") == example.utf8()
  })
}

const help = """
  usage: amend [options] REQUESTS
  Works out the records that amend each order, and compares them with the old writer's.
    REQUESTS    a JSON file of orders and what's requested, or - for standard input
    --out FILE  save the records for the warehouse here
    --nearest   in place of refusing a request, get as near to it as the picks allow
    -h, --help

  """

test "help saves nothing, so it exits with 2 if any argument is --out" with scenarios {
  with_tool(() => {
    for args in ["in --help --out records", "--out=records -h", "-h --out", "-h -- --out=x"] {
      expect run_command(args) == CommandResult { exit_code: 2, stdout: help }
    }

    for args in ["in --help", "-h", "--help --output", "--help ./--out"] {
      expect run_command(args) == CommandResult { exit_code: 0, stdout: help }
    }

    expect read_file("records") == earlier_records
  })
}

table Argument | word: Str {
  requests     | "in"
  nearest      | "--nearest"
  long_help    | "--help"
  short_help   | "-h"
  version      | "--version"
  bare_out     | "--out"
  other_out    | "--out=other"
  last_option  | "--"
}

type Arguments = List<Argument> where it.size <= 4

test "whatever a script passes on, it never sends the earlier records" (
  passed: Arguments,
  is_joined: Bool,
) with scenarios {
  out = if is_joined { "--out=records" } else { "--out records" }
  partial = if passed.has(:nearest) {
    "A101        0001Q001LTEA                 000003\n"
  } else {
    ""
  }

  with_tool(() => {
    ran = run_command("{passed.map(argument => argument.word).join(" ")} {out}".trim())
    is_sent = ran.exit_code is 0 | 1 | 5
    expect read_file("records") == if is_sent { example_records + partial } else { earlier_records }
  })
}

// A bundle as the warehouse holds it or a request repeats it, with nothing picked.
const kit = "*KIT:2 +MUG:2 +TEA:4"

test "a bundle that's requested without its components is wrong input" with scenarios {
  with_tool(() => {
    expect run_requests([entry_json("K1", kit, "KIT:2")]) == becomes_loose("K1", "KIT")

    // The first such order is named, and the first such SKU in its request.
    expect run_requests([
      entry_json("K3", "*BOX:1 +PEN:1/1 {kit}", "KIT:2 BOX:1"),
      entry_json("K1", kit, "KIT:2"),
    ]) == becomes_loose("K3", "KIT")

    expect read_file("records") == earlier_records
  })
}

test "null components count as missing, on even one of two bundles, picked or not" with scenarios {
  // `entry_json` never writes a null.
  with_null = `
    {"order": "K2",
    "current": [
      {"sku": "KIT", "quantity": 2, "components":
        [{"sku": "MUG", "quantity": 2, "picked": 0}, {"sku": "TEA", "quantity": 4, "picked": 0}]},
      {"sku": "KIT", "quantity": 2, "components":
        [{"sku": "MUG", "quantity": 2, "picked": 2}, {"sku": "TEA", "quantity": 4, "picked": 2}]}],
    "requested": [
      {"sku": "KIT", "quantity": 2, "components":
        [{"sku": "MUG", "quantity": 2}, {"sku": "TEA", "quantity": 4}]},
      {"sku": "KIT", "quantity": 2, "components": null}]}
    `
  with_tool(() => {
    expect run_requests([entry_json("J1", "JAM:1", "JAM:2"), with_null])
      == becomes_loose("K2", "KIT")
    expect read_file("records") == earlier_records
  })
}

// This reads the saved records, as the warehouse would, and doesn't count lines as the rule does.
test "no records delete a bundle and insert a loose item of its SKU" (sample: SampleRequest)
    with scenarios {
  with_tool(() => {
    write_file("records", "")
    expect run_command("- --out records", input: file_of([sample])).exit_code <= 2
    saved = read_file("records") else panic("the file is never removed")
    changes =
      saved.lines().map(record => "{record[16..17]} {record[20..21]} {record[21..41].trim()}")
    for sku in Name.all {
      expect not (changes.has("D B {sku.name}") and changes.has("I L {sku.name}"))
    }
  })
}

test "a bundle can be removed, emptied, lowered, or made from or joined by a loose item"
    with scenarios {
  with_tool(() => {
    ran = run_requests([
      entry_json("K4", kit, "{kit} KIT:1"),
      entry_json("K5", "{kit} KIT:1", "KIT:3"),
      entry_json("K6", kit, "*KIT:2"),
      entry_json("K7", "KIT:2", kit),
      entry_json("K8", "*KIT:2 +MUG:2/2 +TEA:4/4", "*KIT:1 +MUG:2 +TEA:4"),
    ])
    expect ran.exit_code == 0
    expect read_file("records") == """
      K4          0001I004LKIT                 000001
      K5          0001D003CTEA                 000004
      K5          0002D002CMUG                 000002
      K5          0003D001BKIT                 000002
      K5          0004Q001LKIT                 000003
      K6          0001D003CTEA                 000004
      K6          0002D002CMUG                 000002
      K7          0001D001LKIT                 000002
      K7          0002I001BKIT                 000002
      K7          0003I002CMUG                 000002
      K7          0004I003CTEA                 000004
      K8          0001Q001BKIT                 000001

      """
  })
}

test "the records never replace the requests, whichever way those were read" (file: SampleFile)
    with scenarios {
  requests = file_of(valid_requests(file))
  with_tool(() => {
    write_file("in", requests)
    for source in ["in", "-"] {
      expect run_command("{source} --out in", input: requests)
        == wrong_input("--out is the file of requests")
      expect read_file("in") == requests
    }
  })
}

test "an empty pipe isn't mistaken for an empty file of records" with scenarios {
  with_tool(() => {
    write_file("records", "")
    expect run_command("- --out records", input: "") == wrong_input("must be JSON, but is empty")
  })
}

test "whatever fails, the file holds the earlier records or all the new ones" with scenarios {
  with_tool(() => check_all_or_nothing("in --out records"))
}

test "records that are in place count as saved, though their folder couldn't be synced"
    with scenarios {
  with_tool(() => {
    main_host().set_disk_fault(:error_after(1))  // The file's own sync works.
    ran = run_command("in --out records")
    expect read_file("records") == example_records
    expect ran.exit_code == 1 and ran.stdout == run_command("in").stdout
    expect ran.stderr.starts_with("amend: the records were saved, but a power cut could undo that")
  })
}

test "whichever call of the disk fails, the exit code says what's in the file" with scenarios {
  earlier: Text? = each(none, earlier_records, example_records)
  with_tool(() => {
    // Each run fails one call later than the last, until a run makes no more calls than that.
    var working_calls = 0
    loop {
      main_host().edit_disk(disk => { _ = disk.files.swap_remove("records") })
      if earlier is some(text) { write_file("records", text) }
      main_host().edit_disk(disk => { disk.failing_calls = [working_calls] })
      ran = run_command("in --out records")
      was_spared = main_host().edit_disk(disk => replace(edit disk.failing_calls, []).size > 0)
      match ran.exit_code {
        1 => expect read_file("records") == example_records
        else => expect ran.exit_code is 2 | 3 and read_file("records") == earlier
      }

      if was_spared {
        expect ran.exit_code == 1 and ran.stderr == "" and working_calls > 0
        break
      }

      working_calls += 1
    }
  })
}

test "a save that fails isn't taken to have worked because the same records were there"
    with scenarios {
  with_tool(() => {
    write_file("records", example_records)
    main_host().set_disk_fault(each(:full, :error))
    expect run_command("in --out records").exit_code == 3
  })
}

test "if nobody reads the report, the exit code still says that the records were saved"
    with scenarios {
  with_tool(() => {
    process = start_command("- --out records")
    process.close_output()
    process.type_bytes(example)
    process.close_input()
    expect process.wait_for_exit(10s) == 5
    expect process.stderr()
      .starts_with("amend: the records were saved, but the report is incomplete")
    expect read_file("records") == example_records
  })
}

test "nothing is saved if the old reader rejects a record" with scenarios {
  with_tool(() => {
    Legacy.apply.answer_next(:ok(:rejected("record 2: it's out of sequence")))
    message = "order A100: the old reader rejected record 2: it's out of sequence"
    expect run_command("in --out records")
      == CommandResult { exit_code: 4, stderr: "amend: {message}, so no records were saved\n" }
    expect read_file("records") == earlier_records
  })
}

type OldCall = read_new_records | write_old_records | read_old_records

// Stands in for the old programs on unchanged orders, and crashes in one call. An exception in
// Python, or the end of its process, reaches Stet as a panic.
type Crashing { order_id: Text, call: OldCall }

fn Crashing.reach(self, order_id: Str, call: OldCall) {
  if order_id == @order_id and call == @call { panic("Python crashed") }
}

Crashing is Legacy {
  fn write(self, order_id: Str, _current: [Line], _requested: [Line]) -> Legacy.write {
    @reach(order_id, :write_old_records)
    :ok(["an old record"])
  }

  fn apply(self, order_id: Str, current: [Line], written: [Text]) -> Legacy.apply {
    @reach(order_id, if written.is_empty() { :read_new_records } else { :read_old_records })
    :ok(:applied(FinalOrder { lines: copy current, canceled_picks: 0 }))
  }
}

test "whichever call of Python crashes, its order is named and nothing is saved" with scenarios {
  order_id = each("A0", "A1", "A2")
  call = each(OldCall.all)
  program = if call == :write_old_records { "writer" } else { "reader" }
  requests = file_of(List.filled(3, SampleRequest { current: [], requested: [], has_picks: false }))
  sim.allow_panics(1)
  with Legacy = Crashing { order_id, call } {
    with_tool(() => {
      ran = run_command("- --out records", input: requests)
      expect ran.exit_code == 4 and ran.stdout == ""
      expect ran.stderr.ends_with(
        "amend: order {order_id}: the old {program} crashed, so no records were saved\n"
      )
      expect read_file("records") == earlier_records
    })
  }
}

test "only with --nearest does a request that would be refused get records" with scenarios {
  entries = [
    entry_json("A1", "TEA:5/3 JAM:1 TV:1", "TEA:2 JAM:4"),
    entry_json("A2", "JAM:2/1", "JAM:1 TEA:1"),
    entry_json("A3", "JAM:2/2", "JAM:2"),
  ]
  with_tool(() => {
    expect_report(entries, "--nearest", 1, """
      Order A1: partial
        A1          0001D003LTV                  000001
        A1          0002Q001LTEA                 000003
        A1          0003Q002LJAM                 000004
        To come back: TEA x1
        New writer: 3 records, 0 picked units canceled
        Old writer: 5 records, 3 picked units canceled
        Final orders: different
          Only with the new writer: TEA x3
          Only with the old writer: TEA x2

      Order A2: amended
        A2          0001Q001LJAM                 000001
        A2          0002I002LTEA                 000001
        New writer: 2 records, 0 picked units canceled
        Old writer: 3 records, 1 picked unit canceled
        Final orders: the same items and quantities

      Order A3: unchanged
        New writer: 0 records, 0 picked units canceled
        Old writer: 2 records, 2 picked units canceled
        Final orders: the same items and quantities

      3 orders: 1 amended, 1 unchanged, 1 partial, 0 refused

      """)

    ran = run_requests(entries, "")
    expect ran.exit_code == 1 and ran.stdout == """
      Order A1: refused
        Line 1, TEA: can't be lowered to 2, with 3 of 5 picked
        New writer: 0 records, 0 picked units canceled
        Old writer: 5 records, 3 picked units canceled
        Final orders: different
          Only with the new writer: JAM x1
          Only with the new writer: TEA x5
          Only with the new writer: TV x1
          Only with the old writer: JAM x4
          Only with the old writer: TEA x2

      Order A2: amended
        A2          0001Q001LJAM                 000001
        A2          0002I002LTEA                 000001
        New writer: 2 records, 0 picked units canceled
        Old writer: 3 records, 1 picked unit canceled
        Final orders: the same items and quantities

      Order A3: unchanged
        New writer: 0 records, 0 picked units canceled
        Old writer: 2 records, 2 picked units canceled
        Final orders: the same items and quantities

      3 orders: 1 amended, 1 unchanged, 1 refused

      """
  })
}

test "--nearest amends a request that can be met, and its totals count 0 partial" with scenarios {
  entries = [entry_json("A2", "JAM:2/1", "JAM:1 TEA:1"), entry_json("A3", "JAM:2/2", "JAM:2")]
  with_tool(() => {
    expect_report(entries, "--nearest", 0, """
      Order A2: amended
        A2          0001Q001LJAM                 000001
        A2          0002I002LTEA                 000001
        New writer: 2 records, 0 picked units canceled
        Old writer: 3 records, 1 picked unit canceled
        Final orders: the same items and quantities

      Order A3: unchanged
        New writer: 0 records, 0 picked units canceled
        Old writer: 2 records, 2 picked units canceled
        Final orders: the same items and quantities

      2 orders: 1 amended, 1 unchanged, 0 partial, 0 refused

      """)
  })
}

test "a canceled order keeps only what's picked" with scenarios {
  entries = [entry_json("C1", "*KIT:3 +PEN:2/2 +TEA:6 +MUG:3/1 *BOX:1 +CUP:1 JAM:2/2", "")]
  with_tool(() => {
    expect_report(entries, "--nearest", 1, """
      Order C1: partial
        C1          0001D006CCUP                 000001
        C1          0002D005BBOX                 000001
        C1          0003D003CTEA                 000006
        C1          0004Q003CMUG                 000001
        To come back: PEN x2 from bundle KIT
        To come back: MUG x1 from bundle KIT
        To come back: JAM x2
        New writer: 4 records, 0 picked units canceled
        Old writer: 7 records, 5 picked units canceled
        Final orders: different
          Only with the new writer: JAM x2
          Only with the new writer: KIT x3 (MUG x1, PEN x2)

      1 order: 0 amended, 0 unchanged, 1 partial, 0 refused

      """)
  })
}

test "lines that can't be merged or split stay, and hold the requested total" with scenarios {
  entries = [
    entry_json("M1", "TEA:2/1 TEA:3/1", "TEA:5"),
    entry_json("M2", "TEA:4/1 TEA:3/2 TEA:2", "TEA:4"),
    entry_json("M3", "TEA:5/4 TEA:1 JAM:2/1", "TEA:3 TEA:3 TEA:2 JAM:2 JAM:6"),
  ]
  with_tool(() => {
    expect_report(entries, "--nearest", 1, """
      Order M1: partial
        Nothing to come back
        New writer: 0 records, 0 picked units canceled
        Old writer: 3 records, 2 picked units canceled
        Final orders: different
          Only with the new writer: TEA x2
          Only with the new writer: TEA x3
          Only with the old writer: TEA x5

      Order M2: partial
        M2          0001D003LTEA                 000002
        M2          0002Q001LTEA                 000002
        M2          0003Q002LTEA                 000002
        Nothing to come back
        New writer: 3 records, 0 picked units canceled
        Old writer: 4 records, 3 picked units canceled
        Final orders: different
          Only with the new writer: TEA x2
          Only with the new writer: TEA x2
          Only with the old writer: TEA x4

      Order M3: partial
        M3          0001Q002LTEA                 000003
        M3          0002I004LJAM                 000006
        Nothing to come back
        New writer: 2 records, 0 picked units canceled
        Old writer: 8 records, 5 picked units canceled
        Final orders: different
          Only with the new writer: TEA x5
          Only with the old writer: TEA x2
          Only with the old writer: TEA x3

      3 orders: 0 amended, 0 unchanged, 3 partial, 0 refused

      """)
  })
}

test "bundles are paired for the fewest units to come back" with scenarios {
  entries = [
    entry_json(
      "P1",
      "*KIT:1 +MUG:6/6 +TEA:1 *KIT:1 +MUG:4/1 +TEA:1",
      "*KIT:2 +MUG:4 +TEA:1 +PEN:2",
    ),
    entry_json("P2", "*KIT:1 +MUG:2/2 *KIT:1 +PEN:1", "*KIT:1 +PEN:1"),
  ]
  with_tool(() => {
    expect_report(entries, "--nearest", 1, """
      Order P1: partial
        P1          0001D006CTEA                 000001
        P1          0002Q001BKIT                 000002
        P1          0003I004CPEN                 000002
        P1          0004Q006CMUG                 000001
        To come back: MUG x2 from bundle KIT at line 1 of the amended order
        To come back: MUG x1 from bundle KIT at line 5 of the amended order
        New writer: 4 records, 0 picked units canceled
        Old writer: 10 records, 7 picked units canceled
        Final orders: different
          Only with the new writer: KIT x1 (MUG x1)
          Only with the new writer: KIT x2 (MUG x6, PEN x2, TEA x1)
          Only with the old writer: KIT x2 (MUG x4, PEN x2, TEA x1)

      Order P2: partial
        To come back: MUG x2 from bundle KIT at line 1 of the amended order
        New writer: 0 records, 0 picked units canceled
        Old writer: 6 records, 2 picked units canceled
        Final orders: different
          Only with the new writer: KIT x1 (MUG x2)

      2 orders: 0 amended, 0 unchanged, 2 partial, 0 refused

      """)
  })
}

test "a return gives its bundle's line just if the amended order has several of that SKU"
    with scenarios {
  entries = [
    entry_json("R1", "JAM:1 TV:1 *KIT:1 +MUG:2/2 *KIT:1 +MUG:2/1", "*KIT:1 +MUG:2"),
    entry_json("R2", "*KIT:1 +MUG:2 *KIT:1 +MUG:2/2 KIT:1/1", "KIT:1"),
    entry_json(
      "R3",
      "*KIT:1 +MUG:3/3 *BOX:1 +CUP:2/2",
      "*KIT:1 +PEN:1 *KIT:1 +MUG:2 *BOX:1 +CUP:1",
    ),
  ]
  with_tool(() => {
    expect_report(entries, "--nearest", 1, """
      Order R1: partial
        R1          0001D002LTV                  000001
        R1          0002D001LJAM                 000001
        R1          0003Q004CMUG                 000001
        To come back: MUG x1 from bundle KIT at line 3 of the amended order
        New writer: 3 records, 0 picked units canceled
        Old writer: 8 records, 3 picked units canceled
        Final orders: different
          Only with the new writer: KIT x1 (MUG x1)

      Order R2: partial
        R2          0001D002CMUG                 000002
        R2          0002D001BKIT                 000001
        To come back: MUG x2 from bundle KIT
        New writer: 2 records, 0 picked units canceled
        Old writer: 6 records, 3 picked units canceled
        Final orders: different
          Only with the new writer: KIT x1 (MUG x2)

      Order R3: partial
        R3          0001I001BKIT                 000001
        R3          0002I002CPEN                 000001
        To come back: MUG x1 from bundle KIT at line 3 of the amended order
        To come back: CUP x1 from bundle BOX
        New writer: 2 records, 0 picked units canceled
        Old writer: 10 records, 5 picked units canceled
        Final orders: different
          Only with the new writer: BOX x1 (CUP x2)
          Only with the new writer: KIT x1 (MUG x3)
          Only with the old writer: BOX x1 (CUP x1)
          Only with the old writer: KIT x1 (MUG x2)

      3 orders: 0 amended, 0 unchanged, 3 partial, 0 refused

      """)
  })
}

test "picks don't count outside their bundle, and an order with no records is still partial"
    with scenarios {
  entries = [
    entry_json("W1", "*KIT:1 +MUG:2/2 +TEA:4", "*KIT:1 +TEA:4 MUG:2"),
    entry_json("W2", "TEA:3/3 JAM:4", "TEA:2 JAM:4"),
  ]
  with_tool(() => {
    expect_report(entries, "--nearest", 1, """
      Order W1: partial
        W1          0001I004LMUG                 000002
        To come back: MUG x2 from bundle KIT
        New writer: 1 record, 0 picked units canceled
        Old writer: 6 records, 2 picked units canceled
        Final orders: different
          Only with the new writer: KIT x1 (MUG x2, TEA x4)
          Only with the old writer: KIT x1 (TEA x4)

      Order W2: partial
        To come back: TEA x1
        New writer: 0 records, 0 picked units canceled
        Old writer: 4 records, 3 picked units canceled
        Final orders: different
          Only with the new writer: TEA x3
          Only with the old writer: TEA x2

      2 orders: 0 amended, 0 unchanged, 2 partial, 0 refused

      """)
  })
}

test "a nearest order that a record can't hold is refused" with scenarios {
  entries = [
    entry_json("L1", "PIN:700000/700000", "PIN:600000 PIN:399999"),
    entry_json("L2", "PIN:700000/700000 JAM:1", "PIN:500000 PIN:500000"),
  ]
  with_tool(() => {
    expect_report(entries, "--nearest", 1, """
      Order L1: partial
        L1          0001Q001LPIN                 999999
        Nothing to come back
        New writer: 1 record, 0 picked units canceled
        Old writer: 3 records, 700000 picked units canceled
        Final orders: different
          Only with the new writer: PIN x999999
          Only with the old writer: PIN x399999
          Only with the old writer: PIN x600000

      Order L2: refused
        Line 1, PIN: can't be lowered to 500000, with 700000 of 700000 picked
        No nearest order: it would pass 999 lines, or 999999 on a line
        New writer: 0 records, 0 picked units canceled
        Old writer: 4 records, 700000 picked units canceled
        Final orders: different
          Only with the new writer: JAM x1
          Only with the new writer: PIN x700000
          Only with the old writer: PIN x500000
          Only with the old writer: PIN x500000

      2 orders: 0 amended, 0 unchanged, 1 partial, 1 refused

      """)
  })
}

test "only with --nearest does a refusal say, once, that there's no nearest order" with scenarios {
  entries = [entry_json("T1", "PIN:700000/700000 TEA:2/1", "PIN:500000 PIN:500000")]
  no_nearest = "  No nearest order: it would pass 999 lines, or 999999 on a line\n"
  stdout = """
    Order T1: refused
      Line 1, PIN: can't be lowered to 500000, with 700000 of 700000 picked
      Line 2, TEA: can't be removed, with 1 of 2 picked
      No nearest order: it would pass 999 lines, or 999999 on a line
      New writer: 0 records, 0 picked units canceled
      Old writer: 4 records, 700001 picked units canceled
      Final orders: different
        Only with the new writer: PIN x700000
        Only with the new writer: TEA x2
        Only with the old writer: PIN x500000
        Only with the old writer: PIN x500000

    1 order: 0 amended, 0 unchanged, 0 partial, 1 refused

    """
  with_tool(() => {
    expect_report(entries, "--nearest", 1, stdout)
    expect_report(entries, "", 1, stdout.replace(no_nearest, "").replace(" 0 partial,", ""))
  })
}

test "thousands of canceled units have no separator" with scenarios {
  with_tool(() => {
    expect_report([entry_json("N1", "TEA:5000/3000", "TEA:4500")], "", 0, """
      Order N1: amended
        N1          0001Q001LTEA                 004500
        New writer: 1 record, 0 picked units canceled
        Old writer: 2 records, 3000 picked units canceled
        Final orders: the same items and quantities

      1 order: 1 amended, 0 unchanged, 0 refused

      """)
  })
}

test "--nearest doesn't let a bundle become a loose item" with scenarios {
  with_tool(() => {
    expect run_requests([entry_json("K1", "*KIT:1 +MUG:1/1", "KIT:1")], "--nearest --out records")
      == becomes_loose("K1", "KIT")
    expect read_file("records") == earlier_records
  })
}

test "if a SKU is both a bundle and a loose item, a request that's sent again may be wrong input"
    with scenarios {
  requested = "KIT:2 KIT:2"
  with_tool(() => {
    first = entry_json("K1", "*KIT:1 +MUG:1/1 KIT:5/5 KIT:1", requested)
    expect run_requests([first], "--nearest --out records").exit_code == 1
    expect read_file("records") == "K1          0001D004LKIT                 000001\n"

    again = entry_json("K1", "*KIT:1 +MUG:1/1 KIT:5/5", requested)
    expect run_requests([again], "--nearest") == becomes_loose("K1", "KIT")
  })
}

test "a line at 0 is deleted, and does nothing if the order doesn't hold it" with scenarios {
  entries = [
    entry_json("A1", "TEA:5/2 JAM:1", "TEA:5 JAM:0"),
    entry_json("A2", "TEA:5/5", "TV:0 TEA:5"),
  ]
  with_tool(() => {
    expect_report(entries, "", 0, """
      Order A1: amended
        A1          0001D002LJAM                 000001
        New writer: 1 record, 0 picked units canceled
        Old writer: 3 records, 2 picked units canceled
        Final orders: the same items and quantities

      Order A2: unchanged
        New writer: 0 records, 0 picked units canceled
        Old writer: 2 records, 5 picked units canceled
        Final orders: the same items and quantities

      2 orders: 1 amended, 1 unchanged, 0 refused

      """)
  })
}

test "a component or a whole bundle can be at 0, and a wanted bundle can be left empty"
    with scenarios {
  entries = [
    entry_json("B1", "*KIT:1 +MUG:2/1 +SPOON:2", "*KIT:1 +MUG:2 +SPOON:0"),
    entry_json("B2", "TEA:1 *KIT:1 +MUG:2", "TEA:1 *KIT:0 +MUG:0"),
    entry_json("B3", "*KIT:2 +MUG:2", "*KIT:2 +MUG:0"),
  ]
  with_tool(() => {
    expect_report(entries, "", 0, """
      Order B1: amended
        B1          0001D003CSPOON               000002
        New writer: 1 record, 0 picked units canceled
        Old writer: 5 records, 1 picked unit canceled
        Final orders: the same items and quantities

      Order B2: amended
        B2          0001D003CMUG                 000002
        B2          0002D002BKIT                 000001
        New writer: 2 records, 0 picked units canceled
        Old writer: 4 records, 0 picked units canceled
        Final orders: the same items and quantities

      Order B3: amended
        B3          0001D002CMUG                 000002
        New writer: 1 record, 0 picked units canceled
        Old writer: 3 records, 0 picked units canceled
        Final orders: the same items and quantities

      3 orders: 3 amended, 0 unchanged, 0 refused

      """)
  })
}

test "a 0 isn't tied to a current line, and doesn't place a new one" with scenarios {
  entries = [entry_json("C1", "TEA:2/2 TEA:3 JAM:1", "TEA:0 TEA:2 JAM:0 CUP:1")]
  with_tool(() => {
    expect_report(entries, "", 0, """
      Order C1: amended
        C1          0001D003LJAM                 000001
        C1          0002D002LTEA                 000003
        C1          0003I002LCUP                 000001
        New writer: 3 records, 0 picked units canceled
        Old writer: 5 records, 2 picked units canceled
        Final orders: the same items and quantities

      1 order: 1 amended, 0 unchanged, 0 refused

      """)
  })
}

test "a picked line at 0 can't be removed, or with --nearest keeps just its picks" with scenarios {
  entries = [entry_json("D1", "TEA:5/3 TV:1 JAM:1", "TEA:0 TV:0 JAM:1")]
  with_tool(() => {
    expect_report(entries, "", 1, """
      Order D1: refused
        Line 1, TEA: can't be removed, with 3 of 5 picked
        New writer: 0 records, 0 picked units canceled
        Old writer: 4 records, 3 picked units canceled
        Final orders: different
          Only with the new writer: TEA x5
          Only with the new writer: TV x1

      1 order: 0 amended, 0 unchanged, 1 refused

      """)

    expect_report(entries, "--nearest", 1, """
      Order D1: partial
        D1          0001D002LTV                  000001
        D1          0002Q001LTEA                 000003
        To come back: TEA x3
        New writer: 2 records, 0 picked units canceled
        Old writer: 4 records, 3 picked units canceled
        Final orders: different
          Only with the new writer: TEA x3

      1 order: 0 amended, 0 unchanged, 1 partial, 0 refused

      """)
  })
}

test "lines at 0 don't count toward the 999, or go to the old writer" with scenarios {
  entries = [entry_json("E1", "TEA:1", "X:0 ".repeat(999) + "TEA:2")]
  with_tool(() => {
    expect_report(entries, "", 0, """
      Order E1: amended
        E1          0001Q001LTEA                 000002
        New writer: 1 record, 0 picked units canceled
        Old writer: 2 records, 0 picked units canceled
        Final orders: the same items and quantities

      1 order: 1 amended, 0 unchanged, 0 refused

      """)
  })
}

test "a current quantity of 0, or a negative one in a request, is wrong input" with scenarios {
  with_tool(() => {
    expect run_requests([entry_json("F1", "TEA:0", "TEA:0")])
      == wrong_input(`"[0].current[0].quantity": must be 1 to 999999`)
    expect run_requests([entry_json("G1", "TEA:1", "TEA:-1")])
      == wrong_input(`"[0].requested[0].quantity": must be 0 to 999999`)
    expect read_file("records") == earlier_records
  })
}

test "a wanted component of a bundle at 0 is never dropped, made loose or given another bundle"
    with scenarios {
  above = each("", "TEA:1", "*BOX:1 +PEN:1")
  options = each("", "--nearest")
  entries = [
    entry_json("Z1", "JAM:1", "JAM:0"),
    entry_json("Z2", "{above} *KIT:1 +MUG:2", "{above} *KIT:0 +CUP:0 +MUG:2 +OAT:1 *SET:0 +PIN:1"),
  ]
  with_tool(() => {
    expect run_requests(entries, "--out records {options}") == wrong_input(
      "order Z2, requested: bundle KIT has a quantity of 0, but its component MUG is still wanted"
    )
    expect read_file("records") == earlier_records
  })
}

test "a line at 0 is neither a bundle that stays nor a loose item that takes its place"
    with scenarios {
  with_tool(() => {
    expect run_requests([entry_json("K1", "*KIT:1 +MUG:2", "*KIT:0 +MUG:0 KIT:1")])
      == becomes_loose("K1", "KIT")
    expect run_requests([entry_json("K2", "*KIT:1 +MUG:2", "KIT:0")]).exit_code == 0
    expect read_file("records") == """
      K2          0001D002CMUG                 000002
      K2          0002D001BKIT                 000001

      """
  })
}

// The lines at `zeros` are requested at 0. They count from 0, and go round if the request is
// shorter.
data RequestWithZeros { sample: SampleRequest, zeros: List<u8> }

// Returns the order's entry as the shop sends it, and with the lines at 0 taken out by hand.
// There's no way to take them out if a wanted component would lose its bundle.
fn RequestWithZeros.entries(self) -> (Text, Text?) {
  current = generated_order(@sample.current, @sample.has_picks).lines
    .map(line => "{word(line, line.goods.quantity)}/{line.picked}")
    .join(" ")
  requested = generated_order(@sample.requested, false).lines
  var sent = "", by_hand = "", is_head_wanted = false, has_orphan = false
  for at, line in requested {
    is_wanted = not @zeros.any(zero => Int(zero) % requested.size == at)
    sent.add("{word(line, if is_wanted { line.goods.quantity } else { 0 })} ")
    if is_wanted { by_hand.add("{word(line, line.goods.quantity)} ") }
    if line.goods.kind != :component { is_head_wanted = is_wanted }
    if is_wanted and not is_head_wanted { has_orphan = true }
  }

  (
    entry_json("A1", current, sent),
    if has_orphan { none } else { entry_json("A1", current, by_hand) },
  )
}

fn word(line: Line, quantity: Int) -> Text {
  mark = match line.goods.kind {
    :item => ""
    :bundle => "*"
    :component => "+"
  }

  "{mark}{line.goods.sku}:{quantity}"
}

test "a request goes just as if its lines at 0 had been taken out by hand" (
  request: RequestWithZeros,
  has_nearest_option: Bool,
) with scenarios {
  options = if has_nearest_option { "--nearest" } else { "" }
  (sent, by_hand) = request.entries()
  with_tool(() => {
    write_file("expected", earlier_records)
    ran = run_requests([sent], "--out records {options}")
    if by_hand is some(entry) {
      expect ran == run_requests([entry], "--out expected {options}")
    } else {
      expect ran.exit_code == 2 and ran.stderr.ends_with("is still wanted\n")
    }

    expect read_file("records") == read_file("expected")
    expect not ran.stdout.contains("lowered to 0")
    saved = read_file("records") else panic("the file is never removed")
    expect not saved.lines().any(record => record.ends_with("000000"))
  })
}
