// These tests run the real main on a simulated machine, with the real Python.
import sim
import server/scenarios { CommandResult, check_all_or_nothing, read_file, run_command, write_file }
import server/scenarios { main_host, start_command }
import ./amendment
import ./legacy { FinalOrder, Legacy }
import ./order { Line }
import ./records
import ./samples { Name, SampleFile, SampleRequest, file_of, generated_order, valid_requests }

const example: [u8] = embed "../example/requests.json"

const example_records = """
  A100        0001D001LJAM                 000001
  A100        0002Q001LTEA                 000004
  A100        0003I004CSPOON               000002

  """

fn with_tool(scene: fn()) {
  scenarios.run(main, autostart: false, files: [("in", example), ("records", "earlier\n")], scene)
}

test "accepted orders are saved though another is refused" with scenarios {
  with_tool(() => {
    ran = run_command("in --out records")
    expect ran.exit_code == 1 and ran.stderr == ""
    expect ran.stdout.ends_with("3 orders: 1 amended, 1 unchanged, 1 refused\n")
    expect read_file("records") == example_records
    expect run_command("-", input: example) == ran
  })
}

test "every accepted order's records are saved, wherever the refused ones are" (drawn: SampleFile)
    with scenarios {
  file = valid_requests(drawn)
  var expected = "", exit_code = 0
  for at, sample in file {
    current = generated_order(sample.current, sample.has_picks)
    match amendment.decide(current, generated_order(sample.requested, false)) {
      :accepted(accepted) => for record in records.encode("A{at}", accepted.edits) {
        expected.add("{record}\n")
      }
      :partial(_) => panic("only `decide_nearest` gives a partial order")
      :refused(_) => exit_code = 1
    }
  }

  with_tool(() => {
    expect run_command("- --out records", input: file_of(file)).exit_code == exit_code
    expect read_file("records") == expected
  })
}

test "with nothing to change, no earlier records are left to be sent again" with scenarios {
  with_tool(() => {
    unchanged = `[{"order": "A1", "current": [], "requested": []}]`
    expect run_command("- --out records", input: unchanged).exit_code == 0
    expect read_file("records") == ""
  })
}

test "bad input saves nothing" with scenarios {
  with_tool(() => {
    expect run_command("x --out records")
      == CommandResult { exit_code: 2, stderr: "amend: \"x\": no such file or folder\n" }
    expect run_command("- --out records", input: `[{"order": "A1", "current": []}]`)
      == CommandResult { exit_code: 2, stderr: "amend: \"[0].requested\": is needed\n" }
    expect run_command("in --out in")
      == CommandResult { exit_code: 2, stderr: "amend: --out is the file of requests\n" }
    expect read_file("records") == "earlier\n"
    expect read_file("in") == example.utf8()
  })
}

// A bundle as the warehouse holds it, and as it's requested with and without its components.
const held_kit = `
  {"sku": "KIT", "quantity": 2, "components":
  [{"sku": "MUG", "quantity": 2, "picked": 0}, {"sku": "TEA", "quantity": 4, "picked": 0}]}
  `
const whole_kit = `
  {"sku": "KIT", "quantity": 2, "components":
  [{"sku": "MUG", "quantity": 2}, {"sku": "TEA", "quantity": 4}]}
  `
const loose_kit = `{"sku": "KIT", "quantity": 2}`

fn request_json(id: Str, current: [Str], requested: [Str]) -> Text {
  "\{\"order\":\"{id}\",\"current\":[{current.join(",")}],\"requested\":[{requested.join(",")}]}"
}

fn run_requests(requests: [Text]) -> CommandResult {
  run_command("- --out records", input: "[{requests.join(",")}]")
}

fn needs_components(id: Str, sku: Str) -> CommandResult {
  CommandResult {
    exit_code: 2,
    stderr: "amend: order {id}, requested: bundle {sku} needs its `components`\n",
  }
}

test "a bundle that's requested without its components is wrong input" with scenarios {
  with_tool(() => {
    expect run_requests([request_json("K1", [held_kit], [loose_kit])])
      == needs_components("K1", "KIT")

    // Null counts as missing, one of two bundles is enough, and picks make no difference.
    jam = request_json(
      "J1",
      [`{"sku": "JAM", "quantity": 1, "picked": 0}`],
      [`{"sku": "JAM", "quantity": 2}`],
    )
    picked_kit = held_kit.replace(`"picked": 0`, `"picked": 2`)
    null_kit = `{"sku": "KIT", "quantity": 2, "components": null}`
    expect run_requests([jam, request_json("K2", [held_kit, picked_kit], [whole_kit, null_kit])])
      == needs_components("K2", "KIT")

    // The first such order is named, and the first such SKU in its request.
    box =
      `{"sku": "BOX", "quantity": 1, "components": [{"sku": "PEN", "quantity": 1, "picked": 1}]}`
    expect run_requests([
      request_json("K3", [box, held_kit], [loose_kit, `{"sku": "BOX", "quantity": 1}`]),
      request_json("K1", [held_kit], [loose_kit]),
    ]) == needs_components("K3", "KIT")

    expect read_file("records") == "earlier\n"
  })
}

// This reads the saved records, as the warehouse would, and doesn't count lines as the rule does.
test "no records delete a bundle and insert a loose item of its SKU" (sample: SampleRequest)
    with scenarios {
  with_tool(() => {
    write_file("records", "")
    expect run_command("- --out records", input: file_of([sample])).exit_code <= 2
    saved = read_file("records") else panic("the file is never removed")
    changes =
      saved.lines().map(record => "{record[16..17]} {record[20..21]} {record[21..41].trim()}")
    for sku in Name.all {
      expect not (changes.has("D B {sku.name}") and changes.has("I L {sku.name}"))
    }
  })
}

test "a bundle can be removed, emptied, lowered, or made from or joined by a loose item"
    with scenarios {
  held_loose = `{"sku": "KIT", "quantity": 2, "picked": 0}`
  held_one = `{"sku": "KIT", "quantity": 1, "picked": 0}`
  picked_kit = `
    {"sku": "KIT", "quantity": 2, "components":
    [{"sku": "MUG", "quantity": 2, "picked": 2}, {"sku": "TEA", "quantity": 4, "picked": 4}]}
    `
  one_kit = whole_kit.replace(`"KIT", "quantity": 2`, `"KIT", "quantity": 1`)
  with_tool(() => {
    ran = run_requests([
      request_json("K4", [held_kit], [whole_kit, `{"sku": "KIT", "quantity": 1}`]),
      request_json("K5", [held_kit, held_one], [`{"sku": "KIT", "quantity": 3}`]),
      request_json("K6", [held_kit], [`{"sku": "KIT", "quantity": 2, "components": []}`]),
      request_json("K7", [held_loose], [whole_kit]),
      request_json("K8", [picked_kit], [one_kit]),
    ])
    expect ran.exit_code == 0
    expect read_file("records") == """
      K4          0001I004LKIT                 000001
      K5          0001D003CTEA                 000004
      K5          0002D002CMUG                 000002
      K5          0003D001BKIT                 000002
      K5          0004Q001LKIT                 000003
      K6          0001D003CTEA                 000004
      K6          0002D002CMUG                 000002
      K7          0001D001LKIT                 000002
      K7          0002I001BKIT                 000002
      K7          0003I002CMUG                 000002
      K7          0004I003CTEA                 000004
      K8          0001Q001BKIT                 000001

      """
  })
}

test "the records never replace the requests, whichever way those were read" (file: SampleFile)
    with scenarios {
  requests = file_of(valid_requests(file))
  with_tool(() => {
    write_file("in", requests)
    for source in ["in", "-"] {
      expect run_command("{source} --out in", input: requests)
        == CommandResult { exit_code: 2, stderr: "amend: --out is the file of requests\n" }
      expect read_file("in") == requests
    }
  })
}

test "an empty pipe isn't mistaken for an empty file of records" with scenarios {
  with_tool(() => {
    write_file("records", "")
    expect run_command("- --out records", input: "")
      == CommandResult { exit_code: 2, stderr: "amend: must be JSON, but is empty\n" }
  })
}

test "whatever fails, the file holds the earlier records or all the new ones" with scenarios {
  with_tool(() => check_all_or_nothing("in --out records"))
}

test "records that are in place count as saved, though their folder couldn't be synced"
    with scenarios {
  with_tool(() => {
    main_host().set_disk_fault(:error_after(1))  // The file's own sync works.
    ran = run_command("in --out records")
    expect read_file("records") == example_records
    expect ran.exit_code == 1 and ran.stdout == run_command("in").stdout
    expect ran.stderr.starts_with("amend: the records were saved, but a power cut could undo that")
  })
}

test "whichever call of the disk fails, the exit code says what's in the file" with scenarios {
  earlier: Text? = each(none, "earlier\n", example_records)
  with_tool(() => {
    // Each run fails one call later than the last, until a run makes no more calls than that.
    var working_calls = 0
    loop {
      main_host().edit_disk(disk => { _ = disk.files.swap_remove("records") })
      if earlier is some(text) { write_file("records", text) }
      main_host().edit_disk(disk => { disk.failing_calls = [working_calls] })
      ran = run_command("in --out records")
      was_spared = main_host().edit_disk(disk => replace(edit disk.failing_calls, []).size > 0)
      match ran.exit_code {
        1 => expect read_file("records") == example_records
        else => expect ran.exit_code is 2 | 3 and read_file("records") == earlier
      }

      if was_spared {
        expect ran.exit_code == 1 and ran.stderr == "" and working_calls > 0
        break
      }

      working_calls += 1
    }
  })
}

test "a save that fails isn't taken to have worked because the same records were there"
    with scenarios {
  with_tool(() => {
    write_file("records", example_records)
    main_host().set_disk_fault(each(:full, :error))
    expect run_command("in --out records").exit_code == 3
  })
}

test "if nobody reads the report, the exit code still says that the records were saved"
    with scenarios {
  with_tool(() => {
    process = start_command("- --out records")
    process.close_output()
    process.type_bytes(example)
    process.close_input()
    expect process.wait_for_exit(10s) == 5
    expect process.stderr()
      .starts_with("amend: the records were saved, but the report is incomplete")
    expect read_file("records") == example_records
  })
}

test "nothing is saved if the old reader rejects a record" with scenarios {
  with_tool(() => {
    Legacy.apply.answer_next(:ok(:rejected("record 2: it's out of sequence")))
    message = "order A100: the old reader rejected record 2: it's out of sequence"
    expect run_command("in --out records")
      == CommandResult { exit_code: 4, stderr: "amend: {message}, so no records were saved\n" }
    expect read_file("records") == "earlier\n"
  })
}

type OldCall = read_new_records | write_old_records | read_old_records

// Stands in for the old programs on unchanged orders, and crashes in one call. An exception in
// Python, or the end of its process, reaches Stet as a panic.
type Crashing { order_id: Text, call: OldCall }

fn Crashing.reach(self, order_id: Str, call: OldCall) {
  if order_id == @order_id and call == @call { panic("Python crashed") }
}

Crashing is Legacy {
  fn write(self, order_id: Str, _current: [Line], _requested: [Line]) -> Legacy.write {
    @reach(order_id, :write_old_records)
    :ok(["an old record"])
  }

  fn apply(self, order_id: Str, current: [Line], written: [Text]) -> Legacy.apply {
    @reach(order_id, if written.is_empty() { :read_new_records } else { :read_old_records })
    :ok(:applied(FinalOrder { lines: copy current, canceled_picks: 0 }))
  }
}

test "whichever call of Python crashes, its order is named and nothing is saved" with scenarios {
  order_id = each("A0", "A1", "A2")
  call = each(OldCall.all)
  program = if call == :write_old_records { "writer" } else { "reader" }
  requests = file_of(List.filled(3, SampleRequest { current: [], requested: [], has_picks: false }))
  sim.allow_panics(1)
  with Legacy = Crashing { order_id, call } {
    with_tool(() => {
      ran = run_command("- --out records", input: requests)
      expect ran.exit_code == 4 and ran.stdout == ""
      expect ran.stderr.ends_with(
        "amend: order {order_id}: the old {program} crashed, so no records were saved\n"
      )
      expect read_file("records") == "earlier\n"
    })
  }
}
