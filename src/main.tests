// These tests run the real main on a simulated machine, with the real Python.
import sim
import server/scenarios { CommandResult, check_all_or_nothing, read_file, run_command, write_file }
import ./amendment
import ./legacy { FinalOrder, Legacy }
import ./order { Line }
import ./records
import ./samples { SampleFile, SampleRequest, file_of, generated_order }

const example: [u8] = embed "../example/requests.json"

const example_records = """
  A100        0001D001LJAM                 000001
  A100        0002Q001LTEA                 000004
  A100        0003I004CSPOON               000002

  """

fn with_tool(scene: fn()) {
  scenarios.run(main, autostart: false, files: [("in", example), ("records", "earlier\n")], scene)
}

test "accepted orders are saved though another is refused" with scenarios {
  with_tool(() => {
    ran = run_command("in --out records")
    expect ran.exit_code == 1 and ran.stderr == ""
    expect ran.stdout.ends_with("3 orders: 1 amended, 1 unchanged, 1 refused\n")
    expect read_file("records") == example_records
    expect run_command("-", input: example) == ran
  })
}

test "every accepted order's records are saved, wherever the refused ones are" (file: SampleFile)
    with scenarios {
  var expected = "", exit_code = 0
  for at, sample in file {
    current = generated_order(sample.current, sample.has_picks)
    match amendment.decide(current, generated_order(sample.requested, false)) {
      :accepted(accepted) => for record in records.encode("A{at}", accepted.edits) {
        expected.add("{record}\n")
      }
      :refused(_) => exit_code = 1
    }
  }

  with_tool(() => {
    expect run_command("- --out records", input: file_of(file)).exit_code == exit_code
    expect read_file("records") == expected
  })
}

test "with nothing to change, no earlier records are left to be sent again" with scenarios {
  with_tool(() => {
    unchanged = `[{"order": "A1", "current": [], "requested": []}]`
    expect run_command("- --out records", input: unchanged).exit_code == 0
    expect read_file("records") == ""
  })
}

test "bad input saves nothing" with scenarios {
  with_tool(() => {
    expect run_command("x --out records")
      == CommandResult { exit_code: 2, stderr: "amend: \"x\": no such file or folder\n" }
    expect run_command("- --out records", input: `[{"order": "A1", "current": []}]`)
      == CommandResult { exit_code: 2, stderr: "amend: \"[0].requested\": is needed\n" }
    expect run_command("in --out in")
      == CommandResult { exit_code: 2, stderr: "amend: --out is the file of requests\n" }
    expect read_file("records") == "earlier\n"
    expect read_file("in") == example.utf8()
  })
}

test "the records never replace the requests, whichever way those were read" (file: SampleFile)
    with scenarios {
  requests = file_of(file)
  with_tool(() => {
    write_file("in", requests)
    for source in ["in", "-"] {
      expect run_command("{source} --out in", input: requests)
        == CommandResult { exit_code: 2, stderr: "amend: --out is the file of requests\n" }
      expect read_file("in") == requests
    }
  })
}

test "an empty pipe isn't mistaken for an empty file of records" with scenarios {
  with_tool(() => {
    write_file("records", "")
    expect run_command("- --out records", input: "")
      == CommandResult { exit_code: 2, stderr: "amend: must be JSON, but is empty\n" }
  })
}

test "whatever fails, the file holds the earlier records or all the new ones" with scenarios {
  with_tool(() => check_all_or_nothing("in --out records"))
}

test "nothing is saved if the old reader rejects a record" with scenarios {
  with_tool(() => {
    Legacy.apply.answer_next(:ok(:rejected("record 2: it's out of sequence")))
    message = "order A100: the old reader rejected record 2: it's out of sequence"
    expect run_command("in --out records")
      == CommandResult { exit_code: 4, stderr: "amend: {message}, so no records were saved\n" }
    expect read_file("records") == "earlier\n"
  })
}

type OldCall = read_new_records | write_old_records | read_old_records

// Stands in for the old programs on unchanged orders, and crashes in one call. An exception in
// Python, or the end of its process, reaches Stet as a panic.
type Crashing { order_id: Text, call: OldCall }

fn Crashing.reach(self, order_id: Str, call: OldCall) {
  if order_id == @order_id and call == @call { panic("Python crashed") }
}

Crashing is Legacy {
  fn write(self, order_id: Str, _current: [Line], _requested: [Line]) -> Legacy.write {
    @reach(order_id, :write_old_records)
    :ok(["an old record"])
  }

  fn apply(self, order_id: Str, current: [Line], written: [Text]) -> Legacy.apply {
    @reach(order_id, if written.is_empty() { :read_new_records } else { :read_old_records })
    :ok(:applied(FinalOrder { lines: copy current, canceled_picks: 0 }))
  }
}

test "whichever call of Python crashes, its order is named and nothing is saved" with scenarios {
  order_id = each("A0", "A1", "A2")
  call = each(OldCall.all)
  program = if call == :write_old_records { "writer" } else { "reader" }
  requests = file_of(List.filled(3, SampleRequest { current: [], requested: [], has_picks: false }))
  sim.allow_panics(1)
  with Legacy = Crashing { order_id, call } {
    with_tool(() => {
      ran = run_command("- --out records", input: requests)
      expect ran.exit_code == 4 and ran.stdout == ""
      expect ran.stderr.ends_with(
        "amend: order {order_id}: the old {program} crashed, so no records were saved\n"
      )
      expect read_file("records") == "earlier\n"
    })
  }
}
