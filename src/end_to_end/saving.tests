// What the file of records holds after a run, even if the disk, the report or a check fails.
import server/scenarios { check_all_or_nothing, main_host, read_file, run_command, start_command }
import server/scenarios { CommandResult, write_file }
import ../amendment
import ../legacy { Legacy }
import ../main { earlier_records, example, example_records, run_requests, with_tool }
import ../records
import ../samples { SampleFile, entry_json, file_of, generated_order, valid_requests }

test "every accepted order's records are saved, wherever the refused ones are" (drawn: SampleFile)
    with scenarios {
  file = valid_requests(drawn)
  var expected = "", exit_code = 0
  for at, sample in file {
    current = generated_order(sample.current, sample.has_picks)
    match amendment.decide(current, generated_order(sample.requested, false)) {
      :accepted(accepted) => for record in records.encode("A{at}", accepted.edits) {
        expected.add("{record}\n")
      }
      :partial(_) | :no_nearest(_) => panic("only `decide_nearest` looks for a nearest order")
      :refused(_) => exit_code = 1
    }
  }

  with_tool(() => {
    expect run_command("- --out records", input: file_of(file)).exit_code == exit_code
    expect read_file("records") == expected
  })
}

test "with nothing to change, no earlier records are left to be sent again" with scenarios {
  with_tool(() => {
    unchanged = entry_json("A1", "", "")
    expect run_requests([unchanged]).exit_code == 0
    expect read_file("records") == ""
  })
}

test "whatever fails, the file holds the earlier records or all the new ones" with scenarios {
  with_tool(() => check_all_or_nothing("in --out records"))
}

test "records that are in place count as saved, though their folder couldn't be synced"
    with scenarios {
  with_tool(() => {
    main_host().set_disk_fault(:error_after(1))  // The file's own sync works.
    ran = run_command("in --out records")
    expect read_file("records") == example_records
    expect ran.exit_code == 1 and ran.stdout == run_command("in").stdout
    expect ran.stderr.starts_with("amend: the records were saved, but a power cut could undo that")
  })
}

test "whichever call of the disk fails, the exit code says what's in the file" with scenarios {
  earlier: Text? = each(none, earlier_records, example_records)
  with_tool(() => {
    // Each run fails one call later than the last, until a run makes no more calls than that.
    var working_calls = 0
    loop {
      main_host().edit_disk(disk => { _ = disk.files.swap_remove("records") })
      if earlier is some(text) { write_file("records", text) }
      main_host().edit_disk(disk => { disk.failing_calls = [working_calls] })
      ran = run_command("in --out records")
      was_spared = main_host().edit_disk(disk => replace(edit disk.failing_calls, []).size > 0)
      match ran.exit_code {
        1 => expect read_file("records") == example_records
        else => expect ran.exit_code is 2 | 3 and read_file("records") == earlier
      }

      if was_spared {
        expect ran.exit_code == 1 and ran.stderr == "" and working_calls > 0
        break
      }

      working_calls += 1
    }
  })
}

test "records can't be saved in a folder that's missing" with scenarios {
  with_tool(() => {
    ran = run_requests([entry_json("A1", "TEA:1", "TEA:2")], "--out missing/records.txt")
    expect ran.exit_code == 3 and ran.stdout == ""
    expect ran.stderr.starts_with("amend: couldn't save the records")
  })
}

test "a save that fails isn't taken to have worked because the same records were there"
    with scenarios {
  with_tool(() => {
    write_file("records", example_records)
    main_host().set_disk_fault(each(:full, :error))
    expect run_command("in --out records").exit_code == 3
  })
}

test "if nobody reads the report, the exit code still says that the records were saved"
    with scenarios {
  with_tool(() => {
    process = start_command("- --out records")
    process.close_output()
    process.type_bytes(example)
    process.close_input()
    expect process.wait_for_exit(10s) == 5
    expect process.stderr()
      .starts_with("amend: the records were saved, but the report is incomplete")
    expect read_file("records") == example_records
  })
}

test "nothing is saved if the old reader rejects a record" with scenarios {
  with_tool(() => {
    Legacy.apply.answer_next(:ok(:rejected("record 2: it's out of sequence")))
    message = "order A100: the old reader rejected record 2: it's out of sequence"
    expect run_command("in --out records")
      == CommandResult { exit_code: 4, stderr: "amend: {message}, so no records were saved\n" }
    expect read_file("records") == earlier_records
  })
}
