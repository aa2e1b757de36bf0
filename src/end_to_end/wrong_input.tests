// Files of requests that are wrong, and an --out that would replace one. test/sources.py tries the
// links and descriptors that only a real machine has.
import server/scenarios { read_file, run_command, write_file }
import ../main { earlier_records, example, run_requests, with_tool, wrong_input }
import ../samples { SampleFile, entry_json, file_of, valid_requests }

test "bad input saves nothing" with scenarios {
  with_tool(() => {
    expect run_command("x --out records") == wrong_input(`"x": no such file or folder`)
    expect run_command("- --out records", input: `[{"order": "A1", "current": []}]`)
      == wrong_input(`"[0].requested": is needed`)
    expect run_command("in --out in") == wrong_input("--out is the file of requests")
    expect run_command("in --out ./in") == wrong_input("--out is the file of requests")
    expect read_file("records") == earlier_records
    expect read_file("in") == example.utf8()
  })
}

test "an order can't be listed twice, even with another in between" with scenarios {
  entries = [
    entry_json("A1", "TEA:1", "TEA:2"),
    entry_json("A2", "", ""),
    entry_json("A1", "TEA:2", "TEA:3"),
  ]
  with_tool(() => {
    expect run_requests(entries) == wrong_input("order A1 is listed twice")
  })
}

test "a named file's own mistake is reported before an --out that would replace it" with scenarios {
  with_tool(() => {
    write_file("in", "[1]")
    ran = run_command("in --out in")
    expect ran.exit_code == 2 and ran == run_command("in")
    expect read_file("in") == "[1]"
  })
}

test "the records never replace the requests, whichever way those were read" (file: SampleFile)
    with scenarios {
  requests = file_of(valid_requests(file))
  with_tool(() => {
    write_file("in", requests)
    for source in ["in", "-"] {
      expect run_command("{source} --out in", input: requests)
        == wrong_input("--out is the file of requests")
      expect read_file("in") == requests
    }
  })
}

test "an empty pipe isn't mistaken for an empty file of records" with scenarios {
  with_tool(() => {
    write_file("records", "")
    expect run_command("- --out records", input: "") == wrong_input("must be JSON, but is empty")
  })
}
