// Files of requests that are wrong, and an --out that would replace one. test/sources.py tries the
// links and descriptors that only a real machine has.
import server/scenarios { read_file, run_command, write_file }
import ../main { earlier_records, example, with_tool, wrong_input }
import ../samples { SampleFile, file_of, valid_requests }

test "bad input saves nothing" with scenarios {
  with_tool(() => {
    expect run_command("x --out records") == wrong_input(`"x": no such file or folder`)
    expect run_command("- --out records", input: `[{"order": "A1", "current": []}]`)
      == wrong_input(`"[0].requested": is needed`)
    expect run_command("in --out in") == wrong_input("--out is the file of requests")
    expect read_file("records") == earlier_records
    expect read_file("in") == example.utf8()
  })
}

test "the records never replace the requests, whichever way those were read" (file: SampleFile)
    with scenarios {
  requests = file_of(valid_requests(file))
  with_tool(() => {
    write_file("in", requests)
    for source in ["in", "-"] {
      expect run_command("{source} --out in", input: requests)
        == wrong_input("--out is the file of requests")
      expect read_file("in") == requests
    }
  })
}

test "an empty pipe isn't mistaken for an empty file of records" with scenarios {
  with_tool(() => {
    write_file("records", "")
    expect run_command("- --out records", input: "") == wrong_input("must be JSON, but is empty")
  })
}
