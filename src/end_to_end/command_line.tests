// Help, and arguments that a script might pass on.
import server/scenarios { CommandResult, read_file, run_command }
import ../main { earlier_records, example_records, with_tool }

const help = """
  usage: amend [options] REQUESTS
  Works out the records that amend each order, and compares them with the old writer's.
    REQUESTS    a JSON file of orders and what's requested, or - for standard input
    --out FILE  save the records for the warehouse here
    --nearest   in place of refusing a request, get as near to it as the picks allow
    -h, --help

  """

test "help saves nothing, so it exits with 2 if any argument is --out" with scenarios {
  with_tool(() => {
    for args in ["in --help --out records", "--out=records -h", "-h --out", "-h -- --out=x"] {
      expect run_command(args) == CommandResult { exit_code: 2, stdout: help }
    }

    for args in ["in --help", "-h", "--help --output", "--help ./--out"] {
      expect run_command(args) == CommandResult { exit_code: 0, stdout: help }
    }

    expect read_file("records") == earlier_records
  })
}

table Argument | word: Str {
  requests     | "in"
  nearest      | "--nearest"
  long_help    | "--help"
  short_help   | "-h"
  version      | "--version"
  bare_out     | "--out"
  other_out    | "--out=other"
  last_option  | "--"
}

type Arguments = List<Argument> where it.size <= 4

test "whatever a script passes on, it never sends the earlier records" (
  passed: Arguments,
  is_joined: Bool,
) with scenarios {
  out = if is_joined { "--out=records" } else { "--out records" }
  partial = if passed.has(:nearest) {
    "A101        0001Q001LTEA                 000003\n"
  } else {
    ""
  }

  with_tool(() => {
    ran = run_command("{passed.map(argument => argument.word).join(" ")} {out}".trim())
    is_sent = ran.exit_code is 0 | 1 | 5
    expect read_file("records") == if is_sent { example_records + partial } else { earlier_records }
  })
}
