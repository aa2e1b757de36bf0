// amend REQUESTS [--out FILE] [--nearest]
//
// Writes an amendment for each request, compares it with the old writer's, and prints a report.
import cli
import io
import system
import tasks
import ./comparison { Batch, Mode, Request }
import ./input
import ./order { loosens_a_bundle }
import ./out_file
import ./report

// Works out the records that amend each order, and compares them with the old writer's.
data Options {
  requests: cli.FileOrDash,  // a JSON file of orders and what's requested, or - for standard input
  out: cli.File?,            // save the records for the warehouse here
  nearest: Bool,             // in place of refusing a request, get as near to it as the picks allow
}

Options is cli.Cli { requests as "REQUESTS", out as "--out FILE" }

fn Options.mode(self) -> Mode {
  if @nearest { :nearest } else { :exact }
}

// Scripts rely on these numbers, which README.md explains.
table ExitCode      | number: u8 {
  all_met           | 0
  some_unmet        | 1
  bad_input         | 2
  save_failed       | 3
  comparison_failed | 4
  report_lost       | 5
}

type Failure = bad_input(Text) | comparison_failed(Text) | save_failed(Text) | report_lost(Text)

// No record is saved until every order that was read has been through the old reader.
claim before compare_all(requests, _) {
  last input.parse_requests returned parsed and requests == parsed
}

claim before save_records(_, saved) { last compare_all returned compared and saved == compared }
claim never uses files except [files.read, save_records]

// No records that are saved leave an order with a loose item in place of a bundle.
claim before save_records(_, saved) {
  every compared in saved.comparisons {
    not loosens_a_bundle(compared.request.current.lines, compared.new_writer.final.lines)
  }
}

// The requests, and the bytes that they were read from.
data Input { requests: List<Request>, bytes: List<u8> }

fn read_input(source: Path?) -> Input {
  bytes = io.reader_or_stdin(source).read_all()
  Input { requests: input.parse_requests(bytes), bytes }
}

// Returns the requests, unless they or --out are wrong. Where several things are, the sequence of
// these steps decides which one is reported.
fn checked_requests(options: Options) -> List<Request> {
  {
    source = options.requests.path()
    out = options.out else return read_input(source).requests
    out_file.check_before_reading(out.path(), source)
    Input { requests, bytes } = take read_input(source)
    out_file.check_after_reading(out.path(), source, bytes)
    requests
  } catch e {
    fail Failure.bad_input(match e {
      io.Error(reason) => "{reason}"
      input.InvalidInput(invalid) => invalid.message
      out_file.Clash(clash) => clash.message
    })
  }
}

fn compare_all(requests: [Request], mode: Mode) -> Batch {
  // Every request is answered, in its turn.
  claim if succeeds {
    result.comparisons.map(compared => compared.request) == requests
  }

  Batch.of(requests, mode) catch e {
    fail Failure.comparison_failed("order {e.id}: {e.reason}, so no records were saved")
  }
}

fn save_records(path: Path, batch: Batch) {
  var records = ""
  for compared in batch.comparisons {
    for record in compared.new_writer.records { records.add("{record}\n") }
  }

  out_file.save(path, records) catch e {
    fail Failure.save_failed("couldn't save the records: {e}")
  }
}

fn run(options: Options) -> ExitCode {
  batch = compare_all(checked_requests(options), options.mode())
  if options.out is some(out) { save_records(out.path(), batch) }
  io.write_stdout(report.text(batch)) catch e {
    saved = if options.out is none { "" } else { "the records were saved, but " }
    fail Failure.report_lost("{saved}the report is incomplete: {e}")
  }

  are_all_met = batch.comparisons.all(compared => compared.decision is :accepted(_))
  if are_all_met { :all_met } else { :some_unmet }
}

fn report_error(exit_code: ExitCode, message: Str) -> u8 {
  io.report(exit_code.number, "amend: {system.unquoted_line(message)}")
}

// True if the options had no --out, or they weren't read and no argument could be one.
spec fn had_no_out() -> Bool {
  if cli.read<Options>(_, _, _, _, _) returned _ {
    every cli.read<Options>(_, _, _, _, _) returned options { options.out is none }
  } else {
    any Env.args() returned args {
      every arg in args { arg != "--out" and not arg.starts_with("--out=") }
    }
  }
}

fn main() -> u8 {
  // The exit code says whether the records were saved. These claims spell the numbers as a script
  // does, so that they check the table too.
  claim if save_records returned _ { result is 0 | 1 | 5 }
  claim (result == 3) == (save_records failed _)
  claim result is 2 | 4 or save_records called or had_no_out()

  // No exit gets around those claims.
  claim tasks.Exit.quit never called

  options = cli.read<Options>("amend", prints_help: false) catch e {
    exit_code = cli.report(e)

    // After 0, a script would send the records that an earlier run left in its file.
    has_out = Env.args().any(arg => arg == "--out" or arg.starts_with("--out="))
    return if has_out { ExitCode.bad_input.number } else { exit_code }
  }

  run(options).number catch failure {
    match failure {
      :bad_input(message) => report_error(:bad_input, message)
      :save_failed(message) => report_error(:save_failed, message)
      :comparison_failed(message) => report_error(:comparison_failed, message)
      :report_lost(message) => report_error(:report_lost, message)
    }
  }
}
