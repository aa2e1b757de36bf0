// The file that --out names: which files it must not be, and how it's saved.
//
// It must not be where the report goes, or the file of requests. How that file is recognized
// depends on how the requests arrive:
//
//   amend - < in.json, or /dev/stdin < in.json    it's standard input's file    before reading
//   amend in.json                                 it's the file that was named  after reading
//   cat in.json | amend -                         it has the bytes that came    after reading
//
// In this module, `source` is the REQUESTS argument, or none for -.
import io

pub table Clash | message: Str {
  with_report   | "--out is where the report goes"
  with_requests | "--out is the file of requests"
}

// Standard input's file can't wait until the requests have been read. Some of it may have been read
// before this run, and what's left may not be JSON at all.
pub fn check_before_reading(out: Path, source: Path?) {
  if is_report_place(out) { fail Clash.with_report }
  if (source is none or is_named_source(out, source)) and is_stdin_file(out) {
    fail Clash.with_requests
  }
}

// What comes through a pipe can't be traced to its file, so any file with just the bytes that were
// read counts as the file of requests.
pub fn check_after_reading(out: Path, source: Path?, bytes_read: [u8]) {
  if is_named_source(out, source) or is_file_with_bytes(out, bytes_read) {
    fail Clash.with_requests
  }
}

// Replaces an ordinary file with the records, all or nothing. A pipe or a device is written to.
pub fn save(out: Path, records: Str) {
  // `io.save_or_print` takes the name /dev/null, but fails if it's given a link to that device.
  if is_null(out) { return }

  earlier = io.stat(out)
  io.save_or_print(out, add => add(records)) catch e {
    // A save can still fail once it has replaced the file, as it syncs the folder.
    was_replaced = io.stat(out) != earlier and is_file_with_bytes(out, records)
    if not was_replaced { fail e }
    Log.line("amend: the records were saved, but a power cut could undo that: {e}")
  }
}

// True if `path` leads to the same place as standard output, unless that's /dev/null. /dev/tty is
// a file of its own, but leads to the terminal.
fn is_report_place(path: Path) -> Bool {
  if is_null(path) { return false }
  io.is_same_file(path, "/dev/stdout")
    or (Terminal.is_terminal(:output) and io.is_same_file(path, "/dev/tty"))
}

fn is_null(path: Path) -> Bool { io.is_same_file(path, "/dev/null") }

fn is_named_source(path: Path, source: Path?) -> Bool {
  source is some(named) and io.is_same_file(named, path)
}

// Only an ordinary file counts, since a terminal or a socket holds no requests to lose.
fn is_stdin_file(path: Path) -> Bool {
  io.stat(path) is some(stat) and stat.kind == :file and io.is_same_file(path, "/dev/stdin")
}

// True if `path` is an ordinary file, and these bytes are all that's in it.
fn is_file_with_bytes(path: Path, bytes: [u8]) -> Bool {
  io.stat(path) is some(stat)
    and stat.kind == :file
    and stat.size == bytes.size
    and io.read(path) == bytes
}
