#!/bin/sh
# Runs the built program, $PROGRAM, on the example, and asks it for help. It starts in an empty folder.
# A case about where the requests come from belongs in sources.py, and one about where the report or
# the records go in destinations.py.
set -eu

# Runs a command, saves what it prints in the files out and err, and checks its exit code.
expect_exit() {
  expected_code=$1
  shift
  code=0
  "$@" > out 2> err || code=$?
  if [ "$code" != "$expected_code" ]; then
    echo "$*: expected exit code $expected_code, but got $code: $(cat err)"
    exit 1
  fi
}

expect_text() {
  grep -qF -- "$2" "$1" || { echo "expected '$2' in $1, but got: $(cat "$1")"; exit 1; }
}

example=$(dirname "$0")/../example
cp "$example/requests.json" .

expect_exit 1 "$PROGRAM" requests.json --out records.txt
diff "$example/report.txt" out
sed -n 's/^  A100/A100/p' out | diff - records.txt

expect_exit 0 "$PROGRAM" --help
expect_text out usage

expect_exit 2 "$PROGRAM" --help --out records.txt
expect_text out usage
