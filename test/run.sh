#!/bin/sh
# Tests the output and exit codes of the built program, $PROGRAM. It runs in an empty folder.
set -eu

# Runs a command, saves what it prints in the files out and err, and checks its exit code.
expect_exit() {
  expected_code=$1
  shift
  code=0
  "$@" > out 2> err || code=$?
  if [ "$code" != "$expected_code" ]; then
    echo "$*: expected exit code $expected_code, but got $code: $(cat err)"
    exit 1
  fi
}

expect_text() {
  grep -qF -- "$2" "$1" || { echo "expected '$2' in $1, but got: $(cat "$1")"; exit 1; }
}

example=$(dirname "$0")/../example
cp "$example/requests.json" .

expect_exit 1 "$PROGRAM" requests.json --out records.txt
diff "$example/report.txt" out
sed -n 's/^  A100/A100/p' out | diff - records.txt

expect_exit 1 "$PROGRAM" - < requests.json
diff "$example/report.txt" out

expect_exit 2 "$PROGRAM" - --out requests.json < requests.json
diff "$example/requests.json" requests.json

{ echo '# export'; cat requests.json; } > headed.json
cp headed.json in.json
expect_exit 2 sh -c '{ read -r header; "$PROGRAM" - --out in.json; } < in.json'
expect_text err '--out is the file of requests'
diff headed.json in.json

# However the requests arrive, and whatever --out calls their file, they're never replaced. Any
# other file is, even one of the same size.
ln -s requests.json symbolic
ln requests.json hard
for reading in \
  '"$PROGRAM" requests.json' \
  '"$PROGRAM" symbolic' \
  '"$PROGRAM" - < requests.json' \
  '"$PROGRAM" - <> requests.json' \
  '"$PROGRAM" /dev/stdin < requests.json' \
  'cat requests.json | "$PROGRAM" -' \
  'cat requests.json | "$PROGRAM" /dev/stdin'
do
  for name in requests.json "$PWD/requests.json" symbolic hard; do
    expect_exit 2 sh -c "$reading"' --out "$0"' "$name"
    expect_text err '--out is the file of requests'
    diff "$example/requests.json" "$name"
  done

  tr A B < requests.json > other
  expect_exit 1 sh -c "$reading --out other"
  diff records.txt other
done

# The records can't go where the report does.
echo earlier > log.txt
expect_exit 2 sh -c '"$PROGRAM" requests.json --out log.txt >> log.txt'
expect_text err '--out is where the report goes'
echo earlier | diff - log.txt

for name in out /dev/stdout; do
  expect_exit 2 "$PROGRAM" requests.json --out "$name"
  expect_text err '--out is where the report goes'
  diff /dev/null out
done

expect_exit 2 "$PROGRAM" missing
expect_text err 'no such file or folder'

expect_exit 3 "$PROGRAM" requests.json --out missing/records.txt
expect_text err "couldn't save the records"

# The records are saved even if the report can't be printed.
if [ -w /dev/full ]; then
  expect_exit 5 sh -c '"$PROGRAM" requests.json --out unreported.txt > /dev/full'
  expect_text err 'the records were saved, but the report is incomplete'
  diff records.txt unreported.txt

  expect_exit 5 sh -c '"$PROGRAM" requests.json > /dev/full'
  expect_text err 'amend: the report is incomplete'
fi

expect_exit 0 "$PROGRAM" --help
expect_text out usage

expect_exit 2 "$PROGRAM" --help --out records.txt
expect_text out usage
