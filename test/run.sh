#!/bin/sh
# Tests the output and exit codes of the built program, $PROGRAM. It runs in an empty folder.
set -eu

# Runs a command, saves what it prints in the files out and err, and checks its exit code.
expect_exit() {
  expected_code=$1
  shift
  code=0
  "$@" > out 2> err || code=$?
  if [ "$code" != "$expected_code" ]; then
    echo "$*: expected exit code $expected_code, but got $code: $(cat err)"
    exit 1
  fi
}

expect_text() {
  grep -qF -- "$2" "$1" || { echo "expected '$2' in $1, but got: $(cat "$1")"; exit 1; }
}

cat > event.json <<'END'
{
  "guests": 20,
  "outline": [[0, 0], [12, 0], [12, 8], [0, 8]],
  "kitchen": {"at": [0, 4], "width": 1.2},
  "exits": [{"at": [12, 4], "width": 1.6}],
  "tables": [{"diameter": 1.8, "seats": 10, "count": 2}]
}
END

expect_exit 0 "$PROGRAM" event.json --out plan.svg
expect_text out 'Fits: 20 guests at 2 tables.'
expect_text plan.svg 'id="table-2"'

sed 's/"guests": 20/"guests": 23/' event.json > more.json
expect_exit 1 "$PROGRAM" - < more.json
expect_text out 'Short by 3 seats'

expect_exit 2 "$PROGRAM" missing
expect_text err 'no such file or folder'

expect_exit 0 "$PROGRAM" --help
expect_text out usage
