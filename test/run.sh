#!/bin/sh
# Runs the built program, $PROGRAM, on the examples and on input that it has to refuse.
set -eu

examples=$(cd "$(dirname "$0")/../examples" && pwd)
scratch=$(mktemp -d)
trap 'rm -rf "$scratch"' EXIT
cd "$scratch"

# Runs a command, saves what it prints in the files out and err, and checks its exit code.
expect_exit() {
  expected_code=$1
  shift
  code=0
  "$@" > out 2> err || code=$?
  if [ "$code" != "$expected_code" ]; then
    echo "$*: expected exit code $expected_code, but got $code: $(cat err)"
    exit 1
  fi
}

expect_exit 0 "$PROGRAM" "$examples/ana.json"
diff "$examples/ana.txt" out

expect_exit 0 "$PROGRAM" "$examples/maya.json"
diff "$examples/maya.txt" out

expect_exit 0 "$PROGRAM" --caseload "$examples/caseload.json"
diff "$examples/caseload.txt" out

echo '{}' > empty.json
expect_exit 1 "$PROGRAM" empty.json
expect_exit 1 "$PROGRAM" --caseload empty.json
expect_exit 2 "$PROGRAM" missing.json
