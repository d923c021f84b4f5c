#!/bin/sh
# Tests the output and exit codes of the built program, $PROGRAM. It runs in an empty folder.
set -eu

# Runs a command, saves what it prints in the files out and err, and checks its exit code.
expect_exit() {
  expected_code=$1
  shift
  code=0
  "$@" > out 2> err || code=$?
  if [ "$code" != "$expected_code" ]; then
    echo "$*: expected exit code $expected_code, but got $code: $(cat err)"
    exit 1
  fi
}

expect_text() {
  grep -qF -- "$2" "$1" || { echo "expected '$2' in $1, but got: $(cat "$1")"; exit 1; }
}

cat > in <<'END'
districts north east
dispatchers ana
at 0s crash east
at 0s cover m1 from ana to north east: Mill Road
at 1s cover m2 from ana to north: the quay
at 1m restart east
END

expect_exit 0 "$PROGRAM" in --until 30s
expect_text out 'needs a proposal from east (down)'
expect_text out 'stuck behind m1'

expect_exit 0 "$PROGRAM" < in
expect_text out 'Overall order: m1, m2'

expect_exit 2 "$PROGRAM" missing
expect_text err 'no such file or folder'

expect_exit 0 "$PROGRAM" --help
expect_text out usage
