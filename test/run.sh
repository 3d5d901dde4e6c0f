#!/bin/sh
# Tests the output and exit codes of the built program, $PROGRAM. It runs in an empty folder.
set -eu

# Runs a command, saves what it prints in the files out and err, and checks its exit code.
expect_exit() {
  expected_code=$1
  shift
  code=0
  "$@" > out 2> err || code=$?
  if [ "$code" != "$expected_code" ]; then
    echo "$*: expected exit code $expected_code, but got $code: $(cat err)"
    exit 1
  fi
}

expect_text() {
  grep -qF -- "$2" "$1" || { echo "expected '$2' in $1, but got: $(cat "$1")"; exit 1; }
}

here=$(dirname "$0")
demo=$here/../demo

run_demo() {
  python3 "$demo/with_dictionaries.py" "$demo/dictionaries.json" \
    "$PROGRAM" "$demo/letter.txt" --period 1794 --rules "$demo/rules.txt" "$@"
}

expect_exit 0 run_demo
diff "$demo/glossary.txt" out

# The servers' own count agrees with the glossary's.
expect_exit 1 run_demo --allowance 45
expect_text out 'Skipped because the allowance ran out:'
expect_text out 'Requests used: 45 of 45'
expect_text err 'got 45 requests'

expect_exit 2 "$PROGRAM" "$demo/letter.txt" --period 1794 --rules missing
expect_text err 'no such file or folder'

expect_exit 0 "$PROGRAM" --help
expect_text out usage
