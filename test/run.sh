#!/bin/sh
# Tests the output and exit codes of the built program, $PROGRAM. It runs in an empty folder.
set -eu

# Runs a command, saves what it prints in the files out and err, and checks its exit code.
expect_exit() {
  expected_code=$1
  shift
  code=0
  "$@" > out 2> err || code=$?
  if [ "$code" != "$expected_code" ]; then
    echo "$*: expected exit code $expected_code, but got $code: $(cat err)"
    exit 1
  fi
}

expect_text() {
  grep -qF -- "$2" "$1" || { echo "expected '$2' in $1, but got: $(cat "$1")"; exit 1; }
}

cat > script <<'END'
rooms north south
buses bus12 bus14
08:00 bus12 out-of-range
09:00 north detour 7A via Mill Street
09:00 south cancel 7A
14:00 bus12 in-range
END
expect_exit 0 "$PROGRAM" run script
expect_text out '7A    2 of 2  south#1 (cancel 7A)'
expect_text out 'beats north#1 (detour 7A via Mill Street)'

echo 'loss 100%' >> script
expect_exit 1 "$PROGRAM" run - < script
expect_text out FAILED

expect_exit 2 "$PROGRAM" run missing
expect_text err 'no such file or folder'

if [ -w /dev/full ]; then
  expect_exit 3 sh -c '"$0" run script > /dev/full' "$PROGRAM"
  expect_exit 3 sh -c '"$0" generate > /dev/full' "$PROGRAM"
fi

expect_exit 0 "$PROGRAM" --help
expect_text out usage
