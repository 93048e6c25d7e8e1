#!/bin/sh
# Tests the output and exit codes of the built program, $PROGRAM. It runs in an empty folder.
set -eu

# Runs a command, saves what it prints in the files out and err, and checks its exit code.
expect_exit() {
  expected_code=$1
  shift
  code=0
  "$@" > out 2> err || code=$?
  if [ "$code" != "$expected_code" ]; then
    echo "$*: expected exit code $expected_code, but got $code: $(cat err)"
    exit 1
  fi
}

expect_text() {
  grep -qF -- "$2" "$1" || { echo "expected '$2' in $1, but got: $(cat "$1")"; exit 1; }
}

cat > schedule <<'END'
period 2027-01-01 to 2027-12-31
region WA
  offset +08:00
show music
  daily
  at 00:00 to 24:00
END
expect_exit 0 "$PROGRAM" schedule
expect_text out 'WA: ok'

printf 'show news\ndaily\nat 19:00 for 30m\n' >> schedule
expect_exit 1 "$PROGRAM" < schedule
expect_text out 'Fri 2027-01-01 19:00 +08:00  clash: music overlaps news'

expect_exit 2 "$PROGRAM" missing
expect_text err 'no such file or folder'

expect_exit 0 "$PROGRAM" --help
expect_text out usage

expect_exit 2 "$PROGRAM" --unknown
expect_exit 2 "$PROGRAM" schedule schedule

# A report that's lost mustn't look like a verdict.
if [ -e /dev/full ]; then
  expect_exit 3 sh -c '"$PROGRAM" schedule > /dev/full'
  expect_text err 'the report is incomplete'
  expect_exit 3 sh -c '"$PROGRAM" --list 2027-01-01 schedule > /dev/full'
  expect_text err 'the listing is incomplete'
fi
