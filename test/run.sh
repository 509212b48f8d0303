#!/bin/sh
# Tests the output and exit codes of the built program, $PROGRAM. It runs in an empty folder.
set -eu

# Runs a command, saves what it prints in the files out and err, and checks its exit code.
expect_exit() {
  expected_code=$1
  shift
  code=0
  "$@" > out 2> err || code=$?
  if [ "$code" != "$expected_code" ]; then
    echo "$*: expected exit code $expected_code, but got $code: $(cat err)"
    exit 1
  fi
}

expect_text() {
  grep -qF -- "$2" "$1" || { echo "expected '$2' in $1, but got: $(cat "$1")"; exit 1; }
}

echo '{"week": 1, "weekly_cap": 1, "levels": [], "slots": [], "books": []}' > in
expect_exit 0 "$PROGRAM" in

demo="$(dirname "$0")/../demo/week.json"
expect_exit 0 "$PROGRAM" "$demo"
expect_text out 'banner        front-page   night-ferry  bo      due promise'
expect_exit 0 "$PROGRAM" "$demo" --author ann
expect_text out 'salt-crown: featured in fantasy-pick'

expect_exit 0 "$PROGRAM" "$(dirname "$0")/../demo/calendar.json"
expect_text out 'fantasy-pick  genre-shelf  ninth-tide   flo     due promise'
expect_text out 'romance-pick  genre-shelf  tea-and-ash  ed      pick'
expect_text out 'sidebar       new-voices   (closed)'
expect_text out 'UNMET: pick of front-page for salt-crown'

echo '{"week": 1, "weekly_cap": 1, "levels": ["a", "b"], "slots": [], "books": [],
  "policy": {"rest_weeks": 12}}' > in
expect_exit 0 "$PROGRAM" in
warning="feature-slots: no book can be promoted, since rest_weeks isn't less than lookback_weeks"
[ "$(cat err)" = "$warning" ] || { echo "expected the warning, but got: $(cat err)"; exit 1; }

expect_exit 2 "$PROGRAM" missing
expect_text err 'no such file or folder'

# A plan that couldn't be written mustn't look like a success.
if [ -w /dev/full ]; then
  expect_exit 3 sh -c '"$0" "$1" > /dev/full' "$PROGRAM" "$demo"
  expect_text err 'the output is incomplete'
fi

expect_exit 0 "$PROGRAM" --help
expect_text out usage
