#!/bin/sh
# Tests the output and exit codes of the built program, $PROGRAM. It runs in an empty folder.
set -eu

example=$(dirname "$0")/../example

# Runs a command, saves what it prints in the files out and err, and checks its exit code.
expect_exit() {
  expected_code=$1
  shift
  code=0
  "$@" > out 2> err || code=$?
  if [ "$code" != "$expected_code" ]; then
    echo "$*: expected exit code $expected_code, but got $code: $(cat err)"
    exit 1
  fi
}

expect_text() {
  grep -qF -- "$2" "$1" || { echo "expected '$2' in $1, but got: $(cat "$1")"; exit 1; }
}

expect_exit 0 "$PROGRAM" run "$example/morning.herd" "$example/records" --on 2027-01-06
expect_text out '101  dry cow tube   2027-01-14'

# Without --on, the day is the local one. These zones are always on different days.
for zone in EAST-14 WEST+12; do
  before=$(TZ=$zone date +%F)
  expect_exit 0 env TZ=$zone "$PROGRAM" run "$example/morning.herd" "$example/records"
  grep -q "^Lists for $before" out || expect_text out "Lists for $(TZ=$zone date +%F)"
done

echo 'list "Wrong" where calved + 60 < today' > wrong.herd
expect_exit 1 "$PROGRAM" check wrong.herd
expect_text err "wrong.herd:1:20: can't add a count to a date"

expect_exit 2 "$PROGRAM" run "$example/morning.herd" missing
expect_text err 'no such file or folder'

# A folder may lack dryoffs.csv, but one that can't be read is reported, whatever the query uses.
echo 'list "All"' > all.herd
mkdir farm
for name in cows calvings breedings treatments; do cp "$example/records/$name.csv" farm; done
expect_exit 0 "$PROGRAM" run all.herd farm

expect_unreadable_dry_offs() {
  expect_exit 2 "$PROGRAM" run all.herd farm
  expect_text err farm/dryoffs.csv
  rm -r farm/dryoffs.csv
}

printf 'cow,date\n\377' > farm/dryoffs.csv
expect_unreadable_dry_offs
mkdir farm/dryoffs.csv
expect_unreadable_dry_offs
echo cow,date > outside.csv
for target in nowhere.csv ../nowhere.csv ../outside.csv; do
  ln -s $target farm/dryoffs.csv
  expect_unreadable_dry_offs
done

expect_exit 0 "$PROGRAM" --help
expect_text out usage
