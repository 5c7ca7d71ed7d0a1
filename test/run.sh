#!/bin/sh
# Tests the output and exit codes of the built program, $PROGRAM. It runs in an empty folder.
set -eu

# Runs a command, saves what it prints in the files out and err, and checks its exit code.
expect_exit() {
  expected_code=$1
  shift
  code=0
  "$@" > out 2> err || code=$?
  if [ "$code" != "$expected_code" ]; then
    echo "$*: expected exit code $expected_code, but got $code: $(cat err)"
    exit 1
  fi
}

expect_text() {
  grep -qF -- "$2" "$1" || { echo "expected '$2' in $1, but got: $(cat "$1")"; exit 1; }
}

example=$(dirname "$0")/../example
expect_exit 0 "$PROGRAM" "$example"
diff "$example/report.txt" out
expect_exit 0 "$PROGRAM" "$example/reduced"
diff "$example/reduced/report.txt" out

cp -R "$example" city
echo 'dora,2027-01-04T09:00:00-06:00,Tranvía,,entry' >> city/taps.csv
expect_exit 1 "$PROGRAM" city
expect_text err 'taps.csv: line 14: there'"'"'s no route "Tranvía"'

cp -R "$example/reduced" misnamed
mv misnamed/cards.csv misnamed/card.csv
expect_exit 2 "$PROGRAM" misnamed
expect_text err cards.csv

# A cards.csv that can't be read mustn't pass for none at all.
cp -R "$example" unreadable
ln -s nowhere unreadable/cards.csv
expect_exit 2 "$PROGRAM" unreadable
expect_text err cards.csv
rm unreadable/cards.csv
mkdir unreadable/cards.csv
expect_exit 2 "$PROGRAM" unreadable
expect_text err cards.csv

expect_exit 2 "$PROGRAM" missing
expect_text err 'no such file or folder'

expect_exit 0 "$PROGRAM" --help
expect_text out usage
