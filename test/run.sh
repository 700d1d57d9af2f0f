#!/bin/sh
# Tests the output and exit codes of the built program, $PROGRAM. It runs in an empty folder.
set -eu

# Runs a command, saves what it prints in the files out and err, and checks its exit code.
expect_exit() {
  expected_code=$1
  shift
  code=0
  "$@" > out 2> err || code=$?
  if [ "$code" != "$expected_code" ]; then
    echo "$*: expected exit code $expected_code, but got $code: $(cat err)"
    exit 1
  fi
}

expect_text() {
  grep -qF -- "$2" "$1" || { echo "expected '$2' in $1, but got: $(cat "$1")"; exit 1; }
}

printf 'call sign,frequency,offset,tone\nW1ABC,146.94,-0.6,100.0\n' > list.csv
mkdir notes
echo 'W1ABC has PL 100.' > notes/right.txt
expect_exit 0 "$PROGRAM" list.csv --notes notes

# A report that can't be written doesn't pass for a clean run.
if [ -w /dev/full ]; then
  code=0
  "$PROGRAM" list.csv --notes notes > /dev/full 2> err || code=$?
  [ "$code" = 2 ] || { echo "expected exit code 2 on a full disk, but got $code"; exit 1; }
  expect_text err 'the report is incomplete'
fi

# A pipe isn't waited for, and a link doesn't lead out of the folder.
mkfifo notes/pipe
ln -s ../list.csv notes/link
expect_exit 3 "$PROGRAM" list.csv --notes notes
expect_text out "notes/pipe: it isn't a regular file"
expect_text out 'notes/link: access is denied'

echo 'W1ABC has PL 88.5.' > notes/wrong.txt
TZ=UTC touch -t 202603041200 notes/wrong.txt
expect_exit 1 "$PROGRAM" list.csv --notes notes
expect_text out 'notes/wrong.txt (modified 2026-03-04)'

# A link to a note has the note's date.
ln -s wrong.txt notes/latest
expect_exit 1 "$PROGRAM" list.csv --notes notes
expect_text out 'notes/latest (modified 2026-03-04)'

# --since goes by the date in a note's name, even a pipe's, and not by when it was modified.
mkdir past
mkfifo past/2026-01-01
cp -p notes/wrong.txt past/
expect_exit 1 "$PROGRAM" list.csv --notes past --since 2026-06-01
expect_text out 'past/wrong.txt (modified 2026-03-04)'
expect_text out "past/2026-01-01: it isn't a regular file"
expect_text out 'Claims in 1 document:'

expect_exit 2 "$PROGRAM" missing --notes notes
expect_text err 'no such file or folder'

expect_exit 0 "$PROGRAM" --help
expect_text out usage
