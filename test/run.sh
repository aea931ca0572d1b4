#!/bin/sh
# Tests the output and exit codes of the built program, $PROGRAM. It runs in an empty folder.
set -eu

# Runs a command, saves what it prints in the files out and err, and checks its exit code.
expect_exit() {
  expected_code=$1
  shift
  code=0
  "$@" > out 2> err || code=$?
  if [ "$code" != "$expected_code" ]; then
    echo "$*: expected exit code $expected_code, but got $code: $(cat err)"
    exit 1
  fi
}

expect_text() {
  grep -qF -- "$2" "$1" || { echo "expected '$2' in $1, but got: $(cat "$1")"; exit 1; }
}

printf 'id code\ngoods text\nvalue amount\n' > columns
printf 'A1,nuts,5\nA2,bolts,?\n' > in
expect_exit 1 "$PROGRAM" -c columns -u bad in
printf 'A1,nuts,5\n' | cmp - out
printf 'A2,bolts,?\n' | cmp - bad

expect_exit 2 "$PROGRAM" -c columns -u bad missing
expect_text err 'no such file or folder'

# A redirection can't make an output replace an input, or the other output.
expect_exit 2 "$PROGRAM" -c columns -u bad < bad
expect_text err 'a file of its own'
printf 'A2,bolts,?\n' | cmp - bad
expect_exit 2 "$PROGRAM" -c columns -u out in
expect_text err 'a file of its own'

# Nor can a link to a file that's yet to be made, or a pipe, put two outputs in one place.
ln -s today latest
expect_exit 2 "$PROGRAM" -c columns -u today -o latest in
expect_text err 'a file of its own'
"$PROGRAM" -c columns -u /dev/stdout in 2> err | cat > piped
expect_text err 'a file of its own'

expect_exit 1 "$PROGRAM" -c columns -u /dev/null -o /dev/null in
printf 'A1,a,b,5\n' | "$PROGRAM" -c columns -u bad | cat > piped
printf 'A1,"a,b",5\n' | cmp - piped

expect_exit 0 "$PROGRAM" --help
expect_text out usage
