#!/bin/sh
# Tests the output and exit codes of the built program, $PROGRAM. It runs in an empty folder.
set -e
set -u

# Runs a command, saves what it prints in the files out and err, and checks its exit code.
expect_exit() {
  expected_code=$1
  shift
  code=0
  "$@" > out 2> err || code=$?
  if [ "$code" != "$expected_code" ]; then
    echo "$*: expected exit code $expected_code, but got $code: $(cat err)"
    exit 1
  fi
}

expect_text() {
  grep -qF -- "$2" "$1" || { echo "expected '$2' in $1, but got: $(cat "$1")"; exit 1; }
}

printf 'zip,city\n80331,Muenchen\n90402,Nuernberg\n80331,Muenchen\n' > in
expect_exit 0 "$PROGRAM" analyze in
expect_text out 'zip -> city'

expect_exit 0 "$PROGRAM" split in pieces/
expect_exit 0 "$PROGRAM" join pieces
cmp in out
expect_exit 0 "$PROGRAM" join pieces --out rebuilt
cmp in rebuilt

# The input may be a pipe, as it is when it's being decompressed.
cat in | expect_exit 0 "$PROGRAM" split /dev/stdin piped
diff -r pieces piped

# A folder from someone else can't make the join read through a link.
mv piped/main.csv elsewhere
ln -s ../elsewhere piped/main.csv
expect_exit 1 "$PROGRAM" join piped
expect_text err link

expect_exit 1 "$PROGRAM" analyze missing
expect_text err 'no such file or folder'

expect_exit 0 "$PROGRAM" --help
expect_text out usage
