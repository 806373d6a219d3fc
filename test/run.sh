#!/bin/sh
# Tests the output and exit codes of the built program, $PROGRAM. It runs in an empty folder.
set -eu

# Runs a command, saves what it prints in the files out and err, and checks its exit code.
expect_exit() {
  expected_code=$1
  shift
  code=0
  "$@" > out 2> err || code=$?
  if [ "$code" != "$expected_code" ]; then
    echo "$*: expected exit code $expected_code, but got $code: $(cat err)"
    exit 1
  fi
}

expect_text() {
  grep -qF -- "$2" "$1" || { echo "expected '$2' in $1, but got: $(cat "$1")"; exit 1; }
}

cp "$(dirname "$0")"/../example/*.txt .

expect_exit 0 "$PROGRAM" build dictionary.txt sequences.txt week.txt --out loads
[ "$(ls -A loads | tr '\n' ' ')" = 'load-001.bin load-002.bin ' ]

expect_exit 0 "$PROGRAM" check dictionary.txt loads/* --sequences sequences.txt --activities week.txt
expect_text out '90662  EXPOSE ms=5000 filter=blue'
expect_text out 'Passed: 2 of 2 loads'

# An empty folder will do, and the same inputs give the same bytes.
mkdir again
expect_exit 0 "$PROGRAM" build dictionary.txt sequences.txt week.txt --out again/
cmp loads/load-001.bin again/load-001.bin

# A shared folder stays shared. It gets a group other than this user's own, if there's one to give.
rights() { ls -dn "$1" | awk '{ print $1, $3, $4 }'; }
mkdir shared
for group in 4242 $(id -G); do
  [ "$group" != "$(id -g)" ] && chgrp "$group" shared 2> err && break
done
chmod 2770 shared
before=$(rights shared)
(umask 027; expect_exit 0 "$PROGRAM" build dictionary.txt sequences.txt week.txt --out shared)
(umask 027; : > shared/other)
[ "$(rights shared)" = "$before" ]
[ "$(rights shared/load-001.bin)" = "$(rights shared/other)" ]

expect_exit 2 "$PROGRAM" build dictionary.txt sequences.txt week.txt --out loads
expect_text err 'already exists'

sed 's/roll=30/roll=31/' week.txt > wide.txt
expect_exit 1 "$PROGRAM" build dictionary.txt sequences.txt wide.txt --out refused
expect_text err "wide.txt:10: roll=31 isn't allowed"
[ ! -e refused ]

# Lost output isn't a success, though the loads are saved by then.
without_output() { "$@" >&-; }
expect_exit 101 without_output "$PROGRAM" build dictionary.txt sequences.txt week.txt --out unlisted
diff -r loads unlisted
expect_exit 101 without_output "$PROGRAM" check dictionary.txt loads/*

expect_exit 0 "$PROGRAM" --help
expect_text out usage
