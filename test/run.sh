#!/bin/sh
# Tests the output and exit codes of the built program, $PROGRAM. It runs in an empty folder.
set -eu

# Runs a command, saves what it prints in the files out and err, and checks its exit code.
expect_exit() {
  expected_code=$1
  shift
  code=0
  "$@" > out 2> err || code=$?
  if [ "$code" != "$expected_code" ]; then
    echo "$*: expected exit code $expected_code, but got $code: $(cat err)"
    exit 1
  fi
}

expect_text() {
  grep -qF -- "$2" "$1" || { echo "expected '$2' in $1, but got: $(cat "$1")"; exit 1; }
}

printf 'IN;SP1;PU0,300;PD0,0;PR400,0;PU;' > l.plt
expect_exit 0 "$PROGRAM" l.plt --width 40cm --out job
expect_text out '3 landscape (portrait would take 4)'
[ "$(cd job && echo R*)" = 'R1C1.plt R1C2.plt R2C1.plt' ]

# A repeat job gives the same files, however it's asked for.
mkdir empty
expect_exit 0 "$PROGRAM" --height 0.3m -o empty/ l.plt
diff -r job empty
expect_exit 0 "$PROGRAM" - --width=400mm --out=piped < l.plt
diff -r job piped

# So does one with set-up and a comment, even if that's in Latin-1.
printf 'IN;WU0;SP1;PU0,300;PD0,0;CO"PU; caf\351";PR400,0;PU;' > comment.plt
expect_exit 0 "$PROGRAM" comment.plt --width 40cm --out comment
diff -r job comment

expect_exit 3 "$PROGRAM" l.plt --width 2m --out job
expect_text err 'new or empty folder'
diff -r job piped

printf 'PU0,0;CI50;' > circle.plt
expect_exit 1 "$PROGRAM" circle.plt --width 1m --out circle
expect_text err 'circle.plt:1:7: CI'
[ ! -e circle ]

expect_exit 2 "$PROGRAM" missing.plt --width 1m --out missing
expect_text err 'no such file or folder'

expect_exit 0 "$PROGRAM" --help
expect_text out usage
expect_text out '--bottom LENGTH'
