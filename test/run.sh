#!/bin/sh
# Tests the output and exit codes of the built program, $PROGRAM. It runs in an empty folder.
set -eu

# Runs a command, saves what it prints in the files out and err, and checks its exit code.
expect_exit() {
  expected_code=$1
  shift
  code=0
  "$@" > out 2> err || code=$?
  if [ "$code" != "$expected_code" ]; then
    echo "$*: expected exit code $expected_code, but got $code: $(cat err)"
    exit 1
  fi
}

expect_text() {
  grep -qF -- "$2" "$1" || { echo "expected '$2' in $1, but got: $(cat "$1")"; exit 1; }
}

cat > truck <<'END'
 __
/_|           [bricks: 8 t]
#####*=====================
   O              O-O
|1m|<---- 4 m ---->|<-2m->|
vehicle truck: 7 t
  limit steer: 7 t
  limit drive: 13 t
END
expect_exit 0 "$PROGRAM" truck
expect_text out 'Vehicles 7000 kg + cargo 8000 kg = 15000 kg'

sed 's/13 t/8 t/' truck > overloaded
expect_exit 1 "$PROGRAM" < overloaded
expect_text out 'Overload: drive on truck'

expect_exit 2 "$PROGRAM" missing
expect_text err 'no such file or folder'

# With standard output closed, a legal truck mustn't look as if it had been reported.
expect_exit 3 sh -c '"$PROGRAM" truck >&-'
expect_text err 'the report is incomplete'

expect_exit 0 "$PROGRAM" --help
expect_text out usage
expect_text out --plan
expect_text out --round
