#!/bin/sh
# Tests the output and exit codes of the built program, $PROGRAM. It runs in an empty folder.
set -eu

# Runs a command, saves what it prints in the files out and err, and checks its exit code.
expect_exit() {
  expected_code=$1
  shift
  code=0
  "$@" > out 2> err || code=$?
  if [ "$code" != "$expected_code" ]; then
    echo "$*: expected exit code $expected_code, but got $code: $(cat err)"
    exit 1
  fi
}

expect_text() {
  grep -qF -- "$2" "$1" || { echo "expected '$2' in $1, but got: $(cat "$1")"; exit 1; }
}

printf 'date,ticket,event,stage\n2026-03-02,A,created,Doing\n2026-03-03,A,moved,Done\n' > log.csv
printf 'date,Doing,Done\n2026-03-02,1,0\n2026-03-03,0,1\n' > expected
expect_exit 0 "$PROGRAM" log.csv --format csv --out saved
diff expected saved

ln -s log.csv link.csv
expect_exit 2 "$PROGRAM" log.csv --out link.csv
expect_text err 'is the log itself'
expect_exit 2 "$PROGRAM" link.csv --out log.csv
expect_text err 'is the log itself'
ln log.csv hard.csv
expect_exit 2 "$PROGRAM" log.csv --out hard.csv
expect_text err 'is the log itself'

cp log.csv original
cat log.csv | expect_exit 2 "$PROGRAM" /dev/stdin --out log.csv
expect_text err '--out is a ticket log'
expect_exit 2 "$PROGRAM" original --out link.csv
expect_text err '--out is a ticket log'
diff original log.csv

# A pipe or a device is written without being read.
mkfifo pipe
timeout 20 cat pipe > piped &
expect_exit 0 timeout 20 "$PROGRAM" log.csv --format csv --out pipe
wait
diff expected piped
expect_exit 0 "$PROGRAM" log.csv --out /dev/null
expect_exit 0 "$PROGRAM" log.csv --format csv --out /dev/stdout
diff expected out

# So is standard output that's added to a file.
echo 'last week' | tee added > earlier
"$PROGRAM" log.csv --format csv --out /dev/stdout >> added
cat earlier expected | diff - added

expect_exit 2 "$PROGRAM" missing
expect_text err 'no such file or folder'

expect_exit 0 "$PROGRAM" --help
expect_text out usage
