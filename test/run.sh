#!/bin/sh
# Tests the output and exit codes of the built program, $PROGRAM. It runs in an empty folder.
set -eu

# Runs a command, saves what it prints in the files out and err, and checks its exit code.
expect_exit() {
  expected_code=$1
  shift
  code=0
  "$@" > out 2> err || code=$?
  if [ "$code" != "$expected_code" ]; then
    echo "$*: expected exit code $expected_code, but got $code: $(cat err)"
    exit 1
  fi
}

expect_text() {
  grep -qF -- "$2" "$1" || { echo "expected '$2' in $1, but got: $(cat "$1")"; exit 1; }
}

cat > ticket.json <<'END'
{"job": "7", "booklets": 50, "sheets": [{"name": "leaf", "passes": [{"name": "print"}]}]}
END
cat > press.csv <<'END'
time,machine,event,counter,job,sheet,pass
2027-01-04 08:00,press,run,100,7,leaf,print
2027-01-04 08:30,press,read,140,,,
END
expect_exit 1 "$PROGRAM" ticket.json press.csv
expect_text out '40 complete booklets for an order of 50, 10 short.'

echo '2027-01-04 09:00,press,stop,150,,,' >> press.csv
expect_exit 0 "$PROGRAM" ticket.json press.csv
expect_text out '50 complete booklets for an order of 50.'

expect_exit 2 "$PROGRAM" ticket.json missing.csv
expect_text err 'missing.csv: no such file or folder'

expect_exit 0 "$PROGRAM" --help
expect_text out usage
