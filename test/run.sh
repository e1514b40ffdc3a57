#!/bin/sh
# Tests the output and exit codes of the built program, $PROGRAM. It runs in an empty folder.
set -eu

# Runs a command, saves what it prints in the files out and err, and checks its exit code.
expect_exit() {
  expected_code=$1
  shift
  code=0
  "$@" > out 2> err || code=$?
  if [ "$code" != "$expected_code" ]; then
    echo "$*: expected exit code $expected_code, but got $code: $(cat err)"
    exit 1
  fi
}

expect_text() {
  grep -qF -- "$2" "$1" || { echo "expected '$2' in $1, but got: $(cat "$1")"; exit 1; }
}

cat > shop.json <<'END'
{
  "services": [
    {"name": "shop", "sends": [{"to": "bank"}, {"to": "stock"}]},
    {"name": "bank"},
    {"name": "stock", "work_ticks": 1000}
  ],
  "orders": [{"name": "A", "origin": "shop"}]
}
END
expect_exit 0 "$PROGRAM" shop.json --until 500
expect_text out 'A: 1/2 outstanding'
expect_exit 0 "$PROGRAM" < shop.json
expect_text out 'A: complete at tick'

expect_exit 2 "$PROGRAM" missing
expect_text err 'no such file or folder'

if [ -e /dev/full ]; then
  expect_exit 3 sh -c '"$PROGRAM" shop.json > /dev/full'
  expect_text err 'the output is incomplete'
fi

# This trace is far longer than a pipe holds.
sed 's/"to": "bank"/&, "count": {"min": 20000, "max": 20000}/' shop.json > wide.json
expect_exit 0 sh -c '{ "$PROGRAM" wide.json --trace; echo "exit $?" > code; } | head -n 1'
expect_text code 'exit 141'

# With the message to the stock, this is one more than the default limit allows.
sed 's/20000/1000000/g' wide.json > too_wide.json
expect_exit 4 "$PROGRAM" too_wide.json --until 1
expect_text out 'A: 1 outstanding'
expect_text err 'accounted: stopped at tick 1: shop would pass --limit 1000000'

# Lost output is reported in place of the stop.
if [ -e /dev/full ]; then
  expect_exit 3 sh -c '"$PROGRAM" too_wide.json > /dev/full'
  expect_text err 'the output is incomplete'
  [ "$(wc -l < err)" -eq 1 ]
fi

expect_exit 0 "$PROGRAM" --help
expect_text out usage
