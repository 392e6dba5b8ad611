#!/bin/sh
# Tests the output and exit codes of the built program, $PROGRAM. It runs in an empty folder.
set -e
set -u

# Runs a command, saves what it prints in the files out and err, and checks its exit code.
expect_exit() {
  expected_code=$1
  shift
  code=0
  "$@" > out 2> err || code=$?
  if [ "$code" != "$expected_code" ]; then
    echo "$*: expected exit code $expected_code, but got $code: $(cat err)"
    exit 1
  fi
}

expect_text() {
  grep -qF -- "$2" "$1" || { echo "expected '$2' in $1, but got: $(cat "$1")"; exit 1; }
}

cat > sheet <<'END'
item = Snap
currency = USD
piece-cost = 0.02
carton-cost = 4
order-cost = 156
carton-pieces = 1000
carton-kg = 10
carton-cm = 30 20 20
cm3-per-kg = 6000
weight-step-kg = 1
freight-band = 0 10
freight-band = 100 5
freight-minimum = 0
commission = 5%
min-margin = 15%
exchange-rates = 7 7.5
price-decimals = 4
total-decimals = 2
total-rounding = half-up
ladder = 1000 10000
END

expect_exit 0 "$PROGRAM" ladder sheet
expect_text out '280.00  0.0500   50.00  15.00%'

expect_exit 0 "$PROGRAM" offer sheet 1000 0.05
expect_text out ACCEPT

expect_exit 1 "$PROGRAM" offer sheet 1001 0.05
expect_text out '1,400'

# A ladder tries each carton, and takes up to a million.
expect_exit 0 "$PROGRAM" ladder sheet 1000 1,000,000,000
expect_text out '0.0133  13,300,000.00'

expect_exit 2 "$PROGRAM" ladder sheet 10,000,000,000
expect_text err '10,000,000,000 pieces is too large for a ladder'

expect_exit 0 "$PROGRAM" offer sheet 10,000,000,000 0.0133
expect_text out '0.0133  133,000,000.00'

# An offer's search is short whatever the quantity, even when it finds nothing.
expect_exit 1 "$PROGRAM" offer sheet 9,990,000,000,000 0.0001
expect_text out 'No round quantity'

expect_exit 2 "$PROGRAM" ladder sheet 9223372036854775807
expect_text err 'too large'

expect_exit 2 "$PROGRAM" ladder missing
expect_text err 'no such file or folder'

expect_exit 0 "$PROGRAM" --help
expect_text out usage
