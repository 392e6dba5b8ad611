#!/bin/sh
# Tests the output and exit codes of the built program, $PROGRAM. It runs in an empty folder.
set -e
set -u

# Runs a command, saves what it prints in the files out and err, and checks its exit code.
expect_exit() {
  expected_code=$1
  shift
  code=0
  "$@" > out 2> err || code=$?
  if [ "$code" != "$expected_code" ]; then
    echo "$*: expected exit code $expected_code, but got $code: $(cat err)"
    exit 1
  fi
}

# Gives a command this many seconds on the processor, so that a busy machine doesn't matter.
in_seconds() (
  ulimit -t "$1"
  shift
  "$@"
)

expect_text() {
  grep -qF -- "$2" "$1" || { echo "expected '$2' in $1, but got: $(cat "$1")"; exit 1; }
}

cat > sheet <<'END'
item = Snap
currency = USD
piece-cost = 0.02
carton-cost = 4
order-cost = 156
carton-pieces = 1000
carton-kg = 10
carton-cm = 30 20 20
cm3-per-kg = 6000
weight-step-kg = 1
freight-band = 0 10
freight-band = 100 5
freight-minimum = 0
commission = 5%
min-margin = 15%
exchange-rates = 7 7.5
price-decimals = 4
total-decimals = 2
total-rounding = half-up
ladder = 1000 10000
END

expect_exit 0 "$PROGRAM" ladder sheet
expect_text out '280.00  0.0500   50.00  15.00%'

expect_exit 0 "$PROGRAM" offer sheet 1000 0.05
expect_text out ACCEPT

expect_exit 1 "$PROGRAM" offer sheet 1001 0.05
expect_text out '1,400'

# A ladder tries each carton, and takes up to a million.
expect_exit 0 "$PROGRAM" ladder sheet 1000 1,000,000,000
expect_text out '0.0133  13,300,000.00'

expect_exit 2 "$PROGRAM" ladder sheet 10,000,000,000
expect_text err '10,000,000,000 pieces is too large for a ladder'

expect_exit 0 "$PROGRAM" offer sheet 10,000,000,000 0.0133
expect_text out '0.0133  133,000,000.00'

# An offer's search is short whatever the quantity, even when it finds nothing.
expect_exit 1 "$PROGRAM" offer sheet 9,990,000,000,000 0.0001
expect_text out 'No round quantity'

expect_exit 2 "$PROGRAM" ladder sheet 9223372036854775807
expect_text err 'too large'

cat > buttons <<'END'
item = 18L resin shirt button
currency = USD
piece-cost = 0.0235
carton-cost = 6.50
order-cost = 180
carton-pieces = 20,000
carton-kg = 11.2
carton-cm = 40 30 25
cm3-per-kg = 6000
weight-step-kg = 0.5
freight-band = 0 42
freight-band = 45 33
freight-band = 100 27.5
freight-minimum = 320
commission = 3%
min-margin = 15%
exchange-rates = 6.90 7.30
price-decimals = 4
total-decimals = 2
total-rounding = half-up
ladder = 10,000 20,000 50,000 80,000 200,000 1,000,000
END

# A list tries each piece, and takes up to 100 million.
expect_exit 0 in_seconds 10 "$PROGRAM" list buttons 1,000,000 2,000,000 50,000,000
diff - out <<'END'
18L resin shirt button, in USD a piece
Packed 20,000 to a carton. Prices include freight.

     From           To  Any quantity  Whole cartons
1,000,000    1,999,999        0.0071         0.0070
2,000,000  100,000,000        0.0070         0.0070

Totals are rounded half-up to 2 decimals. For other quantities, please ask.
END

# This one is at both limits, with 100,000 quantities and as many bands. Only the last carton
# reaches the dearest band, and so it sets every price.
{
  sed -e 's/^carton-pieces.*/carton-pieces = 50/' -e '/^ladder/d' sheet
  seq 200 200 19999800 | sed 's/.*/freight-band = & 5/'
  echo 'freight-band = 20000000 30'
  echo "ladder = $(seq -s ' ' 500 500 50000000)"
} > many
expect_exit 0 in_seconds 10 "$PROGRAM" list many
expect_text out ' 500  100,000,000        1.0893         1.0893'

# A discount has every piece tried again, for the minimum margin, so it gets twice the time here.
# `stet test` gives this script a draft build, which takes over three times as long as a real one.
expect_exit 0 in_seconds 20 "$PROGRAM" list many --margin 25% --discount 5%
expect_text out ' 500  100,000,000        1.2449       1.1826         1.2449       1.1826'

expect_exit 2 "$PROGRAM" ladder missing
expect_text err 'no such file or folder'

expect_exit 0 "$PROGRAM" --help
expect_text out usage
expect_text out 'list SHEET [QUANTITY...]'

expect_exit 0 "$PROGRAM" list --help
expect_text out '--discount PERCENT'

to_full_disk() {
  "$@" > /dev/full
}

to_nothing() {
  "$@" >&-
}

# The pipe's only reader is closed before the command starts.
mkfifo pipe
to_closed_pipe() (
  exec 3<> pipe > pipe 3<&-
  "$@"
)

expect_lost_output() {
  for sink in to_full_disk to_nothing; do
    expect_exit 3 "$sink" "$PROGRAM" "$@"
    expect_text err 'quote-guard: the output is incomplete'
  done
  expect_exit 141 to_closed_pipe "$PROGRAM" "$@"
}

# Whatever is printed fails in the same way: each answer, and each way to ask for help. The commands
# come from the help itself, so that a new one is tried too.
expect_lost_output ladder sheet
expect_lost_output offer sheet 1000 0.05
expect_lost_output offer sheet 1001 0.05
expect_lost_output list sheet
commands=$("$PROGRAM" --help | sed -n 's/^  \([a-z][a-z-]*\) .*/\1/p')
[ -n "$commands" ]
for command in '' $commands; do
  expect_lost_output $command --help
  expect_lost_output $command -h
  expect_lost_output help $command
done
