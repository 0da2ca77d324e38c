#!/bin/sh
# The whole report of small sessions.
set -eu
. "$(dirname "$0")/helpers.sh"

mkdir shop
echo "$cheap" > shop/rules.sh
entry missed rules.sh:1:21 -lt -le "$cheap" > missed.txt

# expect_leak WHAT SUMMARY: the mutant with -le caused that leak, and was missed.
expect_leak() {
  printf 'leak %s\n  by the tests of %s\n  repeated 1 run with real copies\n\n' "$1" \
    'rules.sh:1:21: `-lt` to `-le`' | expect_report "$2" - missed.txt
}

echo 5 > shop/price
linkmut 1 shop -j 1 -- sh -c '. ./rules.sh; [ ! -x price ] || exit 1
  if is_cheap 10; then chmod +x price; fi; is_cheap 5'
expect_leak 'price had its mode changed' '2 mutants: 1 caught, 1 missed, 0 timed out'
rm shop/price

# A run doesn't see what's excluded, or the folders that an earlier run made.
mkdir shop/notes
echo "$five" > shop/notes/a.sh
linkmut 1 shop -j 1 --exclude notes -- sh -c '[ ! -e notes ] && mkdir out "$TMPDIR/out" &&
  . ./rules.sh && is_cheap 5'
expect_report '2 mutants: 1 caught, 1 missed, 0 timed out' missed.txt
rm -r shop/notes

# A shell's exit code for the CPU limit is a timeout, and a crash is a catch.
linkmut 0 shop -j 2 -- sh -c '. ./rules.sh; if is_cheap 10; then exit 152; fi; is_cheap 5 || kill -9 $$'
entry timeout rules.sh:1:21 -lt -le "$cheap" |
  expect_report '2 mutants: 1 caught, 0 missed, 1 timed out' -
expect_text err repeating

linkmut 3 shop -- sh -c 'echo the database is down; exit 7'
expect_only_error 'the database is down'

# A write to a file that has mutants is a leak too.
echo "$five" > shop/tax.sh
linkmut 1 shop -j 1 -- sh -c '. ./rules.sh; [ "$(wc -l < tax.sh)" = 1 ] || exit 1
  if is_cheap 10; then echo >> tax.sh; fi; is_cheap 5'
entry missed tax.sh:1:20 -eq -ne "$five" >> missed.txt
expect_leak 'tax.sh was written to' '3 mutants: 1 caught, 2 missed, 0 timed out'
rm shop/tax.sh

# Columns count bytes. A line is shown without its indentation, and only near the change.
long_line() { printf 'is_cheap() { : é; [ "$1" -lt 10 ]; } # %s' "$(printf 'x%.0s' $(seq "$1"))"; }
printf '\t%s\n' "$(long_line 60)" > shop/rules.sh
linkmut 1 shop -- sh -c '. ./rules.sh; is_cheap 5'
entry missed rules.sh:1:28 -lt -le "$(long_line 49)..." |
  expect_report '2 mutants: 1 caught, 1 missed, 0 timed out' -
