#!/bin/sh
# Verdicts that may all be wrong get a warning, which changes neither the report nor the exit code.
set -eu
. "$(dirname "$0")/helpers.sh"

mkdir shop
echo "$cheap" | tee shop/rules.sh shop/installed > shop/built

both_entries() { for new in -le -gt; do entry "$1" rules.sh:1:21 -lt $new "$cheap"; done; }
expect_both_missed() { both_entries missed | expect_report '2 mutants: 0 caught, 2 missed, 0 timed out' -; }

# These tests would catch both mutants, but they run another copy of the code.
installed='. ./installed; is_cheap 5 && ! is_cheap 10'
linkmut 1 shop -- sh -c "$installed"
expect_both_missed
grep -q '^warning: every mutant was missed.*outside their copy.*installed package' err || fail "no warning"

# This build goes by contents, so it's slow only for a mutant.
linkmut 0 shop -j 2 -- sh -c 'cmp -s rules.sh built || sleep 300; . ./rules.sh; is_cheap 5'
both_entries timeout | expect_report '2 mutants: 0 caught, 0 missed, 2 timed out' -
grep -q '^warning: most mutants timed out.*rebuild may be slow.*--timeout-factor' err || fail "no warning"

# The warning comes after the report.
"$PROGRAM" shop -- sh -c "$installed" 2>&1 | tail -n 2 > out
[ "$(cut -d : -f 1 out | xargs)" = '2 mutants warning' ] || fail "wrong order"

# Nothing changes if the warnings can't be written.
code=0
"$PROGRAM" shop --skip lbi -- sh -c "$installed" > out 2> /dev/full || code=$?
[ "$code" = 1 ] || fail "expected exit code 1, got $code"
expect_both_missed
