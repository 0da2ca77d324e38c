#!/bin/sh
# --timeout takes the place of the timeout that's worked out from the clean runs.
set -eu
. "$(dirname "$0")/helpers.sh"

mkdir shop
echo "$cheap" > shop/rules.sh
entry timeout rules.sh:1:21 -lt -le "$cheap" > last.txt
entry missed rules.sh:1:21 -lt -le "$cheap" > known.txt

slow_mutant() { echo ". ./rules.sh; if is_cheap 10; then sleep $1; fi; is_cheap 5"; }

# An endless loop is stopped as soon, whether or not the first run has a cache to fill.
fill_cache='[ -e "$HERE/marker" ] || { sleep 3; touch "$HERE/marker"; }'
for start in : "$fill_cache"; do
  linkmut 0 shop --timeout 1 -- sh -c "$start; . ./rules.sh; while is_cheap 10; do :; done; is_cheap 5"
  expect_report '2 mutants: 1 caught, 0 missed, 1 timed out' last.txt
  expect_text err 'testing 2 mutants, with a timeout of 1s'
done

# It may be shorter than the usual one, or longer.
linkmut 0 shop --timeout 1 -- sh -c "$(slow_mutant 2)"
expect_report '2 mutants: 1 caught, 0 missed, 1 timed out' last.txt
linkmut 1 shop --timeout 8 -- sh -c "$(slow_mutant 3)"
expect_report '2 mutants: 1 caught, 1 missed, 0 timed out' known.txt
expect_text err 'with a timeout of 8s'

linkmut 0 shop --retest last.txt --accept known.txt --timeout 7 -- sh -c "$(slow_mutant 3)"
expect_report '1 mutant: 0 caught, 0 missed, 0 timed out, 1 accepted'
expect_text err 'with a timeout of 7s'

linkmut 0 shop --timeout 1 -- sh -c '. ./rules.sh; while is_cheap 10 || is_cheap 11; do :; done'
entry timeout rules.sh:1:21 -lt -gt "$cheap" | cat last.txt - > both.txt
expect_report '2 mutants: 0 caught, 0 missed, 2 timed out' both.txt
grep -q '^warning: most mutants timed out.*larger --timeout\.$' err || fail "no warning"

linkmut 2 shop --timeout 5 --timeout-factor 3 -- sh -c '. ./rules.sh; is_cheap 5'
expect_only_error --timeout
linkmut 2 shop --list --timeout 0
expect_only_error --timeout

linkmut 0 shop --list --timeout 86400
expect_output <<'END'
rules.sh:1:21: `-lt` to `-le`
rules.sh:1:21: `-lt` to `-gt`
END

# The limit on CPU time follows the timeout, and the longest is no trouble for it.
linkmut 1 shop --timeout 86400 -- sh -c '. ./rules.sh; is_cheap 5'
expect_report '2 mutants: 1 caught, 1 missed, 0 timed out' known.txt
expect_text err 'with a timeout of 86400s'

# Tests that never fit in it get no verdicts.
linkmut 3 shop --timeout 1 -- sh -c 'sleep 2'
expect_only_error 'try a larger --timeout'

# Nor do those whose rebuild doesn't, or the miss would be hidden among the timeouts.
touch shop/stamp
linkmut 3 shop --timeout 1 -- sh -c 'if [ rules.sh -nt stamp ]; then sleep 2; fi; . ./rules.sh; is_cheap 5'
expect_only_error 'try a larger --timeout'

# Only the clean rebuilds have two new files, so their time says nothing about this endless loop.
echo "$five" > shop/five.sh
touch shop/stamp
linkmut 0 shop --timeout 1 -- sh -c 'if [ rules.sh -nt stamp ] && [ five.sh -nt stamp ]; then sleep 2; fi
  . ./rules.sh; . ./five.sh; while is_cheap 10; do :; done; is_cheap 5 && is_five 5'
expect_report '3 mutants: 2 caught, 0 missed, 1 timed out' last.txt
