#!/bin/sh
# --accept leaves out the misses that a saved report shows, and names its stale entries.
set -eu
. "$(dirname "$0")/helpers.sh"

mkdir shop
checks='. ./rules.sh; is_cheap 5'

# The line has moved, and the saved report has a reason and CRLFs.
printf '# Prices\n\n  %s\n' "$cheap" > shop/rules.sh
{
  echo 'No price is ever exactly 10.'
  entry missed rules.sh:1:21 -lt -le "$cheap"
  echo '2 mutants: 1 caught, 1 missed, 0 timed out'
} | sed 's/$/\r/' > known.txt
linkmut 0 shop --accept known.txt -- sh -c "$checks"
expect_report '2 mutants: 1 caught, 0 missed, 0 timed out, 1 accepted'
linkmut 0 shop --accept known.txt --list
"$PROGRAM" shop --list | expect_output

# The line has changed, and only a timeout entry fits it.
dearer='is_cheap() { [ "$1" -lt 20 ]; }'
echo "$dearer" > shop/rules.sh
{
  entry missed rules.sh:1:21 -lt -le "$cheap"
  entry timeout rules.sh:1:21 -lt -le "$dearer"
} > known.txt
linkmut 1 shop --accept known.txt -- sh -c "$checks"
{
  printf 'stale known.txt:1: rules.sh:1:21: `-lt` to `-le`\n\n'
  entry missed rules.sh:1:21 -lt -le "$dearer"
} | expect_report '2 mutants: 1 caught, 1 missed, 0 timed out, 0 accepted' -

# An entry at a miss's exact place goes first.
mkdir triplets
same_three_times > triplets/same.sh
{
  entry missed same.sh:6:10 -eq -ne "$same"
  entry missed same.sh:8:10 -eq -ne "$same"
} > known.txt
linkmut 1 triplets --accept known.txt -- sh -c '. ./same.sh'
entry missed same.sh:5:10 -eq -ne "$same" |
  expect_report '3 mutants: 0 caught, 1 missed, 0 timed out, 2 accepted' -
expect_text err 'every mutant was missed'

# A skipped file's entry isn't stale. Those that are come after the leaks.
echo "$cheap" > shop/rules.sh
echo "$five" > shop/five.sh
echo 'nothing yet' > shop/log
{
  entry missed rules.sh:1:21 -lt -le "$cheap"
  entry missed rules.sh:1:21 -lt -gt "$cheap"
  entry missed five.sh:1:20 -eq -ne "$five"
  entry missed gone.sh:1:20 -eq -ne "$five"
} > shop/known.txt
linkmut 0 shop -j 1 --skip five.sh --accept shop/known.txt -- sh -c "echo ran >> log; $checks"
expect_output <<'END'
leak log was written to
  by the tests of the unaltered project
  repeated 1 run with real copies

stale shop/known.txt:5: rules.sh:1:21: `-lt` to `-gt`
stale shop/known.txt:13: gone.sh:1:20: `-eq` to `-ne`

2 mutants: 1 caught, 0 missed, 0 timed out, 1 accepted
END

# With --retest, no entry is stale.
printf '# Five\n%s\n' "$five" > shop/five.sh
same_three_times > shop/same.sh
{
  entry timeout rules.sh:1:21 -lt -gt "$cheap"
  entry missed five.sh:1:20 -eq -ne "$five"
  entry missed gone.sh:1:20 -eq -ne "$five"
  entry missed rules.sh:1:21 -lt -le "$cheap"
} > last.txt
{
  entry missed rules.sh:1:21 -lt -le "$cheap"
  entry missed same.sh:2:10 -eq -ne "$same"
} > known.txt
linkmut 1 shop --retest last.txt --accept known.txt -- sh -c "$checks"
{
  printf 'untested last.txt:9: gone.sh:1:20: `-eq` to `-ne`\n\n'
  entry missed five.sh:2:20 -eq -ne "$five"
} | expect_report '3 mutants: 1 caught, 1 missed, 0 timed out, 1 accepted' -

# A saved report that can't be used stops the work before any test.
{
  echo 'No price is ever exactly 10.'
  entry missed rules.sh:1:21 -lt -le "$cheap" | sed '3,$d'
} > known.txt
for named in known.txt:2 missing.txt; do
  linkmut 2 shop --accept "${named%:*}" -- touch "$HERE/ran"
  expect_only_error "$named"
  [ ! -e ran ] || fail "the tests ran"
  linkmut 2 shop --accept "${named%:*}" --list --skip lbi
  expect_only_error "$named"
  expect_text err 'lbi matches nothing'
done
