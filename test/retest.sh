#!/bin/sh
# --retest tests only the mutants that a saved report shows.
set -eu
. "$(dirname "$0")/helpers.sh"

mkdir shop
echo "$cheap" > shop/rules.sh
same_three_times > shop/same.sh
checks='. ./rules.sh; is_cheap 5'
{
  entry missed same.sh:5:10 -eq -ne "$same"
  entry missed rules.sh:1:21 -lt -gt "$cheap"
  entry missed rules.sh:1:21 -lt -gt "$cheap"
  entry missed gone.sh:1:20 -eq -ne "$five"
} > last.txt

cat > kept <<'END'
rules.sh:1:21: `-lt` to `-gt`
same.sh:2:10: `-eq` to `-ne`
same.sh:5:10: `-eq` to `-ne`
same.sh:8:10: `-eq` to `-ne`
END

linkmut 0 shop --list --retest last.txt
expect_output < kept
cat last.txt | linkmut 0 shop --list --retest /dev/stdin
expect_output < kept

linkmut 0 shop --retest ./last.txt --skip same.sh -- sh -c "$checks"
expect_output <<'END'
untested ./last.txt:1: same.sh:5:10: `-eq` to `-ne`
untested ./last.txt:13: gone.sh:1:20: `-eq` to `-ne`

1 mutant: 1 caught, 0 missed, 0 timed out
END

# Only a file with a kept mutant is rebuilt, and it's no surprise that every mutant is missed.
entry missed rules.sh:1:21 -lt -le "$cheap" > last.txt
touch shop/stamp
linkmut 1 shop --retest last.txt -- sh -c "[ ! same.sh -nt stamp ] || exit 1; $checks"
expect_report '1 mutant: 0 caught, 1 missed, 0 timed out' last.txt
! grep -q warning err || fail "a retest expects misses"

echo 'is_cheap() { [ "$1" -lt 20 ]; }' > shop/rules.sh
linkmut 2 shop --retest last.txt -- sh -c "$checks"
expect_only_error 'nothing to retest'
linkmut 0 shop --retest last.txt --list
[ ! -s out ] && [ ! -s err ] || fail "an empty list is no error"

for unreadable in missing.txt shop; do
  linkmut 2 shop --retest $unreadable --list
  expect_only_error $unreadable
done
