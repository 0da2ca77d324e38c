#!/bin/sh
# A project that's already built, where a mutant's new date sets off a rebuild.
set -eu
. "$(dirname "$0")/helpers.sh"

# The file stamp stands for the finished build.
mkdir shop
echo "$cheap" > shop/rules.sh
cp shop/rules.sh shop/stamp

if_stale() { echo "if [ rules.sh -nt stamp ]; then $1; fi"; }
entry missed rules.sh:1:21 -lt -le "$cheap" > missed.txt

# A slow rebuild isn't a timeout.
linkmut 1 shop -j 2 -- sh -c "$(if_stale 'sleep 2.5'); . ./rules.sh; is_cheap 5"
expect_report '2 mutants: 1 caught, 1 missed, 0 timed out' missed.txt

# An endless loop is.
linkmut 0 shop -j 2 -- sh -c "$(if_stale 'sleep 0.2'); . ./rules.sh; while is_cheap 10; do :; done; is_cheap 5"
entry timeout rules.sh:1:21 -lt -le "$cheap" |
  expect_report '2 mutants: 1 caught, 0 missed, 1 timed out' -

# A rebuild that fails would seem to catch everything.
linkmut 3 shop -j 1 -- sh -c "$(if_stale 'echo no compiler; exit 127'); . ./stamp; is_cheap 5"
expect_only_error rebuild

# A rebuild that writes to a linked file is a leak like any other.
linkmut 1 shop -j 1 -- sh -c "$(if_stale 'cat rules.sh > stamp'); . ./stamp; is_cheap 5"
expect_report '2 mutants: 1 caught, 1 missed, 0 timed out' - missed.txt <<'END'
leak stamp was written to
  by the tests of the unaltered project
  repeated 1 run with real copies

END

# In a mutant's run, only the altered file looks new.
rm shop/*
echo 'a() { [ "$1" -eq 5 ]; }' > shop/a.sh
echo 'b() { [ "$1" -eq 5 ]; }' > shop/b.sh
echo built > shop/stamp
linkmut 1 shop -j 1 -- sh -c 'grep -q -e -ne a.sh b.sh || exit 0
  [ "$(find a.sh b.sh -newer stamp)" = "$(grep -l -e -ne a.sh b.sh)" ]'
expect_output <<'END'
missed a.sh:1:14: `-eq` to `-ne`
  - a() { [ "$1" -eq 5 ]; }
  + a() { [ "$1" -ne 5 ]; }

missed b.sh:1:14: `-eq` to `-ne`
  - b() { [ "$1" -eq 5 ]; }
  + b() { [ "$1" -ne 5 ]; }

2 mutants: 0 caught, 2 missed, 0 timed out
END

# Each run in turn lists what looks new: alone, side by side, the two mutants, and the last.
echo 'c() { :; }' > shop/c.sh
touch shop/stamp
linkmut 1 shop -j 1 -- sh -c 'echo new: $(find . -newer stamp -type f | sort) >> "$HERE/dates"'
diff - dates <<'END' || fail "wrong dates"
new:
new: ./a.sh ./b.sh
new: ./a.sh
new: ./b.sh
new:
END

# If one source is generated from another, a mutant of the other sets off that step too.
generated_from() {
  touch -d '2 hours ago' "shop/$2"
  touch -d '1 hour ago' "shop/$1"
  linkmut 3 shop -j 1 -- sh -c "if [ $2 -nt $1 ]; then echo no generator; exit 127; fi"
  expect_text err rebuild
}

generated_from b.sh a.sh
generated_from a.sh b.sh
