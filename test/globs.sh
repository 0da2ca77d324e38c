#!/bin/sh
# A GLOB that matches nothing is pointed out, and no other is.
set -eu
. "$(dirname "$0")/helpers.sh"

mkdir -p shop/src shop/lib
echo "$cheap" > shop/src/rules.sh
echo "$five" > shop/lib/five.sh
echo 'echo hello' > shop/hello.sh
checks='touch "$HERE/ran"; . src/rules.sh; is_cheap 5 && ! is_cheap 10'

cat > rules_mutants <<'END'
src/rules.sh:1:21: `-lt` to `-le`
src/rules.sh:1:21: `-lt` to `-gt`
END

expect_unmatched() { expect_text err "$1 matches nothing. A GLOB starts at the project's top."; }

expect_refused() {
  expect_unmatched "--mutate $1"
  [ ! -s out ] && [ ! -e ran ] || fail "it went on after --mutate $1"
}

linkmut 2 shop --mutate src --mutate lbi -- sh -c "$checks"
expect_refused lbi
linkmut 2 shop --list --mutate .
expect_refused .
linkmut 2 shop --list --mutate "$HERE/shop"
expect_refused "$HERE/shop"
linkmut 2 shop --list --mutate src --mutate lib --exclude lib
expect_refused lib

linkmut 0 shop --list --skip shop/lib
expect_unmatched '--skip shop/lib'
echo 'lib/five.sh:1:20: `-eq` to `-ne`' | cat - rules_mutants | expect_output

linkmut 0 shop --mutate src --exclude node_modules -- sh -c "$checks"
expect_unmatched '--exclude node_modules'
expect_report '2 mutants: 2 caught, 0 missed, 0 timed out'

# A file has matched even if it's skipped, or has no mutants.
linkmut 0 shop --list --mutate src --mutate lib --mutate hello.sh --skip five.sh
expect_output < rules_mutants
[ ! -s err ] || fail "every GLOB matches"

# A warning isn't taken for a change to the project, even if it's written there.
"$PROGRAM" shop --mutate src --skip lbi -- sh -c "$checks" > out 2> shop/errors
mv shop/errors err
expect_unmatched '--skip lbi'
! grep -q changed err || fail "the tests didn't change the project"
