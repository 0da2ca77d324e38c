#!/bin/sh
# Which mutants are reported, and when none may be.
set -eu
. "$(dirname "$0")/helpers.sh"
make_shop

linkmut 1 shop -- sh -c "$(shop_test :)"
expect_shop_verdicts

linkmut 0 shop -j 1 -- sh -c "$(shop_test '! is_cheap 10 && is_sold 1 || exit 1')"
expect_verdicts < /dev/null

linkmut 3 shop -- sh -c 'echo the database is down >&2; exit 7'
expect_text err 'exit code 7'
expect_text err 'the database is down'
[ ! -s out ]

# Tests that can't run side by side would seem to catch everything.
lock='mkdir "$HERE/lock" || exit 1; sleep 1; rmdir "$HERE/lock"'
linkmut 3 shop -j 2 -- sh -c "$(shop_test "$lock")"
expect_text err '--jobs 1'

# So would tests that a mutant has broken for good.
linkmut 3 shop -j 1 -- sh -c "$(shop_test 'is_cheap 10 && touch "$HERE/broken"; [ ! -e "$HERE/broken" ] || exit 1')"
[ ! -s out ]

linkmut 2 shop -- ./no-such-program
expect_text err "can't start the test command"
linkmut 2 shop --mutate price -- true
expect_text err 'nothing to mutate'
linkmut 2 . -- true
expect_text err 'inside the project'
