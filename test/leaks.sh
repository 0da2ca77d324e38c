#!/bin/sh
# Writes that leak between workspaces never change a verdict.
set -eu
. "$(dirname "$0")/helpers.sh"
make_shop

# Files are linked until they leak.
linkmut 1 shop -j 2 -- sh -c "$(shop_test '[ "$(stat -c %h price)" -ge 2 ] || exit 1')"
expect_no_leak

# Each run passes only if no other has written to the file.
linkmut 1 shop -j 4 -- sh -c "$(shop_test '[ "$(wc -l < price)" = 1 ] || exit 1; echo >> price')"
expect_shop_verdicts
expect_text out 'leak price was written to'
expect_text out '  by the tests of the unaltered project'

# A file that has mutants isn't linked, but its copy is used again, so it's watched as well.
echo "$five" > shop/five.sh
linkmut 1 shop -j 2 -- sh -c "$(shop_test '[ "$(wc -l < five.sh)" = 1 ] || exit 1; is_cheap 10 && echo >> five.sh')"
expect_text out '5 mutants: 2 caught, 3 missed'
expect_text out 'leak five.sh was written to'
expect_text out '  by the tests of rules.sh:1:21: `-lt` to `-le`'
rm shop/five.sh

# leak_while_others_read HARM REPAIR CHECK: the last mutant does HARM and then REPAIR. The other
# three fail if CHECK does in between, and so would seem to be caught. None ends before the REPAIR.
leak_while_others_read() {
  rm -rf marks
  mkdir marks
  cp shop/rules.sh unaltered
  linkmut 1 shop -j 4 -- sh -c "$(shop_test "
    await() { until [ \$(ls '$HERE/marks' | grep -c \$1) -ge \$2 ]; do sleep 0.01; done; }
    mark() { touch '$HERE/marks/'\$1\$\$; }
    if cmp -s rules.sh '$HERE/unaltered'; then :
    elif is_sold 0; then $1; mark harmed; await checked 3; $2; mark mended
    else await harmed 1; $3; code=\$?; mark checked; await mended 1; [ \$code = 0 ] || exit 1
    fi")"
  expect_shop_verdicts
  expect_text out 'repeated 4 runs'
  [ "$(grep 'by the tests' out)" = '  by the tests of rules.sh:3:20: `-ne` to `-eq`' ] || fail "wrong source"
}

leak_while_others_read 'echo 5 >> price' 'echo 5 > price' '[ "$(cat price)" = 5 ]'
expect_text out 'leak price was written to'

leak_while_others_read 'chmod +x price' : '[ ! -x price ]'
expect_text out 'leak price had its mode changed'

# These leave the file's bytes, mode and time as they were.
leak_while_others_read 'chmod +x price' 'chmod -x price' '[ ! -x price ]'
leak_while_others_read 'cp -p price saved; echo 6 > price' 'cp -p saved price' '[ "$(cat price)" = 5 ]'
expect_text out 'changed and put back'

# A leak can keep the next run from starting at all.
printf '#!/bin/sh\n%s\n' "$(shop_test 'is_cheap 10 && chmod -x check; sleep 0.2')" > shop/check
chmod +x shop/check
linkmut 1 shop -j 2 -- ./check
expect_shop_verdicts
expect_text out 'leak check had its mode changed'

linkmut 1 shop -j 2 -- sh -c "$(shop_test '[ -x check ] || exit 1; is_free 0 || rm check')"
expect_shop_verdicts
expect_text out 'leak check was removed, replaced'

linkmut 1 shop -j 2 -- sh -c "$(shop_test 'is_free 0 || rm -rf "$(dirname "$PWD")"')"
expect_shop_verdicts

linkmut 2 shop -- sh -c 'echo >> ../../snapshot/price'
expect_text err 'reach outside their workspace'

# A folder isn't linked, but it's used again, so what a run sets on it could reach the next.
if python3 -c 'import os; os.setxattr(".", "user.seen", b"")' 2> /dev/null; then
  mark='import os; assert "user.seen" not in os.listxattr("."); os.setxattr(".", "user.seen", b"")'
  linkmut 1 shop -j 1 -- sh -c "$(shop_test 'python3 -c "$1" || exit 1')" sh "$mark"
  expect_shop_verdicts
  expect_no_leak
fi
