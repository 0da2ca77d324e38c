#!/bin/sh
# Tests that only read the project's files never see one change, whatever the other workspaces need.
set -eu
. "$(dirname "$0")/helpers.sh"

# This is the check that tar makes.
mkdir shop
echo "$cheap" > shop/rules.sh
for i in $(seq 2 7); do is_number $i > shop/f$i.sh; done
linkmut 1 shop -j 3 -- sh -c 'a=$(stat -c %z *.sh); sleep 0.3; [ "$a" = "$(stat -c %z *.sh)" ] &&
  . ./rules.sh && is_cheap 5'
expect_text out '8 mutants: 1 caught, 7 missed, 0 timed out'
expect_no_leak

for i in $(seq 40); do
  { is_number $i; seq -f '# %g' 2000; } > shop/f$i.sh
done
linkmut 1 shop -j 4 -- sh -c 'tar czf "$TMPDIR/dist.tgz" *.sh && . ./rules.sh && is_cheap 5'
expect_text out '42 mutants: 1 caught, 41 missed, 0 timed out'
expect_no_leak
