#!/bin/sh
# A rebuild that keeps every core busy for 1.5 s fits in 2 s only on a quiet machine, so this can't
# run beside the other scripts. Run it in an empty folder, with the built program as $PROGRAM.
set -eu
. "$(dirname "$0")/../test/helpers.sh"

mkdir shop
echo "$cheap" > shop/rules.sh
for i in 1 2; do is_number $i; done > shop/small.sh
sleep 1
touch shop/stamp
linkmut 1 shop -j 4 --timeout 2 -- sh -c 'if [ rules.sh -nt stamp ]; then
    for i in $(seq $(nproc)); do perl -e "1 while (times)[0]+(times)[1] < 1.5" & done; wait
  fi; . ./rules.sh; . ./small.sh; is_cheap 5 && is_1 1 && is_2 2'
expect_text out '4 mutants: 3 caught, 1 missed, 0 timed out'
