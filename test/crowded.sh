#!/bin/sh
# A rebuild that fits in the timeout alone, but not while other runs are under way.
set -eu
. "$(dirname "$0")/helpers.sh"
need flock

mkdir shop
echo "$cheap" > shop/rules.sh
for i in 1 2; do is_number $i; done > shop/small.sh
touch -d '1 hour ago' shop/*
touch shop/stamp

# The lock stands for the cores, and the two rebuilds that meet at it each do a step in turn. In
# slow/cores.sh they use the real ones, which needs a quiet machine.
rebuild='if [ rules.sh -nt stamp ]; then
    for _ in 1 2 3 4 5 6; do flock "$HERE/cores" sleep 0.2; sleep 0.01; done
  fi; . ./rules.sh; . ./small.sh'
linkmut 1 shop -j 4 --timeout 2 -- sh -c "$rebuild; is_cheap 5 && is_1 1 && is_2 2"
expect_text out '4 mutants: 3 caught, 1 missed, 0 timed out'

# A mutant that really loops is still a timeout.
linkmut 0 shop -j 2 --timeout 2 -- sh -c "$rebuild; while is_cheap 10; do sleep 1; done; is_cheap 5 && is_1 1 && is_2 2"
expect_text out '4 mutants: 3 caught, 0 missed, 1 timed out'
