#!/bin/sh
# Projects that a real compiler builds.
set -eu
. "$(dirname "$0")/helpers.sh"
need cc

# The compiler reads the workspace's headers, however its options name the project.
P=$(pwd -P)/shop
mkdir shop
echo 'int cheap(int p) { return p < 10; }' > shop/rules.h
echo 'int five(int p) { return p == 5; }' > shop/five.h
printf '#include <rules.h>\n#include "five.h"\n' > shop/test.c
echo 'int main(void) { return !cheap(5) || cheap(10) || !five(5); }' >> shop/test.c
echo "-I$P" > shop/flags
for CFLAGS in "-isystem$P" "@$P/flags"; do
  export CFLAGS
  linkmut 0 shop -- sh -c 'cc $CFLAGS test.c && ./a.out'
  expect_text out '3 mutants: 3 caught, 0 missed, 0 timed out'
done

# One run rewrites a program of the project while another executes it.
rm shop/*
echo 'is_free() { [ "$1" -eq 0 ]; }' > shop/a.sh
printf '#include <unistd.h>\nint main(int n, char **a) { sleep(1); return n < 3; }\n' > shop/few.c
(cd shop && cc few.c -o few)
for jobs in 2 4; do
  linkmut 1 shop -j $jobs -- sh -c 'cc few.c -o new && { cmp -s new few || cp new few; } &&
    ./few a b c && . ./a.sh && is_free 0'
  expect_text out '4 mutants: 2 caught, 2 missed, 0 timed out'
done
