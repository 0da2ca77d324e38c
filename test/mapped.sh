#!/bin/sh
# On tmpfs, a write through a memory mapping can leave a file's times as they were.
set -eu
. "$(dirname "$0")/helpers.sh"
need_python
[ -w /dev/shm ] || skip "this needs /dev/shm"

TMPDIR=$(mktemp -d -p /dev/shm)
trap 'rm -rf "$TMPDIR"' EXIT
make_shop

# The first mutant spoils the price, which would make the last one seem to be caught.
cat > spoil.py <<'END'
import mmap
with open("price", "r+b") as file, mmap.mmap(file.fileno(), 0) as price:
    price[0] = price[0] + 60
END
spoil='if is_cheap 10; then "$PYTHON" -S "$HERE/spoil.py"; exit 0; fi'

# With the first mode, the file is a program, so the workspace keeps a copy of it.
for mode in 755 644; do
  chmod $mode shop/price
  linkmut 1 shop -j 1 -- sh -c "$(shop_test "$spoil")"
  expect_shop_verdicts
  expect_text out 'leak price was written to'
  expect_text out '  by the tests of rules.sh:1:21: `-lt` to `-le`'
done

# A later mutant leaks through the same file in the usual way, so its repair erases both.
echo 'is_late() { false; }' >> shop/rules.sh
linkmut 1 shop -j 1 -- sh -c "$(shop_test "$spoil; if is_late; then echo >> price; exit 1; fi")"
expect_shop_verdicts
expect_text out '  by the tests of rules.sh:1:21: `-lt` to `-le`'
expect_text out '  by the tests of rules.sh:4:13: `false` to `true`'
