#!/bin/sh
# A lock on a linked file is held against every workspace, and leaves no stamp.
set -eu
. "$(dirname "$0")/helpers.sh"
need flock
need_python
[ -r /proc/locks ] || skip "this needs /proc/locks"

make_shop
touch -d '1 hour ago' shop/lock

expect_only_one_timeout() {
  expect_verdicts <<'VERDICTS'
timeout rules.sh:1:21: `-lt` to `-le`
missed rules.sh:3:20: `-ne` to `-eq`
VERDICTS
}

# The first mutant hangs with the lock, and the others come to wait for it.
hang='if is_cheap 10; then flock lock sleep 300; fi; sleep 0.3; flock lock true'
linkmut 1 shop -j 4 -- sh -c "$(shop_test "$hang")"
expect_only_one_timeout
expect_text out 'leak lock was locked'

# Whatever the kind of lock, each mutant gets the verdict that it would get alone. The first holds
# the lock and hangs. The last needs it too, and either waits for it or fails at once.
cat > lock.py <<'PYTHON'
import fcntl, struct, sys, time
kind, manner, seconds = sys.argv[1:]
file = open("lock", "r+")
waits = manner == "wait"
if kind == "description":
    request = struct.pack("hhqqi4x", fcntl.F_WRLCK, 0, 0, 0, 0)
    fcntl.fcntl(file, fcntl.F_OFD_SETLKW if waits else fcntl.F_OFD_SETLK, request)
else:
    getattr(fcntl, kind)(file, fcntl.LOCK_EX | (0 if waits else fcntl.LOCK_NB))
time.sleep(float(seconds))
PYTHON
for kind in flock lockf description; do
  for manner in wait fail; do
    lock="\"\$PYTHON\" -S \"\$HERE/lock.py\" $kind"
    linkmut 1 shop -j 4 -- sh -c "$(shop_test "
      if is_cheap 10; then $lock wait 300; fi
      if is_sold 0; then sleep 0.1; $lock $manner 0 || exit 1; fi")"
    expect_only_one_timeout
  done
done
