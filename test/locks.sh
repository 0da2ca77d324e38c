#!/bin/sh
# A lock on a linked file is held against every workspace, and leaves no stamp.
set -eu
. "$(dirname "$0")/helpers.sh"
if ! command -v flock > /dev/null || [ ! -r /proc/locks ]; then
  echo "this needs flock and /proc/locks" > "$SKIP_FILE"
  exit 0
fi

make_shop
touch -d '1 hour ago' shop/lock

expect_only_one_timeout() {
  expect_verdicts <<'VERDICTS'
timeout rules.sh:1:21: `-lt` to `-le`
missed rules.sh:3:20: `-ne` to `-eq`
VERDICTS
}

# The first mutant hangs with the lock, and the others come to wait for it.
hang='if is_cheap 10; then flock lock sleep 300; fi; sleep 0.3; flock lock true'
linkmut 1 shop -j 4 -- sh -c "$(shop_test "$hang")"
expect_only_one_timeout
expect_text out 'leak lock was locked'
