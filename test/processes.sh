#!/bin/sh
# Timeouts, resource limits and signals, and that none of them leaves a process behind.
set -eu
. "$(dirname "$0")/helpers.sh"
make_shop

# Starts a process that ignores signals, and leaves both its parent and its process group.
cat > escape <<'END'
#!/bin/sh
trap '' TERM HUP INT
setsid sh -c 'echo $$ >> "$HERE/pids"; touch "$TMPDIR/escaped"; exec sleep 300' &
until [ -e "$TMPDIR/escaped" ]; do sleep 0.01; done
END
chmod +x escape

none_is_running() {
  for pid in $(cat pids); do
    if grep -qs '^State:.[^Z]' "/proc/$pid/status"; then return 1; fi
  done
}

# The mutant with -le loops forever, and prints more than the limit on a file's size.
loop='"$HERE/escape"; echo $$ >> "$HERE/pids"; trap "" TERM; while is_cheap 10; do echo again; done'
linkmut 1 shop --file-size 1K -- sh -c "$(shop_test "$loop")"
expect_verdicts <<'END'
timeout rules.sh:1:21: `-lt` to `-le`
missed rules.sh:3:20: `-ne` to `-eq`
END
none_is_running || fail "a process outlived its run"

# A test that signals its own group reaches nobody else.
linkmut 1 shop -- sh -c "$(shop_test 'is_free 0 || { "$HERE/escape"; kill -9 0; }')"
expect_shop_verdicts
none_is_running || fail "a process outlived its group"

# Nor does a process get away by killing the one that watches it.
linkmut 1 shop -- sh -c "$(shop_test 'is_free 0 || { "$HERE/escape"; kill -9 $PPID; exit 1; }')"
expect_shop_verdicts
none_is_running || fail "a process outlived its watcher"

# Stopping its watcher doesn't save a loop from the timeout.
freeze='if is_cheap 10; then "$HERE/escape"; echo $$ >> "$HERE/pids"; kill -STOP $PPID; exec sleep 300; fi'
linkmut 1 shop -- sh -c "$(shop_test "$freeze")"
expect_verdicts <<'END'
timeout rules.sh:1:21: `-lt` to `-le`
missed rules.sh:3:20: `-ne` to `-eq`
END
none_is_running || fail "a process outlived its stopped watcher"

# A process that the runner inherited from its shell isn't the tests', and lives on.
sh -c 'sleep 60 & echo $! > inherited; exec "$@"' sh \
  "$PROGRAM" shop -- sh -c "$(shop_test 'is_free 0 || kill -9 $$')" > out 2> err || [ $? = 1 ]
grep -q '^State:.S' "/proc/$(cat inherited)/status" || fail "an inherited process was killed"
kill "$(cat inherited)"

linkmut 1 shop --memory 64M --file-size 1M -- sh -c "$(shop_test 'cp /proc/$$/limits "$HERE"')"
grep -Eq '^Max data size +67108864 +67108864 ' limits
grep -Eq '^Max file size +1048576 +1048576 ' limits
grep -Eq '^Max core file size +0 ' limits
grep -Eq '^Max cpu time +[0-9]+ ' limits

# A limit that's already lower stays so. The shell counts this one in blocks of 512 bytes.
(ulimit -f 2048; linkmut 1 shop --file-size unlimited -- sh -c "$(shop_test 'cat /proc/$$/limits >> "$HERE/lowered"')")
[ "$(grep '^Max file size' lowered | tr -s ' ' | sort -u)" = 'Max file size 1048576 1048576 bytes ' ] || fail "a limit was raised"

# The tests get no input, an empty TMPDIR of their own, and none of the runtime's variables.
alone='! read -r line && [ -z "$(ls -A "$TMPDIR")${STET_OURS:-}" ] && touch "$TMPDIR/mine" || exit 1'
yes | (export STET_OURS=1; linkmut 1 shop -j 2 -- sh -c "$(shop_test "$alone")")
expect_shop_verdicts

# A run that ends while the runner is suspended keeps its own ending, however late that's noticed.
pause='is_free 0 || { kill -STOP "$(cat "$HERE/runner")"; touch "$HERE/paused"; }'
"$PROGRAM" shop -- sh -c "$(shop_test "$pause")" > out 2> err &
echo $! > runner
wait_for test -e paused
sleep 5
kill -CONT $!
wait $! || [ $? = 1 ]
expect_shop_verdicts

# stop_by SIGNAL CODE: signals the runner while the tests hang, and checks how it ends.
stop_by() {
  rm -f hanging
  "$PROGRAM" shop -- sh -c '"$HERE/escape"; echo $$ >> "$HERE/pids"; touch "$HERE/hanging"; sleep 300' > out 2> err &
  wait_for test -e hanging
  kill "-$1" $!
  wait $! || [ $? = "$2" ] || fail "wrong exit code after SIG$1"
  [ ! -s out ]
}

stop_by TERM 143
none_is_running || fail "a process outlived SIGTERM"
[ -z "$(ls -A scratch)" ] || fail "files outlived SIGTERM"

stop_by KILL 137
wait_for none_is_running
