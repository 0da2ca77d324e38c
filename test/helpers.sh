# Shared by the scripts, which run the built program, $PROGRAM, in an empty folder.
HERE=$PWD
mkdir scratch
export HERE TMPDIR="$HERE/scratch"

fail() { echo "$*"; cat out err; exit 1; }
skip() { echo "$*" > "$SKIP_FILE"; exit 0; }

# need PROGRAM...: skips the script unless they're all installed.
need() {
  for needed; do command -v "$needed" > /dev/null || skip "this needs $needed"; done
}

# Exports the interpreter's own path as $PYTHON, since python3 may be a slow wrapper.
need_python() {
  need python3
  PYTHON=$(python3 -c 'import sys; print(sys.executable)')
  export PYTHON
}

# linkmut CODE ARGUMENT...: saves the output in out and err, and checks the exit code and that no
# workspace is left.
linkmut() {
  expected_code=$1
  shift
  code=0
  "$PROGRAM" "$@" > out 2> err || code=$?
  [ "$code" = "$expected_code" ] || fail "linkmut $*: expected exit code $expected_code, got $code"
  [ -z "$(ls -A scratch)" ] || fail "linkmut $*: files were left behind"
}

expect_text() { grep -qF -- "$2" "$1" || fail "expected '$2' in $1"; }
expect_no_leak() { ! grep -q '^leak' out || fail "nothing leaked"; }

expect_only_error() {
  expect_text err "$1"
  [ ! -s out ] || fail "expected no output"
}

# Compares all of the output with standard input.
expect_output() { diff - out || fail "wrong output"; }

# expect_report SUMMARY [FILE...]: the output is what those files have, and then the summary. A FILE
# of - is standard input.
expect_report() {
  summary=$1
  shift
  { cat /dev/null "$@"; echo "$summary"; } | expect_output
}

# entry VERDICT PLACE OLD NEW LINE: prints an entry as the report does.
entry() {
  printf '%s %s: `%s` to `%s`\n  - %s\n  + %s\n\n' "$@" "$(printf '%s\n' "$5" | sed "s/$3/$4/")"
}

# Compares the report's lines about missed mutants and timeouts with standard input.
expect_verdicts() {
  grep -E '^(missed|timeout) ' out > verdicts || true
  diff - verdicts || fail "wrong verdicts"
}

# Lines of code to mutate.
cheap='is_cheap() { [ "$1" -lt 10 ]; }'
five='is_five() { [ "$1" -eq 5 ]; }'
same='[ "$1" -eq 5 ]'
same_three_times() { printf '%s() {\n  %s\n}\n' a "$same" b "$same" c "$same"; }
is_number() { echo "is_$1() { [ \"\$1\" -eq $1 ]; }"; }

# Makes a project whose tests, which `shop_test` gives, miss two mutants of four.
make_shop() {
  rm -rf shop
  mkdir shop
  echo "$cheap" > shop/rules.sh
  cat >> shop/rules.sh <<'END'
is_free() { [ "$1" -eq 0 ]; }
is_sold() { [ "$1" -ne 0 ]; }
END
  echo 5 > shop/price
  touch -d '1 hour ago' shop/* shop
}

# The ctime shows a change of any kind, even a new hard link.
describe_project() { find shop -printf '%p %i %n %m %s %T@ %C@\n'; }

# shop_test COMMANDS: returns a test command that runs COMMANDS, and then the shop's tests.
shop_test() { echo ". ./rules.sh; $1"'
is_cheap "$(cat price)" && is_free 0'; }

expect_shop_verdicts() {
  expect_verdicts <<'END'
missed rules.sh:1:21: `-lt` to `-le`
missed rules.sh:3:20: `-ne` to `-eq`
END
}

# wait_for TEST...: waits up to a minute for the test to pass.
wait_for() {
  for _ in $(seq 600); do
    if "$@"; then return; fi
    sleep 0.1
  done
  fail "still not true: $*"
}
