# Shared by the scripts, which run the built program, $PROGRAM, in an empty folder.
HERE=$PWD
mkdir scratch
export HERE TMPDIR="$HERE/scratch"

fail() { echo "$*"; cat out err; exit 1; }

# linkmut CODE ARGUMENT...: saves the output in out and err, and checks the exit code and that no
# workspace is left.
linkmut() {
  expected_code=$1
  shift
  code=0
  "$PROGRAM" "$@" > out 2> err || code=$?
  [ "$code" = "$expected_code" ] || fail "linkmut $*: expected exit code $expected_code, got $code"
  [ -z "$(ls -A scratch)" ] || fail "linkmut $*: files were left behind"
}

expect_text() { grep -qF -- "$2" "$1" || fail "expected '$2' in $1"; }

# Compares the report's lines about missed mutants and timeouts with standard input.
expect_verdicts() {
  grep -E '^(missed|timeout) ' out > verdicts || true
  diff - verdicts || fail "wrong verdicts"
}

# Makes a project whose tests, in the function `check`, miss two mutants of four.
make_shop() {
  rm -rf shop
  mkdir shop
  cat > shop/rules.sh <<'END'
is_cheap() { [ "$1" -lt 10 ]; }
is_free() { [ "$1" -eq 0 ]; }
is_sold() { [ "$1" -ne 0 ]; }
END
  echo 5 > shop/price
  touch -d '1 hour ago' shop/* shop
}

# The ctime shows a change of any kind, even a new hard link.
describe_project() { find shop -printf '%p %i %n %m %s %T@ %C@\n'; }

# shop_test COMMANDS: returns a test command that runs COMMANDS, and then the shop's tests.
shop_test() { echo ". ./rules.sh; $1"'
is_cheap "$(cat price)" && is_free 0'; }

expect_shop_verdicts() {
  expect_verdicts <<'END'
missed rules.sh:1:21: `-lt` to `-le`
missed rules.sh:3:20: `-ne` to `-eq`
END
}

# wait_for TEST...: waits up to a minute for the test to pass.
wait_for() {
  for _ in $(seq 600); do
    if "$@"; then return; fi
    sleep 0.1
  done
  fail "still not true: $*"
}

# entry VERDICT PLACE OLD NEW LINE: prints an entry as the report does.
entry() {
  printf '%s %s: `%s` to `%s`\n  - %s\n  + %s\n\n' "$@" "$(printf '%s\n' "$5" | sed "s/$3/$4/")"
}

# Lines of code for the tests of saved reports.
cheap='is_cheap() { [ "$1" -lt 10 ]; }'
five='is_five() { [ "$1" -eq 5 ]; }'
same='[ "$1" -eq 5 ]'
same_three_times() { printf '%s() {\n  %s\n}\n' a "$same" b "$same" c "$same"; }

expect_only_error() {
  expect_text err "$1"
  [ ! -s out ] || fail "expected no output"
}
