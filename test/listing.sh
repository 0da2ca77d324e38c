#!/bin/sh
# Which files get mutants by default, and which operators do.
set -eu
. "$(dirname "$0")/helpers.sh"

mkdir -p shop/src/build shop/build shop/tests shop/vendor shop/.hooks
for path in five.sh src/build/five.sh check.sh five_test.sh five.txt; do echo "$five" > shop/$path; done
for folder in build tests vendor .hooks; do echo "$five" > shop/$folder/five.sh; done
linkmut 0 shop --list -- sh check.sh
expect_output <<'END'
five.sh:1:20: `-eq` to `-ne`
src/build/five.sh:1:20: `-eq` to `-ne`
END

mkdir mixed
echo 'total = a * b + 1 if ok and True else f(*args)  # a < b' > mixed/a.py
printf '%s\n' 'var s = @"a\"; bool b = x >= y; var t = "c == d";' > mixed/b.cs
echo 'fn f(v: Vec<u8>) -> bool { /* /* */ a < b */ r#"1"# != s }' > mixed/c.rs
linkmut 0 mixed --list
expect_output <<'END'
a.py:1:11: `*` to `/`
a.py:1:15: `+` to `-`
a.py:1:17: `1` to `0`
a.py:1:25: `and` to `or`
a.py:1:29: `True` to `False`
b.cs:1:27: `>=` to `>`
b.cs:1:27: `>=` to `<=`
c.rs:1:53: `!=` to `==`
END
