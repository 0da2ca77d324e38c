#!/bin/sh
# A project whose files hold its own absolute path, as a virtual environment's do.
set -eu
. "$(dirname "$0")/helpers.sh"
P=$(pwd -P)/shop
checks='is_cheap 9 && ! is_cheap 10'

new_shop() {
  rm -rf shop
  mkdir -p shop/.env
  echo "$cheap" > shop/rules.sh
}

# catches_both COMMAND...: the tests catch both mutants, and nothing in the project changes.
catches_both() {
  describe_project > before
  linkmut 0 shop -j 2 -- "$@"
  expect_report '2 mutants: 2 caught, 0 missed, 0 timed out'
  describe_project | diff before -
}

new_shop
echo "$P" > shop/.env/where
catches_both sh -c 'd=$(cat .env/where); . "$d/rules.sh"; touch "$d/cache"; '"$checks"

new_shop
printf '#!/bin/sh\n. "$(dirname "$0")/../rules.sh"; %s\n' "$checks" > shop/.env/run
echo "#!$P/.env/run" > shop/.env/check
chmod +x shop/.env/run shop/.env/check
catches_both .env/check

new_shop
printf 'top=%s\n%s\n' "$P" "$cheap" > shop/rules.sh
catches_both sh -c '. ./rules.sh; touch "$top/cache"; '"$checks"
linkmut 0 shop --list
expect_output <<'END'
rules.sh:2:21: `-lt` to `-le`
rules.sh:2:21: `-lt` to `-gt`
END

# The report has the engineer's own columns and text.
new_shop
echo "top='$P'; $cheap # $P" > shop/rules.sh
linkmut 1 shop -- sh -c '. ./rules.sh; [ "$top" = "$(pwd -P)" ] && is_cheap 9'
expect_verdicts <<END
missed rules.sh:1:$((${#P} + 29)): \`-lt\` to \`-le\`
END
expect_text out "-le 10 ]; } # $(printf %.40s "$P")"

# A variable or an argument may lead into the project through a link, wherever that link enters it.
new_shop
ln -s shop/rules.sh rules
ln -s shop/.env env
ln -s shop 'my shop'
export RULES="$HERE/rules"
catches_both sh -c '. "$RULES"; touch "$0/cache"; '"$checks" "$HERE/env"
catches_both sh -c '. "${0#-I}/rules.sh"; '"$checks" "-I$HERE/my shop"

# A URL keeps its slashes.
catches_both sh -c '. "${0#file://}"; '"$checks" "file://$P/rules.sh"

# The tests' /dev/stderr is their own, even if linkmut's is a file in the project.
"$PROGRAM" shop -- sh -c '. ./rules.sh; echo > /dev/stderr; '"$checks" > out 2> shop/errors
expect_report '2 mutants: 2 caught, 0 missed, 0 timed out'

# A script may give the path as a variable's default.
new_shop
echo ". \"\${RULES_FOLDER:-$P}/rules.sh\"; touch \"\${CACHE:-$P/cache}\"" > shop/.env/load
catches_both sh -c '. .env/load; '"$checks"

# A mutant's run may remove files that a shell's braces name.
new_shop
touch shop/a.out shop/b.out
linkmut 1 shop -- bash -c ". ./rules.sh; is_cheap 5 || { rm {$P/a.out,$P/b.out}; false; }"
expect_text out '1 caught, 1 missed'
[ -e shop/a.out ] && [ -e shop/b.out ] || fail "a file of the project was removed"
