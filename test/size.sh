#!/bin/sh
# A project of 20,000 files, a test that nests folders deeper than any path can reach, and large files.
set -eu
. "$(dirname "$0")/helpers.sh"
make_shop

for number in $(seq 200); do
  mkdir -p "shop/vendor/$number"
  (cd "shop/vendor/$number" && seq 100 | xargs touch)
done

linkmut 1 shop -j 2 -- sh -c "$(shop_test '[ "$(stat -c %h vendor/200/100)" -ge 2 ] || exit 1')"
expect_shop_verdicts

rm -r shop/vendor
cat > nest <<'END'
#!/bin/sh
# Puts 50 chains of 1,000 folders one inside the next.
chain=$(printf 'a/%.0s' $(seq 1000))
mkdir deep
for _ in $(seq 50); do
  mkdir -p "next/$chain" && mv deep "next/$chain" && mv next deep
done
END
chmod +x nest
linkmut 1 shop -j 1 --timeout-factor 10000 -- sh -c "$(shop_test 'is_free 0 || "$HERE/nest"')"
expect_shop_verdicts

# A build's log may have the project's path a million times, and as often in one long word.
log_for() {
  yes "cc -I$1/include" | head -n 1000000
  yes "$REAL_TOP" | head -n 1000000 | tr -d '\n' | sed 's/^/x/'
}

REAL_TOP=$(pwd -P)/shop
log_for "$REAL_TOP" > shop/log
linkmut 1 shop -j 1 --timeout-factor 100 -- sh -c "$(shop_test 'pwd -P > "$HERE/top"; cksum < log > "$HERE/sum"')"
expect_shop_verdicts
log_for "$(cat top)" | cksum | diff sum -
rm shop/log

# Generated code may be one line of several megabytes.
mkdir generated
seq 300000 | sed 's/.*/a="s";b=c+d;/' | tr -d '\n' > generated/bundle.js
linkmut 0 generated --list
[ "$(wc -l < out)" = 300000 ]

# A retest compares each of those with a saved report that's just as long. The lines are cut short,
# so one entry fits all but the few mutants near the ends.
start=$(head -c 69 generated/bundle.js | tail -c 60)
end=$(head -c 130 generated/bundle.js | tail -c 60)
sed 's/.*/missed &\n  - was &\n  + is &/' out > last.txt
printf 'missed bundle.js:1:70: `+` to `-`\n  - ...%s...\n  + ...%s...\n' "$start+$end" "$start-$end" >> last.txt
linkmut 0 generated --list --retest last.txt
[ "$(wc -l < out)" = 299990 ]
