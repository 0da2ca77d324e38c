#!/bin/sh
# The engineer's own project is never touched.
set -eu
. "$(dirname "$0")/helpers.sh"
make_shop

mkdir shop/fixed outside
echo kept > shop/fixed/rates
chmod 555 shop/fixed
echo shared > outside/file
ln -s "$HERE/shop/price" shop/absolute
ln -s ../shop/price shop/roundabout
ln -s ../outside shop/outside
ln -s shop alias
mkfifo shop/pipe
touch "shop/$(printf 'not \377 UTF-8\nand two lines')"

describe_project > before

vandal='grep -q shared outside/file && [ -e not\ * ] || exit 1
  for path in price absolute roundabout "$1" "$PRICE"; do echo >> "$path" || exit 1; done
  [ "$(wc -l < price)" = 6 ] || exit 1
  chmod -R a+rwx .; rm -r fixed; touch new'
export PRICE="$HERE/alias/price"
linkmut 1 shop -- sh -c "$(shop_test "$vandal")" sh "$HERE/shop/price"
expect_shop_verdicts
describe_project | diff before -
! grep -q warning err || fail "the project didn't change"

# Modes bind anyone but root, so root gives up that right to try this.
if [ "$(id -u)" = 0 ] && setpriv --bounding-set=-dac_override true 2> /dev/null; then
  unprivileged='setpriv --bounding-set=-dac_override,-dac_read_search'
fi
lock_up='touch fixed/new && exit 1; mkdir -p a/b; chmod 0 a/b a fixed; is_free 0 || chmod -R 0 .'
${unprivileged:-} "$PROGRAM" shop -- sh -c "$(shop_test "$lock_up")" > out 2> err || [ $? = 1 ] || fail "locked out"
[ -z "$(ls -A scratch)" ] || fail "locked folders were left behind"
expect_shop_verdicts
describe_project | diff before -

# The snapshot is taken once, so edits after that don't count, though they're pointed out.
linkmut 1 shop -- sh -c "$(shop_test 'echo 99 > "$HERE/shop/price"')"
expect_shop_verdicts
expect_text err 'warning: price changed in the project'

ln -s .. shop/up
linkmut 2 shop -- true
expect_text err 'above the project'
chmod 755 shop/fixed
