#!/bin/sh
# Quotes, patterns and markup neither hide the mutants after them nor get any of their own.
set -eu
. "$(dirname "$0")/helpers.sh"

# expect_list: compares the mutants with standard input, and empties the project.
expect_list() {
  linkmut 0 shop --list < /dev/null
  expect_output
  rm shop/*
}

mkdir shop
cat > shop/rules.sh <<'END'
is_free() { [ "$1" -eq 0 ]; }
strip() { x="$(echo ${1%% #*})"; }
is_cheap() { [ "$1" -lt 10 ]; }
usage() { echo 'give a price'; }
END
linkmut 1 shop -- bash -c '. ./rules.sh; is_free 0 && is_cheap 5'
entry missed rules.sh:3:21 -lt -le "$cheap" |
  expect_report '3 mutants: 2 caught, 1 missed, 0 timed out' -
rm shop/*

cat > shop/a.sh <<'END'
greet() { echo "${1:-"it's me"}"; }
is_cheap() { [ "$1" -lt 10 ]; }
usage() { echo 'give a price'; }
END
cat > shop/b.sh <<'END'
unquote() { echo "${1//'"'/}"; }
is_cheap() { [ "$1" -lt 10 ]; }
usage() { echo 'give a price'; }
END
expect_list <<'END'
a.sh:2:21: `-lt` to `-le`
a.sh:2:21: `-lt` to `-gt`
b.sh:2:21: `-lt` to `-le`
b.sh:2:21: `-lt` to `-gt`
END

cat > shop/a.js <<'END'
const e = s.replace(/[&<>"'/`]/g, "");
const b = x < y;
const t = `is true`;
END
cat > shop/b.jsx <<'END'
const a = <p>Accepts image/* only</p>;
const b = x < y;
END
expect_list <<'END'
a.js:2:13: `<` to `<=`
a.js:2:13: `<` to `>`
b.jsx:2:13: `<` to `<=`
b.jsx:2:13: `<` to `>`
END

cat > shop/a.rb <<'END'
r = %r{"}
b = x < y
s = "is true"
END
cat > shop/b.rb <<'END'
w = %w[true or false]
b = x < y
END
expect_list <<'END'
a.rb:2:7: `<` to `<=`
a.rb:2:7: `<` to `>`
b.rb:2:7: `<` to `<=`
b.rb:2:7: `<` to `>`
END

cat > shop/a.kt <<'END'
val s = "${if (a) "true" else "1"}"
val b = x < y
END
cat > shop/b.swift <<'END'
let s = #"a " true "#
let b = x < y
END
expect_list <<'END'
a.kt:2:11: `<` to `<=`
a.kt:2:11: `<` to `>`
b.swift:2:11: `<` to `<=`
b.swift:2:11: `<` to `>`
END

# These only look like the forms above.
cat > shop/a.jsx <<'END'
/* x < y
   is true */
const b = x < y;/* or true */
END
cat > shop/b.rb <<'END'
b = x % y < z # or true
c = x < y
END
cat > shop/c.sh <<'END'
few() { [ "${#1}" -lt ${#2} ]; } # it's -eq
is_cheap() { [ "$1" -lt 10 ]; }
END
cat > shop/d.swift <<'END'
let s = "${"
let b = x < y
let t = "} true"
END
expect_list <<'END'
a.jsx:3:13: `<` to `<=`
a.jsx:3:13: `<` to `>`
b.rb:1:11: `<` to `<=`
b.rb:1:11: `<` to `>`
b.rb:2:7: `<` to `<=`
b.rb:2:7: `<` to `>`
c.sh:1:19: `-lt` to `-le`
c.sh:1:19: `-lt` to `-gt`
c.sh:2:21: `-lt` to `-le`
c.sh:2:21: `-lt` to `-gt`
d.swift:2:11: `<` to `<=`
d.swift:2:11: `<` to `>`
END
