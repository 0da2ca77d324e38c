import ./languages { Language }

fn scan(source: Str, language: Language) -> Text {
  found = tokens(source.bytes, language)
  found.map(token => source.bytes[token.from..token.to].utf8_lossy()).join(" ")
}

test "operators are taken whole" {
  expect scan("p->n <<= a[i++]+1.5;", :c) == "p -> n <<= a i ++ + 1.5"
}

test "comments are left out" {
  expect scan("#include <a.h>\na /* b\nc */ d // e\nf /* g", :c) == "a d f"
  expect scan("a // b # it's c\nd", :python) == "a // b d"
  expect scan("echo $# a#b # c", :shell) == "echo $ a b"
}

test "a comment may touch an operator" { expect scan("a =/* b */ c +// d\ne", :c) == "a = c + e" }

test "strings are left out" {
  expect scan(`a "b \" c" '"' d '\'' e`, :c) == "a d e"
  expect scan("a '''b\n' c''' \"\"\"d\ne\"\"\" 'f g' h", :python) == "a h"
  expect scan("a `b\\` c", :go) == "a c"
  expect scan("a 'b\\' \"c\nd\" \\\" e", :shell) == "a e"
}

test "a lifetime or a stray quote doesn't hide the code after it" {
  expect scan("f(x: &'a T, y: &'a T, 'é')", :rust) == "f x & a T y & a T"
  expect scan("it's\na 'b' c", :other) == "it s a c"
}

test "a regular expression is left out, and a division isn't" {
  expect scan("x = /a+b/.test(s) / 2 / n", :javascript) == "x = .test s / 2 / n"
}

test "a slash after a postfix operator divides, and one after a prefix doesn't" {
  expect scan("i++ / 2 / n! / 3 / m; !/'/.test('a')", :typescript)
    == "i ++ / 2 / n ! / 3 / m ! .test"
}

test "a percent sign that takes a remainder begins no literal" {
  expect scan("a % (b) + c%w[d] + f(e) %(g) + h %i.j; k %= l", :ruby)
    == "a % b + c % w d + f e % g + h % i.j k %= l"
  expect scan("'%d' %[a]; b(:%); c %w[d]\n%w[e]", :ruby) == "% a b % c"
}

test "in JSX, a comment that touches a word has to end on its line" {
  expect scan("a/* b */ c;/* d\ne */ f/* g\nh */*", :jsx) == "a c f /* g h */*"
  expect scan("a/* b\nc */ d", each(:javascript, :typescript, :c)) == "a d"
}

test "the code in a shell's unquoted expansion is still code" {
  found = tokens("$\{a:-$((b + 1))} # c", :shell)
  expect found.map(token => token.is_shell_word) == [true, true, true, false, false, false]
  expect tokens("$\{a[((b++))]}", :shell).last()?.is_shell_word == false
}

test "a here-document is left out" {
  expect scan("cat <<- 'END' | wc\nit's true\n\tEND\nls", :shell) == "cat - | wc ls"
  expect scan("cat <<< word\nls", :shell) == "cat <<< word ls"
}

test "the shell's arithmetic is told from its commands" {
  found = tokens("a -lt $(( (b) << 1 )) < c\nd", :shell)
  expect found.map(token => token.is_shell_word)
    == [true, true, true, false, false, false, true, true, true]
}

table Piece | text: Str {
  quote     | "\""
  tick      | "'"
  backtick  | "`"
  backslash | "\\"
  slash     | "/"
  star      | "*"
  less      | "<"
  hash      | "#"
  open      | "("
  close     | ")"
  command   | "\"$("
  template  | "`$\{"
  brace     | "}"
  document  | "<<"
  dash      | "-"
  raw       | "r"
  capital   | "R"
  at        | "@"
  percent   | "%"
  bracket   | "["
  expansion | "$\{"
  word      | "é"
  space     | " "
  newline   | "\n"
}

test "the tokens of any text are in order, and inside it" (
  pieces: List<Piece>,
  language: Language,
) {
  source = pieces.map(piece => piece.text).join("")
  var end = 0
  for token in tokens(source, language) {
    expect end <= token.from < token.to <= source.size
    end = token.to
  }
}

test "strings may be nested to any depth, and left open" {
  expect scan("a " + `"$(`.repeat(100_000), :shell) == "a"
  (language, opening) = each(
    (Language.shell, `"${a:-`),
    (Language.kotlin, `"${`),
    (Language.swift, `"\(`),
    (Language.ruby, `%(#{`),
  )

  expect scan("a " + opening.repeat(100_000), language) == "a"
}
