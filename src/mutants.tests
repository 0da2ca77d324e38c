fn altered(path: Str, text: Str) -> List<Text> {
  changes(Source { path, contents: text.bytes }).map(change => change.apply(text).utf8_lossy())
}

test "a less-than sign is moved by one, and flipped" {
  expect altered("a.py", "a < b") == ["a <= b", "a > b"]
  expect altered("a.c", "i<n") == ["i<=n", "i>n"]
}

test "so is every other comparison, and a Boolean is flipped" {
  expect altered("a.sh", "[ a -le b ]") == ["[ a -lt b ]", "[ a -ge b ]"]
  expect altered("a.sh", "[ a -gt b ]") == ["[ a -ge b ]", "[ a -lt b ]"]
  expect altered("a.sh", "[ a -ge b ]") == ["[ a -gt b ]", "[ a -le b ]"]
  expect altered("a.sh", "[ a -eq b -o a -ne b ]")
    == ["[ a -ne b -o a -ne b ]", "[ a -eq b -o a -eq b ]"]
  expect altered("a.c", "f(true, false)") == ["f(false, false)", "f(true, true)"]
  expect altered("a.py", "False") == ["True"]
}

test "the comments of each language are left alone" {
  path = "a.{each("c", "h", "cpp", "cs", "go", "java", "js", "kt", "rs", "swift", "ts")}"
  expect altered(path, "a == b // a == b") == ["a != b // a == b"]
}

test "so are a script's, whether its name or its #! line gives the language" {
  (path, first_line) = each(("a.rb", ""), ("a", "#!/usr/bin/ruby"), ("a", "#!/usr/bin/python3"))
  expect altered(path, "{first_line}\na<b # a == b").size == 2
}

test "each mutant has one change" {
  expect altered("a.py", "x += 1 if a and True else y") == [
    "x -= 1 if a and True else y",
    "x += 0 if a and True else y",
    "x += 1 if a or True else y",
    "x += 1 if a and False else y",
  ]
}

test "what only looks like an operator is left alone" {
  expect altered("a.c", "char *p = q->r << 10; x = -y; f(int *, *p); z = 1.0;") == []
  expect altered("a.rs", `fn f(x: Vec<u8>) -> Map<K, V> { g::<T>(|a| a => b) }`) == []
  expect altered("a.py", "def f(*args, **more): return 'a < b'  # a < b") == []
  expect altered("a.py", "truest or_else candor") == []
}

test "a shell's redirection never changes, since that would overwrite a file" {
  expect altered("a.sh", "sort - < in > out 2>&1; ls * /; exit 1") == []
  expect altered("a.sh", "[ $a -lt $b ]") == ["[ $a -le $b ]", "[ $a -gt $b ]"]
  expect altered("a.sh", "n=$((n + m)) < in") == ["n=$((n - m)) < in"]
}

test "lines are counted through comments and strings" {
  source = Source { path: "a.c", contents: "a++;\r\n/*\n*/ b--;\n\nc++".bytes }
  expect changes(source).map(change => change.line) == [1, 3, 5]
}

test "bytes that aren't UTF-8 are kept" {
  source = Source { path: "a.c", contents: [0xff, '+', '+', 0xfe] }
  expect changes(source).map(change => change.apply(source.contents)) == [[0xff, '-', '-', 0xfe]]
}

table Name   | path: Str {
  c          | "a.c"
  python     | "a.py"
  shell      | "a.sh"
  javascript | "a.js"
}

test "each mutant is at its line and column, and none is the original or the same as another" (
  bytes: List<u8>,
  name: Name,
) {
  alphabet = "<>=!+-*/&|01a ()'\n".bytes
  contents = bytes.map(byte => alphabet[Int(byte) % alphabet.size])
  var seen = Set.of([copy contents])
  for change in changes(Source { path: name.path, contents }) {
    expect seen.add(change.apply(contents))
    lines_so_far = contents[..change.from].split('\n').list()
    expect change.line == lines_so_far.size and change.column - 1 == lines_so_far.last()?.size
  }
}

test "an unusual string doesn't hide the code after it" {
  expect altered("a.rs", `f(r"\"); a == b; f("c == d")`) == [`f(r"\"); a != b; f("c == d")`]
  expect altered("a.sh", "cat <<END|sort\nEND\na -eq b") == ["cat <<END|sort\nEND\na -ne b"]
}

// Each of a language's ways to write a string or a comment, with the most that it may hold.
table Quoted      | extension: Str | text: Str {
  c_string        | "c"            | `"\" == \\"`
  c_comment       | "c"            | "/* /* == */"
  cpp_raw         | "cpp"          | "R\"(\" ==\n\\)\""
  cpp_tagged      | "cpp"          | `u8R"x()" == )x"`
  cpp_macro       | "cpp"          | `COLOR"( == "`
  verbatim        | "cs"           | "@\"\"\" ==\n\\\""
  verbatim_format | "cs"           | `@$" == \"`
  java_comment    | "java"         | "/* /* == */"
  kotlin_comment  | "kt"           | "/* /* */ == */"
  swift_comment   | "swift"        | "/* /* */ == */"
  rust_comment    | "rs"           | "/* /* */ == */"
  rust_raw        | "rs"           | `r" == \"`
  rust_hashes     | "rs"           | `br##""# == "##`
  rust_name       | "rs"           | "r#type"
  go_raw          | "go"           | "` == \\`"
  template        | "js"           | "`$\{c ? ` == ` : \{}} == `"
  template_regex  | "ts"           | "`$\{c.replace(/['`]/, '}')} == `"
  python_raw      | "py"           | `r"\" == "`
  ruby_format     | "rb"           | `"#{f("' == ")} == "`
  ruby_document   | "rb"           | "f(<<~END, c)\n \" == \n  END"
  ruby_comment    | "rb"           | "=begin\n \" == \n=end"
  ruby_append     | "rb"           | "c << D <<e"
  shell_command   | "sh"           | `"$(echo "' == ") == "`
  shell_escapes   | "sh"           | `$'\' == '`
  piped_document  | "sh"           | "cat <<END|sort\n' == \nEND"
  saved_document  | "sh"           | "cat <<\\END>out\n' == \nEND"
  spaced_document | "sh"           | "cat <<- 'THE END'\n' == \n\tTHE END"
  quoted_document | "sh"           | "\"$(cat <<END\n' \" == \nEND\n)\""
}

test "in any mix of a language's strings and comments, exactly the code between them is mutated" (
  drawn: List<Quoted>,
) {
  extension = each(Quoted.all).extension
  var text = "", lines_of_code = List<Int>()
  for quoted in drawn.filter(quoted => quoted.extension == extension) {
    text.add("{quoted.text}\na == b\n")
    lines_of_code.push(text.count("\n"))
  }

  found = changes(Source { path: "a.{extension}", contents: text.bytes })
  expect found.map(change => change.line) == lines_of_code
}

// A form of text, with the bytes that it can't hold as they are. `hole` is how it holds code, with
// a _ for that.
table Form           | extension: Str | opening: Str   | closing: Str | special: Str  | hole: Str {
  shell_string       | "sh"           | `"`            | `"`          | "\"`$"        | "$(echo _)"
  shell_backticks    | "sh"           | "\"`echo \""   | "\"`\""      | "\"`$"        | ""
  shell_default      | "sh"           | `"${1:-`       | `}"`         | "\"`$}"       | "_"
  shell_inner_string | "sh"           | `"${1:-"`      | `"}"`        | "\"`$"        | "$(echo _)"
  shell_pattern      | "sh"           | `"${1//'`      | `'/}"`       | "'"           | ""
  shell_suffix       | "sh"           | `"${a[1]%'`    | `'}"`        | "'"           | ""
  shell_unquoted     | "sh"           | `${1%%`        | "}"          | "\"'`$}="     | "_"
  template           | "js"           | "`"            | "`"          | "`$"          | `${_}`
  regex              | "js"           | "/a"           | "/g"         | "/"           | ""
  regex_class        | "js"           | "/["           | "]/"         | "]"           | ""
  markup             | "jsx"          | "<p>image/*"   | "</p>"       | "\"'`$/=<\{}" | ""
  ruby_string        | "rb"           | `"`            | `"`          | `"`           | `#{_}`
  ruby_regex         | "rb"           | `%r{`          | "}"          | `{}`          | `#{_}`
  ruby_words         | "rb"           | "%w[["         | "]]"         | "[]"          | ""
  ruby_plain         | "rb"           | "%q~"          | "~"          | ""            | ""
  ruby_bare          | "rb"           | "%("           | ")"          | "()"          | `#{_}`
  kotlin_string      | "kt"           | `"`            | `"`          | `"$`          | `${_}`
  kotlin_raw         | "kt"           | `"""`          | `\"""`       | `"$`          | `${_}`
  swift_string       | "swift"        | `"`            | `"`          | `"`           | `\(_)`
  swift_raw          | "swift"        | `##"`          | `\"##`       | ""            | ""
  swift_raw_lines    | "swift"        | "#\"\"\"\n\"#" | "\n\"\"\"#"  | ""            | ""
  swift_regex        | "swift"        | "#/a"          | "/#"         | ""            | ""
}

// What means something in code, or in another form of text.
table Mark      | text: Str {
  quote         | `"`
  tick          | "'"
  backtick      | "`"
  hash          | " # "
  comment       | "/*"
  slashes       | "//"
  open          | "("
  close         | ")"
  close_bracket | "]"
  close_brace   | "}"
  expansion     | `${`
  document      | "<<E"
  comparison    | " == "
}

data Layer { form: Form, before: List<Mark>, after: List<Mark> }

fn Form.fill(self, marks: [Mark]) -> Text {
  allowed = marks.filter(mark => not mark.text.bytes.any(byte => @special.bytes.has(byte)))
  allowed.map(mark => mark.text).join("")
}

// Returns a text of this form, with `inner` as the code in it if it can have any.
fn Layer.around(self, inner: Str) -> Text {
  code = if inner.is_empty() { "" } else { @form.hole.replace("_", inner) }
  "{@form.opening}{@form.fill(@before)}{code}{@form.fill(@after)}{@form.closing}"
}

test "whatever a text holds, and with any other in its code, only what follows it is mutated" (
  before: List<Mark>,
  after: List<Mark>,
  inner_before: List<Mark>,
  inner_after: List<Mark>,
) {
  form = each(Form.all)
  inner_form = each(Form.all.filter(other => other.extension == form.extension))
  inner = Layer { form: inner_form, before: inner_before, after: inner_after }.around("")
  line = "a={Layer { form, before, after }.around(inner)}; b == c\n"
  expect altered("a.{form.extension}", line + line)
    == [line.replace("b == c", "b != c") + line, line + line.replace("b == c", "b != c")]
}
