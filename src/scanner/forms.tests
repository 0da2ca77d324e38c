// Each language's forms of text, side by side and inside each other.
import ../mutants { Source }

// A string, a comment or, with no closing, code that looks like one. `special` has the bytes that
// it can't hold as they are, and `hole` is how it holds code, with a _ for that. An opening may go
// on to hold the most that the form can. In a shell's default, a $'…' doesn't shield what it holds.
table Form           | extension: Str | opening: Str               | closing: Str     | special: Str  | hole: Str {
  c_string           | "c"            | `"\" == `                  | `\\"`            | `"`           | ""
  c_comment          | "c"            | "/* /* == "                | "*/"             | "/"           | ""
  cpp_raw            | "cpp"          | "R\"(\" ==\n"              | `\)"`            | ")"           | ""
  cpp_tagged         | "cpp"          | `u8R"x()" == `             | `)x"`            | ""            | ""
  cpp_macro          | "cpp"          | `COLOR"( == `              | `"`              | `"`           | ""
  verbatim           | "cs"           | "@\"\"\" ==\n"             | `\"`             | `"`           | ""
  verbatim_format    | "cs"           | `@$" == `                  | `\"`             | `"`           | ""
  java_comment       | "java"         | "/* /* == "                | "*/"             | "/"           | ""
  go_raw             | "go"           | "` == "                    | "\\`"            | "`"           | ""
  python_raw         | "py"           | `r"\" == `                 | `"`              | `"`           | ""
  rust_comment       | "rs"           | "/* /* */ == "             | "*/"             | "/"           | ""
  rust_raw           | "rs"           | `r" == `                   | `\"`             | `"`           | ""
  rust_hashes        | "rs"           | `br##""# == `              | `"##`            | ""            | ""
  rust_name          | "rs"           | "r#type"                   | ""               | ""            | ""
  shell_string       | "sh"           | `"`                        | `"`              | "\"`$"        | "$(echo _)"
  shell_command      | "sh"           | `"$(echo "' == `           | `") == "`        | "\"`$"        | ""
  shell_backticks    | "sh"           | "\"`echo \""               | "\"`\""          | "\"`$"        | ""
  shell_default      | "sh"           | `"${1:-`                   | `}"`             | "\"`$}"       | "_"
  shell_inner_string | "sh"           | `"${1:-"`                  | `"}"`            | "\"`$"        | "$(echo _)"
  shell_pattern      | "sh"           | `"${1//'`                  | `'/}"`           | "'"           | ""
  shell_suffix       | "sh"           | `"${a[1]%'`                | `'}"`            | "'"           | ""
  shell_unquoted     | "sh"           | `${1%%`                    | "}"              | "\"'`$}="     | "_"
  shell_escapes      | "sh"           | `$'\' == `                 | "'"              | "'\"`$}"      | ""
  piped_document     | "sh"           | "cat <<END|sort\n' == "    | "\nEND"          | ""            | ""
  saved_document     | "sh"           | "cat <<\\END>out\n' == "   | "\nEND"          | ""            | ""
  spaced_document    | "sh"           | "cat <<- 'THE END'\n' == " | "\n\tTHE END"    | ""            | ""
  quoted_document    | "sh"           | "\"$(cat <<END\n' \" == "  | "\nEND\n)\""     | ""            | ""
  template           | "js"           | "`"                        | "`"              | "`$"          | `${_}`
  template_choice    | "js"           | "`$\{c ? ` == "            | "` : \{}} == `"  | "`$"          | ""
  template_regex     | "ts"           | "`$\{c.replace(/['`"       | "]/, '}')} == `" | "]"           | ""
  regex              | "js"           | "/a"                       | "/g"             | "/"           | ""
  regex_class        | "js"           | "/["                       | "]/"             | "]"           | ""
  markup             | "jsx"          | "<p>image/*"               | "</p>"           | "\"'`$/=<\{}" | ""
  ruby_string        | "rb"           | `"`                        | `"`              | `"`           | `#{_}`
  ruby_format        | "rb"           | `"#{f("' == `              | `")} == "`       | `"`           | ""
  ruby_regex         | "rb"           | `%r{`                      | "}"              | `{}`          | `#{_}`
  ruby_words         | "rb"           | "%w[["                     | "]]"             | "[]"          | ""
  ruby_plain         | "rb"           | "%q~"                      | "~"              | ""            | ""
  ruby_bare          | "rb"           | "%("                       | ")"              | "()"          | `#{_}`
  ruby_document      | "rb"           | "f(<<~END, c)\n \" == "    | "\n  END"        | ""            | ""
  ruby_comment       | "rb"           | "=begin\n \" == "          | "\n=end"         | ""            | ""
  ruby_append        | "rb"           | "c << D <<e"               | ""               | ""            | ""
  kotlin_string      | "kt"           | `"`                        | `"`              | `"$`          | `${_}`
  kotlin_raw         | "kt"           | `"""`                      | `\"""`           | `"$`          | `${_}`
  kotlin_comment     | "kt"           | "/* /* */ == "             | "*/"             | "/"           | ""
  swift_string       | "swift"        | `"`                        | `"`              | `"`           | `\(_)`
  swift_raw          | "swift"        | `##"`                      | `\"##`           | ""            | ""
  swift_raw_lines    | "swift"        | "#\"\"\"\n\"#"             | "\n\"\"\"#"      | ""            | ""
  swift_regex        | "swift"        | "#/a"                      | "/#"             | ""            | ""
  swift_comment      | "swift"        | "/* /* */ == "             | "*/"             | "/"           | ""
}

// These end with a line of their own, so they can't stand inside a line of code.
fn Form.takes_lines(self) -> Bool {
  self is :piped_document | :saved_document | :spaced_document | :ruby_document | :ruby_comment
}

fn Form.of_same_language(self) -> List<Form> {
  Form.all.filter(other => other.extension == @extension)
}

// What means something in code, or in another form of text.
table Mark      | text: Str {
  quote         | `"`
  tick          | "'"
  backtick      | "`"
  hash          | " # "
  comment       | "/*"
  slashes       | "//"
  open          | "("
  close         | ")"
  close_bracket | "]"
  close_brace   | "}"
  expansion     | `${`
  document      | "<<E"
  comparison    | " == "
}

// Returns the marks that this form can hold.
fn Form.fill(self, marks: [Mark]) -> Text {
  if @closing.is_empty() { return "" }
  allowed = marks.filter(mark => not mark.text.bytes.any(byte => @special.bytes.has(byte)))
  allowed.map(mark => mark.text).join("")
}

// The marks that a text has before and after its code.
data Filling { before: List<Mark> = [], after: List<Mark> = [] }

// Returns a text of this form, with `inner` as the code in it if it can have any.
fn Form.text(self, filling: Filling, inner: Str = "") -> Text {
  code = if inner.is_empty() { "" } else { @hole.replace("_", inner) }
  "{@opening}{@fill(filling.before)}{code}{@fill(filling.after)}{@closing}"
}

test "in any mix of a language's strings and comments, exactly the code between them is mutated" (
  drawn: List<(u8, Filling?)>,
) {
  first = each(Form.all)
  forms = first.of_same_language()
  var texts: List<Text> = [first.text(Filling {})]
  for (number, filling) in drawn {
    texts.push(forms[Int(number) % forms.size].text(filling else Filling {}))
  }

  var code = "", lines_of_code = List<Int>()
  for text in texts {
    code.add("{text}\na == b;\n")
    lines_of_code.push(code.count("\n"))
  }

  found = mutants.changes(Source { path: "a.{first.extension}", contents: code.bytes })
  expect found.map(change => change.line) == lines_of_code
}

test "whatever a text holds, and with any other in its code, only what follows it is mutated" (
  filling: Filling,
  inner_filling: Filling,
) {
  form = each(Form.all.filter(outer => not outer.takes_lines()))
  inner = each(form.of_same_language().filter(other => not other.takes_lines()))
  line = "a={form.text(filling, inner.text(inner_filling))}; b == c\n"
  found = mutants.changes(Source { path: "a.{form.extension}", contents: (line + line).bytes })
  expect found.map(change => change.apply(line + line).utf8_lossy())
    == [line.replace("b == c", "b != c") + line, line + line.replace("b == c", "b != c")]
}
