// The regular expressions of JavaScript and Ruby.
part of scanner

// A slash divides if it follows an operand, which may have a ++, a -- or TypeScript's ! after it.
fn Scanner.may_begin_regex(self) -> Bool {
  var before = @source[..@at].trim_end()
  for suffix in ["++", "--", "!"] {
    if before.strip_suffix(suffix) is some(rest) { before = rest.trim_end() }
  }

  last = before.last() else return true
  before.ends_with("return") or not (is_word_byte(last) or last is ')' | ']' | '<' | '"' | '\'')
}

// With `has_classes`, a slash between [ and ] doesn't end a regular expression. If it's the last on
// the line, the bracket was no class after all.
fn Scanner.regex_end(self, has_classes: Bool) -> Size? {
  if not @may_begin_regex() { return none }
  var at = @at + 1, is_in_class = false, end: Size? = none
  while at < @source.size and @source[at] != '\n' {
    match @source[at] {
      '\\' => at += 1
      '[' => is_in_class = has_classes
      ']' => is_in_class = false
      '/' if is_in_class => end = at + 1
      '/' => return at + 1
      else => {}
    }

    at += 1
  }

  end
}
