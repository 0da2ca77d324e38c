// The regular expressions of JavaScript and Ruby.
part of scanner

// A slash divides if it follows an operand, which may have a ++, a -- or TypeScript's ! after it.
fn Scanner.may_begin_regex(self) -> Bool {
  if not @language.is_javascript() and @language is not :ruby { return false }
  var before = @source[..@at].trim_end()
  for suffix in ["++", "--", "!"] {
    if before.strip_suffix(suffix) is some(rest) { before = rest.trim_end() }
  }

  last = before.last() else return true
  before.ends_with("return") or not (is_word_byte(last) or last is ')' | ']' | '<' | '"' | '\'')
}

// In JavaScript, a slash between [ and ] doesn't end a regular expression. If it's the last on the
// line, the bracket was no class after all.
fn Scanner.regex_end(self) -> Size? {
  var at = @at + 1, is_in_class = false, end: Size? = none
  while at < @source.size and @source[at] != '\n' {
    match @source[at] {
      '\\' => at += 1
      '[' => is_in_class = @language.is_javascript()
      ']' => is_in_class = false
      '/' if is_in_class => end = at + 1
      '/' => return at + 1
      else => {}
    }

    at += 1
  }

  end
}
