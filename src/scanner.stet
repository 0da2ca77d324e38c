// Splits source code into words and operators, and leaves out its comments and strings. It doesn't
// parse, so it takes any bytes at all.
import ./languages { Language }

// A word or a run of operator characters. `is_shell_word` is true in a shell script, outside of
// (( )), where a < is a redirection and a - begins an option.
pub data Token { from: Size, to: Size, is_shell_word: Bool }

const operator_bytes = ascii_set("<>=!+-*/&|%^")

// Dots count, so that 1.0 and list.or are each one word.
pub fn is_word_byte(byte: u8) -> Bool {
  byte.is_letter() or byte.is_digit() or byte is '_' | '.' | '$' or byte >= 0x80
}

type Scanner {
  source: [u8],
  language: Language,
  at: Size = 0,
  // How many parentheses are open in the shell's (( )).
  arithmetic_depth: Size = 0,
  // How many of the shell's ${ are open on this line. A #, a ( or a << is plain text in those.
  expansion_depth: Size = 0,
  // The word that ends the here-document which begins on the next line.
  document_end: [u8]? = none,
  // How many strings this code is inside, as in "$(echo "$(date)")".
  nesting: Size = 0,
}

pub fn tokens(source: [u8], language: Language) -> List<Token> {
  var scanner = Scanner { source, language }, found = List<Token>()
  while scanner.at < source.size {
    if scanner.skip_text() { continue }
    from = scanner.at
    if scanner.step() {
      found.push(Token { from, to: scanner.at, is_shell_word: scanner.is_in_shell_command() })
    }
  }

  found
}

fn Scanner.is_in_shell_command(self) -> Bool { @language is :shell and @arithmetic_depth == 0 }
fn Scanner.is_in_expansion(self) -> Bool { @expansion_depth > 0 }
fn Scanner.sees(self, text: [u8]) -> Bool { @source[@at..].starts_with(text) }
fn Scanner.line_end(self) -> Size { @at + @source[@at..].find_or_end('\n') }
fn Scanner.is_after_space(self) -> Bool { @at == 0 or @source[@at - 1].is_space() }
fn Scanner.is_after(self, text: [u8]) -> Bool { @source[..@at].ends_with(text) }

// A backslash takes the next byte with it.
fn Scanner.after_byte(self, at: Size) -> Size {
  min(at + if @source[at] == '\\' { 2 } else { 1 }, @source.size)
}

fn Scanner.sees_comment_of_c(self) -> Bool {
  @sees_block_comment() or (@language.has_comments_of_c and @sees("//"))
}

// Only a parser could tell JSX's text, as in <p>image/* only</p>, from its code. So there a /* that
// touches a word, a * or a > begins a comment only if that ends on the same line.
fn Scanner.sees_block_comment(self) -> Bool {
  if not @language.has_comments_of_c or not @sees("/*") { return false }
  last = @source[..@at].last() else return true
  if @language is not :jsx or not (is_word_byte(last) or last is '*' | '>') { return true }
  end = @end_of("*/", from: @at + 2) else return false
  not @source[@at..end].has('\n')
}

// Passes a token and returns true, or passes one other byte.
fn Scanner.step(edit self) -> Bool {
  first = @source[@at]
  if is_word_byte(first) or (first == '-' and @is_in_shell_command()) {
    @at += 1
    while @at < @source.size and is_word_byte(@source[@at]) { @at += 1 }
    return true
  }

  if operator_bytes.has(first) {
    @at += 1
    while @at < @source.size and operator_bytes.has(@source[@at]) {
      if @sees_comment_of_c() or @string_end() is not none { break }
      @at += 1
    }

    return true
  }

  if @language is :shell { @count_shell_bracket() }
  @at = @after_byte(@at)
  false
}

fn Scanner.count_shell_bracket(edit self) {
  match @source[@at] {
    '(' if @arithmetic_depth > 0 => @arithmetic_depth += 1
    '(' if @sees("((") and @may_begin_arithmetic() => @arithmetic_depth = 1
    ')' if @arithmetic_depth > 0 => @arithmetic_depth -= 1
    '{' if @is_after("$") => @expansion_depth += 1
    '}' if @is_in_expansion() => @expansion_depth -= 1
    '\n' => @expansion_depth = 0
    else => {}
  }
}

// In an expansion, a (( is part of a pattern, except as in ${a:-$((b))}, ${a[((b))]} and
// ${a:((b))}.
fn Scanner.may_begin_arithmetic(self) -> Bool {
  not @is_in_expansion() or @source[@at - 1] is '$' | '[' | ':'
}

fn Scanner.skip_text(edit self) -> Bool { @skip_comment() or @skip_string() or @skip_document() }

fn Scanner.skip_comment(edit self) -> Bool {
  if @sees_block_comment() {
    @skip_block_comment()
    return true
  }

  if @language is :ruby and @sees("=begin") and (@at == 0 or @source[@at - 1] == '\n') {
    @at = @end_of("\n=end", from: @at) else @source.size
    return true
  }

  is_line_comment = if @language.has_comments_of_c {
    @sees("//") or @sees("#include") or (@at == 0 and @sees("#!"))
  } else {
    // The shell has $# and ${#name}.
    @sees("#") and (@language is not :shell or (@is_after_space() and not @is_in_expansion()))
  }

  if is_line_comment { @at = @line_end() }
  is_line_comment
}

fn Scanner.skip_block_comment(edit self) {
  var open = 1
  @at += 2
  while open > 0 and @at < @source.size {
    if @sees("*/") {
      open -= 1
      @at += 2
    } else if @sees("/*") and @language is :rust | :kotlin | :swift {
      open += 1
      @at += 2
    } else {
      @at += 1
    }
  }
}

// Returns where the next `text` ends.
fn Scanner.end_of(self, text: [u8], from: Size) -> Size? {
  offset = try @source[from..].find_bytes(text)
  from + offset + text.size
}

fn Scanner.skip_string(edit self) -> Bool {
  @at = (@raw_string_end() else @string_end()) else return false
  true
}

// Returns where the string that begins here ends. A quote that's never closed begins none.
fn Scanner.string_end(self) -> Size? {
  is_shell = @language is :shell
  match @source[@at] {
    '"' if @sees(`"""`) and not is_shell =>
      @find_closing(`"""`, spans_lines: true, has_escapes: @language is not :kotlin)
    '"' => @find_closing(`"`, spans_lines: @language is :shell | :rust | :ruby)
    '`' => @find_closing("`", spans_lines: true, has_escapes: @language is not :go)
    '\'' if is_shell and @is_after("$") => @find_closing("'", spans_lines: true)
    '\'' if is_shell => @find_closing("'", spans_lines: true, has_escapes: false)
    '\'' if @language is :python and @sees("'''") => @find_closing("'''", spans_lines: true)
    '\'' if @language.has_single_quoted_strings or @sees(`'\`) => @find_closing("'")
    '\'' => {
      (_, size) = try @source.decode_char(@at + 1)
      if @source.get(@at + 1 + size) == '\'' { @at + size + 2 } else { none }
    }
    '/' if @may_begin_regex() => @regex_end()
    '%' if @language is :ruby => @percent_literal_end()
    else => none
  }
}

// A raw string has no escapes. It's r#"…"# in Rust, #"…"# or #/…/# in Swift, R"tag(…)tag" in C++,
// and @"…" in C#.
fn Scanner.raw_string_end(self) -> Size? {
  match @language {
    :rust => {
      hashes = try @after_any(["r", "br", "cr"])
      quote = @source.skip(hashes, "#")
      if @source.get(quote) != '"' { return none }
      @end_of(concat(["\"", @source[hashes..quote]]), from: quote + 1) else @source.size
    }
    :swift if @sees("#") and not @is_after("#") => {
      from = @source.skip(@at, "#")
      quote = match @source[from..] {
        ['"', '"', '"', '\r' | '\n', ..] => `"""`
        ['"', ..] => `"`
        ['/', ..] => "/"
        else => return none
      }

      @end_of(concat([quote, @source[@at..from]]), from: from + quote.size) else @source.size
    }
    :cpp => {
      tag = try @after_any([`R"`, `LR"`, `uR"`, `UR"`, `u8R"`])
      size = try @source[tag..].first_items(max_tag_size + 1).find('(')
      @end_of(concat([")", @source[tag..tag + size], "\""]), from: tag + size) else @source.size
    }
    :java => {
      var end = try @end_of("\"", from: try @after_any([`@"`, `@$"`]))

      // A quote inside it is doubled.
      while @source.get(end) == '"' { end = try @end_of("\"", from: end + 1) }
      end
    }
    else => none
  }
}

const max_tag_size = 16  // This is C++'s own limit.

fn Scanner.after_any(self, prefixes: [Str]) -> Size? {
  prefix = try prefixes.first_where(prefix => @sees(prefix))
  @at + prefix.size
}

// A slash divides if it follows an operand, which may have a ++, a -- or TypeScript's ! after it.
fn Scanner.may_begin_regex(self) -> Bool {
  if not @language.is_javascript() and @language is not :ruby { return false }
  var before = @source[..@at].trim_end()
  for suffix in ["++", "--", "!"] {
    if before.strip_suffix(suffix) is some(rest) { before = rest.trim_end() }
  }

  last = before.last() else return true
  before.ends_with("return") or not (is_word_byte(last) or last is ')' | ']' | '<' | '"' | '\'')
}

// In JavaScript, a slash between [ and ] doesn't end a regular expression. If it's the last on the
// line, the bracket was no class after all.
fn Scanner.regex_end(self) -> Size? {
  var at = @at + 1, is_in_class = false, end: Size? = none
  while at < @source.size and @source[at] != '\n' {
    match @source[at] {
      '\\' => at += 1
      '[' => is_in_class = @language.is_javascript()
      ']' => is_in_class = false
      '/' if is_in_class => end = at + 1
      '/' => return at + 1
      else => {}
    }

    at += 1
  }

  end
}

const percent_letters = ascii_set("qQwWiIrsx")
const usual_delimiters = ascii_set("([\{<|!/\"'")

// Returns where the delimiter is, if this % begins one of Ruby's literals such as %w[a b], and
// isn't a remainder. After a name it's a literal if there's a space only before it, as in
// `puts %(a)`.
fn Scanner.percent_delimiter(self) -> Size? {
  has_letter = percent_letters.has(try @source.get(@at + 1))
  at = @at + if has_letter { 2 } else { 1 }
  delimiter = try @source.get(at)
  last = @source[..@at].last_where(byte => byte is not ' ' | '\t') else '\n'
  is_literal = if is_word_byte(last) {
    @is_after_space() and usual_delimiters.has(delimiter)
  } else if has_letter {
    not is_word_byte(delimiter) and not delimiter.is_space()
  } else {
    usual_delimiters.has(delimiter)
  }

  if is_literal and last is not ')' | ']' | '}' | '"' | '\'' { at } else { none }
}

table closing_of(opening: u8) -> u8 {
  '('  => ')'
  '['  => ']'
  '{'  => '}'
  '<'  => '>'
  else => opening
}

// Brackets nest in it, and unless its letter says otherwise, it may hold code as "…" does.
fn Scanner.percent_literal_end(self) -> Size? {
  from = try @percent_delimiter()
  opening = @source[from]
  is_plain = @source[@at + 1] is 'q' | 'w' | 'i' | 's'
  var at = from + 1, open = 1
  while open > 0 and at < @source.size {
    byte = @source[at]
    if byte == closing_of(opening) { open -= 1 } else if byte == opening { open += 1 }
    at = (if is_plain or open == 0 { none } else { @embedded_end(`"`, at) }) else @after_byte(at)
  }

  at
}

fn Scanner.find_closing(
  self,
  quote: [u8],
  spans_lines: Bool = false,
  has_escapes: Bool = true,
) -> Size? {
  var at = @at + quote.size
  while at < @source.size and (spans_lines or @source[at] != '\n') {
    if @source[at..].starts_with(quote) { return at + quote.size }
    if @embedded_end(quote, at) is some(end) {
      // Code that's left open takes the rest, which would otherwise be read again at every depth.
      if end == @source.size { return end }
      at = end
    } else {
      at = if has_escapes { @after_byte(at) } else { at + 1 }
    }
  }

  none
}

// Deeper than this, code in a string is taken for plain text, so that no file can fill the stack.
const max_nesting = 8

// If code begins at `at`, in a string with this quote, returns where it ends. It has strings of its
// own, whose quotes don't close the outer one.
fn Scanner.embedded_end(self, quote: [u8], at: Size) -> Size? {
  if @nesting >= max_nesting { return none }
  end = match (@language, quote, @source[at..]) {
    (:shell, ['"'], ['$', '{', ..]) => @inside(at).quoted_expansion_end()
    (:shell, ['"'], ['`', ..]) => @inside(at).string_end()
    (:shell, ['"'], ['$', '(', ..])
      | (:ruby, ['"'], ['#', '{', ..])
      | (:kotlin, ['"', ..], ['$', '{', ..])
      | (:swift, ['"', ..], ['\\', '(', ..])
      | (:javascript | :typescript | :jsx, ['`'], ['$', '{', ..]) => @code_end(at + 1)
    else => return none
  }

  end else @source.size
}

fn Scanner.inside(self, at: Size) -> Scanner {
  Scanner { source: @source, language: @language, at, nesting: @nesting + 1 }
}

const expansion_operators = ascii_set(":-=+?#%/^,")

// Returns where the shell's ${…} ends, in double quotes. A single quote in it begins a string in a
// pattern, as in "${1//'"'/}", but not in a default, as in "${1:-it's}".
fn Scanner.quoted_expansion_end(self) -> Size? {
  // This passes the name's first byte, which may look like an operator.
  var at = @at + 3, operator: u8? = none, is_in_index = false
  while @source.get(at) is some(byte) {
    if byte == '}' { return at + 1 }
    if byte is '[' | ']' { is_in_index = byte == '[' }
    if operator is none and not is_in_index and expansion_operators.has(byte) { operator = byte }
    at = if byte == '"' or (byte == '\'' and operator is some('#' | '%' | '/' | '^' | ',')) {
      try Scanner { ..self, at }.string_end()
    } else {
      @embedded_end(`"`, at) else @after_byte(at)
    }
  }

  none
}

// Returns where the code ends that begins with the bracket at `from`.
fn Scanner.code_end(self, from: Size) -> Size? {
  opening = @source[from]
  var inner = @inside(from), open = 0
  while inner.at < @source.size {
    if inner.skip_text() { continue }
    if not inner.is_in_expansion() {
      if @source[inner.at] == opening { open += 1 }
      if @source[inner.at] == closing_of(opening) { open -= 1 }
    }

    _ = inner.step()
    if open == 0 { return inner.at }
  }

  none
}

// Skips the <<END that announces a here-document, or the document itself.
fn Scanner.skip_document(edit self) -> Bool {
  if @sees("<<") and not @is_in_expansion() and @announced_end() is some(word) {
    @document_end = word
    @at += 2
    return true
  }

  end = @document_end else return false
  if not @sees("\n") { return false }
  @document_end = none
  while @at < @source.size {
    @at += 1
    line = @source[@at..@line_end()]
    @at = @line_end()
    if line.trim() == end { break }
  }

  true
}

// Returns the word after this <<, if that announces a here-document.
fn Scanner.announced_end(self) -> [u8]? {
  is_indented = @sees("<<-") or @sees("<<~")
  from = @at + if is_indented { 3 } else { 2 }
  if @is_in_shell_command() and not @sees("<<<") {
    return unquoted_word(@source[@source.skip(from, before_shell_word)..], ends_shell_word)
  }

  // In Ruby, << also appends and shifts, so this goes by the custom of a name in capitals.
  if @language is not :ruby or not (is_indented or @is_after_space()) { return none }
  word = unquoted_word(@source[from..], ends_ruby_word)
  if word.first() is some('A'..='Z') and (is_indented or @source[from] != '"') {
    word
  } else {
    none
  }
}

const before_shell_word = ascii_set(" \t\\")
const ends_shell_word = ascii_set(" \t\r\n;|&<>()`")
const ends_ruby_word = ascii_set(" \t\r\n;,.)]")

fn unquoted_word(text: [u8], ends: AsciiSet) -> [u8] {
  if text.first() is some('\'' | '"') { return text[1..].cut(text[0]).0 }
  text[..text.find_in(ends) else text.size]
}
