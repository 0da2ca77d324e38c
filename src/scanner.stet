// Splits source code into words and operators, and leaves out its comments and strings. It doesn't
// parse, so it takes any bytes at all.
import ./languages { Language }

// A word or a run of operator characters. `is_shell_word` is true in a shell script, outside of
// (( )), where a < is a redirection and a - begins an option.
pub data Token { from: Size, to: Size, is_shell_word: Bool }

const operator_bytes = ascii_set("<>=!+-*/&|%^")

// Dots count, so that 1.0 and list.or are each one word.
pub fn is_word_byte(byte: u8) -> Bool {
  byte.is_letter() or byte.is_digit() or byte is '_' | '.' | '$' or byte >= 0x80
}

type Scanner {
  source: [u8],
  language: Language,
  at: Size = 0,
  // How many parentheses are open in the shell's (( )).
  arithmetic_depth: Size = 0,
  // The word that ends the here-document which begins on the next line.
  document_end: [u8]? = none,
  // How many strings this code is inside, as in "$(echo "$(date)")".
  nesting: Size = 0,
}

pub fn tokens(source: [u8], language: Language) -> List<Token> {
  var scanner = Scanner { source, language }, found = List<Token>()
  while scanner.at < source.size {
    if scanner.skip_text() { continue }
    from = scanner.at
    if scanner.step() {
      found.push(Token { from, to: scanner.at, is_shell_word: scanner.is_in_shell_command() })
    }
  }

  found
}

fn Scanner.is_in_shell_command(self) -> Bool { @language is :shell and @arithmetic_depth == 0 }
fn Scanner.sees(self, text: [u8]) -> Bool { @source[@at..].starts_with(text) }
fn Scanner.line_end(self) -> Size { @at + @source[@at..].find_or_end('\n') }
fn Scanner.is_after_space(self) -> Bool { @at == 0 or @source[@at - 1].is_space() }

fn Scanner.sees_comment_of_c(self) -> Bool {
  @language.has_comments_of_c and (@sees("/*") or @sees("//"))
}

// Passes a token and returns true, or passes one other byte.
fn Scanner.step(edit self) -> Bool {
  first = @source[@at]
  if is_word_byte(first) or (first == '-' and @is_in_shell_command()) {
    @at += 1
    while @at < @source.size and is_word_byte(@source[@at]) { @at += 1 }
    return true
  }

  if operator_bytes.has(first) {
    @at += 1
    while @at < @source.size and operator_bytes.has(@source[@at]) and not @sees_comment_of_c() {
      @at += 1
    }

    return true
  }

  if @language is :shell {
    if first == '(' and (@arithmetic_depth > 0 or @sees("((")) { @arithmetic_depth += 1 }
    if first == ')' and @arithmetic_depth > 0 { @arithmetic_depth -= 1 }
  }

  @at = min(@at + if first == '\\' { 2 } else { 1 }, @source.size)
  false
}

fn Scanner.skip_text(edit self) -> Bool { @skip_comment() or @skip_string() or @skip_document() }

fn Scanner.skip_comment(edit self) -> Bool {
  if @language.has_comments_of_c and @sees("/*") {
    @skip_block_comment()
    return true
  }

  if @language is :ruby and @sees("=begin") and (@at == 0 or @source[@at - 1] == '\n') {
    @at = @end_of("\n=end", from: @at) else @source.size
    return true
  }

  is_line_comment = if @language.has_comments_of_c {
    @sees("//") or @sees("#include") or (@at == 0 and @sees("#!"))
  } else {
    // The shell has $# and ${#name}.
    @sees("#") and (@language is not :shell or @is_after_space())
  }

  if is_line_comment { @at = @line_end() }
  is_line_comment
}

fn Scanner.skip_block_comment(edit self) {
  var open = 1
  @at += 2
  while open > 0 and @at < @source.size {
    if @sees("*/") {
      open -= 1
      @at += 2
    } else if @sees("/*") and @language is :rust | :kotlin {
      open += 1
      @at += 2
    } else {
      @at += 1
    }
  }
}

// Returns where the next `text` ends.
fn Scanner.end_of(self, text: [u8], from: Size) -> Size? {
  offset = try @source[from..].find_bytes(text)
  from + offset + text.size
}

fn Scanner.skip_string(edit self) -> Bool {
  @at = (@raw_string_end() else @string_end()) else return false
  true
}

// Returns where the string that begins here ends. A quote that's never closed begins none.
fn Scanner.string_end(self) -> Size? {
  is_shell = @language is :shell
  match @source[@at] {
    '"' if @sees(`"""`) and not is_shell => @find_closing(`"""`, spans_lines: true)
    '"' => @find_closing(`"`, spans_lines: @language is :shell | :rust | :ruby)
    '`' => @find_closing("`", spans_lines: true, has_escapes: @language is not :go)
    '\'' if is_shell and @source[..@at].ends_with("$") => @find_closing("'", spans_lines: true)
    '\'' if is_shell => @find_closing("'", spans_lines: true, has_escapes: false)
    '\'' if @language is :python and @sees("'''") => @find_closing("'''", spans_lines: true)
    '\'' if @language.has_single_quoted_strings or @sees(`'\`) => @find_closing("'")
    '\'' => {
      (_, size) = try @source.decode_char(@at + 1)
      if @source.get(@at + 1 + size) == '\'' { @at + size + 2 } else { none }
    }
    '/' if @may_begin_regex() => @find_closing("/")
    else => none
  }
}

// A raw string has no escapes. It's r#"…"# in Rust, R"tag(…)tag" in C++, and @"…" in C#.
fn Scanner.raw_string_end(self) -> Size? {
  match @language {
    :rust => {
      hashes = try @after_any(["r", "br", "cr"])
      quote = @source.skip(hashes, "#")
      if @source.get(quote) != '"' { return none }
      @end_of(concat(["\"", @source[hashes..quote]]), from: quote + 1) else @source.size
    }
    :cpp => {
      tag = try @after_any([`R"`, `LR"`, `uR"`, `UR"`, `u8R"`])
      size = try @source[tag..].first_items(max_tag_size + 1).find('(')
      @end_of(concat([")", @source[tag..tag + size], "\""]), from: tag + size) else @source.size
    }
    :java => {
      var end = try @end_of("\"", from: try @after_any([`@"`, `@$"`]))

      // A quote inside it is doubled.
      while @source.get(end) == '"' { end = try @end_of("\"", from: end + 1) }
      end
    }
    else => none
  }
}

const max_tag_size = 16  // This is C++'s own limit.

fn Scanner.after_any(self, prefixes: [Str]) -> Size? {
  prefix = try prefixes.first_where(prefix => @sees(prefix))
  @at + prefix.size
}

// A slash divides if it follows an operand.
fn Scanner.may_begin_regex(self) -> Bool {
  if @language is not :javascript | :typescript | :ruby { return false }
  before = @source[..@at].trim_end()
  last = before.last() else return true
  before.ends_with("return") or not (is_word_byte(last) or last is ')' | ']' | '<' | '"' | '\'')
}

fn Scanner.find_closing(
  self,
  quote: [u8],
  spans_lines: Bool = false,
  has_escapes: Bool = true,
) -> Size? {
  var at = @at + quote.size
  while at < @source.size and (spans_lines or @source[at] != '\n') {
    if @source[at..].starts_with(quote) { return at + quote.size }
    if @begins_code(quote, at) {
      at = @code_end(at + 1) else return @source.size
    } else {
      at += if has_escapes and @source[at] == '\\' { 2 } else { 1 }
    }
  }

  none
}

// Deeper than this, code in a string is taken for plain text, so that no file can fill the stack.
const max_nesting = 8

// Code inside a string has strings of its own, whose quotes don't close the outer one.
fn Scanner.begins_code(self, quote: [u8], at: Size) -> Bool {
  opening = match (@language, quote) {
    (:shell, ['"']) => "$("
    (:ruby, ['"']) => "#\{"
    (:javascript | :typescript, ['`']) => "$\{"
    else => return false
  }

  @nesting < max_nesting and @source[at..].starts_with(opening)
}

// Returns where the code ends that begins with the bracket at `from`.
fn Scanner.code_end(self, from: Size) -> Size? {
  opening = @source[from]
  closing: u8 = if opening == '(' { ')' } else { '}' }
  var inner = Scanner { source: @source, language: @language, at: from, nesting: @nesting + 1 }
  var open = 0
  while inner.at < @source.size {
    if inner.skip_text() { continue }
    if @source[inner.at] == opening { open += 1 }
    if @source[inner.at] == closing { open -= 1 }
    _ = inner.step()
    if open == 0 { return inner.at }
  }

  none
}

// Skips the <<END that announces a here-document, or the document itself.
fn Scanner.skip_document(edit self) -> Bool {
  if @sees("<<") and @announced_end() is some(word) {
    @document_end = word
    @at += 2
    return true
  }

  end = @document_end else return false
  if not @sees("\n") { return false }
  @document_end = none
  while @at < @source.size {
    @at += 1
    line = @source[@at..@line_end()]
    @at = @line_end()
    if line.trim() == end { break }
  }

  true
}

// Returns the word after this <<, if that announces a here-document.
fn Scanner.announced_end(self) -> [u8]? {
  is_indented = @sees("<<-") or @sees("<<~")
  from = @at + if is_indented { 3 } else { 2 }
  if @is_in_shell_command() and not @sees("<<<") {
    return unquoted_word(@source[@source.skip(from, before_shell_word)..], ends_shell_word)
  }

  // In Ruby, << also appends and shifts, so this goes by the custom of a name in capitals.
  if @language is not :ruby or not (is_indented or @is_after_space()) { return none }
  word = unquoted_word(@source[from..], ends_ruby_word)
  if word.first() is some('A'..='Z') and (is_indented or @source[from] != '"') {
    word
  } else {
    none
  }
}

const before_shell_word = ascii_set(" \t\\")
const ends_shell_word = ascii_set(" \t\r\n;|&<>()`")
const ends_ruby_word = ascii_set(" \t\r\n;,.)]")

fn unquoted_word(text: [u8], ends: AsciiSet) -> [u8] {
  if text.first() is some('\'' | '"') { return text[1..].cut(text[0]).0 }
  text[..text.find_in(ends) else text.size]
}
