// Splits source code into words and operators, and leaves out its comments and strings. It doesn't
// parse, so it takes any bytes at all.
//
// This file has what the languages share, and its parts read the forms that only some of them have.
part scanner/raw_strings, scanner/regexes, scanner/ruby, scanner/shell

import ./languages { Embedding, Language, Quote, Quoting }

// A word or a run of operator characters. `is_shell_word` is true in a shell script, outside of
// (( )), where a < is a redirection and a - begins an option.
pub data Token { from: Size, to: Size, is_shell_word: Bool }

const operator_bytes = ascii_set("<>=!+-*/&|%^")

// Dots count, so that 1.0 and list.or are each one word.
pub fn is_word_byte(byte: u8) -> Bool {
  byte.is_letter() or byte.is_digit() or byte is '_' | '.' | '$' or byte >= 0x80
}

type Scanner {
  source: [u8],
  language: Language,
  at: Size = 0,
  shell: ShellState = ShellState {},
  // The word that ends the here-document which begins on the next line.
  document_end: [u8]? = none,
  // How many strings this code is inside, as in "$(echo "$(date)")".
  nesting: Size = 0,
}

pub fn tokens(source: [u8], language: Language) -> List<Token> {
  var scanner = Scanner { source, language }, found = List<Token>()
  while scanner.at < source.size {
    if scanner.skip_text() { continue }
    from = scanner.at
    if scanner.step() {
      found.push(Token { from, to: scanner.at, is_shell_word: scanner.is_in_shell_command() })
    }
  }

  found
}

fn Scanner.sees(self, text: [u8]) -> Bool { @source[@at..].starts_with(text) }
fn Scanner.line_end(self) -> Size { @at + @source[@at..].find_or_end('\n') }
fn Scanner.is_after_space(self) -> Bool { @at == 0 or @source[@at - 1].is_space() }
fn Scanner.is_after(self, text: [u8]) -> Bool { @source[..@at].ends_with(text) }

// A backslash takes the next byte with it.
fn Scanner.after_byte(self, at: Size) -> Size {
  min(at + if @source[at] == '\\' { 2 } else { 1 }, @source.size)
}

// Returns where the next `text` ends.
fn Scanner.end_of(self, text: [u8], from: Size) -> Size? {
  offset = try @source[from..].find_bytes(text)
  from + offset + text.size
}

// Passes a token and returns true, or passes one other byte.
fn Scanner.step(edit self) -> Bool {
  first = @source[@at]
  if is_word_byte(first) or (first == '-' and @is_in_shell_command()) {
    @at += 1
    while @at < @source.size and is_word_byte(@source[@at]) { @at += 1 }
    return true
  }

  if operator_bytes.has(first) {
    @at += 1
    while @at < @source.size and operator_bytes.has(@source[@at]) {
      if @text_end() is not none { break }
      @at += 1
    }

    return true
  }

  if @language is :shell { @count_shell_bracket() }
  @at = @after_byte(@at)
  false
}

fn Scanner.skip_text(edit self) -> Bool {
  @at = @text_end() else return @skip_document()
  true
}

// Returns where the comment or the string that begins here ends.
fn Scanner.text_end(self) -> Size? { @comment_end() else @literal_end() else @quoted_end() }

fn Scanner.comment_end(self) -> Size? {
  match @language.comments {
    :of_c | :nesting => @c_comment_end()
    :of_jsx => if @sees_markup() { none } else { @c_comment_end() }
    :hash => @hash_comment_end()
    :of_ruby => @ruby_comment_end()
    :of_shell => @shell_comment_end()
  }
}

fn Scanner.hash_comment_end(self) -> Size? {
  if @sees("#") { @line_end() } else { none }
}

fn Scanner.c_comment_end(self) -> Size? {
  if @sees("//") or @sees("#include") or (@at == 0 and @sees("#!")) { return @line_end() }
  if not @sees("/*") { return none }
  var at = @at + 2, open = 1
  while open > 0 and at < @source.size {
    if @source[at..].starts_with("*/") {
      open -= 1
      at += 2
    } else if @source[at..].starts_with("/*") and @language.comments is :nesting {
      open += 1
      at += 2
    } else {
      at += 1
    }
  }

  at
}

// Only a parser could tell JSX's text, as in <p>image/* only</p>, from its code. So a /* that
// touches a word, a * or a > is taken for text, unless a */ follows on the same line.
fn Scanner.sees_markup(self) -> Bool {
  if not @sees("/*") { return false }
  last = @source[..@at].last() else return false
  if not (is_word_byte(last) or last is '*' | '>') { return false }
  end = @end_of("*/", from: @at + 2) else return true
  @source[@at..end].has('\n')
}

fn Scanner.literal_end(self) -> Size? {
  match @language.literals {
    :only_quotes | :of_shell => none
    :rust_raw => @rust_raw_end()
    :swift_raw => @swift_raw_end()
    :cpp_raw => @cpp_raw_end()
    :verbatim => @verbatim_end()
    :regexes => if @sees("/") { @regex_end(has_classes: true) } else { none }
    :of_ruby => @ruby_literal_end()
  }
}

// A quote that's never closed begins no string.
fn Scanner.quoted_end(self) -> Size? {
  if @source[@at] is not '"' | '\'' | '`' { return none }
  for quote in Quote.all {
    if @sees(quote.text) and @language.quoting(quote) is some(quoting) {
      return @find_closing(quote, quoting)
    }
  }

  @character_end()
}

// Tells 'a' and '\n' from a single quote that stands alone.
fn Scanner.character_end(self) -> Size? {
  if @sees(`'\`) {
    return @find_closing(:single, Quoting { spans_lines: false })
  }

  (_, size) = try @source.decode_char(@at + 1)
  if @source.get(@at + 1 + size) == '\'' { @at + size + 2 } else { none }
}

fn Scanner.find_closing(self, quote: Quote, quoting: Quoting) -> Size? {
  has_escapes = match quoting.backslash {
    :escapes => true
    :is_plain => false
    :escapes_after_dollar => @is_after("$")
  }

  closing = quote.text
  var at = @at + closing.size
  while at < @source.size and (quoting.spans_lines or @source[at] != '\n') {
    if @source[at..].starts_with(closing) { return at + closing.size }
    if quoting.embedding is some(embedding) and @embedded_end(embedding, at) is some(end) {
      // Code that's left open takes the rest, which would otherwise be read again at every depth.
      if end == @source.size { return end }
      at = end
    } else {
      at = if has_escapes { @after_byte(at) } else { at + 1 }
    }
  }

  none
}

// Deeper than this, code in a string is taken for plain text, so that no file can fill the stack.
const max_nesting = 8

// If code begins at `at`, in a string, returns where it ends. It has strings of its own, whose
// quotes don't close the outer one.
fn Scanner.embedded_end(self, embedding: Embedding, at: Size) -> Size? {
  if @nesting >= max_nesting or not embedding.begins(@source[at..]) { return none }
  end = if embedding is :of_shell { @substitution_end(at) } else { @code_end(at + 1) }
  end else @source.size
}

fn Scanner.inside(self, at: Size) -> Scanner {
  Scanner { source: @source, language: @language, at, nesting: @nesting + 1 }
}

table closing_of(opening: u8) -> u8 {
  '('  => ')'
  '['  => ']'
  '{'  => '}'
  '<'  => '>'
  else => opening
}

// Returns where the code ends that begins with the bracket at `from`.
fn Scanner.code_end(self, from: Size) -> Size? {
  opening = @source[from]
  var inner = @inside(from), open = 0
  while inner.at < @source.size {
    if inner.skip_text() { continue }
    if not inner.is_in_expansion() {
      if @source[inner.at] == opening { open += 1 }
      if @source[inner.at] == closing_of(opening) { open -= 1 }
    }

    _ = inner.step()
    if open == 0 { return inner.at }
  }

  none
}

// Skips the <<END that announces a here-document, or the document itself.
fn Scanner.skip_document(edit self) -> Bool {
  if @sees("<<") and @announced_end() is some(word) {
    @document_end = word
    @at += 2
    return true
  }

  end = @document_end else return false
  if not @sees("\n") { return false }
  @document_end = none
  while @at < @source.size {
    @at += 1
    line = @source[@at..@line_end()]
    @at = @line_end()
    if line.trim() == end { break }
  }

  true
}

// Returns the word after this <<, if that announces a here-document.
fn Scanner.announced_end(self) -> [u8]? {
  is_indented = @sees("<<-") or @sees("<<~")
  from = @at + if is_indented { 3 } else { 2 }
  match @language.literals {
    :of_shell => @shell_document_end(from)
    :of_ruby => @ruby_document_end(from, is_indented)
    else => none
  }
}

fn unquoted_word(text: [u8], ends: AsciiSet) -> [u8] {
  if text.first() is some('\'' | '"') { return text[1..].cut(text[0]).0 }
  text[..text.find_in(ends) else text.size]
}
