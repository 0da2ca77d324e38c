// Splits source code into words and operators, and leaves out its comments and strings. It doesn't
// parse, so it takes any bytes at all.
//
// This file has what the languages share, and its parts read the forms that only some of them have.
part scanner/raw_strings, scanner/regexes, scanner/ruby, scanner/shell

import ./languages { Language }

// A word or a run of operator characters. `is_shell_word` is true in a shell script, outside of
// (( )), where a < is a redirection and a - begins an option.
pub data Token { from: Size, to: Size, is_shell_word: Bool }

const operator_bytes = ascii_set("<>=!+-*/&|%^")

// Dots count, so that 1.0 and list.or are each one word.
pub fn is_word_byte(byte: u8) -> Bool {
  byte.is_letter() or byte.is_digit() or byte is '_' | '.' | '$' or byte >= 0x80
}

type Scanner {
  source: [u8],
  language: Language,
  at: Size = 0,
  shell: ShellState = ShellState {},
  // The word that ends the here-document which begins on the next line.
  document_end: [u8]? = none,
  // How many strings this code is inside, as in "$(echo "$(date)")".
  nesting: Size = 0,
}

pub fn tokens(source: [u8], language: Language) -> List<Token> {
  var scanner = Scanner { source, language }, found = List<Token>()
  while scanner.at < source.size {
    if scanner.skip_text() { continue }
    from = scanner.at
    if scanner.step() {
      found.push(Token { from, to: scanner.at, is_shell_word: scanner.is_in_shell_command() })
    }
  }

  found
}

fn Scanner.sees(self, text: [u8]) -> Bool { @source[@at..].starts_with(text) }
fn Scanner.line_end(self) -> Size { @at + @source[@at..].find_or_end('\n') }
fn Scanner.is_after_space(self) -> Bool { @at == 0 or @source[@at - 1].is_space() }
fn Scanner.is_after(self, text: [u8]) -> Bool { @source[..@at].ends_with(text) }

// A backslash takes the next byte with it.
fn Scanner.after_byte(self, at: Size) -> Size {
  min(at + if @source[at] == '\\' { 2 } else { 1 }, @source.size)
}

fn Scanner.sees_comment_of_c(self) -> Bool {
  @sees_block_comment() or (@language.has_comments_of_c and @sees("//"))
}

// Only a parser could tell JSX's text, as in <p>image/* only</p>, from its code. So there a /* that
// touches a word, a * or a > begins a comment only if that ends on the same line.
fn Scanner.sees_block_comment(self) -> Bool {
  if not @language.has_comments_of_c or not @sees("/*") { return false }
  last = @source[..@at].last() else return true
  if @language is not :jsx or not (is_word_byte(last) or last is '*' | '>') { return true }
  end = @end_of("*/", from: @at + 2) else return false
  not @source[@at..end].has('\n')
}

// Passes a token and returns true, or passes one other byte.
fn Scanner.step(edit self) -> Bool {
  first = @source[@at]
  if is_word_byte(first) or (first == '-' and @is_in_shell_command()) {
    @at += 1
    while @at < @source.size and is_word_byte(@source[@at]) { @at += 1 }
    return true
  }

  if operator_bytes.has(first) {
    @at += 1
    while @at < @source.size and operator_bytes.has(@source[@at]) {
      if @sees_comment_of_c() or @string_end() is not none { break }
      @at += 1
    }

    return true
  }

  if @language is :shell { @count_shell_bracket() }
  @at = @after_byte(@at)
  false
}

fn Scanner.skip_text(edit self) -> Bool { @skip_comment() or @skip_string() or @skip_document() }

fn Scanner.skip_comment(edit self) -> Bool {
  if @sees_block_comment() {
    @skip_block_comment()
    return true
  }

  if @language is :ruby and @sees("=begin") and (@at == 0 or @source[@at - 1] == '\n') {
    @at = @end_of("\n=end", from: @at) else @source.size
    return true
  }

  is_line_comment = if @language.has_comments_of_c {
    @sees("//") or @sees("#include") or (@at == 0 and @sees("#!"))
  } else {
    // The shell has $# and ${#name}.
    @sees("#") and (@language is not :shell or (@is_after_space() and not @is_in_expansion()))
  }

  if is_line_comment { @at = @line_end() }
  is_line_comment
}

fn Scanner.skip_block_comment(edit self) {
  var open = 1
  @at += 2
  while open > 0 and @at < @source.size {
    if @sees("*/") {
      open -= 1
      @at += 2
    } else if @sees("/*") and @language is :rust | :kotlin | :swift {
      open += 1
      @at += 2
    } else {
      @at += 1
    }
  }
}

// Returns where the next `text` ends.
fn Scanner.end_of(self, text: [u8], from: Size) -> Size? {
  offset = try @source[from..].find_bytes(text)
  from + offset + text.size
}

fn Scanner.skip_string(edit self) -> Bool {
  @at = (@raw_string_end() else @string_end()) else return false
  true
}

// Returns where the string that begins here ends. A quote that's never closed begins none.
fn Scanner.string_end(self) -> Size? {
  is_shell = @language is :shell
  match @source[@at] {
    '"' if @sees(`"""`) and not is_shell =>
      @find_closing(`"""`, spans_lines: true, has_escapes: @language is not :kotlin)
    '"' => @find_closing(`"`, spans_lines: @language is :shell | :rust | :ruby)
    '`' => @find_closing("`", spans_lines: true, has_escapes: @language is not :go)
    '\'' if is_shell and @is_after("$") => @find_closing("'", spans_lines: true)
    '\'' if is_shell => @find_closing("'", spans_lines: true, has_escapes: false)
    '\'' if @language is :python and @sees("'''") => @find_closing("'''", spans_lines: true)
    '\'' if @language.has_single_quoted_strings or @sees(`'\`) => @find_closing("'")
    '\'' => {
      (_, size) = try @source.decode_char(@at + 1)
      if @source.get(@at + 1 + size) == '\'' { @at + size + 2 } else { none }
    }
    '/' if @may_begin_regex() => @regex_end()
    '%' if @language is :ruby => @percent_literal_end()
    else => none
  }
}

table closing_of(opening: u8) -> u8 {
  '('  => ')'
  '['  => ']'
  '{'  => '}'
  '<'  => '>'
  else => opening
}

fn Scanner.find_closing(
  self,
  quote: [u8],
  spans_lines: Bool = false,
  has_escapes: Bool = true,
) -> Size? {
  var at = @at + quote.size
  while at < @source.size and (spans_lines or @source[at] != '\n') {
    if @source[at..].starts_with(quote) { return at + quote.size }
    if @embedded_end(quote, at) is some(end) {
      // Code that's left open takes the rest, which would otherwise be read again at every depth.
      if end == @source.size { return end }
      at = end
    } else {
      at = if has_escapes { @after_byte(at) } else { at + 1 }
    }
  }

  none
}

// Deeper than this, code in a string is taken for plain text, so that no file can fill the stack.
const max_nesting = 8

// If code begins at `at`, in a string with this quote, returns where it ends. It has strings of its
// own, whose quotes don't close the outer one.
fn Scanner.embedded_end(self, quote: [u8], at: Size) -> Size? {
  if @nesting >= max_nesting { return none }
  end = match (@language, quote, @source[at..]) {
    (:shell, ['"'], ['$', '{', ..]) => @inside(at).quoted_expansion_end()
    (:shell, ['"'], ['`', ..]) => @inside(at).string_end()
    (:shell, ['"'], ['$', '(', ..])
      | (:ruby, ['"'], ['#', '{', ..])
      | (:kotlin, ['"', ..], ['$', '{', ..])
      | (:swift, ['"', ..], ['\\', '(', ..])
      | (:javascript | :typescript | :jsx, ['`'], ['$', '{', ..]) => @code_end(at + 1)
    else => return none
  }

  end else @source.size
}

fn Scanner.inside(self, at: Size) -> Scanner {
  Scanner { source: @source, language: @language, at, nesting: @nesting + 1 }
}

// Returns where the code ends that begins with the bracket at `from`.
fn Scanner.code_end(self, from: Size) -> Size? {
  opening = @source[from]
  var inner = @inside(from), open = 0
  while inner.at < @source.size {
    if inner.skip_text() { continue }
    if not inner.is_in_expansion() {
      if @source[inner.at] == opening { open += 1 }
      if @source[inner.at] == closing_of(opening) { open -= 1 }
    }

    _ = inner.step()
    if open == 0 { return inner.at }
  }

  none
}

// Skips the <<END that announces a here-document, or the document itself.
fn Scanner.skip_document(edit self) -> Bool {
  if @sees("<<") and @announced_end() is some(word) {
    @document_end = word
    @at += 2
    return true
  }

  end = @document_end else return false
  if not @sees("\n") { return false }
  @document_end = none
  while @at < @source.size {
    @at += 1
    line = @source[@at..@line_end()]
    @at = @line_end()
    if line.trim() == end { break }
  }

  true
}

// Returns the word after this <<, if that announces a here-document.
fn Scanner.announced_end(self) -> [u8]? {
  is_indented = @sees("<<-") or @sees("<<~")
  from = @at + if is_indented { 3 } else { 2 }
  match @language {
    :shell => @shell_document_end(from)
    :ruby => @ruby_document_end(from, is_indented)
    else => none
  }
}

fn unquoted_word(text: [u8], ends: AsciiSet) -> [u8] {
  if text.first() is some('\'' | '"') { return text[1..].cut(text[0]).0 }
  text[..text.find_in(ends) else text.size]
}
