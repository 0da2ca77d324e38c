// Splits source code into words and operators, and leaves out its comments and strings. It doesn't
// parse, so it takes any bytes at all.
import ./languages { Language }

// A word or a run of operator characters. `is_shell_word` is true in a shell script, outside of
// (( )), where a < is a redirection and a - begins an option.
pub data Token { from: Size, to: Size, is_shell_word: Bool }

const operator_bytes = ascii_set("<>=!+-*/&|%^")

// Dots count, so that 1.0 and list.or are each one word.
pub fn is_word_byte(byte: u8) -> Bool {
  byte.is_letter() or byte.is_digit() or byte is '_' | '.' | '$' or byte >= 0x80
}

type Scanner {
  source: [u8],
  language: Language,
  at: Size = 0,
  // How many parentheses are open in the shell's (( )).
  arithmetic_depth: Size = 0,
  // The word that ends the here-document which begins on the next line.
  document_end: [u8]? = none,
}

pub fn tokens(source: [u8], language: Language) -> List<Token> {
  var scanner = Scanner { source, language }, found = List<Token>()
  while scanner.at < source.size {
    if scanner.skip_comment() or scanner.skip_string() or scanner.skip_document() { continue }
    from = scanner.at
    if scanner.step() {
      found.push(Token { from, to: scanner.at, is_shell_word: scanner.is_in_shell_command() })
    }
  }

  found
}

fn Scanner.is_in_shell_command(self) -> Bool { @language is :shell and @arithmetic_depth == 0 }
fn Scanner.sees(self, text: [u8]) -> Bool { @source[@at..].starts_with(text) }
fn Scanner.line_end(self) -> Size { @at + @source[@at..].find_or_end('\n') }
fn Scanner.is_after_space(self) -> Bool { @at == 0 or @source[@at - 1].is_space() }

fn Scanner.sees_comment_of_c(self) -> Bool {
  @language.has_comments_of_c and (@sees("/*") or @sees("//"))
}

// Passes a token and returns true, or passes one other byte.
fn Scanner.step(edit self) -> Bool {
  first = @source[@at]
  if is_word_byte(first) or (first == '-' and @is_in_shell_command()) {
    @at += 1
    while @at < @source.size and is_word_byte(@source[@at]) { @at += 1 }
    return true
  }

  if operator_bytes.has(first) {
    @at += 1
    while @at < @source.size and operator_bytes.has(@source[@at]) and not @sees_comment_of_c() {
      @at += 1
    }

    return true
  }

  if @language is :shell {
    if first == '(' and (@arithmetic_depth > 0 or @sees("((")) { @arithmetic_depth += 1 }
    if first == ')' and @arithmetic_depth > 0 { @arithmetic_depth -= 1 }
  }

  @at = min(@at + if first == '\\' { 2 } else { 1 }, @source.size)
  false
}

fn Scanner.skip_comment(edit self) -> Bool {
  if @language.has_comments_of_c and @sees("/*") {
    @at = if @source[@at + 2..].find_bytes("*/") is some(size) {
      @at + size + 4
    } else {
      @source.size
    }

    return true
  }

  is_line_comment = if @language.has_comments_of_c {
    @sees("//") or @sees("#include") or (@at == 0 and @sees("#!"))
  } else {
    // The shell has $# and ${#name}.
    @sees("#") and (@language is not :shell or @is_after_space())
  }

  if is_line_comment { @at = @line_end() }
  is_line_comment
}

fn Scanner.skip_string(edit self) -> Bool {
  @at = @string_end() else return false
  true
}

// Returns where the string that begins here ends. A quote that's never closed begins none.
fn Scanner.string_end(self) -> Size? {
  is_shell = @language is :shell
  match @source[@at] {
    '"' if @sees(`"""`) and not is_shell => @find_closing(`"""`, spans_lines: true)
    '"' => @find_closing(`"`, spans_lines: @language is :shell | :rust | :ruby)
    '`' => @find_closing("`", spans_lines: true, has_escapes: @language is not :go)
    '\'' if is_shell => @find_closing("'", spans_lines: true, has_escapes: false)
    '\'' if @language is :python and @sees("'''") => @find_closing("'''", spans_lines: true)
    '\'' if @language.has_single_quoted_strings or @sees(`'\`) => @find_closing("'")
    '\'' => {
      (_, size) = try @source.decode_char(@at + 1)
      if @source.get(@at + 1 + size) == '\'' { @at + size + 2 } else { none }
    }
    '/' if @may_begin_regex() => @find_closing("/")
    else => none
  }
}

// A slash divides if it follows an operand.
fn Scanner.may_begin_regex(self) -> Bool {
  if @language is not :javascript | :typescript | :ruby { return false }
  before = @source[..@at].trim_end()
  last = before.last() else return true
  before.ends_with("return") or not (is_word_byte(last) or last is ')' | ']' | '<' | '"' | '\'')
}

fn Scanner.find_closing(
  self,
  quote: [u8],
  spans_lines: Bool = false,
  has_escapes: Bool = true,
) -> Size? {
  var at = @at + quote.size
  while at < @source.size and (spans_lines or @source[at] != '\n') {
    if @source[at..].starts_with(quote) { return at + quote.size }
    at += if has_escapes and @source[at] == '\\' { 2 } else { 1 }
  }

  none
}

// Skips the <<END that announces a shell's here-document, or the document itself.
fn Scanner.skip_document(edit self) -> Bool {
  if @is_in_shell_command() and @sees("<<") and not @sees("<<<") {
    word = @source[@at + 2..@line_end()].words().first_where(word => word != "-".bytes)
    @document_end = word?.trim_chars(document_quotes)
    @at += 2
    return true
  }

  end = @document_end else return false
  if not @sees("\n") { return false }
  @document_end = none
  while @at < @source.size {
    @at += 1
    line = @source[@at..@line_end()]
    @at = @line_end()
    if line.trim() == end { break }
  }

  true
}

const document_quotes = ascii_set(`-'"\;)`)
