// Ruby's comments, % literals and here-documents.
part of scanner

fn Scanner.ruby_comment_end(self) -> Size? {
  if @sees("=begin") and (@at == 0 or @is_after("\n")) {
    return @end_of("\n=end", from: @at) else @source.size
  }

  @hash_comment_end()
}

fn Scanner.ruby_literal_end(self) -> Size? {
  match @source[@at] {
    '/' => @regex_end(has_classes: false)
    '%' => @percent_literal_end()
    else => none
  }
}

const percent_letters = ascii_set("qQwWiIrsx")
const usual_delimiters = ascii_set("([\{<|!/\"'")

// Returns where the delimiter is, if this % begins one of Ruby's literals such as %w[a b], and
// isn't a remainder. After a name it's a literal if there's a space only before it, as in
// `puts %(a)`.
fn Scanner.percent_delimiter(self) -> Size? {
  has_letter = percent_letters.has(try @source.get(@at + 1))
  at = @at + if has_letter { 2 } else { 1 }
  delimiter = try @source.get(at)
  last = @source[..@at].last_where(byte => byte is not ' ' | '\t') else '\n'
  is_literal = if is_word_byte(last) {
    @is_after_space() and usual_delimiters.has(delimiter)
  } else if has_letter {
    not is_word_byte(delimiter) and not delimiter.is_space()
  } else {
    usual_delimiters.has(delimiter)
  }

  if is_literal and last is not ')' | ']' | '}' | '"' | '\'' { at } else { none }
}

// Brackets nest in it, and unless its letter says otherwise, it may hold code as "…" does.
fn Scanner.percent_literal_end(self) -> Size? {
  from = try @percent_delimiter()
  opening = @source[from]
  is_plain = @source[@at + 1] is 'q' | 'w' | 'i' | 's'
  var at = from + 1, open = 1
  while open > 0 and at < @source.size {
    byte = @source[at]
    if byte == closing_of(opening) { open -= 1 } else if byte == opening { open += 1 }
    after_code = if is_plain or open == 0 { none } else { @embedded_end(:hash_brace, at) }
    at = after_code else @after_byte(at)
  }

  at
}

const ends_ruby_word = ascii_set(" \t\r\n;,.)]")

// Returns the word at `from`, if the << before it announces a here-document. A << also appends and
// shifts, so this goes by the custom of a name in capitals.
fn Scanner.ruby_document_end(self, from: Size, is_indented: Bool) -> [u8]? {
  if not (is_indented or @is_after_space()) { return none }
  word = unquoted_word(@source[from..], ends_ruby_word)
  if word.first() is some('A'..='Z') and (is_indented or @source[from] != '"') {
    word
  } else {
    none
  }
}
