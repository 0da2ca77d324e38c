// The shell's commands, arithmetic, comments, substitutions and here-documents.
part of scanner

type ShellState {
  // How many parentheses are open in (( )).
  arithmetic_depth: Size = 0,
  // How many ${ are open on this line. A #, a ( or a << is plain text in those.
  expansion_depth: Size = 0,
}

fn Scanner.is_in_shell_command(self) -> Bool {
  @language is :shell and @shell.arithmetic_depth == 0
}

fn Scanner.is_in_expansion(self) -> Bool { @shell.expansion_depth > 0 }

fn Scanner.count_shell_bracket(edit self) {
  match @source[@at] {
    '(' if @shell.arithmetic_depth > 0 => @shell.arithmetic_depth += 1
    '(' if @sees("((") and @may_begin_arithmetic() => @shell.arithmetic_depth = 1
    ')' if @shell.arithmetic_depth > 0 => @shell.arithmetic_depth -= 1
    '{' if @is_after("$") => @shell.expansion_depth += 1
    '}' if @is_in_expansion() => @shell.expansion_depth -= 1
    '\n' => @shell.expansion_depth = 0
    else => {}
  }
}

// In an expansion, a (( is part of a pattern, except as in ${a:-$((b))}, ${a[((b))]} and
// ${a:((b))}.
fn Scanner.may_begin_arithmetic(self) -> Bool {
  not @is_in_expansion() or @source[@at - 1] is '$' | '[' | ':'
}

// The shell has $# and ${#name}.
fn Scanner.shell_comment_end(self) -> Size? {
  if @sees("#") and @is_after_space() and not @is_in_expansion() { @line_end() } else { none }
}

// Returns where the `…`, the ${…} or the $(…) at `at` ends, in double quotes.
fn Scanner.substitution_end(self, at: Size) -> Size? {
  match @source[at..] {
    ['`', ..] => @inside(at).quoted_end()
    ['$', '{', ..] => @inside(at).quoted_expansion_end()
    else => @code_end(at + 1)
  }
}

const expansion_operators = ascii_set(":-=+?#%/^,")

// Returns where the shell's ${…} ends, in double quotes. A single quote in it begins a string in a
// pattern, as in "${1//'"'/}", but not in a default, as in "${1:-it's}".
fn Scanner.quoted_expansion_end(self) -> Size? {
  // This passes the name's first byte, which may look like an operator.
  var at = @at + 3, operator: u8? = none, is_in_index = false
  while @source.get(at) is some(byte) {
    if byte == '}' { return at + 1 }
    if byte is '[' | ']' { is_in_index = byte == '[' }
    if operator is none and not is_in_index and expansion_operators.has(byte) { operator = byte }
    at = if byte == '"' or (byte == '\'' and operator is some('#' | '%' | '/' | '^' | ',')) {
      try Scanner { ..self, at }.quoted_end()
    } else {
      @embedded_end(:of_shell, at) else @after_byte(at)
    }
  }

  none
}

const before_shell_word = ascii_set(" \t\\")
const ends_shell_word = ascii_set(" \t\r\n;|&<>()`")

// Returns the word at `from`, if the << before it announces a here-document.
fn Scanner.shell_document_end(self, from: Size) -> [u8]? {
  if not @is_in_shell_command() or @is_in_expansion() or @sees("<<<") { return none }
  unquoted_word(@source[@source.skip(from, before_shell_word)..], ends_shell_word)
}
