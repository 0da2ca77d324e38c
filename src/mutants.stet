// The small deliberate bugs, and where in a file each can go.
import ./languages { Language }
import ./scanner { Token }

// A file of the project, by its path from the project's top.
pub data Source { path: Text, contents: List<u8> }

// Replaces the bytes from `from` to `to`. Lines and columns count from 1, and columns count bytes.
pub data Change { from: Size, to: Size, line: Size, column: Size, replacement: Text }
  where from < to

// One change to one of a list of sources.
pub data Mutant { source: Size, change: Change }

// What a run tests. With `redated` the project is unaltered too, but those sources are dated as a
// mutant's file is, so a build tool rebuilds them.
pub type Job = unaltered | redated(sources: List<Size>) | mutant(Mutant)

// A comparison is both moved by one and flipped.
table replacements_of_word(word: Str) -> Str {
  "-lt"   => "-le -gt"
  "-le"   => "-lt -ge"
  "-gt"   => "-ge -lt"
  "-ge"   => "-gt -le"
  "-eq"   => "-ne"
  "-ne"   => "-eq"
  "=="    => "!="
  "!="    => "=="
  "==="   => "!=="
  "!=="   => "==="
  "&&"    => "||"
  "||"    => "&&"
  "true"  => "false"
  "false" => "true"
  else    => ""
}

// In a shell's command these would be redirections, patterns and arguments.
table replacements_in_expression(word: Str) -> Str {
  "<"     => "<= >"
  "<="    => "< >="
  ">"     => ">= <"
  ">="    => "> <="
  "+"     => "-"
  "-"     => "+"
  "*"     => "/"
  "/"     => "*"
  "+="    => "-="
  "-="    => "+="
  "++"    => "--"
  "--"    => "++"
  "and"   => "or"
  "or"    => "and"
  "True"  => "False"
  "False" => "True"
  "0"     => "1"
  "1"     => "0"
  else    => replacements_of_word(word)
}

// Tells `a * b` and `a*b` from `char *p`, `f(*args)` and `List<T>`. Mutants of those wouldn't
// compile, and would count as caught whatever the tests do.
fn is_between_operands(contents: [u8], token: Token, language: Language) -> Bool {
  before = contents.get(token.from - 1) else return false
  after = contents.get(token.to) else return false
  if before.is_space() or after.is_space() {
    is_list_item = contents[token.to..].trim_start().first() is some(')' | ',')
    return before.is_space() and after.is_space() and not is_list_item
  }

  if language.has_angle_brackets and contents[token.from] is '<' | '>' { return false }
  (scanner.is_word_byte(before) or before is ')' | ']')
    and (scanner.is_word_byte(after) or after == '(')
}

// Returns the words that may take the token's place, with spaces between them.
fn replacements(contents: [u8], token: Token, language: Language) -> Text {
  word = contents[token.from..token.to].utf8() else return ""
  if token.is_shell_word { return replacements_of_word(word) }
  needs_operands = word is "<" | ">" | "+" | "-" | "*" | "/"
  if needs_operands and not is_between_operands(contents, token, language) { return "" }
  replacements_in_expression(word)
}

pub fn changes(source: Source) -> List<Change> {
  language = languages.of_file(source.path, source.contents)
  var found = List<Change>(), line = 1, line_start = 0, counted_to = 0
  for token in scanner.tokens(source.contents, language) {
    for at in counted_to..token.from {
      if source.contents[at] == '\n' {
        line += 1
        line_start = at + 1
      }
    }

    counted_to = token.from
    words = replacements(source.contents, token, language)
    for replacement in words.words() {
      column = token.from - line_start + 1
      found.push(Change { from: token.from, to: token.to, line, column, replacement })
    }
  }

  found
}

// Returns every mutant of the sources, in the order of the sources and of their text.
pub fn find(sources: [Source]) -> List<Mutant> {
  var found = List<Mutant>()
  for index, source in sources {
    for change in changes(source) { found.push(Mutant { source: index, change }) }
  }

  found
}

pub fn Change.apply(self, contents: [u8]) -> List<u8> {
  require @to <= contents.size

  // Every byte before and after the change is kept.
  claim result == contents[..@from] + @replacement.bytes + contents[@to..]

  var altered = copy contents[..@from]
  altered.extend(@replacement)
  altered.extend(contents[@to..])
  altered
}

// Returns the altered file.
fn Mutant.apply(self, sources: [Source]) -> Source {
  original = sources[@source]
  Source { path: original.path, contents: @change.apply(original.contents) }
}

// Returns the job that shows what rebuilding costs, for any of the mutants.
pub fn rebuild_job(mutants: [Mutant]) -> Job {
  // It alters nothing, and gives a new date to exactly the sources that have a mutant.
  claim result is :redated(indexes) and every index: Size {
    indexes.has(index) == mutants.any(mutant => mutant.source == index)
  }

  :redated(Set.of(mutants.map(mutant => mutant.source)).keys())
}

// Returns the files that are written anew for a run, and so look newer than all the others.
pub fn Job.new_files(self, sources: [Source]) -> List<Source> {
  claim if self is :unaltered { result.is_empty() }

  // A rebuild gets the very files that it names, with no byte changed.
  claim if self is :redated(indexes) {
    result.size == indexes.size and every at, index in indexes { result[at] == sources[index] }
  }

  // A mutant gets one file, which differs from its source by that one change.
  claim if self is :mutant(Mutant { source, change }) {
    original = sources[source]
    result is [altered]
      and altered.path == original.path
      and altered.contents
        == original.contents[..change.from]
          + change.replacement.bytes
          + original.contents[change.to..]
  }

  match self {
    :unaltered => []
    :redated(indexes) => indexes.map(index => sources[index])
    :mutant(mutant) => [mutant.apply(sources)]
  }
}
