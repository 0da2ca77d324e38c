// The entries of a report that the engineer has saved, and the mutants that they fit.
import system
import ./excerpts { Excerpt, Swap }
import ./mutants { Mutant, Source }
import ./verdicts { Verdict }

// `place` is where the entry begins, as in "known.txt:2", and `heading` is the rest of that line
// after the verdict. `line` and `column` are where the mutant was.
pub data SavedEntry {
  place: Text,
  verdict: Verdict,
  heading: Text,
  line: Int,
  column: Int,
  excerpt: Excerpt,
}

pub data MalformedEntry { place: Text }

pub MalformedEntry is Shown {
  fn text(self) -> LogLine {
    "{system.unquoted_line(@place)}: an entry needs its three lines just as the report prints them"
  }
}

pub fn parse(file_name: Str, contents: [u8]) -> List<SavedEntry> {
  // A lossy decoding would let any invalid byte fit the U+FFFD that the report prints.
  text = system.decode_file_name(contents)
  lines = text.lines()
  var entries = List<SavedEntry>()
  for index, line in lines {
    (first_word, some(heading)) = line.cut(' ') else continue
    verdict = Verdict.from_name(first_word) else continue
    if verdict is :caught { continue }
    place = "{file_name}:{index + 1}"
    entry = parse_entry(place, verdict, heading, lines[index + 1..])
      else fail MalformedEntry { place }
    entries.push(entry)
  }

  entries
}

// A heading, such as "calc.py:3:10: `<` to `<=`", is read from its end, since a path may have
// anything in it.
fn parse_entry(place: Str, verdict: Verdict, heading: Str, later_lines: [Str]) -> SavedEntry? {
  (to_old_word, some(new_word)) =
    (try heading.strip_suffix("`")).cut_last_text("` to `") else return none
  (to_column, some(old_word)) = to_old_word.cut_last_text(": `") else return none
  (to_line, some(column)) = to_column.cut_last(':') else return none
  (path, some(line)) = to_line.cut_last(':') else return none
  if path.is_empty() or old_word.is_empty() or new_word.is_empty() { return none }

  [minus, plus, ..] = later_lines else return none
  old_line = try minus.strip_prefix("  - ")
  new_line = try plus.strip_prefix("  + ")
  swap = Swap { path, old_word, new_word }
  SavedEntry {
    place,
    verdict,
    heading,
    line: try line.parse_digits(10),
    column: try column.parse_digits(10),
    excerpt: without_mark(Excerpt { swap, old_line, new_line }),
  }
}

// A byte order mark stays behind when a file's first line moves. Until then, the report shows it
// and the indentation after it.
fn without_mark(take excerpt: Excerpt) -> Excerpt {
  old_line = excerpt.old_line.strip_prefix("\u{feff}") else return excerpt
  new_line = excerpt.new_line.strip_prefix("\u{feff}") else return excerpt
  Excerpt { ..excerpt, old_line: old_line.trim_start(), new_line: new_line.trim_start() }
}

// An entry fits the mutant if it has this excerpt.
pub fn excerpt_of(mutant: Mutant, sources: [Source]) -> Excerpt {
  without_mark(Excerpt.of(mutant, sources))
}

pub spec fn fits(entry: SavedEntry, mutant: Mutant, sources: [Source]) -> Bool {
  entry.excerpt == excerpt_of(mutant, sources)
}

// Returns the mutants to list or to test.
pub fn choose_mutants(
  take found: List<Mutant>,
  sources: [Source],
  retest: List<SavedEntry>?,
) -> List<Mutant> {
  // A retest keeps exactly those that some entry fits. Otherwise they're all kept.
  claim if retest is none { result == old found }
  claim if retest is some(entries) {
    (every mutant in result {
      (old found).has(mutant) and any entry in entries { fits(entry, mutant, sources) }
    })
      and every mutant in old found {
        if any entry in entries { fits(entry, mutant, sources) } { result.has(mutant) }
      }
  }

  entries = retest else return found
  wanted = Set.of(entries.map(entry => entry.excerpt))
  found.filter(mutant => wanted.has(excerpt_of(mutant, sources)))
}
