// The entries of a report that the engineer has saved, and the mutants that they fit.
import system
import ./excerpts { Excerpt }
import ./verdicts { Verdict }

// `place` is where the entry begins, as in "known.txt:2", and `heading` is the rest of that line
// after the verdict. `line` and `column` are where the mutant was.
pub data SavedEntry {
  place: Text,
  verdict: Verdict,
  heading: Text,
  line: Int,
  column: Int,
  excerpt: Excerpt,
}

pub data MalformedEntry { place: Text }

pub MalformedEntry is Shown {
  fn text(self) -> LogLine {
    "{system.unquoted_line(@place)}: an entry needs its three lines just as the report prints them"
  }
}

pub fn parse(file_name: Str, contents: [u8]) -> List<SavedEntry> {
  // A lossy decoding would let any invalid byte fit the U+FFFD that the report prints.
  text = system.decode_file_name(contents)
  lines = text.lines()
  var entries = List<SavedEntry>()
  for index, line in lines {
    (first_word, some(heading)) = line.cut(' ') else continue
    verdict = Verdict.from_name(first_word) else continue
    if verdict is :caught { continue }
    place = "{file_name}:{index + 1}"
    entry = parse_entry(place, verdict, heading, lines[index + 1..])
      else fail MalformedEntry { place }
    entries.push(entry)
  }

  entries
}

// A heading, such as "calc.py:3:10: `<` to `<=`", is read from its end, since a path may have
// anything in it.
fn parse_entry(place: Str, verdict: Verdict, heading: Str, later_lines: [Str]) -> SavedEntry? {
  (to_old_word, some(new_word)) =
    (try heading.strip_suffix("`")).cut_last_text("` to `") else return none
  (to_column, some(old_word)) = to_old_word.cut_last_text(": `") else return none
  (to_line, some(column)) = to_column.cut_last(':') else return none
  (path, some(line)) = to_line.cut_last(':') else return none
  if path.is_empty() or old_word.is_empty() or new_word.is_empty() { return none }

  [minus, plus, ..] = later_lines else return none
  old_line = try minus.strip_prefix("  - ")
  new_line = try plus.strip_prefix("  + ")
  SavedEntry {
    place,
    verdict,
    heading,
    line: try line.parse_digits(10),
    column: try column.parse_digits(10),
    excerpt: Excerpt { path, old_word, new_word, old_line, new_line },
  }
}
