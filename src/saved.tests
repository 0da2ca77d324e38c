import ./comparison { Comparison }
import ./excerpts { Excerpt, Swap }
import ./mutants { Source }
import ./report
import ./session { Findings }
import ./verdicts { Verdict }

const entry_text = "missed a.c:3:2: `++` to `--`\n  - i++;\n  + i--;\n"

test "entries are read from among other lines, whatever ends them" {
  text = "Why:\n{entry_text}  - a reason\ncaught later\nmissed\n missed it\nstale k:1: x\n"
  contents = concat([text.replace("\n", each("\n", "\r\n")), [0xe9]])
  expect parse("known.txt", contents) == [
    SavedEntry {
      place: "known.txt:2",
      verdict: :missed,
      heading: "a.c:3:2: `++` to `--`",
      line: 3,
      column: 2,
      excerpt: Excerpt {
        swap: Swap { path: "a.c", old_word: "++", new_word: "--" },
        old_line: "i++;",
        new_line: "i--;",
      },
    },
  ]
}

expect parse("k", "").is_empty()
expect parse("k", "\u{feff}{entry_text.trim_end()}") == parse("k", entry_text)

test "a malformed entry is named by its first line" {
  (part, damaged) = each(
    ("a.c", ""),
    (":3", ""),
    (":3", ":-3"),
    (":2", ":two"),
    (":2", ":99999999999999999999"),
    ("`++`", "``"),
    ("`++`", "++"),
    ("`--`", "`--` since it's harmless"),
    ("  - i++;\n", ""),
    ("  + i--;\n", ""),
    ("  - ", "- "),
    ("  + ", "a reason\n  + "),
  )

  entry = entry_text.replace(part, damaged).replace("missed", each("missed", "timeout"))
  expect parse("k", entry_text + entry + each("", entry_text)) fails MalformedEntry { place: "k:4" }
}

test "whatever is in a name or a line, its report can be read back" (
  name: Text,
  comment: List<u8>,
) {
  path = "{name}{each("", " ", ":1:2: `a` to `b`")}.py"
  sources: List<Source> = [Source { path, contents: concat(["\n a < b #", comment.cut('\n').0]) }]
  found = mutants.find(sources).first_items(2)
  judged: List<Verdict> = [:timeout, :missed]
  findings = Findings { sources, mutants: found, verdicts: judged }
  entries = parse("k", report.findings(findings, Comparison {}))
  expect entries.map(entry => entry.excerpt) == found.map(mutant => Excerpt.of(mutant, sources))
  expect entries.map(entry => entry.verdict) == judged
  expect entries.all(entry => entry.line == 2 and entry.column == 4)
}

// The lines of the mutants in a.c that a retest keeps.
fn kept_lines(saved_text: [u8], code: [u8]) -> List<Int> {
  sources: List<Source> = [Source { path: "a.c", contents: code }]
  kept = choose_mutants(mutants.find(sources), sources, parse("k", saved_text))
  kept.map(mutant => mutant.change.line)
}

expect kept_lines(entry_text, "i++;\nj++;\n\t i++; \r\n") == [1, 3]

test "the path, both words and both lines have to fit" {
  (part, other) =
    each(("a.c", "./a.c"), ("`++`", "`+`"), ("`--`", "`-`"), ("- i", "- j"), ("+ i", "+ j"))
  expect kept_lines(entry_text.replace(part, other), "i++;").is_empty()
}

test "a line still fits after it moves to or from a byte order mark" {
  expect kept_lines(entry_text, "\u{feff}  i++;") == [1]
  expect kept_lines(entry_text.replace(" i", " \u{feff} i"), "\u{feff}// Counts.\ni++;") == [2]
}
