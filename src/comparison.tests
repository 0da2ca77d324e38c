import ./mutants { Source }
import ./report
import ./selection { Patterns }
import ./session { Findings }
import ./verdicts { Verdict }

type Indent = Int where 0 <= it <= 70
type Length = Int where 58 <= it <= 61  // The report cuts a line short at about this length.
data Line { length: Length, indent: Indent, new_indent: Indent, new_rank: u8, is_saved: Bool }
type Lines = List<Line> where it.size <= 8

fn Line.text(self, indent: Str) -> Text { "{indent}{"a".repeat(@length)}++{"b".repeat(@length)};" }

fn all_missed(code: Str) -> Findings {
  sources: List<Source> = [Source { path: "a.c", contents: code.bytes }]
  found = mutants.find(sources)
  Findings { sources, mutants: found, verdicts: List.filled(found.size, Verdict.missed) }
}

test "however lines are moved and indented, each saved miss is still accepted" (lines: Lines) {
  before = all_missed(lines.map(line => line.text(" ".repeat(line.indent))).join("\n"))
  var known = saved.parse("k", report.findings(before, Comparison {}))
  for index, line in reverse lines {
    if not line.is_saved { _ = known.remove(index) }
  }

  moved = lines.sorted_by(line => line.new_rank)
  after = all_missed(moved.map(line => line.text("\t".repeat(line.new_indent))).join("\r\n"))
  compared = Comparison.of(after, known, none, Patterns([]))
  expect compared.accepted?.size == known.size and compared.stale.is_empty()
  expect compared.leaves_a_miss(after) == lines.any(line => not line.is_saved)
}
