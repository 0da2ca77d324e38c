// The words of the report. Names and code come from the project, so they're made safe to print.
import printf
import ./mutants { Mutant, Source }

// One line, such as "calc.py:3:10: < to <=". The column counts bytes, from 1.
pub fn describe(mutant: Mutant, sources: [Source]) -> Text {
  source = sources[mutant.source]
  change = mutant.change
  column = change.from - line_start(source.contents, change.from) + 1
  original = source.contents[change.from..change.to].utf8_lossy()
  path = printf.replace_control_chars(source.path)
  "{path}:{change.line}:{column}: `{original}` to `{change.replacement}`"
}

fn line_start(contents: [u8], at: Size) -> Size {
  if contents[..at].find_last('\n') is some(newline) { newline + 1 } else { 0 }
}
