// The words of the report. Names and code come from the project, so they're made safe to print.
import printf
import ./mutants { Mutant, Source }
import ./session { Findings }
import ./verdicts { CleanRunFailed }

// One line, such as "calc.py:3:10: < to <=". The column counts bytes, from 1.
pub fn describe(mutant: Mutant, sources: [Source]) -> Text {
  source = sources[mutant.source]
  change = mutant.change
  column = change.from - line_start(source.contents, change.from) + 1
  original = source.contents[change.from..change.to].utf8_lossy()
  path = printf.replace_control_chars(source.path)
  "{path}:{change.line}:{column}: `{original}` to `{change.replacement}`"
}

fn line_start(contents: [u8], at: Size) -> Size {
  if contents[..at].find_last('\n') is some(newline) { newline + 1 } else { 0 }
}

pub fn findings(found: Findings) -> Text {
  var text = ""
  for index, mutant in found.mutants {
    verdict = found.verdicts[index]
    if verdict is not :caught {
      text.add("{verdict.name} {describe(mutant, found.sources)}\n")
    }
  }

  text
}

pub fn clean_run_failure(failure: CleanRunFailed) -> Text {
  how = match failure.run.ending {
    :exited(code) => "exit code {code}"
    :killed(signal) => "signal {signal}"
    :needs_terminal => "they tried to use the terminal"
    :timed_out => "they took too long"
  }

  var text = "the tests fail on the unaltered project ({how}), so no mutant can be judged"
  if failure.passes > 0 {
    text.add(
      "\nThey passed at first. If they share a port or a file outside the project, try --jobs 1."
    )
  }

  for line in failure.run.output.lines() { text.add("\n  | {line}") }
  text
}
