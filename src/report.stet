// The words of the report. Names and code come from the project, so they're made safe to print.
import printf
import ./comparison { Comparison }
import ./excerpts { Excerpt, Swap }
import ./leaks { Leak }
import ./mutants { Change, Job, Mutant, Source }
import ./saved { SavedEntry }
import ./selection { Glob }
import ./session { Findings }
import ./verdicts { CleanRunFailed, Doubt, TimeoutRule, Verdict }

// One line, such as "calc.py:3:10: `<` to `<=`".
fn describe(mutant: Mutant, sources: [Source]) -> Text {
  heading(Swap.of(mutant, sources), mutant.change)
}

fn heading(swap: Swap, change: Change) -> Text {
  "{swap.path}:{change.line}:{change.column}: `{swap.old_word}` to `{swap.new_word}`"
}

pub fn listing(found: [Mutant], sources: [Source]) -> Text {
  var text = ""
  for mutant in found {
    text.add(describe(mutant, sources))
    text.push('\n')
  }

  text
}

fn entry(verdict: Verdict, mutant: Mutant, sources: [Source]) -> Text {
  shown = Excerpt.of(mutant, sources)
  first_line = "{verdict.name} {heading(shown.swap, mutant.change)}"
  "{first_line}\n  - {shown.old_line}\n  + {shown.new_line}\n\n"
}

// The entries of those of the first `count` mutants that have this verdict and aren't accepted, in
// order.
spec fn entries(found: Findings, compared: Comparison, verdict: Verdict, count: Int) -> [u8] {
  index = count - 1
  mutant = found.mutants.get(index) else return []
  earlier = entries(found, compared, verdict, index)
  if found.verdicts.get(index) == verdict and not compared.accepts(index) {
    earlier + entry(verdict, mutant, found.sources).bytes
  } else {
    earlier
  }
}

fn list_with_verdict(found: Findings, compared: Comparison, verdict: Verdict) -> Text {
  claim result.bytes == entries(found, compared, verdict, found.mutants.size)

  var text = ""
  for index, mutant in found.mutants {
    if found.verdicts[index] == verdict and not compared.accepts(index) {
      text.add(entry(verdict, mutant, found.sources))
    }
  }

  text
}

fn summary(verdicts: [Verdict], compared: Comparison) -> Text {
  accepted = compared.accepted?.size
  caught = verdicts.count(verdict => verdict is :caught)
  missed = verdicts.count(verdict => verdict is :missed) - (accepted else 0)
  timeouts = verdicts.count(verdict => verdict is :timeout)
  var counts = "{caught} caught, {missed} missed, {timeouts} timed out"
  if accepted is some(count) { counts.add(", {count} accepted") }
  "{verdicts.size.with_noun("mutant", "mutants")}: {counts}\n"
}

// A build may rewrite thousands of files at once, and every mutant may be a suspect.
const max_shown = 10

fn and_more(count: Size) -> Text {
  if count > max_shown { "  and {count - max_shown} more\n" } else { "" }
}

fn list_jobs(prefix: Str, jobs: [Job], sources: [Source]) -> Text {
  var text = ""
  for job in jobs.first_items(max_shown) {
    name = if job is :mutant(mutant) { describe(mutant, sources) } else { "the unaltered project" }
    text.add("  {prefix} {name}\n")
  }

  text + and_more(jobs.size)
}

fn describe_leak(leak: Leak, sources: [Source]) -> Text {
  var text = ""
  for file in leak.damaged.entry_list().first_items(max_shown) {
    text.add("leak {printf.replace_control_chars(file.key)} {file.value.description}\n")
    if leak.sources.get(file.key) is some(jobs) {
      text.add(list_jobs("by the tests of", jobs, sources))
    } else {
      var suspects = copy leak.suspects
      suspects.dedup()

      // A lock isn't traced, since it leaves nothing on a real copy.
      how_often = if file.value is :locked { "" } else { "just once, " }
      text.add(list_jobs("{how_often}perhaps by the tests of", suspects, sources))
    }
  }

  runs = leak.suspects.size.with_noun("run", "runs")
  text + and_more(leak.damaged.size) + "  repeated {runs} with real copies\n\n"
}

fn describe_leaks(found: Findings) -> Text {
  found.leaks.map(leak => describe_leak(leak, found.sources)).join("")
}

fn name_saved(label: Str, saved_entries: [SavedEntry]) -> Text {
  lines = saved_entries.map(named => {
    printf.replace_control_chars("{label} {named.place}: {named.heading}") + "\n"
  })

  lines.join("") + if lines.is_empty() { "" } else { "\n" }
}

// What matters most comes last, where it's still on the screen.
pub fn findings(found: Findings, compared: Comparison) -> Text {
  // After the leaks and the saved entries come exactly the timeouts, exactly the missed mutants,
  // and the summary.
  claim result.bytes
    == describe_leaks(found).bytes
      + name_saved("stale", compared.stale).bytes
      + name_saved("untested", compared.untested).bytes
      + entries(found, compared, :timeout, found.mutants.size)
      + entries(found, compared, :missed, found.mutants.size)
      + summary(found.verdicts, compared).bytes

  describe_leaks(found)
    + name_saved("stale", compared.stale)
    + name_saved("untested", compared.untested)
    + list_with_verdict(found, compared, :timeout)
    + list_with_verdict(found, compared, :missed)
    + summary(found.verdicts, compared)
}

pub fn warning(doubt: Doubt, rule: TimeoutRule) -> Text {
  option = if rule is :given(_) { "--timeout" } else { "--timeout-factor" }
  match doubt {
    :all_missed => "warning: every mutant was missed. "
      + "The tests may be running code outside their copy, such as an installed package."
    :most_timed_out =>
      "warning: most mutants timed out. " + "A rebuild may be slow, so try a larger {option}."
  }
}

pub fn unmatched(glob: Glob) -> Text {
  label = if glob.option is :mutate { "linkmut" } else { "warning" }
  text = printf.replace_control_chars(glob.text)
  "{label}: --{glob.option.name} {text} matches nothing. A GLOB starts at the project's top."
}

pub fn clean_run_failure(failure: CleanRunFailed, rule: TimeoutRule) -> Text {
  how = match failure.run.ending {
    :exited(code) => "exit code {code}"
    :killed(signal) => "signal {signal}"
    :needs_terminal => "they tried to use the terminal"
    :timed_out => "they took too long"
  }

  var text = "the tests fail on the unaltered project ({how}), so no mutant can be judged"
  if failure.run.ending is :timed_out and rule is :given(_) {
    text.add("\nThe timeout has to allow for them and for any rebuild, so try a larger --timeout.")
  }

  if failure.passes > 0 {
    text.add(
      "\nThey passed at first, so they may be flaky, or share a port or a file outside the project."
    )
    text.add("\nIf they can't run side by side, try --jobs 1.")
  }

  if failure.run.was_redated {
    text.add("\nOr a rebuild may be failing: this time the files to mutate had new dates.")
  }

  for line in failure.run.output.lines() { text.add("\n  | {line}") }
  text
}
