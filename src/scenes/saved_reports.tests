// Sessions with --accept and --retest.
import file_details
import server/scenarios { CommandResult, main_host, run_command }
import ./machine { Outcome }
import ./planned { with_planned_tests, without_mischief }

// A line of code.py, such as "a = True", and a saved entry about such a line.
type Variable = a | b
type LineNumber = Int where 1 <= it <= 4
data Assignment { variable: Variable, is_indented: Bool }
data Remembered { assignment: Assignment, line: LineNumber, is_timeout: Bool }
type Assignments = List<(Assignment, Outcome)> where 1 <= it.size <= 4
type Memory = List<Remembered> where it.size <= 5

fn Assignment.text(self) -> Text {
  "{if @is_indented { " " } else { "" }}{@variable.name} = True\n"
}

fn Assignment.heading(self, line: Int) -> Text {
  "code.py:{line}:{if @is_indented { 6 } else { 5 }}: `True` to `False`"
}

fn Assignment.entry(self, verdict: Str, line: Int) -> Text {
  "{verdict} {@heading(line)}\n  - {@variable.name} = True\n  + {@variable.name} = False\n\n"
}

fn Remembered.fits(self, assignment: Assignment) -> Bool {
  @assignment.variable == assignment.variable
}

// Saves the entries in a file with the option's name, and returns the option.
fn save_for(option: Str, memory: Memory?) -> Text {
  entries = memory else return ""
  texts = entries.map(entry => {
    entry.assignment.entry(if entry.is_timeout { "timeout" } else { "missed" }, entry.line)
  })

  scenarios.write_file(option, texts.join(""))
  "--{option} {option}"
}

// A slow model of the report. `tested` has the lines whose mutants run, by their numbers.
fn expected_report(
  tested: Map<Int, (Assignment, Outcome)>,
  accept: Memory?,
  retest: Memory?,
) -> Text {
  known = accept else []
  var acceptor_of_line = Map<Int, Int>()
  for is_first_pass in [true, false] {
    for turn, entry in known {
      for line, (assignment, outcome) in tested {
        if entry.is_timeout or outcome is not :passes or not entry.fits(assignment) { continue }
        if is_first_pass and (entry.line != line or entry.assignment != assignment) { continue }
        if acceptor_of_line.has(line) or acceptor_of_line.values().has(turn) { continue }
        acceptor_of_line[line] = turn
      }
    }
  }

  var text = ""
  for turn, entry in known {
    if retest is none and not entry.is_timeout and not acceptor_of_line.values().has(turn) {
      text.add("stale accept:{4 * turn + 1}: {entry.assignment.heading(entry.line)}\n")
    }
  }

  for turn, entry in retest else [] {
    if not tested.values().any(((assignment, _)) => entry.fits(assignment)) {
      text.add("untested retest:{4 * turn + 1}: {entry.assignment.heading(entry.line)}\n")
    }
  }

  if not text.is_empty() { text.add("\n") }
  for shown in [Outcome.hangs, Outcome.passes] {
    for line, (assignment, outcome) in tested {
      if outcome == shown and not acceptor_of_line.has(line) {
        text.add(assignment.entry(outcome.verdict, line))
      }
    }
  }

  caught = tested.values().count(((_, outcome)) => outcome is :fails_test)
  counts = "{caught} caught, {text.count("missed")} missed, {text.count("timeout")} timed out"
  accepted = if accept is none { "" } else { ", {acceptor_of_line.size} accepted" }
  "{text}{tested.size.with_noun("mutant", "mutants")}: {counts}{accepted}\n"
}

test "with either saved report or both, the list, the report and the exit code are the model's" (
  code: Assignments,
  accept: Memory?,
  retest: Memory?,
) with scenarios {
  var tested = Map<Int, (Assignment, Outcome)>(), listing = ""
  for index, (assignment, outcome) in code {
    if retest is some(entries) and not entries.any(entry => entry.fits(assignment)) { continue }
    tested[index + 1] = (assignment, outcome)
    listing.add("{assignment.heading(index + 1)}\n")
  }

  plan = without_mischief(code.map(((_, outcome)) => outcome))
  with_planned_tests(code.map(((assignment, _)) => assignment.text()).join(""), plan, () => {
    options = "{save_for("accept", accept)} {save_for("retest", retest)}"
    expect run_command("p {options} --list") == CommandResult { stdout: listing }

    ended = run_command("p {options} -j 3 -- check")
    if tested.is_empty() {
      expect ended.exit_code == 2
        and ended.stdout == ""
        and ended.stderr.contains("nothing to retest")
      return
    }

    expect ended.stdout == expected_report(tested, accept, retest)
    expect ended.exit_code == if ended.stdout.contains("missed code.py") { 1 } else { 0 }
    timeouts = code.count(((_, outcome)) => outcome is :hangs)
    is_doubtful = code.all(((_, outcome)) => outcome is :passes) or 2 * timeouts > code.size
    expect ended.stderr.contains("warning") == (is_doubtful and retest is none)
  })
}

test "an unused entry is stale, unless its path is excluded or its file isn't chosen"
    with scenarios {
  stale = ["gone.py", "skipped/gone.py", "plain.py", "skipped", "/here/p/code.py", "../p/code.py"]
  spared = [
    "skipped/a.py",
    "skipped/\u{fffd}.py",
    "out/a.py",
    "out/gone.py",
    "test_a.py",
    "blob.py",
    "link.py",
  ]
  with_planned_tests("True\n", without_mischief([:fails_test]), () => {
    for path in ["skipped/a.py", "skipped/\t.py", "out/a.py", "test_a.py"] {
      scenarios.write_file("p/{path}", "True")
    }

    scenarios.write_file("p/plain.py", "pass")
    scenarios.write_file("p/blob.py", "True\0")
    main_host().run_function(() => file_details.make_symlink("code.py", "p/link.py"))
    var known = ""
    for path in stale[..] + spared[..] {
      known.add("missed {path}:1:1: `True` to `False`\n  - True\n  + False\n")
    }

    scenarios.write_file("known", known)
    ended = run_command("p --skip skipped --exclude out --accept known -- check")
    named = ended.stdout.lines().filter(line => line.starts_with("stale "))
    expect ended.exit_code == 0 and named.size == stale.size
    for index, path in stale { expect named[index].contains(": {path}:1:1: ") }
  })
}
