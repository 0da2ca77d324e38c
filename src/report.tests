import ./comparison { Comparison }
import ./leaks { Leak }
import ./mutants { Job, Source }
import ./selection { Glob }
import ./session { Findings }
import ./stamps { Damage }
import ./verdicts { CleanRunFailed, Run, TimeoutRule, Verdict }

fn report_of(path: Str, text: Str, verdicts: List<Verdict>) -> Text {
  sources: List<Source> = [Source { path, contents: text.bytes }]
  findings(Findings { sources, mutants: mutants.find(sources), verdicts }, Comparison {})
}

test "each missed change and each timeout is shown, and a caught one is only counted" {
  expect report_of("a.c", "f();\r\n\twhile (i < n)\ti++;\r\n", [:missed, :caught, :timeout]) == """
    timeout a.c:2:17: `++` to `--`
      - while (i < n) i++;
      + while (i < n) i--;

    missed a.c:2:11: `<` to `<=`
      - while (i < n) i++;
      + while (i <= n) i++;

    3 mutants: 1 caught, 1 missed, 1 timed out

    """
}

test "a long line is shown only near the change" {
  long = "a".repeat(1000)
  short = "a".repeat(60)
  expect report_of("a.c", "{long}=={long}", [:missed]).lines()[2] == "  + ...{short}!={short}..."
}

test "a name or a line can't forge the report, or control the terminal" {
  report = report_of("a\nmissed b.c", "x++ \u{1b}[2J", [:missed])
  expect report.lines().size == 5 and not report.contains("\u{1b}")
}

test "a GLOB that matches nothing gets one line, whatever is in it" {
  expect unmatched(Glob { option: :skip, text: "a\nb" })
    == "warning: --skip a\u{fffd}b matches nothing. A GLOB starts at the project's top."
}

test "a failed clean run is shown with its output" {
  run = Run { ending: :exited(2), output: "one\ntwo\n" }
  expect clean_run_failure(CleanRunFailed { run, passes: 0 }, :factor(3)) == """
    the tests fail on the unaltered project (exit code 2), so no mutant can be judged
      | one
      | two
    """
}

test "a rebuild is suspected only if the run had new dates" {
  was_redated = each(false, true)
  run = Run { ending: :exited(2), was_redated }
  text = clean_run_failure(CleanRunFailed { run, passes: 1 }, each(:factor(3), :given(5)))
  expect text.contains("rebuild") == was_redated
}

test "a larger --timeout is advised only if one was given, and a clean run ran out of it" {
  run = Run { ending: each(:timed_out, :exited(2)) }
  rule: TimeoutRule = each(:factor(3), :given(5))
  expect clean_run_failure(CleanRunFailed { run, passes: 2 }, rule).contains("--timeout")
    == (run.ending is :timed_out and rule is :given(_))
}

test "a leak is shown with the suspect that did it again, or else with all of them" {
  sources: List<Source> = [Source { path: "a.c", contents: "a++; b--; c++".bytes }]
  found = mutants.find(sources).map(mutant => Job.mutant(mutant))
  damaged = Map.of_pairs([(copy "log", Damage.written), (copy "run", Damage.mode)])
  var leak = Leak { damaged, suspects: [found[0], found[1]] }
  leak.trace_to(found[1], ["log", "other"])
  leak.trace_to(found[2], ["log", "run"])
  expect describe_leak(leak, sources) == """
    leak log was written to
      by the tests of a.c:1:7: `--` to `++`
    leak run had its mode changed
      just once, perhaps by the tests of a.c:1:2: `++` to `--`
      just once, perhaps by the tests of a.c:1:7: `--` to `++`
      repeated 2 runs with real copies


    """
}

test "a saved report can't forge a line, or control the terminal" {
  stale = saved.parse("a\nb", "missed \u{1b}[2J.c:1:2: `++` to `--`\n  - i++\n  + i--")
  expect name_saved("stale", stale) == "stale a\u{fffd}b:1: \u{fffd}[2J.c:1:2: `++` to `--`\n\n"
}
