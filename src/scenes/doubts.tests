// The warnings about verdicts that may all be wrong.
import server/scenarios { run_command }
import ./machine { Outcomes }
import ./planned { with_planned_tests, without_mischief }

test "there's a warning exactly if all were missed or most timed out, and it changes nothing" (
  outcomes: Outcomes,
  is_timeout_given: Bool,
) with scenarios {
  code = "True\n".repeat(outcomes.size)
  with_planned_tests(code, without_mischief(outcomes), () => {
    ended = run_command("p -j 3 {if is_timeout_given { "--timeout 1" } else { "" }} -- check")
    caught = outcomes.count(outcome => outcome is :fails_test)
    missed = outcomes.count(outcome => outcome is :passes)
    timeouts = outcomes.count(outcome => outcome is :hangs)
    warnings = ended.stderr.lines().filter(line => line.starts_with("warning"))
    expect warnings.map(line => copy line.cut('.').0).join("\n")
      == if caught + timeouts == 0 {
        "warning: every mutant was missed"
      } else if timeouts > caught + missed {
        "warning: most mutants timed out"
      } else {
        ""
      }

    if timeouts > caught + missed {
      advice = if is_timeout_given { "--timeout" } else { "--timeout-factor" }
      expect warnings[0].ends_with(" try a larger {advice}.")
    }

    if is_timeout_given { expect not ended.stderr.contains("factor") }
    expect ended.exit_code == if missed > 0 { 1 } else { 0 }
    expect ended.stdout.ends_with(": {caught} caught, {missed} missed, {timeouts} timed out\n")
    expect not ended.stdout.contains("warning")
  })
}
