fn runs(endings: [Ending]) -> List<Run> { endings.map(ending => Run { ending }) }

test "a failure or a crash is a catch, and running out of time isn't" {
  mutant_runs = runs([:exited(0), :exited(1), :killed(11), :timed_out, :killed(24), :exited(152)])
  expect judge(runs([:exited(0)]), mutant_runs)
    == [:missed, :caught, :caught, :timeout, :timeout, :timeout]
}

test "one failed clean run rules out every verdict" {
  ending: Ending = each(:exited(1), :killed(9), :timed_out, :needs_terminal)
  expect judge(runs([:exited(0), ending]), runs([:exited(1)])) fails CleanRunFailed { .. }
}

test doubt {
  [:missed]                              => :all_missed
  [:missed, :missed, :caught]            => none
  [:missed, :timeout]                    => none
  [:timeout, :caught, :timeout, :missed] => none
  [:timeout, :caught, :timeout]          => :most_timed_out
}

test "the timeout follows the slowest clean run" {
  clean_runs = [1s, 5s, 2s].map(time => Run { ending: :exited(0), time })
  expect timeout(clean_runs, :factor(3)) == 17s
  expect timeout(clean_runs, :factor(Int.max_value())) > 8760h
}
