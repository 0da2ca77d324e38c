// How a run of the tests ended, and what that says about a mutant.

pub type Ending = exited(Int) | killed(Int) | needs_terminal | timed_out

// `output` is the end of what the tests printed, if that was kept. `was_redated` is true of a clean
// run whose sources had new dates.
pub data Run { ending: Ending, time: Duration = 0s, output: Text = "", was_redated: Bool = false }

pub type Verdict = caught | missed | timeout

// The signal for a process that has used up its CPU time, and a shell's exit code for that.
const out_of_cpu = 24
const out_of_cpu_in_shell = 128 + out_of_cpu

pub fn Run.has_passed(self) -> Bool { @ending is :exited(0) }

pub fn Run.verdict(self) -> Verdict {
  match @ending {
    :exited(0) => :missed
    :timed_out => :timeout
    :killed(signal) if signal == out_of_cpu => :timeout
    :exited(code) if code == out_of_cpu_in_shell => :timeout
    :exited(_) | :killed(_) | :needs_terminal => :caught
  }
}

// The unaltered project didn't pass, after it had `passes` times.
pub data CleanRunFailed { run: Run, passes: Size }

pub fn check_clean(clean_runs: [Run]) {
  claim succeeds == every run in clean_runs { run.ending == :exited(0) }

  passes = clean_runs.find_where(run => not run.has_passed()) else return
  fail CleanRunFailed { run: clean_runs[passes], passes }
}

// Returns a verdict for each of `mutant_runs`.
pub fn judge(clean_runs: [Run], mutant_runs: [Run]) -> List<Verdict> {
  require not clean_runs.is_empty()

  // There are verdicts only if the unaltered project passed every time.
  claim succeeds == every run in clean_runs { run.ending == :exited(0) }
  claim if succeeds { result.size == mutant_runs.size }

  // A mutant is missed exactly if the tests passed, and one that had to be stopped is a timeout.
  claim if succeeds {
    every i in 0..result.size {
      (result[i] == :missed) == (mutant_runs[i].ending == :exited(0))
    }
  }

  claim if succeeds {
    every i in 0..result.size {
      (result[i] == :timeout) == (mutant_runs[i].ending is :timed_out | :killed(24) | :exited(152))
    }
  }

  check_clean(clean_runs)
  mutant_runs.map(run => run.verdict())
}

// A sign that the verdicts come from how the tests are run, and not from the mutants.
pub type Doubt = all_missed | most_timed_out

pub fn doubt(verdicts: [Verdict]) -> Doubt? {
  claim (result == :all_missed) == every verdict in verdicts { verdict == :missed }

  // The timeouts have to outnumber all the rest, so exactly half isn't enough.
  claim (result == :most_timed_out)
    == (verdicts.count(verdict => verdict is :timeout)
      > verdicts.count(verdict => verdict is not :timeout))

  if verdicts.all(verdict => verdict is :missed) { return :all_missed }
  if verdicts.count(verdict => verdict is :timeout) > verdicts.size / 2 { return :most_timed_out }
  none
}

pub type Factor = Int where it >= 1
pub type Seconds = Int where 1 <= it <= 86_400

// The timeout is either worked out from the clean runs, or given by the engineer.
pub type TimeoutRule = factor(Factor) | given(Seconds)

// Without this, a hiccup of the machine would stop tests that take milliseconds.
const timeout_margin = 2s

// The time that a clean run earns the mutants, in microseconds. No Duration is over 2^60 of those.
pub spec fn allowance(run: Run, factor: Int) -> Int {
  min(max(run.time.micros(), 0) * factor + 2_000_000, 1 << 60)
}

pub fn timeout(clean_runs: [Run], rule: TimeoutRule) -> Duration {
  match rule {
    :factor(factor) => scaled_timeout(clean_runs, factor)
    :given(seconds) => Duration.from_seconds(seconds)
  }
}

fn scaled_timeout(clean_runs: [Run], factor: Factor) -> Duration {
  // Each clean run is allowed for `factor` times over, and the slowest is allowed no more.
  claim every run in clean_runs { result.micros() >= allowance(run, factor) }
  claim if clean_runs.is_empty() {
    result == 2s
  } else {
    any run in clean_runs { result.micros() == allowance(run, factor) }
  }

  slowest = clean_runs.max_by(run => run.time)?.time else 0s
  max(slowest, 0s) * factor + timeout_margin
}
