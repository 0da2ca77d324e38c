// The rounds of runs that lead to the verdicts: clean runs, the mutants, and clean runs again.
import io
import ./mutants { Job, Mutant }
import ./runner { Runner }
import ./verdicts { Ending, Run, TimeoutRule, Verdict, allowance }

pub type Jobs = Int where it >= 1

// The rounds, in order. Each is one call of `Runner.run_all`.
spec type Round =
  | baseline        // the unaltered project, alone
  | rebuilds        // clean rebuilds, side by side
  | mutants         // every mutant
  | recheck         // the unaltered project again, or else a clean rebuild of one file at a time
  | repeats         // the mutants that timed out beside other runs, if there are any
  | second_recheck  // the unaltered project, after those repeats

// This is none once they've all been run.
spec fn next_round() -> Round? { Round.all.get(Runner.run_all.calls.size) }

spec fn is_round(
  round: Round,
  jobs: [Job],
  found: [Mutant],
  max_running: Int,
  rule: TimeoutRule,
) -> Bool {
  match round {
    :baseline | :second_recheck => jobs is [:unaltered]
    :rebuilds => jobs.size == min(max_running, found.size)
      and every job in jobs { rebuilds(job, found) }
    :mutants => are_jobs_of(jobs, found)
    :recheck => jobs is [:unaltered] or (rule is :given(_) and are_single_rebuilds(jobs))
    :repeats => every job in jobs { job is :mutant(mutant) and found.has(mutant) }
  }
}

spec fn rebuilds(job: Job, found: [Mutant]) -> Bool {
  job is :redated(indexes) and every index: Size {
    indexes.has(index) == found.any(mutant => mutant.source == index)
  }
}

spec fn are_single_rebuilds(jobs: [Job]) -> Bool {
  jobs.size > 0 and every job in jobs { job is :redated([_]) }
}

spec fn are_jobs_of(jobs: [Job], found: [Mutant]) -> Bool {
  jobs.size == found.size and every index, job in jobs { job == :mutant(found[index]) }
}

spec fn is_verdict(verdict: Verdict, ending: Ending) -> Bool {
  (verdict == :missed) == (ending == :exited(0))
    and (verdict == :timeout) == (ending is :timed_out | :killed(24) | :exited(152))
}

spec fn was_judged_alone(mutant: Mutant, verdict: Verdict) -> Bool {
  any Runner.run_all(_, jobs, _, at_once) returned runs {
    at_once == 1 and any index, run in runs {
      jobs.get(index) == :mutant(mutant) and is_verdict(verdict, run.ending)
    }
  }
}

spec fn was_rebuilt_within(time: Duration, source: Size) -> Bool {
  any Runner.run_all(_, jobs, limit, _) returned runs {
    (any job in jobs { job is :redated(sources) and sources.has(source) })
      and (every run in runs {
        run.ending == :exited(0) and (limit == time or run.time <= time)
      })
  }
}

// Returns a verdict for each of `found`, or fails if a clean run does. `after_baseline` is called
// whether or not that first run has passed.
pub fn judge_mutants<E>(
  edit runner: Runner,
  found: [Mutant],
  max_running: Jobs,
  rule: TimeoutRule,
  after_baseline: fn() fails E,
) -> List<Verdict> {
  require not found.is_empty()

  // The rounds come in order, and end with one of the rechecks.
  claim if succeeds { next_round() is none | some(:repeats) }
  claim before Runner.run_all(used, jobs, _, _) {
    used.sources == (old runner).sources
      and next_round() is some(round)
      and is_round(round, jobs, found, max_running, rule)
  }

  // Only the rebuilds and the mutants have several runs at once.
  claim before Runner.run_all(_, jobs, _, at_once) {
    at_once
      == if next_round() is some(:rebuilds | :mutants) { min(max_running, jobs.size) } else { 1 }
  }

  // The rounds before the mutants have no timeout, and all the others do. One that's given is used
  // as it is, however slow those first rounds were.
  claim before Runner.run_all(_, _, limit, _) {
    (limit is none) == (next_round() is some(:baseline | :rebuilds))
  }

  claim before Runner.run_all(_, _, limit, _) {
    if limit is some(time) and rule is :given(seconds) { time.micros() == seconds * 1_000_000 }
  }

  // Any other allows for each run of those rounds, and for no more than the slowest.
  claim before Runner.run_all(_, _, limit, _) {
    if limit is some(time) and rule is :factor(factor) {
      (every Runner.run_all(_, _, earlier, _) returned runs {
        earlier is not none or every run in runs { time.micros() >= allowance(run, factor) }
      })
        and any Runner.run_all(_, _, earlier, _) returned runs {
          earlier is none and any run in runs { time.micros() == allowance(run, factor) }
        }
    }
  }

  // There are verdicts only if every run without a mutant passed.
  claim if succeeds {
    every Runner.run_all(_, jobs, _, _) returned runs {
      jobs.all(job => job is :mutant(_)) or every run in runs { run.ending == :exited(0) }
    }
  }

  // Each mutant has the verdict of its own run. That's its first, unless that one timed out. Then
  // it's one that no other run was beside.
  claim if succeeds {
    any Runner.run_all(_, jobs, _, _) returned runs {
      are_jobs_of(jobs, found)
        and runs.size == jobs.size
        and result.size == jobs.size
        and every index, verdict in result {
          if is_verdict(:timeout, runs[index].ending) {
            was_judged_alone(found[index], verdict)
          } else {
            is_verdict(verdict, runs[index].ending)
          }
        }
    }
  }

  // A mutant is called a timeout only if its file was rebuilt in that time with no mutant, either
  // along with the others or alone.
  claim if succeeds {
    every index, verdict in result {
      verdict is not :timeout
        or (every Runner.run_all(_, _, limit, _) returned _ {
          if limit is some(time) { was_rebuilt_within(time, found[index].source) }
        })
    }
  }

  var clean_runs = runner.run_all([:unaltered], timeout: none, at_once: 1)
  after_baseline()
  verdicts.check_clean(clean_runs)

  // These run side by side as the mutants will, to find tests that get in each other's way and to
  // see how slow they are under that load. They also rebuild as the mutants will, so that a slow or
  // broken build isn't taken for a mutant's doing.
  at_once = min(max_running, found.size)
  rebuild_jobs = List<Job>.filled(at_once, mutants.rebuild_job(found))
  rebuild_runs = runner.run_all(rebuild_jobs, timeout: none, at_once: at_once)
  clean_runs += rebuild_runs
  verdicts.check_clean(clean_runs)

  timeout = verdicts.timeout(clean_runs, rule)
  count = found.size.with_noun("mutant", "mutants")
  io.print_error("testing {count}, with a timeout of {timeout.round_up(100ms)}")
  var mutant_runs = runner.run_all(found.map(mutant => Job.mutant(mutant)), timeout, at_once)

  // If a mutant broke something outside its workspace, such as a database, later ones failed for
  // that reason alone.
  prove rule is :given(_) or every run in rebuild_runs { run.time <= timeout }
  recheck = recheck_jobs(found, mutant_runs, rebuild_runs, timeout)
  prove is_round(:recheck, recheck, found, max_running, rule)
  clean_runs += runner.run_all(recheck, timeout, at_once: 1)
  verdicts.check_clean(clean_runs)

  // Each file that timed out was rebuilt in time, among the rebuilds or else in the recheck.
  prove rebuilds(rebuild_jobs[0], found)
  prove if every run in rebuild_runs { run.time <= timeout } {
    every mutant in found { was_rebuilt_within(timeout, mutant.source) }
  }

  // This is what the last claim needs, whichever way the rebuilds went.
  prove every index, mutant in found {
    if mutant_runs[index].verdict() is :timeout { was_rebuilt_within(timeout, mutant.source) }
  }

  // A run that timed out may only have been slowed by the others. Finding out takes long, so it's
  // left until the timeout is known to allow for a clean run.
  if at_once > 1 and mutant_runs.any(run => run.verdict() is :timeout) {
    mutant_runs = repeat_timeouts(edit runner, found, mutant_runs, timeout)
    clean_runs += runner.run_all([:unaltered], timeout, at_once: 1)
  }

  verdicts.judge(clean_runs, mutant_runs)
}

// A given timeout may be too short for a rebuild, which isn't a mutant's doing. But the clean
// rebuilds had all the files to build, and a mutant has just one. So if they didn't fit in the
// timeout, each file whose mutant timed out has to show that it does alone.
fn recheck_jobs(
  found: [Mutant],
  mutant_runs: [Run],
  rebuild_runs: [Run],
  timeout: Duration,
) -> List<Job> {
  claim result is [:unaltered] or are_single_rebuilds(result)
  claim if every run in rebuild_runs { run.time <= timeout } {
    result is [:unaltered]
  } else {
    every index, mutant in found {
      if mutant_runs[index].verdict() is :timeout {
        any job in result { job is :redated([source]) and source == mutant.source }
      }
    }
  }

  if rebuild_runs.all(run => run.time <= timeout) { return [:unaltered] }

  var suspects = List<Size>()
  for index, mutant in found {
    if mutant_runs[index].verdict() is :timeout { suspects.push_unique(mutant.source) }
  }

  if suspects.is_empty() { [:unaltered] } else { suspects.map(source => Job.redated([source])) }
}

// Runs each mutant that timed out again, alone, and returns `first` with those runs in place.
fn repeat_timeouts(
  edit runner: Runner,
  found: [Mutant],
  first: [Run],
  timeout: Duration,
) -> List<Run> {
  require first.size == found.size
  claim if succeeds {
    result.size == first.size and every index, run in result {
      if first[index].verdict() is :timeout {
        was_judged_alone(found[index], run.verdict())
      } else {
        run == first[index]
      }
    }
  }

  var late = List<Size>()
  for index, run in first {
    if run.verdict() is :timeout { late.push(index) }
  }

  io.print_error("repeating {late.size.with_noun("timeout", "timeouts")}, one at a time")
  repeats = runner.run_all(late.map(index => Job.mutant(found[index])), timeout, at_once: 1)
  var runs = copy first
  prove every index, run in first { (run.verdict() is :timeout) == late.has(index) }
  prove every turn, index in late {
    index < first.size and was_judged_alone(found[index], repeats[turn].verdict())
  }

  for turn, index in late {
    invariant runs.size == first.size and every at, run in runs {
      if late[..turn].has(at) {
        was_judged_alone(found[at], run.verdict())
      } else {
        run == first[at]
      }
    }

    runs[index] = repeats[turn]
  }

  runs
}
