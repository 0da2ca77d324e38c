// One whole session: the snapshot, the clean runs and then the mutants.
import error
import io
import ./disk
import ./file_system { FileSystem }
import ./launcher { Launcher, Limits }
import ./links
import ./leaks { Leak }
import ./mutants { Job, Mutant, Source }
import ./project { Entry }
import ./redirect { ProjectPath }
import ./runner { Runner, Setup }
import ./saved { SavedEntry }
import ./selection { Patterns, Selection }
import ./snapshot { Snapshot }
import ./verdicts { Ending, Run, TimeoutRule, Verdict, allowance }

pub type Jobs = Int where it >= 1

pub data Plan {
  excluded: Patterns,
  selection: Selection,
  accept: List<SavedEntry>?,
  retest: List<SavedEntry>?,
  command: List<Text>,
  limits: Limits,
  max_running: Jobs,
  timeout: TimeoutRule,
}

// There's a verdict for each mutant. `unchosen` has the paths of the files that aren't sources.
pub data Findings {
  sources: List<Source>,
  mutants: List<Mutant>,
  verdicts: List<Verdict>,
  leaks: List<Leak> = [],
  unchosen: List<Text> = [],
}

// Works in a private folder inside `scratch_place`, and removes that however the session ends.
pub fn run(project_path: Path, scratch_place: Path, plan: Plan) -> Findings {
  claim after disk.create_scratch(_) returned made { disk.remove_scratch(made) called }
  claim if succeeds {
    last run_in(_, _, _, followed) returned findings
      and identical(followed, plan)
      and identical(result, findings)
  }

  top = io.Folder.open_to_read(project_path)
  real_top = io.real_path(project_path)
  if "{io.real_path(scratch_place)}/".starts_with("{real_top.trim_suffix("/")}/") {
    fail error.other("the temporary folder is inside the project, so set TMPDIR to another")
  }

  scratch_path = disk.create_scratch(scratch_place)
  findings = run_in(scratch_path, top, real_top, plan) catch e {
    disk.remove_scratch(scratch_path)
    fail e
  }

  disk.remove_scratch(scratch_path)
  findings
}

// The jobs of each round, by the number of rounds before it.
spec fn is_round(number: Int, jobs: [Job], found: [Mutant], plan: Plan) -> Bool {
  match number {
    0 => jobs is [:unaltered]
    1 => jobs.size == min(plan.max_running, found.size)
      and every job in jobs { rebuilds(job, found) }
    2 => are_jobs_of(jobs, found)
    3 => jobs is [:unaltered] or (plan.timeout is :given(_) and are_single_rebuilds(jobs))
    4 => every job in jobs { job is :mutant(mutant) and found.has(mutant) }
    5 => jobs is [:unaltered]
    else => false
  }
}

spec fn rebuilds(job: Job, found: [Mutant]) -> Bool {
  job is :redated(indexes) and every index: Size {
    indexes.has(index) == found.any(mutant => mutant.source == index)
  }
}

spec fn are_single_rebuilds(jobs: [Job]) -> Bool {
  jobs.size > 0 and every job in jobs { job is :redated([_]) }
}

spec fn are_jobs_of(jobs: [Job], found: [Mutant]) -> Bool {
  jobs.size == found.size and every index, job in jobs { job == :mutant(found[index]) }
}

spec fn is_verdict(verdict: Verdict, ending: Ending) -> Bool {
  (verdict == :missed) == (ending == :exited(0))
    and (verdict == :timeout) == (ending is :timed_out | :killed(24) | :exited(152))
}

spec fn was_judged_alone(mutant: Mutant, verdict: Verdict) -> Bool {
  any Runner.run_all(_, jobs, _, at_once) returned runs {
    at_once == 1 and any index, run in runs {
      jobs.get(index) == :mutant(mutant) and is_verdict(verdict, run.ending)
    }
  }
}

spec fn was_rebuilt_within(time: Duration, source: Size) -> Bool {
  any Runner.run_all(_, jobs, limit, _) returned runs {
    (any job in jobs { job is :redated(sources) and sources.has(source) })
      and (every run in runs {
        run.ending == :exited(0) and (limit == time or run.time <= time)
      })
  }
}

fn run_in(scratch_path: Path, top: io.Folder, real_top: Str, plan: Plan) -> Findings {
  // There are four rounds: one clean run, the rebuilds side by side, the mutants and a clean round.
  // Two more may follow, which are the repeats of timeouts and another clean run.
  claim if succeeds { Runner.run_all.calls.size is 4 | 6 }
  claim before Runner.run_all(runner, jobs, _, _) {
    last saved.choose_mutants(_, sources, _) returned found
      and sources == runner.sources
      and is_round(Runner.run_all.calls.size, jobs, found, plan)
  }

  // Only the second and the third have several runs at once.
  claim before Runner.run_all(_, jobs, _, at_once) {
    at_once == if Runner.run_all.calls.size is 1 | 2 { min(plan.max_running, jobs.size) } else { 1 }
  }

  // All but the first two have a timeout. One that's given is used as it is, however slow the first
  // two were.
  claim before Runner.run_all(_, _, limit, _) { (limit is none) == (Runner.run_all.calls.size < 2) }
  claim before Runner.run_all(_, _, limit, _) {
    if limit is some(time) and plan.timeout is :given(seconds) {
      time.micros() == seconds * 1_000_000
    }
  }

  // Any other allows for each run of the first two, and for no more than the slowest of those.
  claim before Runner.run_all(_, _, limit, _) {
    if limit is some(time) and plan.timeout is :factor(factor) {
      (every Runner.run_all(_, _, earlier, _) returned runs {
        earlier is not none or every run in runs { time.micros() >= allowance(run, factor) }
      })
        and any Runner.run_all(_, _, earlier, _) returned runs {
          earlier is none and any run in runs { time.micros() == allowance(run, factor) }
        }
    }
  }

  // There are findings only if every run without a mutant passed.
  claim if succeeds {
    every Runner.run_all(_, jobs, _, _) returned runs {
      jobs.all(job => job is :mutant(_)) or every run in runs { run.ending == :exited(0) }
    }
  }

  // They have all the mutants, or all that a retest keeps, each with the verdict of its own run.
  // That's its first, unless that one timed out. Then it's one that no other run was beside.
  claim if succeeds {
    last mutants.find(sources) returned found
      and result.sources == sources
      and last saved.choose_mutants(found, sources, plan.retest) returned chosen
      and result.mutants == chosen
  }

  claim if succeeds {
    any Runner.run_all(_, jobs, _, _) returned runs {
      are_jobs_of(jobs, result.mutants)
        and runs.size == jobs.size
        and result.verdicts.size == jobs.size
        and every index, verdict in result.verdicts {
          if is_verdict(:timeout, runs[index].ending) {
            was_judged_alone(result.mutants[index], verdict)
          } else {
            is_verdict(verdict, runs[index].ending)
          }
        }
    }
  }

  // A mutant is called a timeout only if its file was rebuilt in that time with no mutant, either
  // along with the others or alone.
  claim if succeeds {
    every index, verdict in result.verdicts {
      verdict is not :timeout
        or (every Runner.run_all(_, _, limit, _) returned _ {
          if limit is some(time) { was_rebuilt_within(time, result.mutants[index].source) }
        })
    }
  }

  listed = project.list(top, plan.excluded)
  var entries = copy listed
  links.retarget(edit entries, real_top)
  scratch = io.Folder.open_to_edit(scratch_path)
  var snapshot = Snapshot.create(top, ProjectPath(real_top), entries, scratch)

  sources = project.read_sources(snapshot.files(), snapshot.entries, plan.selection)
  found = saved.choose_mutants(mutants.find(sources), sources, plan.retest)
  if found.is_empty() and plan.retest is not none {
    fail error.other("there's nothing to retest, since no entry fits a mutant of the chosen files")
  }

  if found.is_empty() {
    fail error.other("there's nothing to mutate, so choose files with --mutate")
  }

  snapshot.set_mutated(Set.of(found.map(mutant => sources[mutant.source].path)))
  real_scratch = io.real_path(scratch_path)
  setup = Setup {
    project_name: real_top.cut_last('/').1 else panic("a real path is absolute"),
    scratch_path: real_scratch,
    file_system: FileSystem.of(real_scratch),
    launcher: Launcher(plan.command, plan.limits, real_top),
    has_parallel_runs: plan.max_running > 1,
  }

  var runner = Runner(setup, snapshot, sources)
  var clean_runs = runner.run_all([:unaltered], timeout: none, at_once: 1)
  if project.find_change(top, listed, plan.excluded) is some(path) { warn_of_change(path) }
  verdicts.check_clean(clean_runs)

  // These run side by side as the mutants will, to find tests that get in each other's way and to
  // see how slow they are under that load. They also rebuild as the mutants will, so that a slow or
  // broken build isn't taken for a mutant's doing.
  at_once = min(plan.max_running, found.size)
  side_by_side = List<Job>.filled(at_once, mutants.rebuild_job(found))
  rebuild_runs = runner.run_all(side_by_side, timeout: none, at_once: at_once)
  clean_runs += rebuild_runs
  verdicts.check_clean(clean_runs)

  timeout = verdicts.timeout(clean_runs, plan.timeout)
  count = found.size.with_noun("mutant", "mutants")
  io.print_error("testing {count}, with a timeout of {timeout.round_up(100ms)}")
  mutant_runs = runner.run_all(found.map(mutant => Job.mutant(mutant)), timeout, at_once)
  prove are_jobs_of(found.map(mutant => Job.mutant(mutant)), found)

  // If a mutant broke something outside its workspace, such as a database, later ones failed for
  // that reason alone.
  prove plan.timeout is :given(_) or every run in rebuild_runs { run.time <= timeout }
  last_round = last_jobs(found, mutant_runs, rebuild_runs, timeout)
  prove is_round(3, last_round, found, plan)
  last_runs = runner.run_all(last_round, timeout, at_once: 1)
  clean_runs += last_runs
  var judged = verdicts.judge(clean_runs, mutant_runs)

  // Each file that timed out was rebuilt in time, in the second round or else in the last.
  prove rebuilds(side_by_side[0], found)
  prove if every run in rebuild_runs { run.time <= timeout } {
    every mutant in found { was_rebuilt_within(timeout, mutant.source) }
  }

  prove every index, mutant in found {
    if mutant_runs[index].verdict() is :timeout { was_rebuilt_within(timeout, mutant.source) }
  }

  // A run that timed out may only have been slowed by the others. Finding out takes long, so it's
  // left until the timeout is known to allow for a clean run.
  if at_once > 1 and judged.has(:timeout) {
    final_runs = repeat_timeouts(edit runner, found, mutant_runs, timeout)
    clean_runs += runner.run_all([:unaltered], timeout, at_once: 1)
    judged = verdicts.judge(clean_runs, final_runs)
  }

  Findings {
    sources,
    mutants: found,
    verdicts: judged,
    leaks: runner.leaks,
    unchosen: project.unchosen_paths(listed, sources),
  }
}

// Runs each mutant that timed out again, alone, and returns `first` with those runs in place.
fn repeat_timeouts(
  edit runner: Runner,
  found: [Mutant],
  first: [Run],
  timeout: Duration,
) -> List<Run> {
  require first.size == found.size
  claim if succeeds {
    result.size == first.size and every index, run in result {
      if first[index].verdict() is :timeout {
        was_judged_alone(found[index], run.verdict())
      } else {
        run == first[index]
      }
    }
  }

  var late = List<Size>()
  for index, run in first {
    if run.verdict() is :timeout { late.push(index) }
  }

  io.print_error("repeating {late.size.with_noun("timeout", "timeouts")}, one at a time")
  repeats = runner.run_all(late.map(index => Job.mutant(found[index])), timeout, at_once: 1)
  var runs = copy first
  prove every index, run in first { (run.verdict() is :timeout) == late.has(index) }
  prove every turn, index in late {
    index < first.size and was_judged_alone(found[index], repeats[turn].verdict())
  }

  for turn, index in late {
    invariant runs.size == first.size and every at, run in runs {
      if late[..turn].has(at) {
        was_judged_alone(found[at], run.verdict())
      } else {
        run == first[at]
      }
    }

    runs[index] = repeats[turn]
  }

  runs
}

// A given timeout may be too short for a rebuild, which isn't a mutant's doing. But the clean
// rebuilds had all the files to build, and a mutant has just one. So if they didn't fit in the
// timeout, each file whose mutant timed out has to show that it does alone.
fn last_jobs(
  found: [Mutant],
  mutant_runs: [Run],
  rebuild_runs: [Run],
  timeout: Duration,
) -> List<Job> {
  claim result is [:unaltered] or are_single_rebuilds(result)
  claim if every run in rebuild_runs { run.time <= timeout } {
    result is [:unaltered]
  } else {
    every index, mutant in found {
      if mutant_runs[index].verdict() is :timeout {
        any job in result { job is :redated([source]) and source == mutant.source }
      }
    }
  }

  if rebuild_runs.all(run => run.time <= timeout) { return [:unaltered] }

  var suspects = List<Size>()
  for index, mutant in found {
    if mutant_runs[index].verdict() is :timeout { suspects.push_unique(mutant.source) }
  }

  if suspects.is_empty() { [:unaltered] } else { suspects.map(source => Job.redated([source])) }
}

// The tests may know the project's path from a binary file, or from one outside it. But the
// engineer is free to keep editing, so this can only be a warning.
fn warn_of_change(path: Str) {
  advice = "Unless you did that, the tests reach it by an absolute path."
  io.print_error("warning: {path} changed in the project. {advice}")
}
