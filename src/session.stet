// One whole session: the snapshot, the choice of mutants, and then the rounds of runs.
import error
import io
import ./disk
import ./file_system { FileSystem }
import ./launcher { Launcher, Limits }
import ./links
import ./leaks { Leak }
import ./mutants { Mutant, Source }
import ./project { Entry }
import ./redirect { FileRedirect }
import ./rounds { Jobs }
import ./runner { Runner, Setup }
import ./saved { SavedEntry }
import ./selection { Patterns, Selection }
import ./snapshot { Snapshot }
import ./verdicts { TimeoutRule, Verdict }
import ./workspace { Layout }

pub data Plan {
  excluded: Patterns,
  selection: Selection,
  accept: List<SavedEntry>?,
  retest: List<SavedEntry>?,
  command: List<Text>,
  limits: Limits,
  max_running: Jobs,
  timeout: TimeoutRule,
}

// There's a verdict for each mutant. `unchosen` has the paths of the files that aren't sources.
pub data Findings {
  sources: List<Source>,
  mutants: List<Mutant>,
  verdicts: List<Verdict>,
  leaks: List<Leak> = [],
  unchosen: List<Text> = [],
}

// Works in a private folder inside `scratch_place`, and removes that however the session ends.
pub fn run(project_path: Path, scratch_place: Path, plan: Plan) -> Findings {
  claim after disk.create_scratch(_) returned made { disk.remove_scratch(made) called }
  claim if succeeds {
    last run_in(_, _, _, followed) returned findings
      and identical(followed, plan)
      and identical(result, findings)
  }

  top = io.Folder.open_to_read(project_path)
  real_top = io.real_path(project_path)
  if "{io.real_path(scratch_place)}/".starts_with("{real_top.trim_suffix("/")}/") {
    fail error.other("the temporary folder is inside the project, so set TMPDIR to another")
  }

  scratch_path = disk.create_scratch(scratch_place)
  findings = run_in(scratch_path, top, real_top, plan) catch e {
    disk.remove_scratch(scratch_path)
    fail e
  }

  disk.remove_scratch(scratch_path)
  findings
}

fn run_in(scratch_path: Path, top: io.Folder, real_top: Str, plan: Plan) -> Findings {
  // The tests run only in one series of rounds, which follows the plan and has the chosen mutants.
  claim never uses Runner.run_all except [rounds.judge_mutants]
  claim rounds.judge_mutants.calls.size <= 1
  claim before rounds.judge_mutants(runner, found, max_running, rule, _) {
    last saved.choose_mutants(_, sources, _) returned chosen
      and found == chosen
      and sources == runner.sources
      and max_running == plan.max_running
      and rule == plan.timeout
  }

  // The findings have all the mutants, or all that a retest keeps, and those rounds' verdicts.
  claim if succeeds {
    last mutants.find(sources) returned found
      and result.sources == sources
      and last saved.choose_mutants(found, sources, plan.retest) returned chosen
      and result.mutants == chosen
  }

  claim if succeeds {
    last rounds.judge_mutants(_, found, _, _, _) returned judged
      and result.mutants == found
      and result.verdicts == judged
  }

  listed = project.list(top, plan.excluded)
  snapshot = take_snapshot(top, real_top, listed, scratch_path)
  sources = project.read_sources(snapshot.files(), snapshot.entries, plan.selection)
  found = mutants_to_test(sources, plan.retest)
  with_mutants = Set.of(found.map(mutant => sources[mutant.source].path))

  var runner = Runner(setup_of(plan, real_top, scratch_path, with_mutants), snapshot, sources)
  judged = rounds.judge_mutants(edit runner, found, plan.max_running, plan.timeout, () => {
    warn_if_changed(top, listed, plan.excluded)
  })

  Findings {
    sources,
    mutants: found,
    verdicts: judged,
    leaks: runner.leaks,
    unchosen: project.unchosen_paths(listed, sources),
  }
}

fn take_snapshot(top: io.Folder, real_top: Str, listed: [Entry], scratch_path: Path) -> Snapshot {
  var entries = copy listed
  links.retarget(edit entries, real_top)
  Snapshot.create(top, FileRedirect(real_top), entries, io.Folder.open_to_edit(scratch_path))
}

// Fails if there are none.
fn mutants_to_test(sources: [Source], retest: List<SavedEntry>?) -> List<Mutant> {
  chosen = saved.choose_mutants(mutants.find(sources), sources, retest)
  if not chosen.is_empty() { return chosen }
  if retest is none {
    fail error.other("there's nothing to mutate, so choose files with --mutate")
  }

  fail error.other("there's nothing to retest, since no entry fits a mutant of the chosen files")
}

fn setup_of(plan: Plan, real_top: Str, scratch_path: Path, take with_mutants: Set<Text>) -> Setup {
  real_scratch = io.real_path(scratch_path)
  project_name = real_top.cut_last('/').1 else panic("a real path is absolute")
  Setup {
    layout: Layout { project_name, scratch_path: real_scratch, with_mutants },
    file_system: FileSystem.of(real_scratch),
    launcher: Launcher(plan.command, plan.limits, real_top),
    has_parallel_runs: plan.max_running > 1,
  }
}

// The tests may know the project's path from a binary file, or from one outside it. But the
// engineer is free to keep editing, so this can only be a warning.
fn warn_if_changed(top: io.Folder, listed: [Entry], excluded: Patterns) {
  path = project.find_change(top, listed, excluded) else return
  advice = "Unless you did that, the tests reach it by an absolute path."
  io.print_error("warning: {path} changed in the project. {advice}")
}
