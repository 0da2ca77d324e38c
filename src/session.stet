// One whole session: the snapshot, the clean runs and then the mutants.
import error
import io
import ./disk
import ./launcher { Launcher, Limits }
import ./links
import ./leaks { Leak }
import ./mutants { Job, Mutant, Source }
import ./project { Entry }
import ./redirect { ProjectPath }
import ./runner { Runner, Setup }
import ./selection { Patterns, Selection }
import ./snapshot { Snapshot }
import ./verdicts { Verdict }

pub data Plan {
  excluded: Patterns,
  selection: Selection,
  command: List<Text>,
  limits: Limits,
  max_running: Int,
  timeout_factor: verdicts.Factor,
}

// There's a verdict for each mutant.
pub data Findings {
  sources: List<Source>,
  mutants: List<Mutant>,
  verdicts: List<Verdict>,
  leaks: List<Leak> = [],
}

// Works in a private folder inside `scratch_place`, and removes that however the session ends.
pub fn run(project_path: Path, scratch_place: Path, plan: Plan) -> Findings {
  top = io.Folder.open_to_read(project_path)
  real_top = io.real_path(project_path)
  if "{io.real_path(scratch_place)}/".starts_with("{real_top.trim_suffix("/")}/") {
    fail error.other("the temporary folder is inside the project, so set TMPDIR to another")
  }

  scratch_path = disk.create_scratch(scratch_place)
  findings = run_in(scratch_path, top, real_top, plan) catch e {
    disk.remove_scratch(scratch_path)
    fail e
  }

  disk.remove_scratch(scratch_path)
  findings
}

fn run_in(scratch_path: Path, top: io.Folder, real_top: Str, plan: Plan) -> Findings {
  listed = project.list(top, plan.excluded)
  var entries = copy listed
  links.retarget(edit entries, real_top)
  scratch = io.Folder.open_to_edit(scratch_path)
  snapshot = Snapshot.create(top, ProjectPath(real_top), entries, scratch)

  sources = project.read_sources(snapshot.files(), snapshot.entries, plan.selection)
  found = mutants.find(sources)
  if found.is_empty() {
    fail error.other("there's nothing to mutate, so choose files with --mutate")
  }

  setup = Setup {
    project_name: real_top.cut_last('/').1 else panic("a real path is absolute"),
    scratch_path: io.real_path(scratch_path),
    launcher: Launcher(plan.command, plan.limits, real_top),
    max_running: plan.max_running,
  }

  var runner = Runner(setup, snapshot, sources)
  var clean_runs = runner.run_all([:unaltered], timeout: none)
  if project.find_change(top, listed, plan.excluded) is some(path) { warn_of_change(path) }
  verdicts.check_clean(clean_runs)

  // These run side by side as the mutants will, to find tests that get in each other's way and to
  // see how slow they are under that load. They also rebuild as the mutants will, so that a slow or
  // broken build isn't taken for a mutant's doing.
  side_by_side = List<Job>.filled(min(plan.max_running, found.size), mutants.rebuild_job(found))
  clean_runs += runner.run_all(side_by_side, timeout: none)
  verdicts.check_clean(clean_runs)

  timeout = verdicts.timeout(clean_runs, plan.timeout_factor)
  count = found.size.with_noun("mutant", "mutants")
  io.print_error("testing {count}, with a timeout of {timeout.round_up(100ms)}")
  mutant_runs = runner.run_all(found.map(mutant => Job.mutant(mutant)), timeout)

  // If a mutant broke something outside its workspace, such as a database, later ones failed for
  // that reason alone.
  clean_runs += runner.run_all([:unaltered], timeout)
  Findings {
    sources,
    mutants: found,
    verdicts: verdicts.judge(clean_runs, mutant_runs),
    leaks: runner.leaks,
  }
}

// The tests may know the project's path from a binary file, or from one outside it. But the
// engineer is free to keep editing, so this can only be a warning.
fn warn_of_change(path: Str) {
  advice = "Unless you did that, the tests reach it by an absolute path."
  io.print_error("warning: {path} changed in the project. {advice}")
}
