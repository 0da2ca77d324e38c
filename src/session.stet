// One whole session: the snapshot, the clean runs and then the mutants.
import error
import file_changes
import io
import ./disk
import ./launcher { Launcher, Limits }
import ./links
import ./leaks { Leak }
import ./mutants { Job, Mutant, Source }
import ./project { Entry }
import ./runner { Runner, Setup }
import ./selection { Patterns, Selection }
import ./snapshot { Snapshot }
import ./verdicts { Verdict }

pub data Plan {
  excluded: Patterns,
  selection: Selection,
  command: List<Text>,
  limits: Limits,
  max_running: Int,
  timeout_factor: verdicts.Factor,
}

// There's a verdict for each mutant.
pub data Findings {
  sources: List<Source>,
  mutants: List<Mutant>,
  verdicts: List<Verdict>,
  leaks: List<Leak> = [],
}

// Works in a private folder inside `scratch_place`, and removes that however the session ends.
pub fn run(project_path: Path, scratch_place: Path, plan: Plan) -> Findings {
  top = io.Folder.open_to_read(project_path)
  if io.is_within(scratch_place, project_path) {
    fail error.other("the temporary folder is inside the project, so set TMPDIR to another")
  }

  real_top = io.real_path(project_path)
  listed = project.list(top, plan.excluded)
  var entries = copy listed
  links.retarget(edit entries, real_top)

  file_changes.with_temp_folder_in(scratch_place, (name, scratch) => {
    setup = Setup {
      project_name: real_top.cut_last('/').1 else panic("a real path is absolute"),
      scratch_path: "{io.real_path(scratch_place)}/{name}",
      launcher: Launcher(plan.command, plan.limits, real_top),
      max_running: plan.max_running,
    }

    reopened = io.Folder.open_to_edit("{scratch_place}/{name}")
    snapshot = Snapshot.create(top, entries, reopened)
    findings = test_snapshot(
      snapshot,
      setup,
      plan,
      () => warn_of_change(top, listed, plan.excluded),
    ) catch e {
      disk.empty(scratch) catch _ {}  // with_temp_folder_in logs what's left.
      fail e
    }

    disk.empty(scratch)
    findings
  })
}

// The tests may know the project's path from one of its files, such as a build cache. But the
// engineer is free to keep editing, so this can only be a warning.
fn warn_of_change(top: io.Folder, listed: [Entry], excluded: Patterns) {
  path = project.find_change(top, listed, excluded) else return
  io.print_error(
    "warning: {path} changed in the project. Unless you did that, the tests reach it by an absolute path."
  )
}

fn test_snapshot(
  take snapshot: Snapshot,
  setup: Setup,
  plan: Plan,
  after_first_run: fn(),
) -> Findings {
  sources = project.read_sources(snapshot.files(), snapshot.entries, plan.selection)
  found = mutants.find(sources)
  if found.is_empty() {
    fail error.other("there's nothing to mutate, so choose files with --mutate")
  }

  var runner = Runner(setup, snapshot, sources)

  // The second round runs side by side as the mutants will, to find tests that get in each other's
  // way and to see how slow they are under that load.
  var clean_runs = runner.run_all([none], timeout: none)
  after_first_run()
  verdicts.check_clean(clean_runs)
  clean_runs += runner.run_all(
    List<Job>.filled(min(plan.max_running, found.size), none),
    timeout: none,
  )
  verdicts.check_clean(clean_runs)

  timeout = verdicts.timeout(clean_runs, plan.timeout_factor)
  io.print_error(
    "testing {found.size.with_noun("mutant", "mutants")}, with a timeout of {timeout.round_up(100ms)}"
  )
  mutant_runs = runner.run_all(found.map(mutant => some(mutant)), timeout)

  // If a mutant broke something outside its workspace, such as a database, later ones failed for
  // that reason alone.
  clean_runs += runner.run_all([none], timeout)
  Findings {
    sources,
    mutants: found,
    verdicts: verdicts.judge(clean_runs, mutant_runs),
    leaks: runner.leaks,
  }
}
