// Projects whose tests have to build first, on a machine where the runs slow each other down.
import file_details
import io
import json { Json }
import tasks
import server/scenarios { run_command }
import ./machine { FewJobs, Outcome, Outcomes, with_tests }

// One source file of a project that's already built. With no `outcome`, it has no mutant.
data Module { outcome: Outcome?, build_minutes: Minutes, can_build: Bool }
Module is Json

type Minutes = Int where 0 <= it <= 3
type Modules = List<Module> where it.size <= 4 and it.any(module => module.outcome is not none)

fn is_newer(path: Path, other: Path) -> Bool {
  metadata = file_details.metadata(path, follow: false) else panic("it's in the project")
  other_metadata = file_details.metadata(other, follow: false) else panic("it's in the project")
  metadata.modified > other_metadata.modified
}

// The runs under way share one core, so each step of the work takes longer the more there are.
fn work(steps: Int, step_time: Duration) {
  io.save("busy", "")
  scratch = io.Folder.open_to_read("../..")
  for _ in 0..steps {
    _ = tasks.sleep(1ms)  // The runs that start together have all begun by now.
    _ = tasks.sleep(step_time * scratch.list_names().count(home => scratch.exists("{home}/p/busy")))
  }
}

// As make does, this builds only what's newer than the last build.
fn build_and_test() -> Bool {
  var outcome = Outcome.passes
  for index, module in json.decode<List<Module>>(io.read_text("plan")) {
    path: Path = "./{index}.py"
    if not is_newer(path, "stamp") { continue }
    work(module.build_minutes, 1m)
    if not module.can_build { return false }
    if io.read_text(path) == "False" { outcome = module.outcome else panic("it has a mutant") }
  }

  outcome.play()
}

test "however long a rebuild takes, alone or not, and even if it fails, it decides no verdict" (
  modules: Modules,
  jobs: FewJobs,
  allowed_minutes: Minutes?,
) with scenarios {
  timeout = match allowed_minutes {
    some(minutes) => "--timeout {minutes * 60 + 30}"
    none => "--timeout-factor 1"
  }

  with_tests(build_and_test, () => {
    for index, module in modules {
      scenarios.write_file("p/{index}.py", if module.outcome is none { "pass" } else { "True" })
    }

    scenarios.write_file("p/plan", json.encode(modules))
    scenarios.write_file("p/stamp", "")
    ended = run_command("p -j {jobs} {timeout} -- make")
    if modules.any(module => module.outcome is not none and not module.can_build) {
      expect ended.exit_code == 3 and ended.stdout == "" and ended.stderr.contains("rebuild")
      return
    }

    // A given timeout has to allow for each file's rebuild, but not for all of them together.
    if allowed_minutes is some(minutes)
        and modules.any(module => module.outcome is not none and module.build_minutes > minutes) {
      expect ended.exit_code == 3 and ended.stdout == ""
      expect ended.stderr.contains("try a larger --timeout")
      return
    }

    for index, module in modules {
      outcome = module.outcome else continue
      if outcome is not :fails_test { expect ended.stdout.contains("{outcome.verdict} {index}.py") }
    }

    caught = modules.count(module => module.outcome == :fails_test)
    expect ended.stdout.contains(": {caught} caught,")
  })
}

// No clean run shows what this rebuild costs, since it goes by contents and not by dates.
fn build_if_altered() -> Bool {
  index = io.read_text("code.py").lines().find("False") else return true
  work(3, 500ms)
  json.decode<List<Outcome>>(io.read_text("plan"))[index].play()
}

test "with either kind of timeout, the report is the same for any number of jobs" (
  outcomes: Outcomes,
  is_timeout_given: Bool,
) with scenarios {
  with_tests(build_if_altered, () => {
    scenarios.write_file("p/code.py", "True\n".repeat(outcomes.size))
    scenarios.write_file("p/plan", json.encode(outcomes))
    options = if is_timeout_given { "--timeout 2" } else { "" }
    alone = run_command("p -j 1 {options} -- make")
    crowded = run_command("p -j 3 {options} -- make")
    expect alone.stdout.contains(" {outcomes.count(outcome => outcome is :hangs)} timed out")
    expect crowded.stdout == alone.stdout and crowded.exit_code == alone.exit_code
  })
}
