// The event loop, which runs the tests in several workspaces at once.
import children { Children }
import error
import exec
import io
import tasks
import ./launcher { Launcher, Places }
import ./mutants { Mutant, Source }
import ./orphans { Orphans }
import ./schedule { Schedule }
import ./snapshot { Snapshot }
import ./verdicts { Ending, Run }
import ./workspace { Workspace }

// What a run tests: a mutant, or with none the unaltered project.
pub type Job = Mutant?

pub data Setup {
  project_name: Text,
  scratch_path: Text,  // absolute
  launcher: Launcher,
  max_running: Int,
}

type Active { workspace: Workspace, started: MonotonicTime }

pub type Runner {
  setup: Setup,
  snapshot: Snapshot,
  pub readonly sources: List<Source>,
  // The tests are sent no input, so they need no room to queue it.
  processes: Children<Size> = Children<Size>.new(0),
  orphans: Orphans,
  active: Map<Size, Active> = Map(),
  idle: List<Workspace> = [],
  runs_started: Int = 0,
}

pub fn Runner.new(
  take setup: Setup,
  take snapshot: Snapshot,
  take sources: List<Source>,
) -> Runner {
  Runner { setup, snapshot, sources, orphans: Orphans.adopt() }
}

// Returns a run for each job. The runs' output is kept only if they have no timeout, since a mutant
// may print forever. No process is left running, whether or not this fails.
pub fn Runner.run_all(edit self, jobs: [Job], timeout: Duration?) -> List<Run> {
  @run_until_done(jobs, timeout) catch e {
    @stop_tests()
    fail e
  }
}

fn Runner.stop_tests(edit self) {
  @processes.stop_all()
  @orphans.kill_all()
}

fn Runner.run_until_done(edit self, jobs: [Job], timeout: Duration?) -> List<Run> {
  var schedule = Schedule(jobs.size, @setup.max_running)
  loop {
    if schedule.results() is some(runs) { return runs }
    @start_waiting(edit schedule, jobs, timeout)
    @processes.wait()
    if tasks.is_canceled() { fail error.other("interrupted") }
    while @processes.next() is some(event) {
      if event is :exited(job, result) { schedule.accept(job, @finish(job, result.status)) }
    }
  }
}

// Prepares all the workspaces first, so that the clean runs really do run side by side.
fn Runner.start_waiting(edit self, edit schedule: Schedule, jobs: [Job], timeout: Duration?) {
  var ready = List<(Size, Workspace)>()
  while schedule.start_next() is some(job) {
    var workspace = @idle.pop() else Workspace(@setup.project_name)
    @runs_started += 1
    workspace.prepare(@snapshot, @runs_started, jobs[job].map(mutant => mutant.apply(@sources)))
    ready.push((job, workspace))
  }

  for (job, workspace) in take ready {
    places = Places {
      workspace: @absolute(workspace.top()),
      temp_folder: @absolute(workspace.temp_folder()),
      log: if timeout is none { @absolute(workspace.log()) } else { none },
    }

    @active[job] = Active { workspace, started: Clock.monotonic() }
    if not @processes.add(job, @setup.launcher.start(places, timeout), timeout else forever) {
      panic("the schedule never starts a job that's running")
    }
  }
}

fn Runner.absolute(self, path: Str) -> Text { "{@setup.scratch_path}/{path}" }

fn Runner.finish(edit self, job: Size, status: exec.ExitStatus) -> Run {
  Active { workspace, started } = @active.swap_remove(job) else panic("the job was running")
  if status is :killed(_) { @orphans.kill_all() }  // It may be the watcher that was killed.
  run = Run {
    ending: ending_of(status),
    time: Clock.monotonic() - started,
    output: end_of_log(@snapshot.scratch, workspace.log()),
  }

  var cleaned = workspace
  cleaned.clean(@snapshot)
  @idle.push(cleaned)
  run
}

// A command that couldn't start says nothing about a mutant, so that ends the session.
fn ending_of(status: exec.ExitStatus) -> Ending {
  match status {
    :exited(code) => :exited(code)
    :killed(signal) => :killed(signal)
    :needs_terminal => :needs_terminal
    :timed_out => :timed_out
    :not_runnable => fail error.other("can't start the test command: it isn't a program")
    :failed(reason) => fail error.other("can't start the test command: {reason}")
    :canceled => fail error.other("interrupted")
    :too_large => panic("the output has no limit")
  }
}

const max_output_shown = 4000

fn end_of_log(scratch: io.Folder, path: Str) -> Text {
  log = scratch.open(path) catch io.Error { reason: :missing, .. } { return "" }
  log.reader(at: max(log.size() - max_output_shown, 0)).read_all().utf8_lossy()
}
