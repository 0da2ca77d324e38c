// The event loop, which runs the tests in several workspaces at once.
import children { Children }
import error
import exec
import io
import tasks
import ./file_system { FileSystem }
import ./launcher { Launcher, Places }
import ./leaks { Leak }
import ./mutants { Job, Source }
import ./orphans { Orphans }
import ./schedule { Schedule }
import ./snapshot { Snapshot }
import ./stamps { Damage, add_damage }
import ./verdicts { Ending, Run }
import ./workspace { Layout, Workspace }

pub data Setup {
  layout: Layout,
  file_system: FileSystem?,  // the scratch folder's
  launcher: Launcher,
  has_parallel_runs: Bool,  // in any round
}

fn Setup.can_hide_writes(self) -> Bool { @file_system?.can_hide_writes() else false }

type Active { workspace: Workspace, started: MonotonicTime, has_log: Bool }

pub type Runner {
  setup: Setup,
  snapshot: Snapshot,
  pub readonly sources: List<Source>,
  // The tests are sent no input, so they need no room to queue it.
  processes: Children<Size> = Children<Size>.new(0),
  orphans: Orphans,
  active: Map<Size, Active> = Map(),
  idle: List<Workspace> = [],
  runs_started: Int = 0,
  pub readonly leaks: List<Leak> = [],
}
  claim every method { @sources == old @sources }

pub fn Runner.new(
  take setup: Setup,
  take snapshot: Snapshot,
  take sources: List<Source>,
) -> Runner {
  claim if succeeds { result.sources == sources }

  Runner { setup, snapshot, sources, orphans: Orphans.adopt() }
}

// A run is kept if it isn't thrown out for a leak.
spec fn was_kept(job: Int, run: Run) -> Bool {
  any Schedule.accept(_, kept_for, kept) returned _ { kept_for == job and kept == run }
}

spec fn are_all_kept(schedule: Schedule) -> Bool {
  every job, state in schedule.states {
    if state is :done(run) { was_kept(job, run) }
  }
}

// Returns a run for each job, with up to `at_once` under way. The runs' output is saved only if
// they have no timeout, since a mutant may print forever. No process is left running, whether or
// not this fails.
pub fn Runner.run_all(edit self, jobs: [Job], timeout: Duration?, at_once: Int) -> List<Run> {
  claim if succeeds {
    result.size == jobs.size and every job, run in result { was_kept(job, run) }
  }

  claim if succeeds {
    last Runner.run_until_intact returned runs and result == runs
  }

  claim if fails { Runner.stop_tests called }

  // Links are made and undone only as the runs are being started.
  claim never uses Snapshot.link except [Runner.start_waiting]
  claim never uses Snapshot.unlink except [Runner.start_waiting]

  // The tests are started in one place, for these jobs and under this timeout.
  claim never uses Launcher.start except [Runner.start_waiting]
  claim before Runner.start_waiting(_, _, given, _) { given == jobs }
  claim before Schedule.new(_, max_running) { max_running == at_once }
  claim before Launcher.start(_, _, limit) { limit == timeout }
  claim before Children<Size>.add(_, _, _, limit, _) { limit == (timeout else forever) }

  @run_until_intact(jobs, timeout, at_once) catch e {
    @stop_tests()
    fail e
  }
}

fn Runner.stop_tests(edit self) {
  // Stopping a run may leave orphans, so they're killed last.
  claim before Orphans.kill_all(_) { Children<Size>.stop_all returned _ }
  claim if succeeds { Orphans.kill_all returned _ }

  @processes.stop_all()
  @orphans.kill_all()
}

// Silent damage can't be dated, so any of the runs may have overlapped it.
fn Runner.run_until_intact(edit self, jobs: [Job], timeout: Duration?, at_once: Int) -> List<Run> {
  claim if succeeds {
    last Snapshot.find_silent_damage returned damaged and damaged.is_empty()
  }

  // The runs are those of the last try, and the bytes were compared after it.
  claim if succeeds { last Runner.run_each returned runs and result == runs }
  claim if succeeds {
    after Runner.run_each(_, _, _, _) returned _ { Snapshot.find_silent_damage returned _ }
  }

  loop {
    runs = @run_each(jobs, timeout, at_once)
    var damaged = @snapshot.find_silent_damage()

    // Each workspace has its own lasting copies, which is too much to read where there's no need.
    if @setup.can_hide_writes() {
      for workspace in @idle {
        add_damage(edit damaged, workspace.find_silent_damage(@snapshot))
      }
    }

    if damaged.is_empty() { return runs }
    @repair(damaged, suspects: jobs)
  }
}

const progress_interval = 10s

// A look at the kernel's list of locks takes several milliseconds, which is too long for every run.
const lock_interval = 250ms

fn Runner.run_each(edit self, jobs: [Job], timeout: Duration?, at_once: Int) -> List<Run> {
  claim if succeeds {
    result.size == jobs.size and every job, run in result { was_kept(job, run) }
  }

  // A run is kept for the job whose process has just ended, and with that process's own ending.
  claim before Schedule.accept(_, job, run) {
    last Children<Size>.next returned some(:exited(ended, outcome))
      and ended == job
      and is_ending(outcome.status, run.ending)
  }

  var schedule = Schedule(jobs.size, at_once), last_progress = Clock.monotonic()
  can_share_locks = @setup.has_parallel_runs and @setup.file_system is not none
  var next_look = Clock.monotonic() + if can_share_locks { lock_interval } else { forever }
  loop {
    invariant schedule.states.size == jobs.size and are_all_kept(schedule)

    if schedule.results() is some(runs) { return runs }
    if jobs[0] is :mutant(_) and Clock.monotonic() - last_progress >= progress_interval {
      io.print_error("tested {schedule.states.count(state => state is :done(_))} of {jobs.size}")
      last_progress = Clock.monotonic()
    }

    @start_waiting(edit schedule, jobs, timeout)
    tasks.limit_waits(next_look - Clock.monotonic(), () => @processes.wait())
    if tasks.is_canceled() { fail error.other("interrupted") }
    if Clock.monotonic() >= next_look {
      @look_for_locks(edit schedule, jobs)
      next_look = Clock.monotonic() + lock_interval
    }

    while @processes.next() is some(event) {
      invariant schedule.states.size == jobs.size and are_all_kept(schedule)

      if event is :exited(job, result) { @finish(edit schedule, jobs, job, result.status) }
    }
  }
}

// Nothing says how long a lock has been held, so any of the round's runs may have met it.
fn Runner.look_for_locks(edit self, edit schedule: Schedule, jobs: [Job]) {
  claim schedule.states.size == old schedule.states.size
  claim schedule.states == old schedule.states
    or every state in schedule.states { state is :waiting }

  file_system = @setup.file_system else return
  locked = @snapshot.find_locked(file_system.locked_inodes())
  if not locked.is_empty() {
    @repair(locked, schedule.throw_out_all().map(job => jobs[job]))
  }
}

spec fn is_prepared(folder: Str, jobs: [Job], job: Size, sources: [Source]) -> Bool {
  job < jobs.size
    and any Workspace.prepare(workspace, _, _, files) returned _ {
      files == jobs[job].new_files(sources) and folder == workspace.absolute(workspace.top())
    }
}

// If a workspace has to be linked, nothing starts until the runs under way have ended.
fn Runner.can_prepare(self) -> Bool {
  @active.is_empty() or (not @idle.is_empty() and @idle.all(workspace => workspace.is_linked))
}

// Prepares all the workspaces first, so that the clean runs really do run side by side.
fn Runner.start_waiting(edit self, edit schedule: Schedule, jobs: [Job], timeout: Duration?) {
  // Each process is filed under the job whose files have just been put in its workspace.
  claim before Children<Size>.add(_, job, _, _, _) {
    last Launcher.start(_, places, _) returned _
      and is_prepared(places.workspace, jobs, job, old @sources)
  }

  // The file clock ticks first, or a write at the very start of a run could leave no trace.
  claim before Launcher.start(_, _, _) {
    after Workspace.prepare(_, _, _, _) returned _ { stamps.wait_for_tick returned _ }
  }

  // Adding or removing a link changes the file's ctime in every workspace, so it's done only while
  // no tests are running.
  claim before Snapshot.link(_, _, _) { (old @active).is_empty() and Launcher.start never called }
  claim before Snapshot.unlink(_, _, _) { (old @active).is_empty() and Launcher.start never called }

  var ready = List<(Size, Workspace)>()
  while @can_prepare() and schedule.start_next() is some(job) {
    invariant every (started, workspace) in ready {
      is_prepared(workspace.absolute(workspace.top()), jobs, started, @sources)
    }

    var workspace = @idle.pop() else Workspace(@setup.layout)
    @runs_started += 1
    workspace.prepare(edit @snapshot, @runs_started, jobs[job].new_files(@sources))
    ready.push((job, workspace))
  }

  if not ready.is_empty() { stamps.wait_for_tick(@snapshot.scratch) }
  for (job, workspace) in take ready {
    places = Places {
      workspace: workspace.absolute(workspace.top()),
      temp_folder: workspace.absolute(workspace.temp_folder()),
      log: if timeout is none { workspace.absolute(workspace.log()) } else { none },
    }

    @active[job] = Active { workspace, started: Clock.monotonic(), has_log: places.log is not none }
    if not @processes.add(job, @setup.launcher.start(places, timeout), timeout else forever) {
      panic("the schedule never starts a job that's running")
    }
  }
}

// Keeps a run that has ended, unless anything has damaged the snapshot or its lasting copies by
// now.
fn Runner.finish(
  edit self,
  edit schedule: Schedule,
  jobs: [Job],
  job: Size,
  status: exec.ExitStatus,
) {
  claim schedule.states.size == old schedule.states.size
  claim every other, state in schedule.states {
    if state is :done(run) {
      (old schedule).states[other] == state or was_kept(other, run)
    }
  }

  // The look at the snapshot comes after the cleaning, and after a killed run's orphans are gone.
  claim before Snapshot.find_damage(_) {
    Workspace.clean returned _ and (status is not :killed(_) or Orphans.kill_all returned _)
  }

  // On damage, the runs under way go back to wait, this one among them, and there's a repair.
  claim if succeeds {
    Schedule.accept called
      or (Runner.repair returned _ and not schedule.states.any(state => state is :running))
  }

  // A repair also erases any write that left no stamp. So where there can be one, no run from
  // before a repair is kept, however long ago it ended.
  claim if succeeds and (old @setup).can_hide_writes() {
    Runner.repair never called or every state in schedule.states { state is :waiting }
  }

  if status is :killed(_) { @orphans.kill_all() }  // It may be the watcher that was killed.
  var active = @active.swap_remove(job) else panic("the job was running")
  time = Clock.monotonic() - active.started
  output = if active.has_log { end_of_log(@snapshot.scratch, active.workspace.log()) } else { "" }

  // Cleaning comes first, because removing a link that the run moved counts as its damage.
  changed_copies = active.workspace.clean(@snapshot)
  var damaged = @snapshot.find_damage()
  add_damage(edit damaged, active.workspace.find_damage(@snapshot))
  @idle.push(active.workspace)
  if damaged.is_empty() {
    was_redated = jobs[job] is :redated(_)
    schedule.accept(job, Run { ending: ending_of(status), time, output, was_redated })
    for edit leak in @leaks { leak.trace_to(jobs[job], changed_copies) }
  } else {
    thrown_out = if @setup.can_hide_writes() {
      schedule.throw_out_all()
    } else {
      schedule.throw_out_running()
    }

    @repair(damaged, thrown_out.map(other => jobs[other]))
  }
}

// Stops the runs that are under way, restores the snapshot, and starts again with new workspaces.
fn Runner.repair(edit self, take damaged: Map<Text, Damage>, take suspects: List<Job>) {
  // A repair takes new stamps of all the files, so it would hide any damage that it wasn't told of.
  // It's told of what was found before, and of what's found once the tests have stopped.
  claim before Snapshot.find_damage(_) { Runner.stop_tests returned _ }
  claim before Snapshot.repair(_, restored) {
    last Snapshot.find_damage returned found
      and (every path, _ in found { restored.has(path) })
      and every path, _ in damaged { restored.has(path) }
  }

  // No workspace that may be linked to a damaged file is used again.
  claim if succeeds {
    Snapshot.repair returned _ and @active.is_empty() and @idle.is_empty()
  }

  @stop_tests()

  // They may have done more.
  add_damage(edit damaged, @snapshot.find_damage())

  for _, active in @active { active.workspace.remove(@snapshot) }
  for workspace in @idle { workspace.remove(@snapshot) }
  @active.clear()
  @idle.clear()

  @snapshot.repair(damaged)
  @leaks.push(Leak { damaged, suspects })
}

spec fn is_ending(status: exec.ExitStatus, ending: Ending) -> Bool {
  match ending {
    :exited(code) => status is :exited(real) and real == code
    :killed(signal) => status is :killed(real) and real == signal
    :needs_terminal => status is :needs_terminal
    :timed_out => status is :timed_out
  }
}

// A command that couldn't start says nothing about a mutant, so that ends the session.
fn ending_of(status: exec.ExitStatus) -> Ending {
  match status {
    :exited(code) => :exited(code)
    :killed(signal) => :killed(signal)
    :needs_terminal => :needs_terminal
    :timed_out => :timed_out
    :not_runnable => fail error.other("can't start the test command: it isn't a program")
    :failed(reason) => fail error.other("can't start the test command: {reason}")
    :canceled => fail error.other("interrupted")
    :too_large => panic("the output has no limit")
  }
}

const max_output_shown = 4000

fn end_of_log(scratch: io.Folder, path: Str) -> Text {
  log = scratch.open(path) catch io.Error { reason: :missing, .. } { return "" }
  log.reader(at: max(log.size() - max_output_shown, 0)).read_all().utf8_lossy()
}
