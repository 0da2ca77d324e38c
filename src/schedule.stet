// Which run goes next. Jobs are numbered from 0.
import ./verdicts { Run }

pub type State = waiting | running | done(Run)

pub type Schedule { pub readonly states: List<State>, pub readonly max_running: Int }
  claim @states.count(state => state is :running) <= @max_running

pub fn Schedule.new(jobs: Size, max_running: Int) -> Schedule {
  require max_running >= 1
  claim result.max_running == max_running and result.states.size == jobs
  claim every state in result.states { state is :waiting }

  Schedule { states: List.filled(jobs, State.waiting), max_running }
}

pub fn Schedule.start_next(edit self) -> Size? {
  // A job starts whenever one is waiting and there's room, and no other job is affected.
  claim (result is not none)
    == ((old @states).any(state => state is :waiting)
      and (old @states).count(state => state is :running) < @max_running)
  claim if result is some(job) {
    job < @states.size and (old @states)[job] is :waiting and @states[job] is :running
  }

  claim @states.size == old @states.size
  claim every job in 0..@states.size { result == job or @states[job] == (old @states)[job] }

  if @states.count(state => state is :running) >= @max_running { return none }
  job = try @states.find_where(state => state is :waiting)
  @states[job] = :running
  job
}

// Keeps a run as its job's result.
pub fn Schedule.accept(edit self, job: Size, run: Run) {
  require job < @states.size and @states[job] is :running
  claim @states.size == old @states.size and @states[job] == :done(run)
  claim every other in 0..@states.size { other == job or @states[other] == (old @states)[other] }

  @states[job] = :done(run)
}

// Puts the running jobs back to wait, and returns them.
pub fn Schedule.throw_out_running(edit self) -> List<Size> {
  claim @states.size == old @states.size
  claim every job in 0..@states.size {
    @states[job] == if (old @states)[job] is :running { :waiting } else { (old @states)[job] }
  }

  // The report names these as the suspects, so each is there once, and no other job is.
  claim result == range_list(0, @states.size).filter(job => (old @states)[job] is :running)

  var thrown_out = List<Size>()
  for job in 0..@states.size {
    if @states[job] is :running {
      @states[job] = :waiting
      thrown_out.push(job)
    }
  }

  thrown_out
}

// Puts the finished jobs back to wait too, and returns those and the running ones.
pub fn Schedule.throw_out_all(edit self) -> List<Size> {
  claim @states.size == old @states.size and every state in @states { state is :waiting }

  var thrown_out = List<Size>()
  for job, state in @states {
    if state is not :waiting { thrown_out.push(job) }
  }

  @states = List.filled(@states.size, State.waiting)
  thrown_out
}

// Returns each job's run, once all are done.
pub fn Schedule.results(self) -> List<Run>? {
  claim (result is not none) == @states.all(state => state is :done(_))
  claim if result is some(runs) {
    runs.size == @states.size and every job in 0..runs.size { @states[job] == :done(runs[job]) }
  }

  if not @states.all(state => state is :done(_)) { return none }
  @states.map(state => {
    :done(run) = state else panic("all are done")
    run
  })
}
