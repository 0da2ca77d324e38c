// The tests in this folder run the real main on a simulated machine, and share what's here.
import json { Json }
import tasks
import server/scenarios
import ../main

// Runs `scene` on a machine whose test command is `tests`. That's called in each run's workspace,
// and passes by returning true.
pub fn with_tests<E: Shown>(
  tests: concurrent fn() -> Bool fails E,
  files: [(Str, [u8])] = [],
  scene: fn(),
) {
  scenarios.run(
    main.main,
    autostart: false,
    settings: ["TMPDIR=/tmp"],
    files: files,
    other_programs: _ => if tests() catch e { panic("no workspace: {e}") } { 0 } else { 1 },
    scene,
  )
}

// What the tests do on one mutant.
pub table Outcome | verdict: Str {
  passes          | "missed"
  fails_test      | "caught"
  hangs           | "timeout"
}

Outcome is Json

// Returns whether the tests pass, unless they hang.
pub fn Outcome.play(self) -> Bool {
  if self is :hangs { _ = tasks.sleep(24h) }
  self is :passes
}

pub type Outcomes = List<Outcome> where 1 <= it.size <= 6
pub type FewJobs = Int where 1 <= it <= 3
pub type Tenths = Int where 0 <= it <= 5
