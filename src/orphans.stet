// The runtime ends a run's processes from a watcher, which is their parent. A mutant may kill that
// watcher, and its processes then become this program's children.
import error
import exec { Exec }
import tasks

// `spared` are the children that this program was started with, such as the `tee` in
// `> >(tee log)`.
pub type Orphans { spared: List<Int> }

pub fn Orphans.adopt() -> Orphans {
  if Exec.adopt_orphans() is :failed(reason) { fail error.other("can't track the tests: {reason}") }
  Orphans { spared: adopted() }
}

fn adopted() -> List<Int> {
  match Exec.adopted() {
    :ok(pids) => pids
    :failed(reason) => fail error.other("can't track the tests: {reason}")
  }
}

// Each one that's killed may leave more, so this goes on until there are none.
pub fn Orphans.kill_all(self) {
  loop {
    running = adopted().filter(pid => not @spared.has(pid))
    if running.is_empty() { return }
    for pid in running {
      if Exec.signal_adopted(pid, :kill) is :failed(reason) and reason is not :missing {
        fail error.other("can't stop process {pid}, which the tests left: {reason}")
      }
    }

    tasks.uncanceled(1s, () => { _ = tasks.sleep(1ms) })
  }
}
