// A session with a leak, on a disk that fails or under a signal.
import io
import tasks
import unix
import server/scenarios { main_host, run_command }
import ./machine { with_tests }

// The first mutant spoils a file and is missed. The second is missed unless it sees that file.
fn spoil_or_read() -> Bool {
  if io.read_text("code.py").starts_with("False") {
    io.open_to_write("data").write_at(0, "evil")
    return true
  }

  _ = tasks.sleep(1s)
  io.read_text("data") == "good"
}

// The disk fails just once, and if that's in these tests, they try again.
fn leaky_tests() -> Bool {
  spoil_or_read() catch _ { spoil_or_read() }
}

fn with_leaky_project(scene: fn()) {
  files: List<(Str, [u8])> = [("p/code.py", "True\nTrue\n"), ("p/data", "good")]
  with_tests(leaky_tests, files: files, () => {
    scene()
    expect scenarios.read_file("p/code.py") == "True\nTrue\n"
    expect scenarios.read_file("p/data") == "good"
  })
}

const leaky_report = """
  leak data was written to
    by the tests of code.py:1:1: `True` to `False`
    repeated 2 runs with real copies

  missed code.py:1:1: `True` to `False`
    - True
    + False

  missed code.py:2:1: `True` to `False`
    - True
    + False

  2 mutants: 0 caught, 2 missed, 0 timed out

  """

fn is_scratch_gone() -> Bool {
  main_host().run_function(() => io.list_names("/tmp").is_empty())
}

// More calls to the disk than that session makes.
const max_disk_calls = 1300

test "whichever call to the disk fails, there's the right report or none" with scenarios {
  set_time_limit(120s)
  calls_before = each(0..=max_disk_calls)
  with_leaky_project(() => {
    main_host().edit_disk(disk => { disk.failing_calls = [calls_before] })
    ended = run_command("p -j 2 -- check")
    has_failed = main_host().edit_disk(disk => replace(edit disk.failing_calls, []).is_empty())
    if calls_before == max_disk_calls { expect not has_failed }
    if has_failed and ended.exit_code == 2 {
      expect ended.stdout == "" and ended.stderr.contains("linkmut: ")
    } else {
      expect ended.exit_code == 1 and ended.stdout == leaky_report
    }

    expect is_scratch_gone() or (has_failed and ended.stderr.contains("warning: couldn't remove"))
  })
}

test "whenever it's interrupted, it reports nothing and leaves no file" with scenarios {
  with_leaky_project(() => {
    session = scenarios.start_command("p -j 2 -- check")
    scenarios.wait(each(1..10) * 500ms)
    signal: unix.SignalKind = each(:int, :term, :hup)
    session.signal(signal)
    expect session.wait_for_exit(1s) == signal.exit_code() and session.stdout() == ""
    expect is_scratch_gone()
  })
}
