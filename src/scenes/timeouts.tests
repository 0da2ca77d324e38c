// The timeout that's given, and the repeat of a run that timed out.
import io
import tasks
import server/scenarios { run_command }
import ./machine { with_tests }

// The mutant's first run never ends, and its second spoils a database outside the project.
fn spoil_on_second_try() -> Bool {
  if not io.read_text("code.py").starts_with("False") { return not io.exists("/here/spoiled") }
  io.save(if io.exists("/here/tried") { "/here/spoiled" } else { "/here/tried" }, "")
  if not io.exists("/here/spoiled") { _ = tasks.sleep(24h) }
  false
}

test "a timeout is repeated only if it had company, and then a clean run still comes last"
    with scenarios {
  files: List<(Str, [u8])> = [("p/code.py", "True\nTrue\n")]
  with_tests(spoil_on_second_try, files: files, () => {
    jobs = each(1, 2)
    ended = run_command("p -j {jobs} -- check")
    if jobs == 1 {
      expect ended.stdout.ends_with(": 0 caught, 1 missed, 1 timed out\n")
    } else {
      expect ended.exit_code == 3 and ended.stdout == ""
      expect ended.stderr.contains("\nrepeating 1 timeout, one at a time\n")
      expect ended.stderr.contains("They passed at first")
    }
  })
}

// The first run fills a cache outside the project. A mutant's takes as long as its line says.
fn wait_as_planned() -> Bool {
  if not io.exists("/here/cache") {
    _ = tasks.sleep(48h)
    io.save("/here/cache", "")
  }

  code = io.read_text("code.py")
  if code.lines().first_where(line => line.starts_with("False")) is some(line) {
    _ = tasks.sleep((line.trim_prefix("False # ").to_int() else panic("it has a time")) * 1ms)
  }

  true
}

test "a given timeout is kept to, however slow the first clean run is" with scenarios {
  seconds = each(1, 5, 86400)
  code = "True # {seconds * 1000 - 100}\nTrue # {seconds * 1000 + 100}\n"
  files: List<(Str, [u8])> = [("p/code.py", code)]
  with_tests(wait_as_planned, files: files, () => {
    session = scenarios.start_command("p -j 1 --timeout 3 --timeout {seconds} -- check")
    expect session.wait_for_exit(100h) == 1
    expect session.stderr().lines()[0] == "testing 2 mutants, with a timeout of {seconds}s"
    expect session.stdout().contains("missed code.py:1:1:")
    expect session.stdout().contains("timeout code.py:2:1:")
  })
}
