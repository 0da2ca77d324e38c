// These tests run the real main on a simulated machine.
import io
import tasks
import server/scenarios { CommandResult, run_command }

fn with_project(scene: fn()) {
  files: List<(Str, [u8])> = [
    ("shop/price.py", "def is_cheap(price):\n    return price < 10\n"),
    ("shop/lib/tax.py", "exempt = True\n"),
    ("shop/lib/blob.py", "a < b\0"),
    ("shop/test_price.py", "assert 2 < 3\n"),
  ]
  scenarios.run(main, autostart: false, files: files, scene)
}

test "the mutants are listed in order" with scenarios {
  with_project(() => {
    expect run_command("shop --list") == CommandResult {
      stdout: """
        lib/tax.py:1:10: `True` to `False`
        price.py:2:18: `<` to `<=`
        price.py:2:18: `<` to `>`

        """,
    }

    expect run_command("shop --list --exclude lib").stdout.lines().size == 2
  })
}

test "a missing project or a bad pattern is refused" with scenarios {
  with_project(() => {
    expect run_command("nowhere -- check")
      == CommandResult { exit_code: 2, stderr: "linkmut: \"nowhere\": no such file or folder\n" }
    expect run_command("shop --list --skip !a").exit_code == 2
  })
}

// The fake machine's test command, which reads the workspace that it's started in.
fn check(_name: Str) -> u8 {
  code = io.read_text("price.py") catch e { panic("no workspace: {e}") }
  _ = tasks.sleep(if code.contains(">") { 24h } else { 8s })
  if code.contains("<=") { 1 } else { 0 }
}

test "a whole session, with progress on the way" with scenarios {
  files: List<(Str, [u8])> = [("shop/price.py", "is_cheap = price < 10 or is_free\n")]
  scenarios.run(
    main,
    autostart: false,
    settings: ["TMPDIR=/tmp"],
    files: files,
    other_programs: check,
    () => {
      expect run_command("shop -j 1 -- check") == CommandResult {
        exit_code: 1,
        stderr: "testing 3 mutants, with a timeout of 26.1s\ntested 2 of 3\n",
        stdout: """
          timeout price.py:1:18: `<` to `>`
            - is_cheap = price < 10 or is_free
            + is_cheap = price > 10 or is_free

          missed price.py:1:23: `or` to `and`
            - is_cheap = price < 10 or is_free
            + is_cheap = price < 10 and is_free

          3 mutants: 1 caught, 1 missed, 1 timed out

          """,
      }
    },
  )
}
