// The command line, and one whole session. The tests in scenes/ try sessions of other kinds.
import io
import tasks
import server/scenarios { CommandResult, run_command }
import ./scenes/machine { with_tests }

fn with_project(scene: fn()) {
  files: List<(Str, [u8])> = [
    ("shop/price.py", "def is_cheap(price):\n    return price < 10\n"),
    ("shop/lib/tax.py", "exempt = True\n"),
    ("shop/lib/blob.py", "a < b\0"),
    ("shop/test_price.py", "assert 2 < 3\n"),
  ]
  with_tests(() => panic("no test should run"), files: files, scene)
}

test "the mutants are listed in order" with scenarios {
  with_project(() => {
    expect run_command("shop --list") == CommandResult {
      stdout: """
        lib/tax.py:1:10: `True` to `False`
        price.py:2:18: `<` to `<=`
        price.py:2:18: `<` to `>`

        """,
    }

    expect run_command("shop --list --exclude lib").stdout.lines().size == 2
  })
}

test "the command's own script isn't mutated, however its path is written" with scenarios {
  script = each("./price.py", "/here/shop/price.py", "../shop/price.py", "lib/..//price.py")
  with_project(() => {
    expect run_command("shop --list -- {each("", "python3 ")}{script} -v lib/tax.py").stdout
      == "lib/tax.py:1:10: `True` to `False`\n"
  })
}

test "a missing project or a bad pattern is refused" with scenarios {
  with_project(() => {
    expect run_command("nowhere -- check")
      == CommandResult { exit_code: 2, stderr: "linkmut: \"nowhere\": no such file or folder\n" }
    expect run_command("shop --list --skip !a").exit_code == 2
  })
}

test "a timeout from 1 to 86400 doesn't change the list" with scenarios {
  with_project(() => {
    expect run_command("shop --list --timeout {each(1, 86400)}") == run_command("shop --list")
  })
}

test "any other timeout is refused, and so is one with a factor" with scenarios {
  options = each(
    "--timeout {each("0", "86401", "-1", "1.5", "5s", "1e3", "soon", "''", "9".repeat(20))}",
    "--timeout",
    "--timeout 0 --timeout 5",
    "--timeout 5 --timeout-factor 3",
    "--timeout-factor 1 --timeout 5",
  )

  with_project(() => {
    ended = run_command("shop {options} {each("--list", "-- check")}")
    expect ended.exit_code == 2 and ended.stdout == ""
    expect ended.stderr.lines()[0].replace("--timeout-factor", "").contains("--timeout")
  })
}

fn check_price() -> Bool {
  code = io.read_text("price.py")
  _ = tasks.sleep(if code.contains(">") { 24h } else { 8s })
  not code.contains("<=")
}

test "a whole session, with progress on the way" with scenarios {
  files: List<(Str, [u8])> = [("shop/price.py", "is_cheap = price < 10 or is_free\n")]
  with_tests(check_price, files: files, () => {
    expect run_command("shop -j 1 -- check") == CommandResult {
      exit_code: 1,
      stderr: "testing 3 mutants, with a timeout of 26.1s\ntested 2 of 3\n",
      stdout: """
        timeout price.py:1:18: `<` to `>`
          - is_cheap = price < 10 or is_free
          + is_cheap = price > 10 or is_free

        missed price.py:1:23: `or` to `and`
          - is_cheap = price < 10 or is_free
          + is_cheap = price < 10 and is_free

        3 mutants: 1 caught, 1 missed, 1 timed out

        """,
    }
  })
}
