// These tests run the real main on a simulated machine.
import server/scenarios { CommandResult, run_command }

fn with_project(scene: fn()) {
  files: List<(Str, [u8])> = [
    ("shop/price.py", "def is_cheap(price):\n    return price < 10\n"),
    ("shop/lib/tax.py", "exempt = True\n"),
    ("shop/lib/blob.py", "a < b\0"),
    ("shop/test_price.py", "assert 2 < 3\n"),
  ]
  scenarios.run(main, autostart: false, files: files, scene)
}

test "the mutants are listed in order" with scenarios {
  with_project(() => {
    expect run_command("shop --list") == CommandResult {
      stdout: """
        lib/tax.py:1:10: `True` to `False`
        price.py:2:18: `<` to `<=`
        price.py:2:18: `<` to `>`

        """,
    }

    expect run_command("shop --list --exclude lib").stdout.lines().size == 2
  })
}

test "a missing project or a bad pattern is refused" with scenarios {
  with_project(() => {
    expect run_command("nowhere -- check")
      == CommandResult { exit_code: 2, stderr: "linkmut: \"nowhere\": no such file or folder\n" }
    expect run_command("shop --list --skip !a").exit_code == 2
  })
}
