const paths: List<Text> = [
  "calc.py",
  "check.sh",
  "notes.txt",
  "src/contest.c",
  "src/build/plan.go",
  "src/plan_test.go",
  "tests/helpers.py",
  "build/made.c",
  "web/node_modules/a/b.js",
  ".git/hooks/a.sh",
]

fn selected(selection: Selection) -> List<Text> { paths.filter(path => selection.mutates(path)) }

test "by default, only the project's own source is mutated" {
  expect selected(Selection([], [], ["check.sh"]))
    == ["calc.py", "src/contest.c", "src/build/plan.go"]
}

test "--mutate replaces the guess" {
  expect selected(Selection(["*.txt", "tests/", "check.sh"], [], ["check.sh"]))
    == ["check.sh", "notes.txt", "tests/helpers.py"]
}

test "--skip applies either way" {
  expect selected(Selection([], ["src"], [])) == ["calc.py", "check.sh"]
  expect selected(Selection(["src"], ["*.go"], [])) == ["src/contest.c"]
}
