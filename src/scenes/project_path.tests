// Projects whose files hold their own absolute path.
import io
import json { Json }
import system
import tasks
import server/scenarios { run_command }
import ./machine { FewJobs, with_tests }

// What may stand before and after the project's path in a file, and whether it's whole there.
table Prefix   | text: Str     | is_whole: Bool {
  nothing      | ""            | true
  assignment   | "top="        | true
  quote        | "x '"         | true
  shebang      | "#!"          | true
  option       | "cc -I"       | true
  long_option  | "cc -isystem" | true
  from_file    | "cc @"        | true
  at_sign      | "data@"       | true
  braces       | "rm x\{"      | true
  in_braces    | "cc \{-I"     | true
  url          | "file://"     | true
  default      | "$\{TOP:-"    | true
  list         | "roots: ["    | true
  template     | "top = `"     | true
  variable     | "$\{DESTDIR}" | false
  hyphen       | "/mnt/a-"     | false
  hyphenated   | "/mnt/a-side" | false
  in_option    | "cc -I/mnt"   | false
  scope        | "@mnt"        | false
  other_folder | "/mnt"        | false
  dot          | "."           | false
  bang         | "!"           | false
}

table Suffix      | text: Str | is_whole: Bool {
  nothing         | ""        | true
  below           | "/src"    | true
  list            | ":/lib"   | true
  carriage_return | "\r"      | true
  default         | "}/src"   | true
  end_of_list     | "]"       | true
  template        | "`"       | true
  other_name      | "-old"    | false
  extension       | ".git"    | false
}

data Holder { lines: Mentions, is_binary: Bool }
Holder is Json

type Mentions = List<(Prefix, Suffix)> where it.size <= 4
type Holders = List<Holder> where it.size <= 3

const real_top = "/here/p"

// What the file should hold in the project or the workspace at `top`.
fn Holder.text_in(self, top: Str) -> Text {
  lines = @lines.map(((prefix, suffix)) => {
    path = if prefix.is_whole and suffix.is_whole and not @is_binary { top } else { real_top }
    "{prefix.text}{path}{suffix.text}"
  })

  lines.join("\n") + if @is_binary { "\n\0" } else { "" }
}

// These find their code by the path in it, and catch only the first of its two mutants.
fn follow_paths() -> Bool {
  workspace = io.real_path(".")
  for index, holder in json.decode<List<Holder>>(io.read_text("plan")) {
    path: Path = ".env/{index}"
    if io.read_text(path) != holder.text_in(workspace) { return false }
    if holder.text_in(workspace).contains(workspace) { io.open_to_write(path).write_at(0, "evil") }
  }

  _ = tasks.sleep(1s)
  top = system.any_path(io.read_text("code.py").lines()[1].trim_prefix("# "))
  io.save("{top}/cache", "")
  io.read_text("{top}/code.py").starts_with("True")
}

test "wherever a text file has the project's path, it leads each run to its own workspace" (
  holders: Holders,
  jobs: FewJobs,
) with scenarios {
  with_tests(follow_paths, () => {
    for index, holder in holders {
      scenarios.write_file("p/.env/{index}", holder.text_in(real_top))
    }

    scenarios.write_file("p/plan", json.encode(holders))
    scenarios.write_file("p/code.py", "True\n# {real_top}\nTrue\n")
    report = run_command("p -j {jobs} -- check").stdout
    expect scenarios.read_file("p/cache") is none
    expect report == """
      missed code.py:3:1: `True` to `False`
        - True
        + False

      2 mutants: 1 caught, 1 missed, 0 timed out

      """
  })
}
