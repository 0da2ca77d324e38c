// These tests run the real main on a simulated machine.
import file_details
import io
import json { Json }
import system
import tasks
import unix
import server/scenarios { CommandResult, main_host, run_command }
import ./stamps { Stamp }

fn with_project(scene: fn()) {
  files: List<(Str, [u8])> = [
    ("shop/price.py", "def is_cheap(price):\n    return price < 10\n"),
    ("shop/lib/tax.py", "exempt = True\n"),
    ("shop/lib/blob.py", "a < b\0"),
    ("shop/test_price.py", "assert 2 < 3\n"),
  ]
  scenarios.run(main, autostart: false, files: files, scene)
}

test "the mutants are listed in order" with scenarios {
  with_project(() => {
    expect run_command("shop --list") == CommandResult {
      stdout: """
        lib/tax.py:1:10: `True` to `False`
        price.py:2:18: `<` to `<=`
        price.py:2:18: `<` to `>`

        """,
    }

    expect run_command("shop --list --exclude lib").stdout.lines().size == 2
  })
}

test "the command's own script isn't mutated, however its path is written" with scenarios {
  script = each("./price.py", "/here/shop/price.py", "../shop/price.py", "lib/..//price.py")
  with_project(() => {
    expect run_command("shop --list -- {each("", "python3 ")}{script} -v lib/tax.py").stdout
      == "lib/tax.py:1:10: `True` to `False`\n"
  })
}

test "a missing project or a bad pattern is refused" with scenarios {
  with_project(() => {
    expect run_command("nowhere -- check")
      == CommandResult { exit_code: 2, stderr: "linkmut: \"nowhere\": no such file or folder\n" }
    expect run_command("shop --list --skip !a").exit_code == 2
  })
}

// What a project may have, along with the folders that it's in.
table Item   | path: Str {
  source     | "src/a.py"
  empty      | "src/empty"
  link       | "src/link"
  pipe       | "src/pipe"
  plain_file | "lib/b.py"
  deep       | "lib/sub/a.py"
}

fn Item.create(self) {
  path = system.any_path("p/{@path}")
  io.make_folders(system.any_path("p/{@path.cut_last('/').0}"))
  match self {
    :source | :deep => io.save(path, "True")
    :plain_file => io.save(path, "pass")
    :empty => io.make_folders(path)
    :link => file_details.make_symlink("nowhere", path)
    :pipe => file_details.make_pipe(path, 0o644)
  }
}

// Each GLOB, with all the paths that it matches in a project that has every item.
table Sample | text: Str    | paths: Str {
  src        | "src"        | "src"
  lib        | "lib/"       | "lib"
  sub        | "/lib/sub"   | "lib/sub"
  name       | "a.py"       | "src/a.py lib/sub/a.py"
  one_file   | "./lib/b.py" | "lib/b.py"
  in_lib     | "lib/*"      | "lib/b.py lib/sub"
  either     | `{lbi,sub}`  | "lib/sub"
  empty      | "empty"      | "src/empty"
  link       | "link"       | "src/link"
  pipe       | "pipe"       | "src/pipe"
  at_top     | "./*"        | "src lib"
  typo       | "lbi"        | ""
  blank      | ""           | ""
  dot        | "."          | ""
  absolute   | "/here/p"    | ""
  from_above | "p/src"      | ""
}

type Flag = mutate | skip | exclude
type Given = List<(Flag, Sample)> where it.size <= 4

fn is_below(path: Str, folder: Str) -> Bool { path.starts_with("{folder}/") }

// Whether a file, folder or link that counts for this flag matches the GLOB.
fn has_match(flag: Flag, sample: Sample, given: Given, items: [Item]) -> Bool {
  excluded = given.filter(((by, _)) => by is :exclude).map(((_, each)) => each.paths).join(" ")
  sample.paths.words().any(path => {
    items.any(item => (item.path == path and item is not :pipe) or is_below(item.path, path))
      and not excluded.words().any(other => is_below(path, other))
      and (flag is :exclude or not excluded.words().has(path))
  })
}

fn announce(_name: Str) -> u8 {
  io.save("/here/ran", "") catch e { panic("can't announce: {e}") }
  1
}

test "exactly the GLOBs that match nothing are named, and one after --mutate stops the work" (
  items: List<Item>,
  given: Given,
  is_listing: Bool,
) with scenarios {
  scenarios.run(main, autostart: false, settings: ["TMPDIR=/tmp"], other_programs: announce, () => {
    main_host().run_function(() => {
      io.make_folders("p")
      for item in Set.of(items) { item.create() }
    })

    globs = given.map(((flag, sample)) => "--{flag.name} '{sample.text}'").join(" ")
    ended = run_command("p {globs} {if is_listing { "--list" } else { "-- check" }}")
    unmatched = given.filter(((flag, sample)) => not has_match(flag, sample, given, items))
    complaints = ended.stderr.lines().filter(line => line.contains("matches nothing"))
    expect complaints.size == unmatched.size
    for (flag, sample) in unmatched {
      expect complaints.any(line => line.contains(" --{flag.name} {sample.text} matches nothing"))
    }

    // The tests always fail here, so a session that goes on ends with 3 if there's a mutant.
    if unmatched.any(((flag, _)) => flag is :mutate) {
      expect ended.exit_code == 2 and ended.stdout == "" and scenarios.read_file("ran") is none
    } else if is_listing {
      expect ended.exit_code == 0
    } else if run_command("p {globs} --list").stdout.is_empty() {
      expect ended.exit_code == 2 and ended.stderr.contains("nothing to mutate")
    } else {
      expect ended.exit_code == 3 and scenarios.read_file("ran") is not none
    }
  })
}

// The fake machine's test command, which reads the workspace that it's started in.
fn check(_name: Str) -> u8 {
  code = io.read_text("price.py") catch e { panic("no workspace: {e}") }
  _ = tasks.sleep(if code.contains(">") { 24h } else { 8s })
  if code.contains("<=") { 1 } else { 0 }
}

test "a whole session, with progress on the way" with scenarios {
  files: List<(Str, [u8])> = [("shop/price.py", "is_cheap = price < 10 or is_free\n")]
  scenarios.run(
    main,
    autostart: false,
    settings: ["TMPDIR=/tmp"],
    files: files,
    other_programs: check,
    () => {
      expect run_command("shop -j 1 -- check") == CommandResult {
        exit_code: 1,
        stderr: "testing 3 mutants, with a timeout of 26.1s\ntested 2 of 3\n",
        stdout: """
          timeout price.py:1:18: `<` to `>`
            - is_cheap = price < 10 or is_free
            + is_cheap = price > 10 or is_free

          missed price.py:1:23: `or` to `and`
            - is_cheap = price < 10 or is_free
            + is_cheap = price < 10 and is_free

          3 mutants: 1 caught, 1 missed, 1 timed out

          """,
      }
    },
  )
}

test "a timeout from 1 to 86400 doesn't change the list" with scenarios {
  with_project(() => {
    expect run_command("shop --list --timeout {each(1, 86400)}") == run_command("shop --list")
  })
}

test "any other timeout is refused, and so is one with a factor" with scenarios {
  options = each(
    "--timeout {each("0", "86401", "-1", "1.5", "5s", "1e3", "soon", "''", "9".repeat(20))}",
    "--timeout",
    "--timeout 0 --timeout 5",
    "--timeout 5 --timeout-factor 3",
    "--timeout-factor 1 --timeout 5",
  )

  with_project(() => {
    ended = run_command("shop {options} {each("--list", "-- check")}")
    expect ended.exit_code == 2 and ended.stdout == ""
    expect ended.stderr.lines()[0].replace("--timeout-factor", "").contains("--timeout")
  })
}

// The mutant's first run never ends, and its second spoils a database outside the project.
fn spoil_on_second_try() -> Bool {
  if not io.read_text("code.py").starts_with("False") { return not io.exists("/here/spoiled") }
  io.save(if io.exists("/here/tried") { "/here/spoiled" } else { "/here/tried" }, "")
  if not io.exists("/here/spoiled") { _ = tasks.sleep(24h) }
  false
}

fn database_tests(_name: Str) -> u8 {
  if spoil_on_second_try() catch e { panic("no workspace: {e}") } { 0 } else { 1 }
}

test "a timeout is repeated only if it had company, and then a clean run still comes last"
    with scenarios {
  files: List<(Str, [u8])> = [("p/code.py", "True\nTrue\n")]
  scenarios.run(
    main,
    autostart: false,
    settings: ["TMPDIR=/tmp"],
    files: files,
    other_programs: database_tests,
    () => {
      jobs = each(1, 2)
      ended = run_command("p -j {jobs} -- check")
      if jobs == 1 {
        expect ended.stdout.ends_with(": 0 caught, 1 missed, 1 timed out\n")
      } else {
        expect ended.exit_code == 3 and ended.stdout == ""
        expect ended.stderr.contains("\nrepeating 1 timeout, one at a time\n")
        expect ended.stderr.contains("They passed at first")
      }
    },
  )
}

// The first run fills a cache outside the project. A mutant's takes as long as its line says.
fn cached_tests(_name: Str) -> u8 {
  wait_as_planned() catch e { panic("no workspace: {e}") }
  0
}

fn wait_as_planned() {
  if not io.exists("/here/cache") {
    _ = tasks.sleep(48h)
    io.save("/here/cache", "")
  }

  code = io.read_text("code.py")
  if code.lines().first_where(line => line.starts_with("False")) is some(line) {
    _ = tasks.sleep((line.trim_prefix("False # ").to_int() else panic("it has a time")) * 1ms)
  }
}

test "a given timeout is kept to, however slow the first clean run is" with scenarios {
  seconds = each(1, 5, 86400)
  code = "True # {seconds * 1000 - 100}\nTrue # {seconds * 1000 + 100}\n"
  files: List<(Str, [u8])> = [("p/code.py", code)]
  scenarios.run(
    main,
    autostart: false,
    settings: ["TMPDIR=/tmp"],
    files: files,
    other_programs: cached_tests,
    () => {
      session = scenarios.start_command("p -j 1 --timeout 3 --timeout {seconds} -- check")
      expect session.wait_for_exit(100h) == 1
      expect session.stderr().lines()[0] == "testing 2 mutants, with a timeout of {seconds}s"
      expect session.stdout().contains("missed code.py:1:1:")
      expect session.stdout().contains("timeout code.py:2:1:")
    },
  )
}

// What the tests do on one mutant. Any run that sees a damaged file fails, whatever its plan.
table Outcome | verdict: Str {
  passes      | "missed"
  fails_test  | "caught"
  hangs       | "timeout"
}

type Mischief = behaves | writes | writes_and_restores | changes_mode_and_back
type Tenths = Int where 0 <= it <= 5
data Behavior { outcome: Outcome, mischief: Mischief, is_second_file: Bool, delay: Tenths }
Behavior is Json

type Behaviors = List<Behavior> where 1 <= it.size <= 6

fn is_clean(path: Path) -> Bool {
  file_details.metadata(path, follow: false)?.mode == 0o644 and io.read_text(path) == "good"
}

fn do_mischief(mischief: Mischief, path: Path) {
  before = file_details.metadata(path, follow: false) else panic("it's in the project")
  if mischief is :writes | :writes_and_restores { io.open_to_write(path).write_at(0, "evil") }
  if mischief is :changes_mode_and_back { file_details.chmod(path, 0o600) }
  _ = tasks.sleep(250ms)
  if mischief is :changes_mode_and_back { file_details.chmod(path, 0o644) }
  if mischief is :writes_and_restores {
    io.open_to_write(path).write_at(0, "good")
    file_details.set_times(path, before.modified, before.accessed)
  }
}

fn behave() -> Bool {
  mutated_line = io.read_text("code.py").lines().find_where(line => line.contains("False"))
  index = mutated_line else return is_clean("first") and is_clean("second")
  behavior = json.decode<List<Behavior>>(io.read_text("plan"))[index]
  _ = tasks.sleep(behavior.delay * 100ms)
  if not is_clean("first") or not is_clean("second") { return false }
  do_mischief(behavior.mischief, if behavior.is_second_file { "second" } else { "first" })
  if behavior.outcome is :hangs { _ = tasks.sleep(24h) }
  behavior.outcome is :passes
}

fn planned_tests(_name: Str) -> u8 {
  if behave() catch _ { false } { 0 } else { 1 }
}

fn with_planned_tests(code: Str, plan: Str, scene: fn()) {
  files: List<(Str, [u8])> = [
    ("p/code.py", code),
    ("p/plan", plan),
    ("p/first", "good"),
    ("p/second", "good"),
  ]
  scenarios.run(
    main,
    autostart: false,
    settings: ["TMPDIR=/tmp"],
    files: files,
    other_programs: planned_tests,
    scene,
  )
}

test "whoever leaks and whenever, each mutant gets the verdict that it would get alone" (
  behaviors: Behaviors,
) with scenarios {
  code = "True\n".repeat(behaviors.size)
  plan = json.encode(behaviors)
  with_planned_tests(code, plan, () => {
    report = run_command("p -j 3 -- check").stdout
    for index, behavior in behaviors {
      mutant = "code.py:{index + 1}:1: `True` to `False`"
      listed = report.lines().filter(line => line.ends_with(mutant) and not line.starts_with(" "))
      expect listed.join("")
        == if behavior.outcome is :fails_test { "" } else { "{behavior.outcome.verdict} {mutant}" }

      if behavior.mischief is :behaves { expect not report.contains("by the tests of {mutant}") }
    }

    caught = behaviors.count(behavior => behavior.outcome is :fails_test)
    expect report.contains(": {caught} caught,")
    expect report.contains("leak ") == behaviors.any(behavior => behavior.mischief is not :behaves)
    expect scenarios.read_file("p/first") == "good" and scenarios.read_file("p/code.py") == code
  })
}

table Program | contents: Str {
  compiled    | "\u{7f}ELF\0"
  script      | "#!/bin/sh\n"
  bare_script | "exit\n"
}

type Use = executes | opens_to_write | rewrites
data ProgramUse { program: Program, use: Use, delay: Tenths }
ProgramUse is Json

type ProgramUses = List<ProgramUse> where 2 <= it.size <= 6

// Linux won't have one inode both executed and open for writing. The fake disk would, so each run
// puts a marker in its workspace while it does either, and fails if it finds one of the other kind.
fn use_program() -> Bool {
  index = io.read_text("code.py").lines().find("False") else return true
  ProgramUse { program, use, delay } = json.decode<List<ProgramUse>>(io.read_text("plan"))[index]
  _ = tasks.sleep(delay * 100ms)
  path: Path = "./{program.name}"
  inode = io.stat(path)?.inode else panic("it's in the project")
  (own, other) = if use is :executes { ("running", "open") } else { ("open", "running") }
  scratch = io.Folder.open_to_read("../..")
  if scratch.list_names().any(home => scratch.exists("{home}/p/{other}-{inode}")) { return false }
  io.save("./{own}-{inode}", "")
  _ = tasks.sleep(1s)
  if use is :rewrites { io.open_to_write(path).write_at(0, "new") }
  true
}

fn busy_tests(_name: Str) -> u8 {
  if use_program() catch e { panic("no workspace: {e}") } { 0 } else { 1 }
}

test "whichever runs execute a program and whichever write it, none finds it busy" (
  planned: ProgramUses,
) with scenarios {
  files: List<(Str, [u8])> = [("p/README", ""), ("p/LICENSE", "")]
  scenarios.run(
    main,
    autostart: false,
    settings: ["TMPDIR=/tmp"],
    files: files,
    other_programs: busy_tests,
    () => {
      for program in Program.all {
        scenarios.write_file("p/{program.name}", program.contents)
        main_host().run_function(() => file_details.chmod("p/{program.name}", 0o755))
      }

      scenarios.write_file("p/code.py", "True\n".repeat(planned.size))
      scenarios.write_file("p/plan", json.encode(planned))
      report = run_command("p -j 3 -- check").stdout
      expect report.ends_with(": 0 caught, {planned.size} missed, 0 timed out\n")
      for program in Program.all {
        expect report.contains("leak {program.name} was written to")
          == planned.any(each => each.program == program and each.use is :rewrites)
      }
    },
  )
}

// What a run does to its own workspace, after it has read the project's files.
type Parting = leaves_it | marks_a_folder | moves_a_folder_out | removes_an_empty_folder
data Reading { time: Tenths, parting: Parting }
Reading is Json

type Readings = List<Reading> where 2 <= it.size <= 6

fn read_all_stamps() -> List<Stamp?> {
  top = io.Folder.open_to_read(".")
  top.walk(enter: _ => true).map(found => stamps.read(top, found.name))
}

// As tar does, this fails if a file changes while it's being read.
fn read_unchanged_files() -> Bool {
  readings = json.decode<List<Reading>>(io.read_text("plan"))
  sources = List.filled_by(readings.size, index => io.read_text("./{index}.py"))
  reading = readings[sources.find("False") else return true]
  before = read_all_stamps()
  _ = tasks.sleep(reading.time * 100ms)
  if read_all_stamps() != before { return false }
  match reading.parting {
    :leaves_it => {}
    :marks_a_folder => file_details.set_metadata(io.Folder.open_to_edit("data"), user: 7)
    :moves_a_folder_out => io.rename("data", "/tmp/moved-{Random.below(1 << 40)}")
    :removes_an_empty_folder => io.remove("empty")
  }

  true
}

fn reading_tests(_name: Str) -> u8 {
  if read_unchanged_files() catch e { panic("no workspace: {e}") } { 0 } else { 1 }
}

test "whatever the other workspaces need, a run that changes no file sees none change" (
  readings: Readings,
  jobs: FewJobs,
) with scenarios {
  scenarios.run(
    main,
    autostart: false,
    settings: ["TMPDIR=/tmp"],
    other_programs: reading_tests,
    () => {
      for index, _ in readings { scenarios.write_file("p/{index}.py", "True") }
      scenarios.write_file("p/plan", json.encode(readings))
      scenarios.write_file("p/data/rates", "")
      main_host().run_function(() => io.make_folders("p/empty"))
      report = run_command("p -j {jobs} -- check").stdout
      expect report.ends_with(": 0 caught, {readings.size} missed, 0 timed out\n")
      expect not report.contains("leak")
    },
  )
}

type Outcomes = List<Outcome> where 1 <= it.size <= 6

fn plan_without_mischief(outcomes: [Outcome]) -> Text {
  json.encode(outcomes.map(outcome => Behavior {
    outcome,
    mischief: :behaves,
    is_second_file: false,
    delay: 0,
  }))
}

test "there's a warning exactly if all were missed or most timed out, and it changes nothing" (
  outcomes: Outcomes,
  is_timeout_given: Bool,
) with scenarios {
  plan = plan_without_mischief(outcomes)
  code = "True\n".repeat(outcomes.size)
  with_planned_tests(code, plan, () => {
    ended = run_command("p -j 3 {if is_timeout_given { "--timeout 1" } else { "" }} -- check")
    caught = outcomes.count(outcome => outcome is :fails_test)
    missed = outcomes.count(outcome => outcome is :passes)
    timeouts = outcomes.count(outcome => outcome is :hangs)
    warnings = ended.stderr.lines().filter(line => line.starts_with("warning"))
    expect warnings.map(line => copy line.cut('.').0).join("\n")
      == if caught + timeouts == 0 {
        "warning: every mutant was missed"
      } else if timeouts > caught + missed {
        "warning: most mutants timed out"
      } else {
        ""
      }

    if timeouts > caught + missed {
      advice = if is_timeout_given { "--timeout" } else { "--timeout-factor" }
      expect warnings[0].ends_with(" try a larger {advice}.")
    }

    if is_timeout_given { expect not ended.stderr.contains("factor") }
    expect ended.exit_code == if missed > 0 { 1 } else { 0 }
    expect ended.stdout.ends_with(": {caught} caught, {missed} missed, {timeouts} timed out\n")
    expect not ended.stdout.contains("warning")
  })
}

// A line of code.py, such as "a = True", and a saved entry about such a line.
type Variable = a | b
type LineNumber = Int where 1 <= it <= 4
data Assignment { variable: Variable, is_indented: Bool }
data Remembered { assignment: Assignment, line: LineNumber, is_timeout: Bool }
type Assignments = List<(Assignment, Outcome)> where 1 <= it.size <= 4
type Memory = List<Remembered> where it.size <= 5

fn Assignment.text(self) -> Text {
  "{if @is_indented { " " } else { "" }}{@variable.name} = True\n"
}

fn Assignment.heading(self, line: Int) -> Text {
  "code.py:{line}:{if @is_indented { 6 } else { 5 }}: `True` to `False`"
}

fn Assignment.entry(self, verdict: Str, line: Int) -> Text {
  "{verdict} {@heading(line)}\n  - {@variable.name} = True\n  + {@variable.name} = False\n\n"
}

fn Remembered.fits(self, assignment: Assignment) -> Bool {
  @assignment.variable == assignment.variable
}

// Saves the entries in a file with the option's name, and returns the option.
fn save_for(option: Str, memory: Memory?) -> Text {
  entries = memory else return ""
  texts = entries.map(entry => {
    entry.assignment.entry(if entry.is_timeout { "timeout" } else { "missed" }, entry.line)
  })

  scenarios.write_file(option, texts.join(""))
  "--{option} {option}"
}

// A slow model of the report. `tested` has the lines whose mutants run, by their numbers.
fn expected_report(
  tested: Map<Int, (Assignment, Outcome)>,
  accept: Memory?,
  retest: Memory?,
) -> Text {
  known = accept else []
  var acceptor_of_line = Map<Int, Int>()
  for is_first_pass in [true, false] {
    for turn, entry in known {
      for line, (assignment, outcome) in tested {
        if entry.is_timeout or outcome is not :passes or not entry.fits(assignment) { continue }
        if is_first_pass and (entry.line != line or entry.assignment != assignment) { continue }
        if acceptor_of_line.has(line) or acceptor_of_line.values().has(turn) { continue }
        acceptor_of_line[line] = turn
      }
    }
  }

  var text = ""
  for turn, entry in known {
    if retest is none and not entry.is_timeout and not acceptor_of_line.values().has(turn) {
      text.add("stale accept:{4 * turn + 1}: {entry.assignment.heading(entry.line)}\n")
    }
  }

  for turn, entry in retest else [] {
    if not tested.values().any(((assignment, _)) => entry.fits(assignment)) {
      text.add("untested retest:{4 * turn + 1}: {entry.assignment.heading(entry.line)}\n")
    }
  }

  if not text.is_empty() { text.add("\n") }
  for shown in [Outcome.hangs, Outcome.passes] {
    for line, (assignment, outcome) in tested {
      if outcome == shown and not acceptor_of_line.has(line) {
        text.add(assignment.entry(outcome.verdict, line))
      }
    }
  }

  caught = tested.values().count(((_, outcome)) => outcome is :fails_test)
  counts = "{caught} caught, {text.count("missed")} missed, {text.count("timeout")} timed out"
  accepted = if accept is none { "" } else { ", {acceptor_of_line.size} accepted" }
  "{text}{tested.size.with_noun("mutant", "mutants")}: {counts}{accepted}\n"
}

test "with either saved report or both, the list, the report and the exit code are the model's" (
  code: Assignments,
  accept: Memory?,
  retest: Memory?,
) with scenarios {
  var tested = Map<Int, (Assignment, Outcome)>(), listing = ""
  for index, (assignment, outcome) in code {
    if retest is some(entries) and not entries.any(entry => entry.fits(assignment)) { continue }
    tested[index + 1] = (assignment, outcome)
    listing.add("{assignment.heading(index + 1)}\n")
  }

  plan = plan_without_mischief(code.map(((_, outcome)) => outcome))
  with_planned_tests(code.map(((assignment, _)) => assignment.text()).join(""), plan, () => {
    options = "{save_for("accept", accept)} {save_for("retest", retest)}"
    expect run_command("p {options} --list") == CommandResult { stdout: listing }

    ended = run_command("p {options} -j 3 -- check")
    if tested.is_empty() {
      expect ended.exit_code == 2
        and ended.stdout == ""
        and ended.stderr.contains("nothing to retest")
      return
    }

    expect ended.stdout == expected_report(tested, accept, retest)
    expect ended.exit_code == if ended.stdout.contains("missed code.py") { 1 } else { 0 }
    timeouts = code.count(((_, outcome)) => outcome is :hangs)
    is_doubtful = code.all(((_, outcome)) => outcome is :passes) or 2 * timeouts > code.size
    expect ended.stderr.contains("warning") == (is_doubtful and retest is none)
  })
}

test "an unused entry is stale, unless its path is excluded or its file isn't chosen"
    with scenarios {
  stale = ["gone.py", "skipped/gone.py", "plain.py", "skipped", "/here/p/code.py", "../p/code.py"]
  spared = [
    "skipped/a.py",
    "skipped/\u{fffd}.py",
    "out/a.py",
    "out/gone.py",
    "test_a.py",
    "blob.py",
    "link.py",
  ]
  with_planned_tests("True\n", plan_without_mischief([:fails_test]), () => {
    for path in ["skipped/a.py", "skipped/\t.py", "out/a.py", "test_a.py"] {
      scenarios.write_file("p/{path}", "True")
    }

    scenarios.write_file("p/plain.py", "pass")
    scenarios.write_file("p/blob.py", "True\0")
    main_host().run_function(() => file_details.make_symlink("code.py", "p/link.py"))
    var known = ""
    for path in stale[..] + spared[..] {
      known.add("missed {path}:1:1: `True` to `False`\n  - True\n  + False\n")
    }

    scenarios.write_file("known", known)
    ended = run_command("p --skip skipped --exclude out --accept known -- check")
    named = ended.stdout.lines().filter(line => line.starts_with("stale "))
    expect ended.exit_code == 0 and named.size == stale.size
    for index, path in stale { expect named[index].contains(": {path}:1:1: ") }
  })
}

// One source file of a project that's already built. With no `outcome`, it has no mutant.
data Module { outcome: Outcome?, build_minutes: Minutes, can_build: Bool }
Module is Json

type Minutes = Int where 0 <= it <= 3
type Modules = List<Module> where it.size <= 4 and it.any(module => module.outcome is not none)
type FewJobs = Int where 1 <= it <= 3

fn is_newer(path: Path, other: Path) -> Bool {
  metadata = file_details.metadata(path, follow: false) else panic("it's in the project")
  other_metadata = file_details.metadata(other, follow: false) else panic("it's in the project")
  metadata.modified > other_metadata.modified
}

// The runs under way share one core, so each step of the work takes longer the more there are.
fn work(steps: Int, step_time: Duration) {
  io.save("busy", "")
  scratch = io.Folder.open_to_read("../..")
  for _ in 0..steps {
    _ = tasks.sleep(1ms)  // The runs that start together have all begun by now.
    _ = tasks.sleep(step_time * scratch.list_names().count(home => scratch.exists("{home}/p/busy")))
  }
}

// As make does, this builds only what's newer than the last build.
fn build_and_test() -> Bool {
  var outcome = Outcome.passes
  for index, module in json.decode<List<Module>>(io.read_text("plan")) {
    path: Path = "./{index}.py"
    if not is_newer(path, "stamp") { continue }
    work(module.build_minutes, 1m)
    if not module.can_build { return false }
    if io.read_text(path) == "False" { outcome = module.outcome else panic("it has a mutant") }
  }

  if outcome is :hangs { _ = tasks.sleep(24h) }
  outcome is :passes
}

fn make_check(_name: Str) -> u8 {
  if build_and_test() catch e { panic("no workspace: {e}") } { 0 } else { 1 }
}

test "however long a rebuild takes, alone or not, and even if it fails, it decides no verdict" (
  modules: Modules,
  jobs: FewJobs,
  allowed_minutes: Minutes?,
) with scenarios {
  timeout = match allowed_minutes {
    some(minutes) => "--timeout {minutes * 60 + 30}"
    none => "--timeout-factor 1"
  }

  scenarios.run(
    main,
    autostart: false,
    settings: ["TMPDIR=/tmp"],
    other_programs: make_check,
    () => {
      for index, module in modules {
        scenarios.write_file("p/{index}.py", if module.outcome is none { "pass" } else { "True" })
      }

      scenarios.write_file("p/plan", json.encode(modules))
      scenarios.write_file("p/stamp", "")
      ended = run_command("p -j {jobs} {timeout} -- make")
      if modules.any(module => module.outcome is not none and not module.can_build) {
        expect ended.exit_code == 3 and ended.stdout == "" and ended.stderr.contains("rebuild")
        return
      }

      // A given timeout has to allow for each file's rebuild, but not for all of them together.
      if allowed_minutes is some(minutes)
          and modules.any(module => module.outcome is not none and module.build_minutes > minutes) {
        expect ended.exit_code == 3 and ended.stdout == ""
        expect ended.stderr.contains("try a larger --timeout")
        return
      }

      for index, module in modules {
        outcome = module.outcome else continue
        if outcome is not :fails_test {
          expect ended.stdout.contains("{outcome.verdict} {index}.py")
        }
      }

      caught = modules.count(module => module.outcome == :fails_test)
      expect ended.stdout.contains(": {caught} caught,")
    },
  )
}

// No clean run shows what this rebuild costs, since it goes by contents and not by dates.
fn build_if_altered() -> Bool {
  index = io.read_text("code.py").lines().find("False") else return true
  work(3, 500ms)
  outcome = json.decode<List<Behavior>>(io.read_text("plan"))[index].outcome
  if outcome is :hangs { _ = tasks.sleep(24h) }
  outcome is :passes
}

fn content_check(_name: Str) -> u8 {
  if build_if_altered() catch e { panic("no workspace: {e}") } { 0 } else { 1 }
}

test "with either kind of timeout, the report is the same for any number of jobs" (
  outcomes: Outcomes,
  is_timeout_given: Bool,
) with scenarios {
  scenarios.run(
    main,
    autostart: false,
    settings: ["TMPDIR=/tmp"],
    other_programs: content_check,
    () => {
      scenarios.write_file("p/code.py", "True\n".repeat(outcomes.size))
      scenarios.write_file("p/plan", plan_without_mischief(outcomes))
      options = if is_timeout_given { "--timeout 2" } else { "" }
      alone = run_command("p -j 1 {options} -- make")
      crowded = run_command("p -j 3 {options} -- make")
      expect alone.stdout.contains(" {outcomes.count(outcome => outcome is :hangs)} timed out")
      expect crowded.stdout == alone.stdout and crowded.exit_code == alone.exit_code
    },
  )
}

// What may stand before and after the project's path in a file, and whether it's whole there.
table Prefix   | text: Str     | is_whole: Bool {
  nothing      | ""            | true
  assignment   | "top="        | true
  quote        | "x '"         | true
  shebang      | "#!"          | true
  option       | "cc -I"       | true
  long_option  | "cc -isystem" | true
  from_file    | "cc @"        | true
  at_sign      | "data@"       | true
  braces       | "rm x\{"      | true
  in_braces    | "cc \{-I"     | true
  url          | "file://"     | true
  default      | "$\{TOP:-"    | true
  list         | "roots: ["    | true
  template     | "top = `"     | true
  variable     | "$\{DESTDIR}" | false
  hyphen       | "/mnt/a-"     | false
  hyphenated   | "/mnt/a-side" | false
  in_option    | "cc -I/mnt"   | false
  scope        | "@mnt"        | false
  other_folder | "/mnt"        | false
  dot          | "."           | false
  bang         | "!"           | false
}

table Suffix      | text: Str | is_whole: Bool {
  nothing         | ""        | true
  below           | "/src"    | true
  list            | ":/lib"   | true
  carriage_return | "\r"      | true
  default         | "}/src"   | true
  end_of_list     | "]"       | true
  template        | "`"       | true
  other_name      | "-old"    | false
  extension       | ".git"    | false
}

data Holder { lines: Mentions, is_binary: Bool }
Holder is Json

type Mentions = List<(Prefix, Suffix)> where it.size <= 4
type Holders = List<Holder> where it.size <= 3

const real_top = "/here/p"

// What the file should hold in the project or the workspace at `top`.
fn Holder.text_in(self, top: Str) -> Text {
  lines = @lines.map(((prefix, suffix)) => {
    path = if prefix.is_whole and suffix.is_whole and not @is_binary { top } else { real_top }
    "{prefix.text}{path}{suffix.text}"
  })

  lines.join("\n") + if @is_binary { "\n\0" } else { "" }
}

// These find their code by the path in it, and catch only the first of its two mutants.
fn follow_paths() -> Bool {
  workspace = io.real_path(".")
  for index, holder in json.decode<List<Holder>>(io.read_text("plan")) {
    path: Path = ".env/{index}"
    if io.read_text(path) != holder.text_in(workspace) { return false }
    if holder.text_in(workspace).contains(workspace) { io.open_to_write(path).write_at(0, "evil") }
  }

  _ = tasks.sleep(1s)
  top = system.any_path(io.read_text("code.py").lines()[1].trim_prefix("# "))
  io.save("{top}/cache", "")
  io.read_text("{top}/code.py").starts_with("True")
}

fn installed_tests(_name: Str) -> u8 {
  if follow_paths() catch e { panic("no workspace: {e}") } { 0 } else { 1 }
}

test "wherever a text file has the project's path, it leads each run to its own workspace" (
  holders: Holders,
  jobs: FewJobs,
) with scenarios {
  scenarios.run(
    main,
    autostart: false,
    settings: ["TMPDIR=/tmp"],
    other_programs: installed_tests,
    () => {
      for index, holder in holders {
        scenarios.write_file("p/.env/{index}", holder.text_in(real_top))
      }

      scenarios.write_file("p/plan", json.encode(holders))
      scenarios.write_file("p/code.py", "True\n# {real_top}\nTrue\n")
      report = run_command("p -j {jobs} -- check").stdout
      expect scenarios.read_file("p/cache") is none
      expect report == """
        missed code.py:3:1: `True` to `False`
          - True
          + False

        2 mutants: 1 caught, 1 missed, 0 timed out

        """
    },
  )
}

// The first mutant spoils a file and is missed. The second is missed unless it sees that file.
fn spoil_or_read() -> Bool {
  if io.read_text("code.py").starts_with("False") {
    io.open_to_write("data").write_at(0, "evil")
    return true
  }

  _ = tasks.sleep(1s)
  io.read_text("data") == "good"
}

// The disk fails just once, and if that's in these tests, they try again.
fn leaky_tests(_name: Str) -> u8 {
  has_passed = spoil_or_read() catch _ {
    spoil_or_read() catch e { panic("no workspace: {e}") }
  }

  if has_passed { 0 } else { 1 }
}

fn with_leaky_project(scene: fn()) {
  files: List<(Str, [u8])> = [("p/code.py", "True\nTrue\n"), ("p/data", "good")]
  scenarios.run(
    main,
    autostart: false,
    settings: ["TMPDIR=/tmp"],
    files: files,
    other_programs: leaky_tests,
    () => {
      scene()
      expect scenarios.read_file("p/code.py") == "True\nTrue\n"
      expect scenarios.read_file("p/data") == "good"
    },
  )
}

const leaky_report = """
  leak data was written to
    by the tests of code.py:1:1: `True` to `False`
    repeated 2 runs with real copies

  missed code.py:1:1: `True` to `False`
    - True
    + False

  missed code.py:2:1: `True` to `False`
    - True
    + False

  2 mutants: 0 caught, 2 missed, 0 timed out

  """

fn is_scratch_gone() -> Bool {
  main_host().run_function(() => io.list_names("/tmp").is_empty())
}

// More calls to the disk than that session makes.
const max_disk_calls = 1300

test "whichever call to the disk fails, there's the right report or none" with scenarios {
  set_time_limit(120s)
  calls_before = each(0..=max_disk_calls)
  with_leaky_project(() => {
    main_host().edit_disk(disk => { disk.failing_calls = [calls_before] })
    ended = run_command("p -j 2 -- check")
    has_failed = main_host().edit_disk(disk => replace(edit disk.failing_calls, []).is_empty())
    if calls_before == max_disk_calls { expect not has_failed }
    if has_failed and ended.exit_code == 2 {
      expect ended.stdout == "" and ended.stderr.contains("linkmut: ")
    } else {
      expect ended.exit_code == 1 and ended.stdout == leaky_report
    }

    expect is_scratch_gone() or (has_failed and ended.stderr.contains("warning: couldn't remove"))
  })
}

test "whenever it's interrupted, it reports nothing and leaves no file" with scenarios {
  with_leaky_project(() => {
    session = scenarios.start_command("p -j 2 -- check")
    scenarios.wait(each(1..10) * 500ms)
    signal: unix.SignalKind = each(:int, :term, :hup)
    session.signal(signal)
    expect session.wait_for_exit(1s) == signal.exit_code() and session.stdout() == ""
    expect is_scratch_gone()
  })
}
