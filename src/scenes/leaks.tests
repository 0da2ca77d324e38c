// Runs that could get in each other's way through the project's files.
import file_details
import io
import json { Json }
import tasks
import server/scenarios { main_host, run_command }
import ../stamps { Stamp }
import ./machine { FewJobs, Tenths, with_tests }
import ./planned { Behavior, with_planned_tests }

type Behaviors = List<Behavior> where 1 <= it.size <= 6

test "whoever leaks and whenever, each mutant gets the verdict that it would get alone" (
  behaviors: Behaviors,
) with scenarios {
  code = "True\n".repeat(behaviors.size)
  with_planned_tests(code, behaviors, () => {
    report = run_command("p -j 3 -- check").stdout
    for index, behavior in behaviors {
      mutant = "code.py:{index + 1}:1: `True` to `False`"
      listed = report.lines().filter(line => line.ends_with(mutant) and not line.starts_with(" "))
      expect listed.join("")
        == if behavior.outcome is :fails_test { "" } else { "{behavior.outcome.verdict} {mutant}" }

      if behavior.mischief is :behaves { expect not report.contains("by the tests of {mutant}") }
    }

    caught = behaviors.count(behavior => behavior.outcome is :fails_test)
    expect report.contains(": {caught} caught,")
    expect report.contains("leak ") == behaviors.any(behavior => behavior.mischief is not :behaves)
    expect scenarios.read_file("p/first") == "good" and scenarios.read_file("p/code.py") == code
  })
}

table Program | contents: Str {
  compiled    | "\u{7f}ELF\0"
  script      | "#!/bin/sh\n"
  bare_script | "exit\n"
}

type Use = executes | opens_to_write | rewrites
data ProgramUse { program: Program, use: Use, delay: Tenths }
ProgramUse is Json

type ProgramUses = List<ProgramUse> where 2 <= it.size <= 6

// Linux won't have one inode both executed and open for writing. The fake disk would, so each run
// puts a marker in its workspace while it does either, and fails if it finds one of the other kind.
fn use_program() -> Bool {
  index = io.read_text("code.py").lines().find("False") else return true
  ProgramUse { program, use, delay } = json.decode<List<ProgramUse>>(io.read_text("plan"))[index]
  _ = tasks.sleep(delay * 100ms)
  path: Path = "./{program.name}"
  inode = io.stat(path)?.inode else panic("it's in the project")
  (own, other) = if use is :executes { ("running", "open") } else { ("open", "running") }
  scratch = io.Folder.open_to_read("../..")
  if scratch.list_names().any(home => scratch.exists("{home}/p/{other}-{inode}")) { return false }
  io.save("./{own}-{inode}", "")
  _ = tasks.sleep(1s)
  if use is :rewrites { io.open_to_write(path).write_at(0, "new") }
  true
}

test "whichever runs execute a program and whichever write it, none finds it busy" (
  planned: ProgramUses,
) with scenarios {
  files: List<(Str, [u8])> = [("p/README", ""), ("p/LICENSE", "")]
  with_tests(use_program, files: files, () => {
    for program in Program.all {
      scenarios.write_file("p/{program.name}", program.contents)
      main_host().run_function(() => file_details.chmod("p/{program.name}", 0o755))
    }

    scenarios.write_file("p/code.py", "True\n".repeat(planned.size))
    scenarios.write_file("p/plan", json.encode(planned))
    report = run_command("p -j 3 -- check").stdout
    expect report.ends_with(": 0 caught, {planned.size} missed, 0 timed out\n")
    for program in Program.all {
      expect report.contains("leak {program.name} was written to")
        == planned.any(each => each.program == program and each.use is :rewrites)
    }
  })
}

// What a run does to its own workspace, after it has read the project's files.
type Parting = leaves_it | marks_a_folder | moves_a_folder_out | removes_an_empty_folder
data Reading { time: Tenths, parting: Parting }
Reading is Json

type Readings = List<Reading> where 2 <= it.size <= 6

fn read_all_stamps() -> List<Stamp?> {
  top = io.Folder.open_to_read(".")
  top.walk(enter: _ => true).map(found => stamps.read(top, found.name))
}

// As tar does, this fails if a file changes while it's being read.
fn read_unchanged_files() -> Bool {
  readings = json.decode<List<Reading>>(io.read_text("plan"))
  sources = List.filled_by(readings.size, index => io.read_text("./{index}.py"))
  reading = readings[sources.find("False") else return true]
  before = read_all_stamps()
  _ = tasks.sleep(reading.time * 100ms)
  if read_all_stamps() != before { return false }
  match reading.parting {
    :leaves_it => {}
    :marks_a_folder => file_details.set_metadata(io.Folder.open_to_edit("data"), user: 7)
    :moves_a_folder_out => io.rename("data", "/tmp/moved-{Random.below(1 << 40)}")
    :removes_an_empty_folder => io.remove("empty")
  }

  true
}

test "whatever the other workspaces need, a run that changes no file sees none change" (
  readings: Readings,
  jobs: FewJobs,
) with scenarios {
  with_tests(read_unchanged_files, () => {
    for index, _ in readings { scenarios.write_file("p/{index}.py", "True") }
    scenarios.write_file("p/plan", json.encode(readings))
    scenarios.write_file("p/data/rates", "")
    main_host().run_function(() => io.make_folders("p/empty"))
    report = run_command("p -j {jobs} -- check").stdout
    expect report.ends_with(": 0 caught, {readings.size} missed, 0 timed out\n")
    expect not report.contains("leak")
  })
}
