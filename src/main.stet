// linkmut PROJECT [OPTIONS] -- COMMAND...
import cli
import exec
import file_details
import io
import settings
import sockets
import tasks
import unix { Process }
import ./comparison { Comparison }
import ./disk
import ./launcher { Limits }
import ./links
import ./mutants
import ./project
import ./report
import ./rounds { Jobs }
import ./runner
import ./saved { SavedEntry }
import ./schedule
import ./snapshot
import ./selection { Glob, Patterns, Selection }
import ./session { Plan }
import ./verdicts { CleanRunFailed }
import ./workspace

// The project is never changed by this program, even if it's in the temporary folder. Only a folder
// that it has just made is opened for editing or removed, and all other changes go through that.
claim before io.Folder.open_to_edit(path) {
  any disk.create_scratch returned made { made == path }
}

claim before disk.remove_scratch(path) {
  any disk.create_scratch returned made { made == path }
}

claim never uses files except [
  files.read,
  disk.create_scratch,
  disk.remove_scratch,
  io.Folder.open_to_edit,
  io.Folder.make_folders,
  io.Folder.create_new,
  io.Folder.rename,
  io.Folder.remove,
  io.File.add,
  io.File.close,
  file_details.set_metadata,
  file_details.make_hard_link_in,
  links.create,
  exec.start,  // This opens the log. What the tests themselves do isn't covered.
]

// A run is kept only if the look at the snapshot that follows it finds no damage.
claim before schedule.Schedule.accept(_, _, _) inside runner.Runner.finish {
  last snapshot.Snapshot.find_damage returned damaged and damaged.is_empty()
}

// So does the look at its workspace's lasting copies.
claim before schedule.Schedule.accept(_, _, _) inside runner.Runner.finish {
  last workspace.Workspace.find_damage returned damaged and damaged.is_empty()
}

// No repair came in between, which would have hidden the damage.
claim before schedule.Schedule.accept(_, _, _) inside runner.Runner.finish {
  snapshot.Snapshot.repair never called
}

// There's no other way to link a file, so each one that's linked is checked for damage.
claim never uses unix.FileControl.link_in except [snapshot.Snapshot.link]

// Runs a project's tests on small deliberate bugs, and reports the ones that they miss.
data Options {
  project: cli.File,                // the project's folder, which is only read
  command: List<Text>,              // the test command, after --
  list: Bool,                       // only list the mutants
  mutate: List<Text>,               // mutate these files or folders, in place of the usual guess
  skip: List<Text>,                 // don't mutate these
  exclude: List<Text>,              // don't even copy these
  accept: cli.File?,                // accept the misses that this saved report shows
  retest: cli.File?,                // test only the mutants that this saved report shows
  jobs: Jobs?,                      // how many runs at once, if not one for each CPU
  timeout: List<verdicts.Seconds>,  // stop a run after this many seconds, and the last one counts
  // stop a run after N times the slowest clean one, plus 2s (3 by default)
  timeout_factor: verdicts.Factor?,
  memory: ByteLimit = "4G",     // the most memory for each process, or "unlimited"
  file_size: ByteLimit = "1G",  // the largest file that the tests may write, or "unlimited"
}
  where list or not command.is_empty(), "give the test command after --",
    timeout.is_empty() or timeout_factor is none, "give --timeout or --timeout-factor, but not both"

Options is cli.Cli {
  project as "PROJECT"
  command as "COMMAND"
  mutate as "--mutate GLOB"
  skip as "--skip GLOB"
  exclude as "--exclude GLOB"
  accept as "--accept FILE"
  retest as "--retest FILE"
  jobs as "-j --jobs"
  timeout as "--timeout SECONDS"
  memory as "--memory SIZE"
  file_size as "--file-size SIZE"
}

type ByteLimit = Text
  where parse_limit(it) is not none, "has to be a size such as 512M, or unlimited"

fn parse_limit(text: Str) -> Int? {
  if text == "unlimited" { unix.unlimited } else { settings.SizeBase.binary.parse_size(text) }
}

const default_factor = 3

const some_were_missed: u8 = 1
const could_not_work: u8 = 2
const tests_fail_unaltered: u8 = 3

// How long stopping the tests and removing the workspaces may take, after a signal.
const cleanup_time = 10m

fn read_saved(option: cli.File?) -> List<SavedEntry>? {
  file = try option
  saved.parse(file.text(), io.read(file.path()))
}

fn plan_of(options: Options) -> Plan {
  scripts = project.find_scripts(io.real_path(options.project.path()), options.command)
  Plan {
    excluded: Patterns(options.exclude),
    selection: Selection(options.mutate, options.skip, scripts),
    accept: read_saved(options.accept),
    retest: read_saved(options.retest),
    command: options.command,
    limits: Limits {
      memory: parse_limit(options.memory) else panic("it's a ByteLimit"),
      file_size: parse_limit(options.file_size) else panic("it's a ByteLimit"),
    },
    max_running: options.jobs else Process.cpu_count(),
    timeout: match options.timeout.last() {
      some(seconds) => :given(seconds)
      none => :factor(options.timeout_factor else default_factor)
    },
  }
}

fn globs_of(options: Options) -> List<Glob> {
  options.mutate.map(text => Glob { option: :mutate, text })
    + options.skip.map(text => Glob { option: :skip, text })
    + options.exclude.map(text => Glob { option: :exclude, text })
}

// Names each GLOB that matches nothing, and returns whether the work can go on. It doesn't share
// the session's listing: standard error may be a file in the project, and a line that's printed
// after that listing would be taken for a change that the tests made.
fn check_globs(project_path: Path, globs: [Glob], excluded: Patterns) -> Bool {
  // A GLOB is named only if it has no match, and none is passed over.
  claim before io.print_error(line) {
    last Glob.has_match(glob, _, _) returned false and line == report.unmatched(glob)
  }

  claim after Glob.has_match(glob, _, _) returned false {
    any io.print_error(line) returned _ { line == report.unmatched(glob) }
  }

  claim if succeeds {
    every glob in globs {
      any Glob.has_match(tried, _, _) returned _ { tried == glob }
    }
  }

  // It stops the work exactly if one of those came after --mutate.
  claim if succeeds {
    result
      == every Glob.has_match(glob, _, _) returned has_match { has_match or glob.option != :mutate }
  }

  if globs.is_empty() { return true }
  paths = project.visible_paths(io.Folder.open_to_read(project_path), excluded)
  var can_go_on = true
  for glob in globs {
    if glob.has_match(paths, excluded) { continue }
    io.print_error(report.unmatched(glob))
    if glob.option is :mutate { can_go_on = false }
  }

  can_go_on
}

fn list_mutants(project_path: Path, plan: Plan) -> u8 {
  top = io.Folder.open_to_read(project_path)
  sources = project.read_sources(top, project.list(top, plan.excluded), plan.selection)
  chosen = saved.choose_mutants(mutants.find(sources), sources, plan.retest)
  io.write_stdout(report.listing(chosen, sources))
  0
}

fn test_mutants(project_path: Path, plan: Plan) -> u8 {
  claim before session.run(_, _, followed) { identical(followed, plan) }
  claim before Comparison.of(found, accept, retest, _) {
    last session.run returned findings
      and identical(found, findings)
      and accept == plan.accept
      and retest == plan.retest
  }

  // All that's printed is the report of the session's findings, and without findings, nothing is.
  claim never uses Stdout except [io.write_stdout]
  claim io.write_stdout.calls.size <= 1
  claim before io.write_stdout(printed) {
    last session.run returned findings
      and last Comparison.of returned compared
      and printed == report.findings(findings, compared).bytes
  }

  // The exit code says whether a mutant was missed and not accepted, once the report is out.
  claim if succeeds {
    if result == 3 {
      session.run failed CleanRunFailed(_)
    } else {
      last session.run returned findings
        and io.write_stdout returned _
        and last Comparison.of returned compared
        and result <= 1
        and (result == 1) == any index, verdict in findings.verdicts {
          verdict is :missed and not compared.accepts(index)
        }
    }
  }

  // The report is followed by a warning exactly if there's a doubt about its verdicts, and it
  // isn't a retest.
  claim before report.warning(doubt, rule) {
    io.write_stdout returned _
      and rule == plan.timeout
      and plan.retest is none
      and last session.run returned findings
      and verdicts.doubt(findings.verdicts) == doubt
  }

  claim if succeeds and result != 3 and plan.retest is none {
    last session.run returned findings
      and if verdicts.doubt(findings.verdicts) is some(doubt) {
        last io.print_error(line) returned _ and line == report.warning(doubt, plan.timeout)
      }
  }

  // /tmp is often in memory, which is no place for copies of a large project.
  scratch_place = settings.path("TMPDIR") else "/var/tmp"
  findings = session.run(project_path, scratch_place, plan) catch CleanRunFailed(failure) {
    io.print_error("linkmut: {report.clean_run_failure(failure, plan.timeout)}")
    return tests_fail_unaltered
  }

  compared = Comparison.of(findings, plan.accept, plan.retest, plan.excluded)
  io.write_stdout(report.findings(findings, compared))
  if plan.retest is none and verdicts.doubt(findings.verdicts) is some(doubt) {
    io.print_error(report.warning(doubt, plan.timeout))
  }

  if compared.leaves_a_miss(findings) { some_were_missed } else { 0 }
}

fn run(options: Options) -> u8 {
  // Nothing is listed or tested until all the GLOBs have passed the check.
  claim before list_mutants(_, _) { check_globs(globs: globs_of(options)) returned true }
  claim before test_mutants(_, _) { check_globs(globs: globs_of(options)) returned true }
  claim if succeeds and not options.list {
    (check_globs returned false and result == 2)
      or (last test_mutants(_, plan) returned exit_code
        and result == exit_code
        and (match plan.timeout {
          :given(seconds) => options.timeout.last() == seconds
          :factor(factor) =>
            options.timeout.is_empty() and factor == (options.timeout_factor else 3)
        })
        and (options.jobs is none or options.jobs == plan.max_running))
  }

  path = options.project.path()
  if not check_globs(path, globs_of(options), Patterns(options.exclude)) { return could_not_work }
  plan = plan_of(options)
  if options.list { list_mutants(path, plan) } else { test_mutants(path, plan) }
}

fn main() -> u8 {
  // Given valid options, the exit code is the work's own, or else says that it couldn't be done.
  claim if succeeds {
    cli.read<Options> failed _
      or (run failed _ and result == 2)
      or any run returned exit_code { result == exit_code }
  }

  options = cli.read<Options>("linkmut") catch e { return cli.report(e) }
  (exit_code, received) = sockets.until_signal([:int, :term, :hup], cleanup_time, () => {
    run(options) catch e {
      if tasks.is_canceled() { could_not_work } else { io.report(could_not_work, "linkmut: {e}") }
    }
  })

  if received is some(signal) { Signals.exit_with_signal(signal) }
  exit_code
}
