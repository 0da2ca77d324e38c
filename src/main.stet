// linkmut PROJECT [OPTIONS] -- COMMAND...
import cli
import io
import ./mutants
import ./project
import ./report
import ./selection { Patterns, Selection }

// Runs a project's tests on small deliberate bugs, and reports the ones that they miss.
data Options {
  project: cli.File,    // the project's folder, which is only read
  command: List<Text>,  // the test command, after --
  mutate: List<Text>,   // mutate these files or folders, in place of the usual guess
  skip: List<Text>,     // don't mutate these
  exclude: List<Text>,  // don't even copy these
}

Options is cli.Cli {
  project as "PROJECT"
  command as "COMMAND"
  mutate as "--mutate GLOB"
  skip as "--skip GLOB"
  exclude as "--exclude GLOB"
}

fn list_mutants(options: Options) {
  top = io.Folder.open_to_read(options.project.path())
  entries = project.list(top, Patterns(options.exclude))
  selection = Selection(options.mutate, options.skip, options.command)
  sources = project.read_sources(top, entries, selection)
  for mutant in mutants.find(sources) { Console.print(report.describe(mutant, sources)) }
}

fn main() -> u8 {
  options = cli.read<Options>("linkmut") catch e { return cli.report(e) }
  list_mutants(options) catch e { return io.report(2, "linkmut: {e}") }
  0
}
