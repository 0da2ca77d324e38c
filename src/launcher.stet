// Starts the engineer's test command.
import exec
import system
import unix { Process }
import ./redirect { CommandRedirect }

// In bytes, for each process.
pub data Limits { memory: Int, file_size: Int }

pub type Launcher {
  command: List<Text>,
  limits: Limits,
  variables: Map<Text, Text>,
  redirect: CommandRedirect,
} where not command.is_empty()

// `real_top` is the project's absolute path.
pub fn Launcher.new(command: [Text], limits: Limits, real_top: Str) -> Launcher {
  var variables = Map<Text, Text>()
  for name in Env.names() {
    // Each run has its own of these two.
    if name is not "PWD" | "TMPDIR" and Env.get_any(name) is some(value) {
      variables[name] = "{value}"
    }
  }

  Launcher {
    command,
    limits,
    variables,
    redirect: CommandRedirect(real_top, command + variables.values()),
  }
}

// Where one run works, by absolute paths. With no `log`, its output is discarded.
pub data Places { workspace: Text, temp_folder: Text, log: Text? }

pub fn Launcher.start(self, places: Places, timeout: Duration?) -> exec.StartResult {
  // The tests start in the workspace, and the runtime is told to end all their processes.
  claim before exec.start(_, options) {
    options.folder == system.any_path(places.workspace) and options.group == :tree(0s)
  }

  var env: List<exec.Variable> = [exec.Variable { name: "TMPDIR", value: places.temp_folder }]
  for name, inherited in @variables {
    value = @redirect.apply(inherited, places.workspace)
    if value != inherited {
      env.push(exec.Variable { name: system.any_setting(name), value })
    }
  }

  options = exec.Start {
    folder: system.any_path(places.workspace),
    // A pipe would make the tests wait whenever this program is busy with another workspace.
    output: if places.log is some(log) { :file(system.any_path(log), :append) } else { :discard },
    error: :same_as_output,
    env,
    // The run ends only when all its processes have, even those that left the group.
    group: :tree(0s),
    limits: [
      limit(:core, 0),
      limit(:heap, @limits.memory),
      limit(:file_size, @limits.file_size),
      limit(:cpu, cpu_seconds(timeout)),
    ],
  }

  words = @command.map(word => @redirect.apply(word, places.workspace))
  exec.start(exec.any_program(words[0], words[1..]), options)
}

// This only stops a loop while the runner is suspended, so it's more than all the cores could use
// before the timeout.
fn cpu_seconds(timeout: Duration?) -> Int {
  time = timeout else return unix.unlimited
  (time * 2 * Process.cpu_count()).seconds() + 1
}

// Never raises a limit that this program was started with.
fn limit(resource: unix.Resource, wanted: Int) -> exec.ResourceLimit {
  :ok(soft, hard) = Process.resource_limit(resource) else panic("Linux has all of these limits")

  // At the hard limit on CPU time the signal is SIGKILL, which would look like a crash.
  wanted_hard = if resource is :cpu { hard } else { min(wanted, hard) }
  exec.ResourceLimit { resource, soft: min(wanted, soft), hard: wanted_hard }
}
