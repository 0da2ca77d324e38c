// Starts the engineer's test command.
import exec
import system
import unix { Process }

// The limits are in bytes, for each process.
pub data Launcher { command: List<Text>, memory_limit: Int, file_size_limit: Int }

// Where one run works, by absolute paths. With no `log`, its output is discarded.
pub data Places { workspace: Text, temp_folder: Text, log: Text? }

pub fn Launcher.start(self, places: Places, timeout: Duration?) -> exec.StartResult {
  options = exec.Start {
    folder: system.any_path(places.workspace),
    // A pipe would make the tests wait whenever this program is busy with another workspace.
    output: if places.log is some(log) { :file(system.any_path(log), :append) } else { :discard },
    error: :same_as_output,
    env: [exec.Variable { name: "TMPDIR", value: places.temp_folder }],
    // The run ends only when all its processes have, even those that left the group.
    group: :tree(0s),
    limits: [
      limit(:core, 0),
      limit(:heap, @memory_limit),
      limit(:file_size, @file_size_limit),
      limit(:cpu, cpu_seconds(timeout)),
    ],
  }

  exec.start(exec.any_program(@command[0], @command[1..]), options)
}

// This only stops a loop while the runner is suspended, so it's more than all the cores could use
// before the timeout.
fn cpu_seconds(timeout: Duration?) -> Int {
  time = timeout else return unix.unlimited
  (time * 2 * Process.cpu_count()).seconds() + 1
}

// Never raises a limit that this program was started with.
fn limit(resource: unix.Resource, wanted: Int) -> exec.ResourceLimit {
  :ok(soft, hard) = Process.resource_limit(resource) else panic("Linux has all of these limits")

  // At the hard limit on CPU time the signal is SIGKILL, which would look like a crash.
  wanted_hard = if resource is :cpu { hard } else { min(wanted, hard) }
  exec.ResourceLimit { resource, soft: min(wanted, soft), hard: wanted_hard }
}
