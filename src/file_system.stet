// What Linux says of the file system that a folder is on.
import io
import system

// `kind` is a name such as "ext4", and `device` has its major and minor numbers.
pub data FileSystem { kind: Text, device: List<Int> }

// Returns none where /proc isn't mounted.
pub fn FileSystem.of(real_path: Str) -> FileSystem? {
  mounts = io.read("/proc/self/mountinfo") catch io.Error { reason: :missing, .. } { return none }
  find_mount(system.decode_file_name(mounts), real_path)
}

// A line is "ID PARENT MAJOR:MINOR ROOT PLACE OPTIONS... - KIND ...". A later mount hides an
// earlier one at the same place.
fn find_mount(mounts: Str, real_path: Str) -> FileSystem? {
  path = "{escaped(real_path)}/"
  var found: FileSystem? = none, longest = 0
  for line in mounts.lines() {
    (before, some(after)) = line.cut_text(" - ") else continue
    [_, _, device, _, place, ..] = before.split(' ').list() else continue
    if place.size >= longest and path.starts_with("{place.trim_suffix("/")}/") {
      found = FileSystem {
        kind: after.cut(' ').0,
        device: device.split(':').filter_map(number => number.to_int()),
      }

      longest = place.size
    }
  }

  found
}

fn escaped(path: Str) -> Text {
  path.replace("\\", `\134`).replace(" ", `\040`).replace("\t", `\011`).replace("\n", `\012`)
}

// Whether a write through a memory mapping can leave a file's times as they were.
pub fn FileSystem.can_hide_writes(self) -> Bool { @kind is "tmpfs" | "ramfs" }

// Returns the inodes that some process has an exclusive lock on, or is waiting for one.
pub fn FileSystem.locked_inodes(self) -> Set<Int> {
  locks = io.read_text("/proc/locks") catch io.Error { reason: :missing, .. } { "" }
  @find_locks(locks)
}

// A line ends with "WRITE PID MAJOR:MINOR:INODE FROM TO", and those two numbers are in hex.
fn FileSystem.find_locks(self, locks: Str) -> Set<Int> {
  Set.of(locks.lines().filter_map(line => {
    ["WRITE", _, file, _, _] = line.words().list().last_items(5) else return none
    [major, minor, inode] = file.split(':').list() else return none
    is_here = @device == [try major.parse_digits(16), try minor.parse_digits(16)]
    if is_here { inode.to_int() } else { none }
  }))
}
