// What Linux says of the file system that a folder is on.
import io
import system

// `kind` is a name such as "ext4".
pub data FileSystem { kind: Text }

// Returns none where /proc isn't mounted.
pub fn FileSystem.of(real_path: Str) -> FileSystem? {
  mounts = io.read("/proc/self/mountinfo") catch io.Error { reason: :missing, .. } { return none }
  find_mount(system.decode_file_name(mounts), real_path)
}

// A line is "ID PARENT MAJOR:MINOR ROOT PLACE OPTIONS... - KIND ...". A later mount hides an
// earlier one at the same place.
fn find_mount(mounts: Str, real_path: Str) -> FileSystem? {
  path = "{escaped(real_path)}/"
  var found: FileSystem? = none, longest = 0
  for line in mounts.lines() {
    (before, some(after)) = line.cut_text(" - ") else continue
    place = before.split(' ').get(4) else continue
    if place.size >= longest and path.starts_with("{place.trim_suffix("/")}/") {
      found = FileSystem { kind: after.cut(' ').0 }
      longest = place.size
    }
  }

  found
}

fn escaped(path: Str) -> Text {
  path.replace("\\", `\134`).replace(" ", `\040`).replace("\t", `\011`).replace("\n", `\012`)
}

// Whether a write through a memory mapping can leave a file's times as they were.
pub fn FileSystem.can_hide_writes(self) -> Bool { @kind is "tmpfs" | "ramfs" }
