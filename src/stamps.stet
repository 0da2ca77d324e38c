// Tells whether anyone has touched a file, without reading it.
import file_details
import io
import system { FileTime }
import tasks

// The kernel sets `changed` (the ctime) at a change of any kind, through any of a file's names, and
// no program can set it back. So it shows even a change that was undone. The other fields say what
// kind of change it was.
pub data Stamp {
  inode: Int,
  size: Int,
  modified: FileTime,
  mode: Int,
  links: Int,
  changed: FileTime,
}

pub table Damage | description: Str {
  replaced       | "was removed from the snapshot"
  written        | "was written to"
  mode           | "had its mode changed"
  touched        | "was removed, replaced, linked to, or changed and put back"
  locked         | "was locked"
}

// Adds what another look has found. Where both have a file, that look's account stands.
pub fn add_damage(edit damaged: Map<Text, Damage>, found: Map<Text, Damage>) {
  for path, damage in found { damaged[path] = damage }
}

// Returns none if the file is gone.
pub fn read(scratch: io.Folder, path: Str) -> Stamp? {
  // The stamp has the file's real ctime, which is what shows a change that was undone.
  claim if succeeds and result is some(stamp) {
    any file_details.metadata_in(_, looked_at) returned some(found) {
      looked_at == path and stamp.changed == found.changed
    }
  }

  metadata = try file_details.metadata_in(scratch, path)
  Stamp {
    inode: metadata.inode,
    size: metadata.size,
    modified: metadata.modified,
    mode: metadata.mode,
    links: metadata.links,
    changed: metadata.changed,
  }
}

pub fn read_existing(scratch: io.Folder, path: Str) -> Stamp {
  read(scratch, path) else fail scratch.error(path, :missing)
}

pub fn Stamp.damage(self, now: Stamp?) -> Damage? {
  // Any difference at all is damage.
  claim (result is none) == (now == self)

  found = now else return :replaced
  if found.inode != @inode { return :replaced }
  if found.size != @size or found.modified != @modified { return :written }
  if found.mode != @mode { return :mode }
  if found == self { none } else { :touched }
}

// Adding or removing a hard link changes a stamp too. Given the stamps from just before and just
// after this program did that, returns the one to expect from now on.
pub fn Stamp.after_relinking(self, before: Stamp?, after: Stamp?) -> Stamp {
  // That never excuses earlier damage, or a write or a change of mode in the meantime.
  claim if before != self { result == self }
  claim result.inode == @inode and result.size == @size
  claim result.modified == @modified and result.mode == @mode

  if before == self and after is some(now) {
    Stamp { ..self, links: now.links, changed: now.changed }
  } else {
    self
  }
}

// File times advance in ticks of up to 10 ms, or a second on old disks. Once this returns, any
// change will give a file a stamp that it hasn't had.
pub fn wait_for_tick(scratch: io.Folder) {
  first = touch(scratch)
  while touch(scratch) == first and tasks.sleep(1ms) is :woke {}
}

// Returns the time by the file system's clock, which may lag behind the real one.
pub fn touch(scratch: io.Folder) -> FileTime {
  file_details.set_metadata(scratch, mode: 0o700)
  file_details.metadata_of(scratch).changed
}
