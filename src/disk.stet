// File operations for scratch space. None of them syncs, since nothing there outlives the program.
import file_details
import io
import tasks
import ./project { Entry }

pub fn make_folder(scratch: io.Folder, path: Str) {
  scratch.make_folders(path, mode: 0o700, durable: false)
}

// Makes a real copy at `to`, with the mode and the time of `like`.
pub fn copy_file(from: io.File, scratch: io.Folder, to: Str, like: Entry) {
  file = scratch.create_new(to, replacing: none)
  from.read_with(chunk => file.add(chunk))
  file_details.set_metadata(file, mode: like.mode, modified: like.modified)
  file.close()
}

// Removes whatever is at `path`, even if a test has left read-only folders in it. An endless loop
// may also have nested folders 100,000 deep, which would take `remove_tree` many minutes. So each
// folder is moved to the top of the scratch folder, and emptied there.
pub fn remove(scratch: io.Folder, path: Str) {
  var moved = List<Text>()
  remove_or_move_up(scratch, path, edit moved)
  while moved.pop() is some(folder) {
    for name in scratch.list_names(folder) {
      remove_or_move_up(scratch, "{folder}/{name}", edit moved)
    }

    scratch.remove(folder, durable: false)
  }
}

fn remove_or_move_up(scratch: io.Folder, path: Str, edit moved: List<Text>) {
  found = file_details.metadata_in(scratch, path) else return
  if found.kind is not :folder { return scratch.remove(path, durable: false) }
  file_details.set_metadata(scratch, path, mode: 0o700)
  name = "removing-{found.inode}"
  scratch.rename(path, name, durable: false)
  moved.push(name)
}

// This goes on after Ctrl-C, and for longer than the 5 s that a cleanup gets, as a large project
// needs.
pub fn empty(scratch: io.Folder) {
  tasks.uncanceled(forever, () => {
    for name in scratch.list_names() { remove(scratch, name) }
  })
}

const piece_size = 1 << 16

pub fn have_same_bytes(scratch: io.Folder, path: Str, other_path: Str) -> Bool {
  file = scratch.open(path)
  other = scratch.open(other_path)
  size = file.size()
  if other.size() != size { return false }
  for at in 0..size by piece_size {
    length = min(piece_size, size - at)
    if file.read_exact(at, length) != other.read_exact(at, length) { return false }
  }

  true
}
