// File operations for scratch space. None of them syncs, since nothing there outlives the program.
import codec
import file_details
import io
import tasks
import ./project { Entry }

pub fn make_folder(scratch: io.Folder, path: Str) {
  scratch.make_folders(path, mode: 0o700, durable: false)
}

// Makes a new file for `fill` to write, with the mode and the time of `like`.
pub fn create_file(scratch: io.Folder, path: Str, like: Entry, fill: fn(io.File) fails io.Error) {
  file = scratch.create_new(path, replacing: none)
  fill(file)
  file_details.set_metadata(file, mode: like.mode, modified: like.modified)
  file.close()
}

// Makes a real copy at `to`.
pub fn copy_file(from: io.File, scratch: io.Folder, to: Str, like: Entry) {
  create_file(scratch, to, like, file => from.read_with(chunk => file.add(chunk)))
}

// Removes whatever is at `path`, even if a test has left read-only folders in it. An endless loop
// may also have nested folders 100,000 deep, which would take `remove_tree` many minutes. So each
// folder is moved to the top of the scratch folder, and emptied there.
pub fn remove(scratch: io.Folder, path: Str) {
  var moved = List<Text>()
  remove_or_move_up(scratch, path, edit moved)
  while moved.pop() is some(folder) {
    for name in scratch.list_names(folder) {
      remove_or_move_up(scratch, "{folder}/{name}", edit moved)
    }

    scratch.remove(folder, durable: false)
  }
}

fn remove_or_move_up(scratch: io.Folder, path: Str, edit moved: List<Text>) {
  found = file_details.metadata_in(scratch, path) else return
  if found.kind is not :folder { return scratch.remove(path, durable: false) }
  file_details.set_metadata(scratch, path, mode: 0o700)
  name = "removing-{found.inode}"
  scratch.rename(path, name, durable: false)
  moved.push(name)
}

// Makes a private folder inside `place`.
pub fn create_scratch(place: Path) -> Path {
  // `make_folder` fails if the name is taken, so this never returns a folder that was there before.
  claim never uses files except [file_details.make_folder]
  claim if succeeds {
    last file_details.make_folder(made, _, _) returned _ and made == result
  }

  name = "linkmut-{codec.hex(Random.bytes(8))}"
  path: Path = "{place}/{name}"
  file_details.make_folder(path, 0o700, durable: false)
  path
}

// After a signal, std's `with_temp_folder_in` would give up in 5 s, which is too soon for a large
// project. A failure here is no reason to lose the session's findings.
pub fn remove_scratch(path: Path) {
  claim before io.remove(removed, _) { removed == path }

  tasks.uncanceled(forever, () => {
    scratch = io.Folder.open_to_edit(path)
    for name in scratch.list_names() { remove(scratch, name) }
    io.remove(path, durable: false)
  }) catch e {
    io.print_error("warning: couldn't remove {e}")
  }
}

const piece_size = 1 << 16

pub fn have_same_bytes(scratch: io.Folder, path: Str, other_path: Str) -> Bool {
  file = scratch.open(path)
  other = scratch.open(other_path)
  size = file.size()
  if other.size() != size { return false }
  for at in 0..size by piece_size {
    length = min(piece_size, size - at)
    if file.read_exact(at, length) != other.read_exact(at, length) { return false }
  }

  true
}
