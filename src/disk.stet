// File operations for scratch space. None of them syncs, since nothing there outlives the program.
import file_details
import file_trees
import io
import unix { FileControl }
import ./project { Entry }

pub fn make_folder(scratch: io.Folder, path: Str) {
  scratch.make_folders(path, mode: 0o700, durable: false)
}

// Makes a real copy at `to`, with the mode and the time of `like`.
pub fn copy_file(from: io.File, scratch: io.Folder, to: Str, like: Entry) {
  file = scratch.create_new(to, replacing: none)
  from.read_with(chunk => file.add(chunk))
  file_details.set_metadata(file, mode: like.mode, modified: like.modified)
  file.close()
}

// Removes whatever is at `path`, even if a test has left read-only folders in it.
pub fn remove(scratch: io.Folder, path: Str) {
  scratch.remove_tree(path, durable: false) catch io.Error { reason: :denied, .. } {
    file_details.set_metadata(scratch, path, mode: 0o700)
    file_trees.walk_in(scratch.subfolder(path), entry => {
      if entry.event is :found(:folder)
          and FileControl.chmod_in(entry.folder, entry.name, 0o700) is :failed(reason) {
        fail reason
      }

      :enter
    })

    scratch.remove_tree(path, durable: false)
  }
}

pub fn empty(scratch: io.Folder) {
  for name in scratch.list_names() { remove(scratch, name) }
}

const piece_size = 1 << 16

pub fn have_same_bytes(scratch: io.Folder, path: Str, other_path: Str) -> Bool {
  file = scratch.open(path)
  other = scratch.open(other_path)
  size = file.size()
  if other.size() != size { return false }
  for at in 0..size by piece_size {
    length = min(piece_size, size - at)
    if file.read_exact(at, length) != other.read_exact(at, length) { return false }
  }

  true
}
