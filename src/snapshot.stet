// The one private copy of the project that every workspace is linked to.
import file_details
import io
import system
import tasks
import ./disk
import ./project { Entry }

pub type Snapshot {
  // The private folder that holds the snapshot and the workspaces.
  pub readonly scratch: io.Folder,
  pub readonly entries: List<Entry>,
  folders: Set<Text>,
  inodes: Map<Text, Int>,
}

fn in_snapshot(path: Str) -> Text { project.join("snapshot", path) }

// Copies the project's files. They're never linked to, since even that would change them.
pub fn Snapshot.create(
  top: io.Folder,
  take entries: List<Entry>,
  take scratch: io.Folder,
) -> Snapshot {
  // Build tools have to see a mutant as newer than anything that was built without it, and some
  // compare only whole seconds. So no copy is dated in the future, and a moment passes after the
  // newest.
  now = system.FileTime.of(Clock.now())
  for edit entry in entries {
    if entry.modified > now { entry.modified = now }
  }

  var inodes = Map<Text, Int>()
  for entry in entries {
    if not tasks.yield_now() { fail top.error(entry.path, :canceled) }
    to = in_snapshot(entry.path)
    match entry.kind {
      :folder => disk.make_folder(scratch, to)
      :file => {
        disk.copy_file(top.open(entry.path), scratch, to, entry)
        inodes[entry.path] = scratch.open(to).stat().inode
      }
      :link(_) => {}  // Each workspace makes its own.
    }
  }

  if entries.max_by(entry => entry.modified) is some(newest) {
    _ = tasks.sleep(max(newest.modified.moment() + 1.1s - Clock.now(), 0s))
  }

  folders = Set.of(entries.filter(entry => entry.kind is :folder).map(entry => entry.path))
  Snapshot { scratch, entries, folders, inodes }
}

pub fn Snapshot.files(self) -> io.Folder { @scratch.subfolder(in_snapshot("")) }

pub fn Snapshot.has_folder(self, path: Str) -> Bool { @folders.has(path) }

// Whether a workspace's file at `path` is a link to the snapshot's.
pub fn Snapshot.shares(self, path: Str, found: system.Stat) -> Bool {
  found.kind is :file and @inodes.get(path) == found.inode
}

// Gives a workspace the file at `path`. `to` starts at the scratch folder.
pub fn Snapshot.link(self, path: Str, to: Str) {
  file_details.make_hard_link_in(@scratch, in_snapshot(path), to)
}
