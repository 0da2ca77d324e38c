// The one private copy of the project that every workspace is linked to. A test that changes a
// linked file changes the snapshot, so a second copy, the reserve, is kept to repair it from. The
// project itself won't do for that, since the engineer may be editing it.
import error
import file_details
import io
import system
import tasks
import ./disk
import ./project { Entry }
import ./redirect { FileRedirect }
import ./stamps { Damage, Stamp }

pub type Snapshot {
  // The private folder that holds the snapshot, the reserve and the workspaces.
  pub readonly scratch: io.Folder,
  pub readonly entries: List<Entry>,
  folders: Set<Text>,
  pub readonly file_redirect: FileRedirect,
  // The text files that have the project's path in them.
  pub readonly with_project_path: Set<Text>,
  // What each file's stamp is, unless a test has touched it.
  expected: Map<Text, Stamp>,
  reserve_stamps: Map<Text, Stamp>,
  // The files that a test has damaged.
  pub readonly leaked: Set<Text> = Set(),
}
  // Every file has a stamp.
  claim every entry in @entries {
    if entry.kind is :file { @expected.has(entry.path) }
  }

  // A file that has leaked is never shared again.
  claim every method {
    every path in old @leaked { @leaked.has(path) }
  }

  // Short of a repair, nothing makes a write or a change of mode the expected state.
  claim every method except [repair] {
    every path, was in old @expected {
      @expected.get(path) is some(now)
        and now.inode == was.inode
        and now.size == was.size
        and now.modified == was.modified
        and now.mode == was.mode
    }
  }

fn in_snapshot(path: Str) -> Text { project.join("snapshot", path) }
fn in_reserve(path: Str) -> Text { project.join("reserve", path) }

// Copies the project's files. They're never linked to, since even that would change them.
pub fn Snapshot.create(
  top: io.Folder,
  take file_redirect: FileRedirect,
  take entries: List<Entry>,
  take scratch: io.Folder,
) -> Snapshot {
  // Build tools have to see a mutant as newer than anything that was built without it, and some
  // compare only whole seconds. So no copy is dated in the future, and a moment passes after the
  // newest.
  now = system.FileTime.of(Clock.now())
  for edit entry in entries {
    if entry.modified > now { entry.modified = now }
  }

  var folders = Set<Text>(), with_project_path = Set<Text>(), reserve_stamps = Map<Text, Stamp>()
  for entry in entries {
    if not tasks.yield_now() { fail top.error(entry.path, :canceled) }
    match entry.kind {
      :folder => {
        folders.add(entry.path)
        disk.make_folder(scratch, in_reserve(entry.path))
        disk.make_folder(scratch, in_snapshot(entry.path))
      }
      :file => {
        disk.copy_file(top.open(entry.path), scratch, in_reserve(entry.path), entry)
        reserve_stamps[entry.path] = stamps.read_existing(scratch, in_reserve(entry.path))
        copy_from_reserve(scratch, entry)
        if file_redirect.applies_to(scratch.open(in_reserve(entry.path))) {
          with_project_path.add(entry.path)
        }
      }
      :link(_) => {}  // Each workspace makes its own.
    }
  }

  if entries.max_by(entry => entry.modified) is some(newest) {
    _ = tasks.sleep(max(newest.modified.moment() + 1.1s - Clock.now(), 0s))
  }

  expected = read_stamps(scratch, entries)
  Snapshot { scratch, entries, folders, file_redirect, with_project_path, expected, reserve_stamps }
}

fn copy_from_reserve(scratch: io.Folder, entry: Entry) {
  disk.copy_file(scratch.open(in_reserve(entry.path)), scratch, in_snapshot(entry.path), entry)
}

fn Snapshot.read_stamp(self, path: Str) -> Stamp? { stamps.read(@scratch, in_snapshot(path)) }

fn read_stamps(scratch: io.Folder, entries: [Entry]) -> Map<Text, Stamp> {
  var found = Map<Text, Stamp>()
  for entry in entries {
    if entry.kind is :file {
      found[entry.path] = stamps.read_existing(scratch, in_snapshot(entry.path))
    }
  }

  found
}

pub fn Snapshot.files(self) -> io.Folder { @scratch.subfolder(in_snapshot("")) }

pub fn Snapshot.has_folder(self, path: Str) -> Bool { @folders.has(path) }

// Whether a workspace's file at `path` is a link to the snapshot's, as it should be.
pub fn Snapshot.shares(self, path: Str, found: system.Stat) -> Bool {
  found.kind is :file and @expected.get(path)?.inode == found.inode and not @leaked.has(path)
}

// Gives a workspace the file at `path`. `place` starts at the scratch folder.
pub fn Snapshot.link(edit self, path: Str, place: Str) {
  // Only a file that's checked for damage is linked, and never a program or one that has leaked.
  proved require @entries.any(entry => {
    entry.kind is :file and entry.path == path and entry.mode & 0o111 == 0
  })

  proved require not @leaked.has(path)
  claim before file_details.make_hard_link_in(_, from, _) { from == in_snapshot(path) }

  before = @read_stamp(path)
  file_details.make_hard_link_in(@scratch, in_snapshot(path), place)
  @allow_for_relinking(path, before)
}

// Undoes `link`.
pub fn Snapshot.unlink(edit self, path: Str, place: Str) {
  before = @read_stamp(path)
  @scratch.remove(place, durable: false)
  @allow_for_relinking(path, before)
}

fn Snapshot.allow_for_relinking(edit self, path: Str, before: Stamp?) {
  after = @read_stamp(path)
  edit expected = @expected.get(path) else panic("only the snapshot's files are linked")
  expected = expected.after_relinking(before, after)
}

// Returns a date for each of `paths` that's newer than any in the snapshot. The oldest file gets
// the newest date, so that if one of them was generated from another, it's out of date too.
pub fn Snapshot.new_dates(self, paths: Set<Text>) -> Map<Text, system.FileTime> {
  var dates = Map<Text, system.FileTime>()
  now = stamps.touch(@scratch).moment()
  files = @entries.filter(entry => paths.has(entry.path))
  for rank, file in files.sorted_by(entry => entry.modified) {
    dates[file.path] = system.FileTime.of(now - rank * 1us)
  }

  dates
}

// Gives a workspace a real copy, and returns its stamp.
pub fn Snapshot.copy_to(self, entry: Entry, place: Str) -> Stamp {
  disk.copy_file(@scratch.open(in_snapshot(entry.path)), @scratch, place, entry)
  stamps.read_existing(@scratch, place)
}

// Gives a workspace a real copy, with its own absolute path in place of the project's.
pub fn Snapshot.redirect_to(self, entry: Entry, place: Str, workspace: Str) {
  original = @scratch.open(in_snapshot(entry.path))
  disk.create_file(@scratch, place, entry, file => {
    @file_redirect.apply_to_file(original, workspace, piece => file.add(piece))
  })
}

// Returns the files that have been touched since the last repair.
pub fn Snapshot.find_damage(self) -> Map<Text, Damage> {
  // A file is left out only if it has just been seen with the very stamp that's expected.
  claim if succeeds {
    every path, stamp in @expected {
      result.has(path)
        or any Snapshot.read_stamp(_, looked_at) returned found {
          looked_at == path and found == stamp
        }
    }
  }

  // That goes for every file of the project, and it's the snapshot's copy that's looked at.
  claim if succeeds {
    every entry in @entries {
      if entry.kind is :file and not result.has(entry.path) {
        any stamps.read(_, place) returned found {
          place == in_snapshot(entry.path)
            and found is some(stamp)
            and @expected.get(entry.path) == stamp
        }
      }
    }
  }

  var damaged = Map<Text, Damage>()
  for path, stamp in @expected {
    if stamp.damage(@read_stamp(path)) is some(damage) { damaged[path] = damage }
  }

  damaged
}

// Returns the files that have one of these inodes. A lock leaves no stamp, but it's held against
// every workspace that's linked to the file.
pub fn Snapshot.find_locked(self, inodes: Set<Int>) -> Map<Text, Damage> {
  var locked = Map<Text, Damage>()
  for path, stamp in @expected {
    if inodes.has(stamp.inode) { locked[path] = :locked }
  }

  locked
}

// Whether the file at `place` still has the bytes that the project had at `path`.
pub fn Snapshot.has_original_bytes(self, path: Str, place: Str) -> Bool {
  disk.have_same_bytes(@scratch, in_reserve(path), place)
}

// Reads every file, to find the writes that leave no stamp, as one through a memory mapping on
// tmpfs may.
pub fn Snapshot.find_silent_damage(self) -> Map<Text, Damage> {
  // A file is left out only if it has just been found to have the same bytes as its reserve.
  claim if succeeds {
    every entry in @entries {
      if entry.kind is :file and not result.has(entry.path) {
        any disk.have_same_bytes(_, reserve, place) returned true {
          reserve == in_reserve(entry.path) and place == in_snapshot(entry.path)
        }
      }
    }
  }

  var damaged = Map<Text, Damage>()
  for path, _ in @expected {
    if not tasks.yield_now() { fail @scratch.error(path, :canceled) }
    if not @has_original_bytes(path, in_snapshot(path)) { damaged[path] = :written }
  }

  damaged
}

// Restores the damaged files, and stops sharing them. No test may be running, and the workspaces
// have to be gone. A file can leak only once, so the runs can't be repeated forever.
pub fn Snapshot.repair(edit self, damaged: Map<Text, Damage>) {
  // Each damaged file is copied again, and from then on it isn't shared.
  claim if succeeds {
    every entry in @entries {
      if damaged.has(entry.path) {
        @leaked.has(entry.path)
          and any copy_from_reserve(_, restored) returned _ { restored == entry }
      }
    }
  }

  for entry in @entries {
    if not damaged.has(entry.path) { continue }
    is_reserve_intact =
      stamps.read(@scratch, in_reserve(entry.path)) == @reserve_stamps.get(entry.path)
    if not is_reserve_intact or not @leaked.add(entry.path) {
      fail error.other(
        "the tests reach outside their workspace, and damage the snapshot of {entry.path}"
      )
    }

    disk.remove(@scratch, in_snapshot(entry.path))
    copy_from_reserve(@scratch, entry)
  }

  @expected = read_stamps(@scratch, @entries)
}
