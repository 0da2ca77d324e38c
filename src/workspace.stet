// A folder that looks like the project, for one run of the tests at a time. Most of its files
// are hard links, and those stay from one run to the next, so a run costs only a look at each file.
import file_details
import io
import system
import ./disk
import ./links
import ./mutants { Source }
import ./project { Entry }
import ./redirect { FileRedirect }
import ./snapshot { Snapshot }
import ./stamps { Damage, Stamp }

// What all of a session's workspaces have in common.
pub data Layout {
  project_name: Text,       // the name of the project's folder, which some tools depend on
  scratch_path: Text,       // absolute
  with_mutants: Set<Text>,  // the files that runs may have new versions of
}

// How a workspace gets a file.
type Supply =
  | hard_link        // stays from run to run
  | lasting_copy     // stays too, so it's watched as the snapshot is
  | fresh_copy       // is made anew for each run
  | redirected_copy  // is a fresh copy, with the workspace's path in place of the project's

fn Layout.supply_of(self, snapshot: Snapshot, entry: Entry) -> Supply {
  if snapshot.with_project_path.has(entry.path) { return :redirected_copy }
  if snapshot.leaked.has(entry.path) { return :fresh_copy }

  // A program can't be rewritten while another run executes it. And swapping a link for a mutant
  // would change the ctime of a file that other runs are reading.
  is_program = entry.mode & 0o111 != 0
  if is_program or @with_mutants.has(entry.path) { :lasting_copy } else { :hard_link }
}

pub type Workspace {
  layout: Layout,
  // The run's own folder. Each run gets a new one, so that a cache outside the workspace can't take
  // it for an earlier run.
  home: Text,
  // The folders, hard links and lasting copies that are in place.
  present: Set<Text> = Set(),
  // How many hard links it should have, and whether it can be used again with the ones that it has.
  link_count: Size = 0,
  pub readonly is_linked: Bool = false,
  // The stamps that its copies were made with.
  lasting_copies: Map<Text, Stamp> = Map(),
  fresh_copies: Map<Text, Stamp> = Map(),
  // What was found by reading lasting copies, just before they were removed.
  silent_damage: Map<Text, Damage> = Map(),
  // The marks that the folders were made with, and whether a run has changed those of any.
  first_marks: Marks? = none,
  is_marked: Bool = false,
}

// What a run can leave on a folder that `prepare` doesn't set. An ACL is an attribute too.
data Marks { user: Int, group: Int, attributes: List<List<u8>> }

fn marks_of(folder: io.Folder) -> Marks {
  metadata = file_details.metadata_of(folder)
  attributes = file_details.attributes(folder) catch io.Error { reason: :unsupported, .. } { [] }
  Marks { user: metadata.user, group: metadata.group, attributes }
}

pub fn Workspace.new(take layout: Layout) -> Workspace { Workspace { layout, home: "run-0" } }

// These paths start at the scratch folder.
pub fn Workspace.top(self) -> Text { "{@home}/{@layout.project_name}" }
pub fn Workspace.temp_folder(self) -> Text { "{@top()}.tmp" }
pub fn Workspace.log(self) -> Text { "{@top()}.log" }
fn Workspace.place_of(self, path: Str) -> Text { project.join(@top(), path) }

pub fn Workspace.absolute(self, place: Str) -> Text { "{@layout.scratch_path}/{place}" }

// Fills a new or cleaned workspace, with `new_files` in place of those that have their paths. None
// of those may be a file that's linked.
pub fn Workspace.prepare(edit self, edit snapshot: Snapshot, run_number: Int, new_files: [Source]) {
  // It swaps in each of `new_files` that the project has, and nothing else.
  claim before Workspace.swap_in(_, _, entry, contents) {
    new_files.any(file => file.path == entry.path and file.contents == contents)
  }

  claim if succeeds {
    every entry in snapshot.entries {
      if new_files.any(file => file.path == entry.path) {
        any Workspace.swap_in(_, _, swapped, _) returned _ { swapped.path == entry.path }
      }
    }
  }

  // A file with the project's path in it is never linked or copied as it is.
  claim before Snapshot.link(_, path, _) { not (old snapshot).with_project_path.has(path) }
  claim before Snapshot.copy_to(_, entry, _) {
    not (old snapshot).with_project_path.has(entry.path)
  }

  // No link is made or undone in a workspace that has them all.
  claim if old @is_linked { Snapshot.link never called and Snapshot.unlink never called }

  if not @is_linked { @link(edit snapshot) }
  old_home = @home
  @choose_home(run_number, snapshot.file_redirect)
  @fresh_copies.clear()
  snapshot.scratch.rename(old_home, @home, durable: false)
  disk.make_folder(snapshot.scratch, @temp_folder())

  new_contents = Map.of(new_files, file => (file.path, file.contents))
  new_dates = snapshot.new_dates(Set.of(new_contents.keys()))
  for entry in snapshot.entries {
    if new_contents.get(entry.path) is some(contents) {
      @drop_lasting_copy(snapshot, entry.path)
      @swap_in(snapshot, Entry { ..entry, modified: new_dates[entry.path] }, contents)
    } else if not @present.has(entry.path) {
      place = @place_of(entry.path)
      match entry.kind {
        :folder => disk.make_folder(snapshot.scratch, place)
        :file => match @layout.supply_of(snapshot, entry) {
          :redirected_copy => snapshot.redirect_to(entry, place, @absolute(@top()))
          :fresh_copy => @fresh_copies[entry.path] = snapshot.copy_to(entry, place)
          :lasting_copy => @lasting_copies[entry.path] = snapshot.copy_to(entry, place)
          :hard_link => panic("the links are all in place")
        }
        :link(target) => links.create(snapshot.scratch, place, target)
      }
    }
  }

  // This comes last, since a folder may be read-only, and filling it changes its time.
  for entry in snapshot.entries {
    if entry.kind is not :folder { continue }
    file_details.set_metadata(
      snapshot.scratch,
      @place_of(entry.path),
      mode: entry.mode,
      modified: entry.modified,
    )
  }
}

// Makes the folders and the hard links that a new or cleaned workspace lacks.
fn Workspace.link(edit self, edit snapshot: Snapshot) {
  if @is_marked { @start_over(edit snapshot) }
  if @present.is_empty() {
    disk.make_folder(snapshot.scratch, @home)
    @first_marks = marks_of(snapshot.scratch.subfolder(@home))
  }

  @link_count = 0
  for index in 0..snapshot.entries.size {
    entry = snapshot.entries[index]
    if entry.kind is :folder {
      if @present.add(entry.path) { disk.make_folder(snapshot.scratch, @place_of(entry.path)) }
    } else if entry.kind is :file and @layout.supply_of(snapshot, entry) is :hard_link {
      if @present.add(entry.path) { snapshot.link(entry.path, @place_of(entry.path)) }
      @link_count += 1
    }
  }

  @is_linked = true
}

// Removes a cleaned workspace. Its links go first, or their loss would look like a leak.
fn Workspace.start_over(edit self, edit snapshot: Snapshot) {
  for path in @present.keys() {
    if @lasting_copies.has(path) {
      @drop_lasting_copy(snapshot, path)
    } else if not snapshot.has_folder(path) {
      snapshot.unlink(path, @place_of(path))
    }
  }

  @remove(snapshot)
  @present.clear()
  @is_marked = false
}

// Removes the lasting copy at `path`, if there is one.
fn Workspace.drop_lasting_copy(edit self, snapshot: Snapshot, path: Str) {
  if @lasting_copies.swap_remove(path) is none { return }
  if not snapshot.has_original_bytes(path, @place_of(path)) { @silent_damage[path] = :written }
  snapshot.scratch.remove(@place_of(path), durable: false)
}

// A redirected file keeps its date, so it mustn't keep its size too. A cache that goes by those, as
// Python's bytecode does, would pass for current and lead back to the project.
fn Workspace.choose_home(edit self, run_number: Int, file_redirect: FileRedirect) {
  @home = "run-{run_number}"
  if file_redirect.is_path_as_long_as(@absolute(@top())) { @home += "_" }
}

// The file has to be a new one. Writing to a link, or dating it, would alter every workspace.
fn Workspace.swap_in(self, snapshot: Snapshot, entry: Entry, contents: [u8]) {
  claim before disk.create_file(_, path, _, _) { path == @place_of(entry.path) }
  claim before io.File.add(_, bytes) {
    bytes == snapshot.file_redirect.apply(contents, @absolute(@top()))
  }

  claim if succeeds { io.File.add.calls.size == 1 }

  redirected = snapshot.file_redirect.apply(contents, @absolute(@top()))
  disk.create_file(snapshot.scratch, @place_of(entry.path), entry, file => file.add(redirected))
}

// After a run, removes everything but the project's folders, and the hard links and lasting copies
// that are still there. Returns the paths of the fresh copies that the run changed or removed.
pub fn Workspace.clean(edit self, snapshot: Snapshot) -> List<Text> {
  scratch = snapshot.scratch
  @present.clear()
  var pending = List<Text>(), untouched = Set<Text>(), links_left = 0
  if @open_home(snapshot) { pending.push("") } else { @remove(snapshot) }

  while pending.pop() is some(folder) {
    @present.add(folder)
    for found in @open_folder(scratch, @place_of(folder)).list() {
      path = project.join(folder, found.name)
      if found.stat.kind is :folder and snapshot.has_folder(path) {
        pending.push(path)
      } else if snapshot.shares(path, found.stat) {
        @present.add(path)
        links_left += 1
      } else if @is_lasting_copy(path, found.stat) {
        @present.add(path)
      } else {
        if @is_untouched_fresh_copy(snapshot, path) { untouched.add(path) }
        disk.remove(scratch, @place_of(path))
      }
    }
  }

  // A run can lose links without damaging them, by moving their folder out of the workspace.
  @is_linked = not @is_marked and not @present.is_empty() and links_left == @link_count
  @fresh_copies.keys().filter(path => not untouched.has(path))
}

fn Workspace.is_lasting_copy(self, path: Str, found: system.Stat) -> Bool {
  found.kind is :file and @lasting_copies.get(path)?.inode == found.inode
}

// Returns the lasting copies that have been touched. The workspace has to be cleaned first.
pub fn Workspace.find_damage(self, snapshot: Snapshot) -> Map<Text, Damage> {
  var damaged = Map<Text, Damage>()
  for path, stamp in @lasting_copies {
    if not @present.has(path) {
      damaged[path] = :touched
    } else if stamp.damage(stamps.read(snapshot.scratch, @place_of(path))) is some(damage) {
      damaged[path] = damage
    }
  }

  damaged
}

// Reads the lasting copies, and returns those that have or had a write which left no stamp.
pub fn Workspace.find_silent_damage(self, snapshot: Snapshot) -> Map<Text, Damage> {
  var damaged = copy @silent_damage
  for path, _ in @lasting_copies {
    if not snapshot.has_original_bytes(path, @place_of(path)) { damaged[path] = :written }
  }

  damaged
}

// Opens a folder that will be used again, whatever a run did to its mode.
fn Workspace.open_folder(edit self, scratch: io.Folder, place: Str) -> io.Folder {
  file_details.set_metadata(scratch, place, mode: 0o700)
  folder = scratch.subfolder(place)
  if marks_of(folder) != @first_marks { @is_marked = true }
  folder
}

fn Workspace.is_untouched_fresh_copy(self, snapshot: Snapshot, path: Str) -> Bool {
  stamp = @fresh_copies.get(path) else return false
  place = @place_of(path)
  stamps.read(snapshot.scratch, place) == stamp and snapshot.has_original_bytes(path, place)
}

// Empties the run's own folder but for the workspace, and returns whether that's still there.
fn Workspace.open_home(edit self, snapshot: Snapshot) -> Bool {
  scratch = snapshot.scratch
  if file_details.metadata_in(scratch, @home)?.kind != :folder { return false }
  for name in @open_folder(scratch, @home).list_names() {
    if name != @layout.project_name { disk.remove(scratch, "{@home}/{name}") }
  }

  file_details.metadata_in(scratch, @top())?.kind == :folder
}

pub fn Workspace.remove(self, snapshot: Snapshot) { disk.remove(snapshot.scratch, @home) }
