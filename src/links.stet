// Rewrites a project's symbolic links for its copies. Copied as they are, an absolute link would
// lead a test back into the project, and a relative one that leaves the project would break.
import error
import file_details
import io
import system
import unix { FileControl }
import ./project { Entry }

// Linux gives up on a path after following this many links.
const max_links = 40

// The names that lead from the root to a place.
type Names = List<Text>

data Destination { names: Names, was_always_inside: Bool }

fn names_of(path: Str) -> Names {
  path.split('/').filter(name => name is not "" | ".").map(name => copy name)
}

fn absolute(names: [Text]) -> Text { "/" + names.join("/") }
fn is_within(names: [Text], folder: [Text]) -> Bool { names.first_items(folder.size) == folder }

fn target_at(names: [Text]) -> Text? {
  path = system.any_path(absolute(names))

  // A test can't go through a folder that's denied to this user either.
  metadata = file_details.metadata(path, follow: false) catch io.Error { reason: :denied, .. } {
    none
  }

  if metadata?.kind != :link { return none }
  system.decode_file_name(file_details.link_target(path))
}

// Follows the link at `path` as the kernel would, to a place that needn't exist. Returns none for a
// loop.
fn follow(top: [Text], path: Str) -> Destination? {
  var names = copy top, pending = names_of(path).reversed(), followed = 0, was_always_inside = true
  while pending.pop() is some(name) {
    if name == ".." { _ = names.pop() } else { names.push(name) }
    if target_at(names) is some(target) {
      followed += 1
      if followed > max_links { return none }
      if target.starts_with("/") { names.clear() } else { _ = names.pop() }
      pending.append(names_of(target).reversed())
    }

    if not is_within(names, top) { was_always_inside = false }
  }

  Destination { names, was_always_inside }
}

fn target_for_copy(top: [Text], path: Str, target: Str) -> Text {
  Destination { names, was_always_inside } = follow(top, path) else return target
  if was_always_inside { return target }
  if is_within(names, top) {
    steps = List.filled(path.count("/"), copy "..") + names[top.size..]
    return if steps.is_empty() { "." } else { steps.join("/") }
  }

  if is_within(top, names) {
    fail error.other(
      "the link {path} leads to a folder above the project, so leave it out with --exclude"
    )
  }

  if names_of(target).has("..") { absolute(names) } else { target }
}

// `real_top` is the project's absolute path, with no links in it.
pub fn retarget(edit entries: [Entry], real_top: Str) {
  top = names_of(real_top)
  for edit entry in entries {
    if entry.kind is :link(target) { entry.kind = :link(target_for_copy(top, entry.path, target)) }
  }
}

// Creates a link at `path` below `folder`, wherever it leads.
pub fn create(folder: io.Folder, path: Str, target: Str) {
  folder.with_parent(path, (parent, name) => {
    made = FileControl.any_link_in(
      system.raw_name_bytes(target),
      parent.handle,
      system.raw_name_bytes(name),
    )
    if made is :failed(reason) { fail reason }
  })
}
