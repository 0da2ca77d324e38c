// Lists and reads the engineer's project. Nothing here can change a file.
import file_details
import io
import system
import ./mutants { Source }
import ./selection { Patterns, Selection }

pub type Kind = folder | file | link(target: Text)

// `path` starts at the project's top, whose own path is empty.
pub data Entry { path: Text, kind: Kind, mode: Mode, modified: system.FileTime }

pub type Mode = Int where 0 <= it <= 0o777

pub fn join(folder: Str, name: Str) -> Text {
  if folder.is_empty() or name.is_empty() { folder + name } else { "{folder}/{name}" }
}

// Lists each folder before what's in it, starting with the top. Sockets, pipes and devices can't be
// copied, and are left out.
pub fn list(top: io.Folder, excluded: Patterns) -> List<Entry> {
  below = top.walk(enter: path => not excluded.covers(path)).map(found => found.name)
  var entries = List<Entry>()
  for path in [""] + below.filter(path => not excluded.covers(path)) {
    metadata = file_details.metadata_in(top, path) else continue
    kind: Kind = match metadata.kind {
      :folder => :folder
      :file => :file
      :link => :link(system.decode_file_name(file_details.link_target_in(top, path)))
      :pipe | :socket | :char_device | :block_device | :unknown => continue
    }

    // This user owns the copy, and has to be able to read it, whoever owns the original.
    mode = (metadata.mode | if kind is :folder { 0o500 } else { 0o400 }) & 0o777
    entries.push(Entry { path, kind, mode, modified: metadata.modified })
  }

  entries
}

// Returns the paths of the files, folders and links below the top. That includes those that are
// excluded, but nothing inside them.
pub fn visible_paths(top: io.Folder, excluded: Patterns) -> List<Text> {
  top
    .walk(enter: path => not excluded.covers(path))
    .filter(found => found.stat.kind is :file | :folder | :link)
    .map(found => found.name)
}

// Returns the path of something that has changed since it was `listed`, if anything has.
pub fn find_change(top: io.Folder, listed: [Entry], excluded: Patterns) -> Text? {
  now = list(top, excluded) catch e { return "{e.path}" }
  was = Set.of(listed)

  // A folder changes along with what's in it, and is listed before that.
  path = try now.last_where(entry => not was.has(entry))?.path
  if path.is_empty() { "." } else { path }
}

// Returns the paths of the command's own scripts, as in `./check.sh` or `sh check.sh`. Files that
// it names later may well be the source, as in `python3 -m doctest calc.py`.
pub fn find_scripts(real_top: Str, command: [Text]) -> List<Text> {
  command.first_items(2).filter_map(word => {
    path = if word.starts_with("/") { word } else { "{real_top}/{word}" }

    // Most words aren't paths at all.
    real = io.real_path(system.any_path(path)) catch _ { return none }
    copy try real.strip_prefix("{real_top}/")
  })
}

// Reads the files to mutate from `top`, which is the project or a copy of it.
pub fn read_sources(top: io.Folder, entries: [Entry], selection: Selection) -> List<Source> {
  var sources = List<Source>()
  for entry in entries {
    if entry.kind is not :file or not selection.mutates(entry.path) { continue }
    contents = top.read(entry.path)
    is_binary = contents.has(0)
    if not is_binary { sources.push(Source { path: entry.path, contents }) }
  }

  sources
}

// Returns the paths of the files and links that aren't among the sources.
pub fn unchosen_paths(entries: [Entry], sources: [Source]) -> List<Text> {
  chosen = Set.of(sources.map(source => source.path))
  entries
    .filter(entry => entry.kind is not :folder and not chosen.has(entry.path))
    .map(entry => entry.path)
}
