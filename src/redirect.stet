// Points absolute paths to the project at a workspace instead. Otherwise a command such as
// $PWD/check.sh, a variable such as PYTHONPATH or a file of a virtual environment would have the
// tests use the engineer's own files.
part proofs/redirect

import io
import system

// What may stand beside a path, in a shell line or a list of paths.
const separators = ascii_set(" \t\n:=,;'\"`()[]<>|&")

// Redirects the test command's arguments and variables. It has the absolute paths that lead into
// the project, with nothing after the name by which they enter.
pub data CommandRedirect { entrances: List<Entrance> }

// `below` is where `path` leads: "" for the project's top, or a path from there such as "/src".
pub data Entrance { path: Text, below: Text = "" }

// Finds the entrances that `texts` use, since a path may go through symbolic links.
pub fn CommandRedirect.new(real_top: Str, texts: [Text]) -> CommandRedirect {
  var entrances: List<Entrance> = [Entrance { path: real_top }]
  for text in texts {
    for at in 0..text.size {
      // Of several slashes, only the last is the path's. The others may be a URL's.
      starts_path = text[at] == '/' and text.get(at + 1) != '/'
      if starts_path
          and may_precede_path(text.bytes[..at])
          and find_entrance(text[at..], real_top) is some(entrance) {
        entrances.push_unique(entrance)
      }
    }
  }

  CommandRedirect { entrances }
}

// Follows the path that `text` starts with, a name at a time. A name may have separators in it.
fn find_entrance(text: Str, real_top: Str) -> Entrance? {
  if paths_of_each_process.any(path => text.starts_with(path)) { return none }
  for end in 2..=text.size {
    if not may_follow_path(text.bytes[end..]) { continue }
    path = text[..end]
    if is_same_folder(path, real_top) { return Entrance { path } }
    real = io.real_path(system.any_path(path)) catch _ {
      if text.get(end) == '/' { return none }
      continue
    }

    if real.starts_with("{real_top}/") { return Entrance { path, below: real[real_top.size..] } }
  }

  none
}

// These may lead into the project for this program, as after `> report`, but not for the tests.
const paths_of_each_process: List<Text> = ["/dev/std", "/dev/fd/", "/proc/self/"]

// Most words aren't paths at all, and one that can't be followed doesn't lead to the project.
fn is_same_folder(path: Str, other: Str) -> Bool {
  io.is_same_file(system.any_path(path), system.any_path(other)) catch _ { false }
}

pub fn CommandRedirect.apply(self, text: Str, workspace: Str) -> Text {
  var redirected = "", copied = 0
  for at in 0..text.size {
    if at < copied { continue }
    entrance =
      @entrances.first_where(entrance => is_path_at(text.bytes, at, entrance.path)) else continue
    redirected.add("{text[copied..at]}{workspace}{entrance.below}")
    copied = at + entrance.path.size
  }

  redirected + text[copied..]
}

// Whether `path` stands whole at `at`, and isn't a part of some other name.
fn is_path_at(text: [u8], at: Size, path: [u8]) -> Bool {
  after = text[at..].strip_prefix(path) else return false
  may_precede_path(text[..at]) and may_follow_path(after)
}

fn may_precede_path(before: [u8]) -> Bool {
  if before.last() is some('@' | '{') or ends_with_option(before) { return true }

  // A short option needn't be a letter.
  if before.last_items(2) is ['-', _] and is_between_words(before[..before.size - 2]) {
    return true
  }

  // Slashes may come first, as in file:///path.
  last = before.find_last_where(byte => byte != '/') else return true
  separators.has(before[last])
}

// A dash and any number of letters, as in -I/path, -isystem/path and a shell's ${NAME:-/path}.
fn ends_with_option(text: [u8]) -> Bool {
  dash = text.find_last_where(byte => not byte.is_letter()) else return false
  text[dash] == '-' and (is_between_words(text[..dash]) or text[dash - 1] == '{')
}

fn is_between_words(before: [u8]) -> Bool {
  last = before.last() else return true
  separators.has(last)
}

fn may_follow_path(after: [u8]) -> Bool {
  next = after.first() else return true
  next is '/' | '}' or separators.has(next)
}

// Redirects the project's text files. There, only its real path counts, and no other spelling.
pub type FileRedirect { path: List<u8> } where not path.is_empty()

pub fn FileRedirect.new(real_top: Str) -> FileRedirect {
  FileRedirect { path: system.raw_name_bytes(real_top) }
}

pub fn FileRedirect.is_path_as_long_as(self, path: Str) -> Bool {
  @path.size == system.raw_name_bytes(path).size
}

// The rule for a file as NOTES.md gives it, which shares nothing with the code.
spec fn is_separator(byte: u8) -> Bool {
  byte is ' ' | '\t' | '\n' | ':' | '=' | ',' | ';' | '\'' | '"' | '`'
    or byte is '(' | ')' | '[' | ']' | '<' | '>' | '|' | '&'
}

spec fn starts_word(text: [u8], at: Int) -> Bool {
  at == 0 or (0 < at <= text.size and is_separator(text[at - 1]))
}

// A dash that begins a word, or the first choice in a shell's braces.
spec fn starts_option(text: [u8], at: Int) -> Bool {
  0 <= at < text.size and text[at] == '-' and (starts_word(text, at) or text[at - 1] == '{')
}

spec fn may_start_path(text: [u8], at: Int) -> Bool {
  0 <= at <= text.size
    and ((any start in 0..=at {
      starts_word(text, start) and every i in start..at { text[i] == '/' }
    })
      or (at >= 1 and text[at - 1] is '@' | '{')
      or (any dash in 0..at {
        starts_option(text, dash) and every i in dash + 1..at { text[i] is 'a'..='z' | 'A'..='Z' }
      })
      or (at >= 2 and text[at - 2] == '-' and starts_word(text, at - 2))
      or (at >= 2 and text[at - 2] == '#' and text[at - 1] == '!'))
}

spec fn may_end_path(text: [u8], at: Int) -> Bool {
  at == text.size
    or (0 <= at < text.size and (text[at] is '/' | '}' | '\r' or is_separator(text[at])))
}

spec fn stands_whole(path: [u8], text: [u8], at: Int) -> Bool {
  path.size > 0
    and appears_at(text, path, at)
    and may_start_path(text, at)
    and may_end_path(text, at + path.size)
}

// What `text` becomes from `at` on. Where the path stands whole it's replaced, and any other byte
// is kept.
spec fn replaced(path: [u8], text: [u8], at: Int, workspace: [u8]) -> [u8] {
  decreases text.size - at

  if not (0 <= at < text.size) { return [] }
  if stands_whole(path, text, at) {
    workspace + replaced(path, text, at + path.size, workspace)
  } else {
    [text[at]] + replaced(path, text, at + 1, workspace)
  }
}

// A file also has #! lines, and lines that end with a carriage return.
fn FileRedirect.is_whole_at(self, text: [u8], at: Size) -> Bool {
  require at <= text.size
  claim result == stands_whole(@path, text, at)

  before = text[..at]
  after = text[at..].strip_prefix(@path) else return false
  (may_precede_path(before) or before.ends_with("#!"))
    and (may_follow_path(after) or after.starts_with("\r"))
}

fn FileRedirect.find(self, text: [u8], from: Size) -> Size? {
  require from <= text.size

  // It finds the first place where the path stands whole, and passes over none.
  claim if result is some(at) {
    from <= at <= text.size - @path.size and stands_whole(@path, text, at)
  }

  claim every at in from..(result else text.size) { not stands_whole(@path, text, at) }

  var next = from
  loop {
    next += try text[next..].find_bytes(@path)
    if @is_whole_at(text, next) { return next }
    next += 1
  }
}

// Returns a text file's contents with `workspace` wherever the path stands whole.
pub fn FileRedirect.apply(self, text: [u8], workspace: Str) -> List<u8> {
  claim result == replaced(@path, text, 0, system.raw_name_bytes(workspace))

  replacement = system.raw_name_bytes(workspace)
  var redirected = List<u8>(), copied = 0
  while @find(text, copied) is some(at) {
    // What's been written, and what the rest of the text becomes, make up the whole answer.
    invariant redirected + replaced(@path, text, copied, replacement)
      == replaced(@path, text, 0, replacement)

    proof is_kept_until(@path, text, copied, at, replacement)
    redirected.extend(text[copied..at])
    redirected.extend(replacement)
    copied = at + @path.size
  }

  proof is_kept_until(@path, text, copied, text.size, replacement)
  redirected.extend(text[copied..])
  redirected
}

// Whether the path stands whole in the file, and the file has no NUL byte.
pub fn FileRedirect.applies_to(self, file: io.File) -> Bool {
  var at: Size = 0, pending = List<u8>(), is_found = false
  while file.next_at(edit at) is some(chunk) {
    if chunk.has(0) { return false }
    is_found = is_found or @find(@next_piece(edit pending, chunk), 0) is not none
  }

  is_found or @find(pending, 0) is not none
}

// Copies a text file as `apply` would, but without holding all of it in memory.
pub fn FileRedirect.apply_to_file(
  self,
  file: io.File,
  workspace: Str,
  add: fn([u8]) fails io.Error,
) {
  var pending = List<u8>()
  file.read_with(chunk => add(@apply(@next_piece(edit pending, chunk), workspace)))
  add(@apply(pending, workspace))
}

// Adds `chunk` to `pending`, and takes out as much as can be searched by itself. That ends with a
// separator which the path doesn't have, so it can't split the path or change whether it's whole.
fn FileRedirect.next_piece(self, edit pending: List<u8>, chunk: [u8]) -> List<u8> {
  claim result + pending == old pending + chunk

  // Whatever the rest of the file is, redirecting this piece by itself makes no difference.
  claim every rest: List<u8> {
    every workspace: List<u8> {
      replaced(@path, result + rest, 0, workspace)
        == replaced(@path, result, 0, workspace) + replaced(@path, rest, 0, workspace)
    }
  }

  last = chunk.find_last_where(byte => separators.has(byte) and not @path.has(byte)) else {
    pending.extend(chunk)
    return []
  }

  pending.extend(chunk[..last + 1])
  prove every rest: List<u8> {
    every workspace: List<u8> {
      replaced(@path, pending + rest, 0, workspace)
        == replaced(@path, pending, 0, workspace) + replaced(@path, rest, 0, workspace)
    }
  } by {
    is_replaced_apart(@path, pending, rest, 0, workspace)
  }

  replace(edit pending, copy chunk[last + 1..])
}
