// Points absolute paths to the project at a workspace instead. Otherwise a command such as
// $PWD/check.sh, or a variable such as PYTHONPATH, would have the tests use the engineer's own
// files.
import io
import system

// What may stand beside a path, in a shell line or a list of paths.
const separators = ascii_set(" \t\n:=,;'\"()<>|&")

// The absolute paths that lead to the project's folder.
pub data Redirect { spellings: List<Text> }

// Finds the spellings that `texts` use, since a path may go through symbolic links.
pub fn Redirect.new(real_top: Str, texts: [Text]) -> Redirect {
  var spellings: List<Text> = [real_top]
  for text in texts {
    for word in text.split_in(separators) {
      if not word.starts_with("/") { continue }
      for end in 2..=word.size {
        if end < word.size and word[end] != '/' { continue }
        if is_same_folder(word[..end], real_top) {
          spellings.push_unique(word[..end])
          break
        }
      }
    }
  }

  Redirect { spellings }
}

// Most words aren't paths at all, and one that can't be followed doesn't lead to the project.
fn is_same_folder(path: Str, other: Str) -> Bool {
  io.is_same_file(system.any_path(path), system.any_path(other)) catch _ { false }
}

pub fn Redirect.apply(self, text: Str, workspace: Str) -> Text {
  var redirected = "", copied = 0
  for at in 0..text.size {
    if at < copied { continue }
    spelling =
      @spellings.first_where(spelling => is_path_at(text.bytes, at, spelling)) else continue
    redirected.add("{text[copied..at]}{workspace}")
    copied = at + spelling.size
  }

  redirected + text[copied..]
}

// Whether `path` stands whole at `at`, and isn't a part of some other name.
fn is_path_at(text: [u8], at: Size, path: [u8]) -> Bool {
  rest = text[at..].strip_prefix(path) else return false
  if rest.first() is some(next) and next != '/' and not separators.has(next) { return false }
  start = (text[..at].find_last_where(byte => separators.has(byte)) else -1) + 1
  before = text[start..at]

  // An option's letter may come first, as in -I/path, and so may the slashes of file:///path.
  before.all(byte => byte == '/') or (before.size == 2 and before[0] == '-')
}
