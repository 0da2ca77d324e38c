// Lemmas for the claims about redirected files.
part of redirect

proof fn is_kept_until(path: [u8], text: [u8], from: Int, to: Int, workspace: [u8]) {
  require 0 <= from <= to <= text.size
  require every at in from..to { not stands_whole(path, text, at) }
  claim replaced(path, text, from, workspace)
    == text[from..to] + replaced(path, text, to, workspace)
  decreases to - from

  if from < to { is_kept_until(path, text, from + 1, to, workspace) }
}
