// Lemmas for the claims about redirected files.
part of redirect

proof fn is_kept_until(path: [u8], text: [u8], from: Int, to: Int, workspace: [u8]) {
  require 0 <= from <= to <= text.size
  require every at in from..to { not stands_whole(path, text, at) }
  claim replaced(path, text, from, workspace)
    == text[from..to] + replaced(path, text, to, workspace)
  decreases to - from

  if from < to { is_kept_until(path, text, from + 1, to, workspace) }
}

// The text can be cut after `piece`, whatever follows.
spec fn can_cut_after(path: [u8], piece: [u8]) -> Bool {
  piece.size > 0 and is_separator(piece[piece.size - 1]) and not path.has(piece[piece.size - 1])
}

proof fn is_whole_before_cut(path: [u8], piece: [u8], rest: [u8], at: Int) {
  require can_cut_after(path, piece), 0 <= at < piece.size
  claim stands_whole(path, piece + rest, at) == stands_whole(path, piece, at)
  claim if stands_whole(path, piece, at) { at + path.size < piece.size }
}

proof fn is_whole_after_cut(path: [u8], piece: [u8], rest: [u8], at: Int) {
  require can_cut_after(path, piece), 0 <= at < rest.size
  claim stands_whole(path, piece + rest, piece.size + at) == stands_whole(path, rest, at)
}

proof fn is_replaced_after_cut(path: [u8], piece: [u8], rest: [u8], at: Int, workspace: [u8]) {
  require can_cut_after(path, piece), 0 <= at <= rest.size
  claim replaced(path, piece + rest, piece.size + at, workspace)
    == replaced(path, rest, at, workspace)
  decreases rest.size - at

  if at < rest.size {
    is_whole_after_cut(path, piece, rest, at)
    next = if stands_whole(path, rest, at) { at + path.size } else { at + 1 }
    is_replaced_after_cut(path, piece, rest, next, workspace)
  }
}

proof fn is_replaced_apart(path: [u8], piece: [u8], rest: [u8], at: Int, workspace: [u8]) {
  require can_cut_after(path, piece), 0 <= at <= piece.size
  claim replaced(path, piece + rest, at, workspace)
    == replaced(path, piece, at, workspace) + replaced(path, rest, 0, workspace)
  decreases piece.size - at

  if at == piece.size {
    is_replaced_after_cut(path, piece, rest, 0, workspace)
  } else {
    is_whole_before_cut(path, piece, rest, at)
    next = if stands_whole(path, piece, at) { at + path.size } else { at + 1 }
    is_replaced_apart(path, piece, rest, next, workspace)
  }
}
