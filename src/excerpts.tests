test "a line is cut short exactly if more than blanks follow its first 60 bytes" {
  var rest = "a".repeat(each(0, 58, 59, 60))
  for _ in 0..3 {
    rest.add(each("", "b", " ", "\t", "\r", "\u{b}", "\u{c}", "\n"))
  }

  whole = rest.cut('\n').0.trim_end()
  expect line_end(rest)
    == printable(whole.first_bytes(60)) + if whole.size > 60 { "..." } else { "" }
}
