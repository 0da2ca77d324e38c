// The strings that have a prefix and no escapes. Each function returns where the one that begins
// here ends, if one does.
part of scanner

fn Scanner.rust_raw_end(self) -> Size? {
  hashes = try @after_any(["r", "br", "cr"])
  quote = @source.skip(hashes, "#")
  if @source.get(quote) != '"' { return none }
  @end_of(concat(["\"", @source[hashes..quote]]), from: quote + 1) else @source.size
}

fn Scanner.swift_raw_end(self) -> Size? {
  if not @sees("#") or @is_after("#") { return none }
  from = @source.skip(@at, "#")
  quote = match @source[from..] {
    ['"', '"', '"', '\r' | '\n', ..] => `"""`
    ['"', ..] => `"`
    ['/', ..] => "/"
    else => return none
  }

  @end_of(concat([quote, @source[@at..from]]), from: from + quote.size) else @source.size
}

const max_tag_size = 16  // This is C++'s own limit.

fn Scanner.cpp_raw_end(self) -> Size? {
  tag = try @after_any([`R"`, `LR"`, `uR"`, `UR"`, `u8R"`])
  size = try @source[tag..].first_items(max_tag_size + 1).find('(')
  @end_of(concat([")", @source[tag..tag + size], "\""]), from: tag + size) else @source.size
}

fn Scanner.verbatim_end(self) -> Size? {
  var end = try @end_of("\"", from: try @after_any([`@"`, `@$"`]))

  // A quote inside it is doubled.
  while @source.get(end) == '"' { end = try @end_of("\"", from: end + 1) }
  end
}

fn Scanner.after_any(self, prefixes: [Str]) -> Size? {
  prefix = try prefixes.first_where(prefix => @sees(prefix))
  @at + prefix.size
}
