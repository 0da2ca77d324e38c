// The strings that have a prefix, and no escapes.
part of scanner

// A raw string has no escapes. It's r#"…"# in Rust, #"…"# or #/…/# in Swift, R"tag(…)tag" in C++,
// and @"…" in C#.
fn Scanner.raw_string_end(self) -> Size? {
  match @language {
    :rust => {
      hashes = try @after_any(["r", "br", "cr"])
      quote = @source.skip(hashes, "#")
      if @source.get(quote) != '"' { return none }
      @end_of(concat(["\"", @source[hashes..quote]]), from: quote + 1) else @source.size
    }
    :swift if @sees("#") and not @is_after("#") => {
      from = @source.skip(@at, "#")
      quote = match @source[from..] {
        ['"', '"', '"', '\r' | '\n', ..] => `"""`
        ['"', ..] => `"`
        ['/', ..] => "/"
        else => return none
      }

      @end_of(concat([quote, @source[@at..from]]), from: from + quote.size) else @source.size
    }
    :cpp => {
      tag = try @after_any([`R"`, `LR"`, `uR"`, `UR"`, `u8R"`])
      size = try @source[tag..].first_items(max_tag_size + 1).find('(')
      @end_of(concat([")", @source[tag..tag + size], "\""]), from: tag + size) else @source.size
    }
    :java => {
      var end = try @end_of("\"", from: try @after_any([`@"`, `@$"`]))

      // A quote inside it is doubled.
      while @source.get(end) == '"' { end = try @end_of("\"", from: end + 1) }
      end
    }
    else => none
  }
}

const max_tag_size = 16  // This is C++'s own limit.

fn Scanner.after_any(self, prefixes: [Str]) -> Size? {
  prefix = try prefixes.first_where(prefix => @sees(prefix))
  @at + prefix.size
}
