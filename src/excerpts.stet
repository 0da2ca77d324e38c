// What the report shows of a mutant, apart from its line number and column. Names and code come
// from the project, so they're made safe to print.
import printf
import ./mutants { Mutant, Source }

pub data Excerpt { swap: Swap, old_line: Text, new_line: Text }

// Which word a mutant replaces, and in which file. It's all that a list of mutants needs.
pub data Swap { path: Text, old_word: Text, new_word: Text }

pub fn Swap.of(mutant: Mutant, sources: [Source]) -> Swap {
  source = sources[mutant.source]
  change = mutant.change
  Swap {
    path: printf.replace_control_chars(source.path),
    // Only operators and plain words have mutants, so this has no control characters.
    old_word: source.contents[change.from..change.to].utf8_lossy(),
    new_word: change.replacement,
  }
}

// A minified file may be one long line, so only this many bytes on each side of a change are shown.
const max_context = 60

pub fn Excerpt.of(mutant: Mutant, sources: [Source]) -> Excerpt {
  source = sources[mutant.source]
  change = mutant.change
  start = line_start(source.contents[change.from - (change.column - 1)..change.from])
  end = line_end(source.contents[change.to..])
  swap = Swap.of(mutant, sources)
  old_line = "{start}{swap.old_word}{end}"
  new_line = "{start}{swap.new_word}{end}"
  Excerpt { swap, old_line, new_line }
}

fn line_start(before_change: [u8]) -> Text {
  start = before_change.trim_start()
  (if start.size > max_context { "..." } else { "" }) + printable(start.last_items(max_context))
}

// What `trim_end` removes from a line.
const blanks = ascii_set(" \t\r\u{c}")

fn line_end(rest_of_file: [u8]) -> Text {
  // Searching a long line to its end for each of its mutants would take quadratic time. The first
  // byte past the context that isn't blank tells whether the line goes on.
  deciding = rest_of_file.skip(min(max_context, rest_of_file.size), blanks)
  end = rest_of_file.first_items(deciding + 1).cut('\n').0.trim_end()
  printable(end.first_items(max_context)) + if end.size > max_context { "..." } else { "" }
}

fn printable(bytes: [u8]) -> Text {
  printf.replace_control_chars(bytes.utf8_lossy().replace("\t", " "))
}
