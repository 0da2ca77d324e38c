// Which comments and strings each language has. The scanner knows how to read each of those forms.

pub type Comments =
  | of_c      // they begin with // or /*
  | nesting   // the same, but one /* */ may hold another
  | of_jsx    // the same as C's, but a /* may be markup's text
  | hash      // they begin with #
  | of_ruby   // the same, or with a line that has =begin
  | of_shell  // they begin with a # that begins a word

// The forms of text that don't begin with a plain quote.
pub type Literals =
  | only_quotes
  | rust_raw   // r#"…"#
  | swift_raw  // #"…"# and #/…/#
  | cpp_raw    // R"tag(…)tag"
  | verbatim   // @"…", which is C#'s, and is read so in Java too
  | regexes    // /…/
  | of_ruby    // /…/, %w[…] and the like, and here-documents
  | of_shell   // here-documents

// With `has_angle_brackets`, a < or > with no spaces around it is likely a generic's or a tag's.
pub table Language | comments: Comments | literals: Literals | has_angle_brackets: Bool {
  c                | :of_c              | :only_quotes       | false
  cpp              | :of_c              | :cpp_raw           | true
  csharp           | :of_c              | :verbatim          | true
  go               | :of_c              | :only_quotes       | false
  java             | :of_c              | :verbatim          | true
  kotlin           | :nesting           | :only_quotes       | true
  swift            | :nesting           | :swift_raw         | true
  rust             | :nesting           | :rust_raw          | true
  javascript       | :of_c              | :regexes           | false
  typescript       | :of_c              | :regexes           | true
  jsx              | :of_jsx            | :regexes           | true
  python           | :hash              | :only_quotes       | false
  ruby             | :of_ruby           | :of_ruby           | false
  shell            | :of_shell          | :of_shell          | false
  other            | :hash              | :only_quotes       | true
}

// A longer quote comes before the one that it begins with.
pub table Quote | text: Str {
  triple_double | `"""`
  double        | `"`
  triple_single | "'''"
  single        | "'"
  backtick      | "`"
}

// How a string is read.
pub data Quoting {
  spans_lines: Bool = true,
  backslash: Backslash = :escapes,
  embedding: Embedding? = none,
}

pub type Backslash = escapes | is_plain | escapes_after_dollar

// How code begins inside a string.
pub type Embedding = dollar_brace | hash_brace | backslash_parenthesis | of_shell

pub fn Embedding.begins(self, text: [u8]) -> Bool {
  match self {
    :dollar_brace => text is ['$', '{', ..]
    :hash_brace => text is ['#', '{', ..]
    :backslash_parenthesis => text is ['\\', '(', ..]
    :of_shell => text is ['$', '{' | '(', ..] | ['`', ..]
  }
}

// Returns none if the language has no such string. Where that's so of a single quote, it begins a
// character, a lifetime or a digit separator.
pub fn Language.quoting(self, quote: Quote) -> Quoting? {
  match quote {
    :triple_double => match self {
      :shell => none
      :kotlin => Quoting { backslash: :is_plain, embedding: :dollar_brace }
      :swift => Quoting { embedding: :backslash_parenthesis }
      else => Quoting {}
    }
    :double => match self {
      :shell => Quoting { embedding: :of_shell }
      :ruby => Quoting { embedding: :hash_brace }
      :rust => Quoting {}
      :kotlin => Quoting { spans_lines: false, embedding: :dollar_brace }
      :swift => Quoting { spans_lines: false, embedding: :backslash_parenthesis }
      else => Quoting { spans_lines: false }
    }
    :triple_single => if self is :python { Quoting {} } else { none }
    :single => match self {
      :shell => Quoting { backslash: :escapes_after_dollar }
      :javascript | :typescript | :jsx | :python | :ruby | :other => Quoting { spans_lines: false }
      :c | :cpp | :csharp | :go | :java | :kotlin | :swift | :rust => none
    }
    :backtick => match self {
      :go => Quoting { backslash: :is_plain }
      :javascript | :typescript | :jsx => Quoting { embedding: :dollar_brace }
      else => Quoting {}
    }
  }
}

table language_of_extension(extension: Str) -> Language {
  "c"                                    => :c
  "go"                                   => :go
  "cs"                                   => :csharp
  "java"                                 => :java
  "kt"                                   => :kotlin
  "swift"                                => :swift
  "rs"                                   => :rust
  "h" or "cc" or "cpp" or "cxx" or "hpp" => :cpp
  "js" or "mjs" or "cjs"                 => :javascript
  "ts"                                   => :typescript
  "jsx" or "tsx"                         => :jsx
  "py"                                   => :python
  "rb"                                   => :ruby
  "sh" or "bash"                         => :shell
  else                                   => :other
}

// Goes by the file's extension alone, and returns :other for one that it doesn't know.
pub fn of_name(path: Str) -> Language {
  (_, some(extension)) = path.cut_last('.') else return :other
  language_of_extension(extension)
}

// Goes by the extension, and then by a #! line.
pub fn of_file(path: Str, contents: [u8]) -> Language {
  by_name = of_name(path)
  if by_name is not :other or not contents.starts_with("#!") { return by_name }
  (first_line, _) = contents.cut('\n')
  if first_line.contains("python") { return :python }
  if first_line.contains("ruby") { return :ruby }
  if first_line.contains("node") { return :javascript }
  if first_line.words().any(word => word.ends_with("sh")) { :shell } else { :other }
}

expect of_name("src/a.b/calc.py") == :python and of_name("a.py/README") == :other
expect of_file("bin/tool", "#!/usr/bin/env bash\n") == :shell
expect of_file("bin/tool", "#!/bin/sh -e\n") == :shell
expect of_file("tool.py", "#!/bin/sh\n") == :python
expect of_file("notes", "sh\n") == :other
