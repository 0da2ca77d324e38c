// What the scanner has to know about each language, to tell code from comments and strings.

// - `has_comments_of_c`: comments begin with // or /*. Otherwise they begin with #.
// - `has_single_quoted_strings`: if not, a single quote may also be a lifetime or a digit
//   separator.
// - `has_angle_brackets`: a < or > with no spaces around it is likely a generic's or a tag's.
pub table Language | has_comments_of_c: Bool | has_single_quoted_strings: Bool
    | has_angle_brackets: Bool {
  c          | true  | false | false
  go         | true  | false | false
  java       | true  | false | true
  kotlin     | true  | false | true
  swift      | true  | false | true
  rust       | true  | false | true
  cpp        | true  | false | true
  javascript | true  | true  | false
  typescript | true  | true  | true
  jsx        | true  | true  | true
  python     | false | true  | false
  ruby       | false | true  | false
  shell      | false | true  | false
  other      | false | true  | true
}

pub fn Language.is_javascript(self) -> Bool { self is :javascript | :typescript | :jsx }

table language_of_extension(extension: Str) -> Language {
  "c"                                    => :c
  "go"                                   => :go
  "java" or "cs"                         => :java
  "kt"                                   => :kotlin
  "swift"                                => :swift
  "rs"                                   => :rust
  "h" or "cc" or "cpp" or "cxx" or "hpp" => :cpp
  "js" or "mjs" or "cjs"                 => :javascript
  "ts"                                   => :typescript
  "jsx" or "tsx"                         => :jsx
  "py"                                   => :python
  "rb"                                   => :ruby
  "sh" or "bash"                         => :shell
  else                                   => :other
}

// Goes by the file's extension alone, and returns :other for one that it doesn't know.
pub fn of_name(path: Str) -> Language {
  (_, some(extension)) = path.cut_last('.') else return :other
  language_of_extension(extension)
}

// Goes by the extension, and then by a #! line.
pub fn of_file(path: Str, contents: [u8]) -> Language {
  by_name = of_name(path)
  if by_name is not :other or not contents.starts_with("#!") { return by_name }
  (first_line, _) = contents.cut('\n')
  if first_line.contains("python") { return :python }
  if first_line.contains("ruby") { return :ruby }
  if first_line.contains("node") { return :javascript }
  if first_line.words().any(word => word.ends_with("sh")) { :shell } else { :other }
}

expect of_name("src/a.b/calc.py") == :python and of_name("a.py/README") == :other
expect of_file("bin/tool", "#!/usr/bin/env bash\n") == :shell
expect of_file("bin/tool", "#!/bin/sh -e\n") == :shell
expect of_file("tool.py", "#!/bin/sh\n") == :python
expect of_file("notes", "sh\n") == :other
