// Which of a project's files are copied, and which of those are mutated.
import glob
import ./languages

fn read_pattern(text: Str) -> glob.Pattern {
  glob.Pattern.read(text.trim_suffix("/"), glob.Options {})
}

// Patterns that each match a path, or a folder and everything below it.
pub type Patterns { globs: List<glob.Pattern> = [] }

pub fn Patterns.new(texts: [Text]) -> Patterns {
  Patterns { globs: texts.map(text => read_pattern(text)) }
}

pub fn Patterns.covers(self, path: Str) -> Bool {
  var rest = path
  while not @globs.any(pattern => pattern.matches(rest)) {
    (folder, some(_)) = rest.cut_last('/') else return false
    rest = folder
  }

  true
}

// A GLOB as it was typed, and the option that it came after.
pub data Glob { option: GlobOption, text: Text }
pub type GlobOption = mutate | skip | exclude

// `paths` are those of `project.visible_paths`. What's excluded counts only for --exclude.
pub fn Glob.has_match(self, paths: [Text], excluded: Patterns) -> Bool {
  pattern = read_pattern(@text)
  paths.any(path => pattern.matches(path) and (@option is :exclude or not excluded.covers(path)))
}

// Tests, other people's code and build output.
const not_worth_mutating: List<Text> = [
  ".*",
  `{test,tests,spec,specs,__tests__,testdata}`,
  `{test,tests,conftest,run_tests,run-tests}.*`,
  `{test_*,test-*,*_test.*,*_tests.*,*_spec.*,*.test.*,*.spec.*,*Test.*,*Tests.*}`,
  `{vendor,node_modules,third_party,venv,site-packages}`,
  `./{build,dist,target}`,
  "*.min.js",
]

pub type Selection { chosen: Patterns?, skipped: Patterns, scripts: List<Text> }

// With no `mutate` patterns, it guesses which files are the project's own source. `scripts` are the
// paths of the test command's own files.
pub fn Selection.new(mutate: [Text], skip: [Text], scripts: [Text]) -> Selection {
  if mutate.is_empty() {
    Selection { chosen: none, skipped: Patterns(skip + not_worth_mutating), scripts }
  } else {
    Selection { chosen: Patterns(mutate), skipped: Patterns(skip), scripts: [] }
  }
}

pub fn Selection.mutates(self, path: Str) -> Bool {
  if @skipped.covers(path) { return false }
  if @chosen is some(chosen) { return chosen.covers(path) }
  languages.of_name(path) is not :other and not @scripts.has(path)
}
