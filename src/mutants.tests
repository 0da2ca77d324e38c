fn altered(path: Str, text: Str) -> List<Text> {
  changes(Source { path, contents: text.bytes }).map(change => change.apply(text).utf8_lossy())
}

test "a less-than sign is moved by one, and flipped" {
  expect altered("a.py", "a < b") == ["a <= b", "a > b"]
  expect altered("a.c", "i<n") == ["i<=n", "i>n"]
}

test "so is every other comparison, and a Boolean is flipped" {
  expect altered("a.sh", "[ a -le b ]") == ["[ a -lt b ]", "[ a -ge b ]"]
  expect altered("a.sh", "[ a -gt b ]") == ["[ a -ge b ]", "[ a -lt b ]"]
  expect altered("a.sh", "[ a -ge b ]") == ["[ a -gt b ]", "[ a -le b ]"]
  expect altered("a.sh", "[ a -eq b -o a -ne b ]")
    == ["[ a -ne b -o a -ne b ]", "[ a -eq b -o a -eq b ]"]
  expect altered("a.c", "f(true, false)") == ["f(false, false)", "f(true, true)"]
  expect altered("a.py", "False") == ["True"]
}

test "the comments of each language are left alone" {
  path = "a.{each("c", "h", "cpp", "cs", "go", "java", "js", "kt", "rs", "swift", "ts")}"
  expect altered(path, "a == b // a == b") == ["a != b // a == b"]
}

test "so are a script's, whether its name or its #! line gives the language" {
  (path, first_line) = each(("a.rb", ""), ("a", "#!/usr/bin/ruby"), ("a", "#!/usr/bin/python3"))
  expect altered(path, "{first_line}\na<b # a == b").size == 2
}

test "each mutant has one change" {
  expect altered("a.py", "x += 1 if a and True else y") == [
    "x -= 1 if a and True else y",
    "x += 0 if a and True else y",
    "x += 1 if a or True else y",
    "x += 1 if a and False else y",
  ]
}

test "what only looks like an operator is left alone" {
  expect altered("a.c", "char *p = q->r << 10; x = -y; f(int *, *p); z = 1.0;") == []
  expect altered("a.rs", `fn f(x: Vec<u8>) -> Map<K, V> { g::<T>(|a| a => b) }`) == []
  expect altered("a.py", "def f(*args, **more): return 'a < b'  # a < b") == []
  expect altered("a.py", "truest or_else candor") == []
}

test "a shell's redirection never changes, since that would overwrite a file" {
  expect altered("a.sh", "sort - < in > out 2>&1; ls * /; exit 1") == []
  expect altered("a.sh", "[ $a -lt $b ]") == ["[ $a -le $b ]", "[ $a -gt $b ]"]
  expect altered("a.sh", "n=$((n + m)) < in") == ["n=$((n - m)) < in"]
}

test "lines are counted through comments and strings" {
  source = Source { path: "a.c", contents: "a++;\r\n/*\n*/ b--;\n\nc++".bytes }
  expect changes(source).map(change => change.line) == [1, 3, 5]
}

test "bytes that aren't UTF-8 are kept" {
  source = Source { path: "a.c", contents: [0xff, '+', '+', 0xfe] }
  expect changes(source).map(change => change.apply(source.contents)) == [[0xff, '-', '-', 0xfe]]
}

table Name   | path: Str {
  c          | "a.c"
  python     | "a.py"
  shell      | "a.sh"
  javascript | "a.js"
}

test "each mutant is at its line and column, and none is the original or the same as another" (
  bytes: List<u8>,
  name: Name,
) {
  alphabet = "<>=!+-*/&|01a ()'\n".bytes
  contents = bytes.map(byte => alphabet[Int(byte) % alphabet.size])
  var seen = Set.of([copy contents])
  for change in changes(Source { path: name.path, contents }) {
    expect seen.add(change.apply(contents))
    lines_so_far = contents[..change.from].split('\n').list()
    expect change.line == lines_so_far.size and change.column - 1 == lines_so_far.last()?.size
  }
}

test "an unusual string doesn't hide the code after it" {
  expect altered("a.rs", `f(r"\"); a == b; f("c == d")`) == [`f(r"\"); a != b; f("c == d")`]
  expect altered("a.sh", "cat <<END|sort\nEND\na -eq b") == ["cat <<END|sort\nEND\na -ne b"]
}
