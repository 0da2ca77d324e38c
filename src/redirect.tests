import io
import system { FakeDisk }
import ./links

fn redirected(text: Str) -> Text {
  CommandRedirect { entrances: [Entrance { path: "/my/shop" }] }.apply(text, "/copy")
}

test "a path into the project leads into the workspace" {
  expect redirected("/my/shop") == "/copy"
  expect redirected("cd '/my/shop' && é /my/shop/check") == "cd '/copy' && é /copy/check"
  expect redirected("/my/shop/src:/lib:/my/shop") == "/copy/src:/lib:/copy"
  expect redirected("--root=/my/shop -I/my/shop/h file:///my/shop")
    == "--root=/copy -I/copy/h file:///copy"
}

test "a path that only looks like it is left alone" {
  text = each("/my/shopping", "/my/shop.old", "/not/my/shop", "./my/shop", "a/my/shop", "")
  expect redirected(text) == text
}

test "a path through a link is found too" with Fs, Disk, FileInfo, FileControl = FakeDisk.new() {
  io.make_folders("shop/src")
  links.create(io.Folder.open_to_edit("."), "alias", "shop")
  expect CommandRedirect("/here/shop", ["/bin:/here/alias/src", "/here/shop/"]).entrances
    == [Entrance { path: "/here/shop" }, Entrance { path: "/here/alias" }]
}

// Paths that lead to the project, into it or past it, and what each has to become.
table Route    | path: Str                | redirected: Str {
  real         | "/here/shop"             | "/copy"
  below        | "/here/shop/new/file"    | "/copy/new/file"
  to_top       | "/here/alias/src"        | "/copy/src"
  to_folder    | "/here/lib/new"          | "/copy/src/new"
  to_file      | "/here/main"             | "/copy/src/main.c"
  with_space   | "/here/my shop/src"      | "/copy/src"
  roundabout   | "/here/shopping/../shop" | "/copy"
  other_folder | "/here/shopping"         | "/here/shopping"
  other_link   | "/here/library/a"        | "/here/library/a"
  nowhere      | "/no/here/lib"           | "/no/here/lib"
}

table Context | before: Str   | after: Str {
  word        | " "           | ""
  quoted      | " '"          | "'"
  list        | " PATH=/bin:" | ":/lib"
  option      | " -I"         | ""
  long_option | " -isystem"   | ""
  from_file   | " @"          | ""
  at_sign     | " data@"      | ""
  braces      | " \{"         | ",b}"
  in_braces   | " \{-iquote"  | "}"
  url         | " file://"    | ""
  database    | " sqlite:///" | ""
}

test "a path leads into the workspace exactly if it led into the project, and the rest is kept" (
  mentions: List<(Context, Route)>,
) with Fs, Disk, FileInfo, FileControl = FakeDisk.new() {
  io.make_folders("shop/src")
  io.make_folders("shopping")
  io.save("shop/src/main.c", "")
  here = io.Folder.open_to_edit(".")
  links.create(here, "alias", "shop")
  links.create(here, "my shop", "/here/shop")
  links.create(here, "lib", "alias/src")
  links.create(here, "main", "lib/main.c")
  links.create(here, "library", "shopping")

  text = mentions.map(((way, route)) => "{way.before}{route.path}{way.after}").join("")
  expect CommandRedirect("/here/shop", [text]).apply(text, "/copy")
    == mentions.map(((way, route)) => "{way.before}{route.redirected}{way.after}").join("")
}

fn in_file(text: [u8]) -> List<u8> { FileRedirect("/my/shop").apply(text, "/copy") }

test "in a file, the path also counts after #! and before a carriage return" {
  expect in_file("#!/my/shop/sh\r\n/my/shop\r\n") == "#!/copy/sh\r\n/copy\r\n".bytes
  text = each("#!/my/shop-old", "#!/mnt/my/shop", "#/my/shop", "a-I/my/shop", "/my/sho")
  expect in_file(text) == text.bytes
}

test "a file and both paths may have bytes that aren't UTF-8" {
  odd: List<u8> = [0xff]
  name = system.decode_file_name(odd)
  expect FileRedirect("/{name}").apply(concat([odd, "=/", odd]), "/copy/{name}")
    == concat([odd, "=/copy/", odd])
}

table Word | text: Str {
  path     | "/a a/a"
  half     | "/a a"
  slash    | "/"
  letter   | "a"
  dash     | "-"
  at_sign  | "@"
  brace    | "\{"
  space    | " "
  newline  | "\n"
}

test "a file is redirected as an argument is, however it's cut into chunks" (
  words: List<Word>,
  cut: u8,
) {
  text = words.map(word => word.text).join("")
  redirect = FileRedirect(Word.path.text)
  var pending = List<u8>(), copied = List<u8>()
  for chunk in text.bytes.chunks(Int(cut) % 8 + 1) {
    copied += redirect.apply(redirect.next_piece(edit pending, chunk), "/copy")
  }

  expect copied + redirect.apply(pending, "/copy")
    == CommandRedirect { entrances: [Entrance { path: Word.path.text }] }.apply(text, "/copy").bytes
}

test "a large file is searched to its end" with Fs, Disk, FileInfo, FileControl = FakeDisk.new() {
  redirect = FileRedirect("/my/shop")
  filler = "a ".repeat(600_000)
  io.save("text", "{filler}/my/shop")
  io.save("binary", "/my/shop {filler}\0")
  expect redirect.applies_to(io.open("text")) and not redirect.applies_to(io.open("binary"))
}

test "a path is found and replaced where one read of a file ends and the next begins"
    with Fs, Disk, FileInfo, FileControl = FakeDisk.new() {
  redirect = FileRedirect("/my/shop")
  io.save("long", " ".repeat(1 << 21))
  var first_read: Size = 0
  _ = io.open("long").next_at(edit first_read)
  expect first_read < 1 << 21

  filler = " ".repeat(first_read - each(0, 1, 8, 9))
  end = each("", "\n", "ping")
  io.save("text", "{filler}/my/shop{end}")
  var copied = List<u8>()
  redirect.apply_to_file(io.open("text"), "/copy", piece => copied.extend(piece))
  is_whole = end != "ping"
  expect redirect.applies_to(io.open("text")) == is_whole
  expect copied == "{filler}{if is_whole { "/copy" } else { "/my/shop" }}{end}".bytes
}
