import error
import io
import system { FakeDisk }
import ./project
import ./selection { Patterns }

fn disk() -> FakeDisk {
  var fake = FakeDisk.new()
  for path in ["shop/data/prices", "shop/src/main.c", "shared/rates"] { fake.files[path] = [] }
  fake
}

with Fs, Disk, FileInfo, FileControl = disk()

fn add_link(path: Str, target: Str) { create(io.Folder.open_to_edit("."), path, target) }

// Returns the target that a copy gets for a link at shop/src/link.
fn copied_target(target: Str) -> Text {
  add_link("shop/src/link", target)
  var entries = project.list(io.Folder.open_to_read("shop"), Patterns([]))
  retarget(edit entries, io.real_path("shop"))
  io.remove("shop/src/link")
  :link(copied) = entries.first_where(entry => entry.path == "src/link")?.kind else panic("no link")
  copied
}

test "a link that stays inside the project is kept" {
  for target in ["main.c", "../data/./prices", "..", "missing", "link"] {
    expect copied_target(target) == target
  }
}

test "a link that comes back into the project leads into the copy" {
  add_link("alias", "shop")
  add_link("shared/back", "../shop/data")
  add_link("shop/out", "/here/shared")
  expect copied_target("/here/shop/data/prices") == "../data/prices"
  expect copied_target("../../shop/data") == "../data"
  expect copied_target("/here/alias/data/not-yet") == "../data/not-yet"
  expect copied_target("../out/back/prices") == "../data/prices"
  expect copied_target("/here/shop") == ".."
}

test "a link out of the project still leads to the same place" {
  expect copied_target("/here/shared/rates") == "/here/shared/rates"
  expect copied_target("../../shared/rates") == "/here/shared/rates"
  expect copied_target("/here/shopping") == "/here/shopping"
}

test "a link to a folder above the project is refused" {
  expect copied_target(each("../..", "/")) fails error.Error { .. }
}
