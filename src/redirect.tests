import io
import system { FakeDisk }
import ./links

fn redirected(text: Str) -> Text { Redirect { spellings: ["/my/shop"] }.apply(text, "/copy") }

test "a path into the project leads into the workspace" {
  expect redirected("/my/shop") == "/copy"
  expect redirected("cd '/my/shop' && é /my/shop/check") == "cd '/copy' && é /copy/check"
  expect redirected("/my/shop/src:/lib:/my/shop") == "/copy/src:/lib:/copy"
  expect redirected("--root=/my/shop -I/my/shop/h file:///my/shop")
    == "--root=/copy -I/copy/h file:///copy"
}

test "a path that only looks like it is left alone" {
  text = each("/my/shopping", "/my/shop.old", "/not/my/shop", "./my/shop", "a/my/shop", "")
  expect redirected(text) == text
}

test "a path through a link is found too" with Fs, Disk, FileInfo, FileControl = FakeDisk.new() {
  io.make_folders("shop/src")
  links.create(io.Folder.open_to_edit("."), "alias", "shop")
  expect Redirect("/here/shop", ["/bin:/here/alias/src", "/here/shop/"]).spellings
    == ["/here/shop", "/here/alias"]
}
