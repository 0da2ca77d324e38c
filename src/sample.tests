// A small project on a fake disk, for the tests of snapshots and workspaces.
import file_details
import io
import system { FakeDisk }
import ./links
import ./project
import ./redirect { FileRedirect }
import ./selection { Patterns }
import ./snapshot { Snapshot }
import ./workspace { Layout, Workspace }

// The disk enforces modes, as a real one does for anyone but root.
pub fn disk() -> FakeDisk {
  var fake = FakeDisk.new()
  for path in ["run", "src/a.c", "src/b.c", "data/fixed/rates"] {
    fake.files["shop/{path}"] = path.bytes
  }

  fake
}

pub fn take_snapshot() -> Snapshot {
  top = io.Folder.open_to_edit("shop")
  top.make_folders("empty")
  links.create(top, "latest", "src/b.c")
  file_details.set_metadata(top, "run", mode: 0o755)
  file_details.set_metadata(top, "data/fixed", mode: 0o555)
  scratch = io.Folder.open_or_create("scratch")
  Snapshot.create(top, FileRedirect("/here/shop"), project.list(top, Patterns([])), scratch)
}

pub fn new_workspace(with_mutants: [Text] = []) -> Workspace {
  Workspace(Layout {
    project_name: "shop",
    scratch_path: "/here/scratch",
    with_mutants: Set.of(with_mutants),
  })
}

// Returns a line for each name below `path`, with its mode and what it holds.
pub fn contents(path: Str) -> List<Text> {
  top = io.Folder.open_to_read(".").subfolder(path)
  project.list(top, Patterns([])).map(entry => {
    held = if entry.kind is :file { top.read_text(entry.path) } else { "{entry.kind}" }
    "{entry.path} {entry.mode.to_radix(8, 3)} {held}"
  })
}
