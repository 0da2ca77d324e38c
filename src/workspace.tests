import file_details
import io
import system
import unix { FileControl }
import ./links
import ./mutants { Source }
import ./sample { contents }

with Fs, Disk, FileInfo, FileControl = sample.disk()

fn link_count(path: Path) -> Int? { file_details.metadata(path, follow: false)?.links }

test "a workspace looks like the project, and is linked to the snapshot alone" {
  var snapshot = sample.take_snapshot()
  var workspace = sample.new_workspace()
  workspace.prepare(edit snapshot, 1, [])
  expect contents("scratch/run-1/shop") == contents("shop")
  expect io.is_same_file("scratch/run-1/shop/src/a.c", "scratch/snapshot/src/a.c")
  expect link_count("shop/src/a.c") == 1
}

test "an altered file is in one workspace, for one run" {
  var snapshot = sample.take_snapshot()
  var first = sample.new_workspace(), second = sample.new_workspace()
  first.prepare(edit snapshot, 1, [])
  second.prepare(edit snapshot, 2, [])
  _ = first.clean(snapshot)
  first.prepare(edit snapshot, 3, [Source { path: "run", contents: "altered".bytes }])
  expect contents("scratch/run-3/shop")
    == contents("shop").map(line => line.replace("755 run", "755 altered"))
  expect contents("scratch/run-2/shop") == contents("shop")

  _ = first.clean(snapshot)
  first.prepare(edit snapshot, 4, [])
  expect contents("scratch/run-4/shop") == contents("shop")
  expect snapshot.find_damage().is_empty()
}

test "each workspace has its own copy of a program or a mutant's file, from run to run" {
  var snapshot = sample.take_snapshot()
  path = each("run", "src/a.c")
  var first = sample.new_workspace(["src/a.c"]), second = sample.new_workspace(["src/a.c"])
  first.prepare(edit snapshot, 1, [])
  second.prepare(edit snapshot, 2, [])
  made = stamps.read_existing(snapshot.scratch, "run-1/shop/{path}")
  expect made.links == 1
  _ = first.clean(snapshot)
  expect first.find_damage(snapshot).is_empty() and first.find_silent_damage(snapshot).is_empty()
  stamps.wait_for_tick(snapshot.scratch)
  first.prepare(edit snapshot, 3, [])
  expect stamps.read(snapshot.scratch, "run-3/shop/{path}") == made
}

test "a write to a lasting copy is found by reading it, even after a mutant has taken its place" {
  var snapshot = sample.take_snapshot(), workspace = sample.new_workspace()
  workspace.prepare(edit snapshot, 1, [])
  snapshot.scratch.open_to_write("run-1/shop/run").write_at(0, "X")
  _ = workspace.clean(snapshot)
  written = Map.of_pairs([(copy "run", Damage.written)])
  expect workspace.find_silent_damage(snapshot) == written

  workspace.prepare(edit snapshot, 2, [Source { path: "run", contents: "altered".bytes }])
  _ = workspace.clean(snapshot)
  expect workspace.find_silent_damage(snapshot) == written
}

test "a file with the project's path is made anew for each run, with its mode and its date" {
  last_week = system.FileTime.of(Clock.now() - 168h)
  io.save("shop/run", "#!/here/shop/sh")
  file_details.set_times("shop/run", last_week, last_week)
  var snapshot = sample.take_snapshot(), workspace = sample.new_workspace()
  for number in 1..=2 {
    workspace.prepare(edit snapshot, number, [])
    place = "run-{number}/shop/run"
    expect snapshot.scratch.read_text(place) == "#!/here/scratch/run-{number}/shop/sh"
    stamp = stamps.read_existing(snapshot.scratch, place)
    expect stamp.mode == 0o755 and stamp.modified == last_week
    snapshot.scratch.open_to_write(place).write_at(0, "X")
    _ = workspace.clean(snapshot)
  }

  expect snapshot.find_damage().is_empty() and snapshot.find_silent_damage().is_empty()
}

// What a test may do to its own workspace, without writing to a linked file.
type Mess =
  | add_file
  | add_locked_folder
  | lock_folder
  | remove_file
  | replace_file
  | rename_folder
  | link_to_project
  | write_beside
  | remove_all

fn make(mess: Mess, home: io.Folder) {
  match mess {
    :add_file => home.save("shop/src/a.o", "built")
    :add_locked_folder => {
      home.make_folders("shop/cache/deep/er")
      for path in ["shop/cache/deep", "shop/cache"] {
        file_details.set_metadata(home, path, mode: 0)
      }
    }
    :lock_folder => file_details.set_metadata(home, "shop/data", mode: 0)
    :remove_file => home.remove("shop/src/a.c")
    :replace_file => home.save("shop/src/b.c", "replaced")
    :rename_folder => home.rename("shop/src", "shop/empty")
    :link_to_project => {
      home.remove_tree("shop/src")
      links.create(home, "shop/src", "/here/shop/src")
    }
    :write_beside => home.save("beside", "")
    :remove_all => disk.remove(home, "shop")
  }
}

test "nothing that one run leaves is there for the next" (messes: List<Mess>) {
  var snapshot = sample.take_snapshot()
  original = contents("shop")
  var workspace = sample.new_workspace()
  workspace.prepare(edit snapshot, 1, [])
  for mess in messes {
    make(mess, snapshot.scratch.subfolder("run-1")) catch _ {}  // An earlier one may be in its way.
  }

  _ = workspace.clean(snapshot)
  workspace.prepare(edit snapshot, 2, [])
  expect contents("scratch/run-2/shop") == original and contents("shop") == original
  expect io.list_names("scratch") == ["reserve", "run-2", "snapshot"]
  expect io.list_names("scratch/run-2") == ["shop", "shop.tmp"]
}

test "an altered file is newer than every other, even one from the future" {
  tomorrow = system.FileTime.of(Clock.now() + 24h)
  file_details.set_times("shop/src/b.c", tomorrow, tomorrow)
  snapshot = sample.take_snapshot()
  now = Clock.now().seconds()
  expect snapshot.entries.all(entry => entry.modified.seconds < now)
}

test "when the disk fails, so does the workspace, rather than being left incomplete" {
  var snapshot = sample.take_snapshot(), workspace = sample.new_workspace()
  expected = contents("shop").map(line => line.replace("755 run", "755 altered"))
  Fs.failing_changes = [each(0..40)]
  workspace.prepare(edit snapshot, 1, [Source { path: "run", contents: "altered".bytes }]) catch _ {
    return
  }

  expect contents("scratch/run-1/shop") == expected
}

test "a redirected file never has the size that it has in the project" {
  io.save("shop/where", "/here/shop")
  layout = Layout { project_name: "s", scratch_path: "/".repeat(each(0..4)), with_mutants: Set() }
  var snapshot = sample.take_snapshot(), workspace = Workspace(layout)
  workspace.prepare(edit snapshot, each(9, 10), [])
  expect snapshot.scratch.read("{workspace.top()}/where").size != io.read("shop/where").size
}

type Mark = owner | group | attribute

fn leave(mark: Mark, folder: io.Folder) {
  file_details.set_metadata(folder, mode: 0o755)  // A read-only folder takes no attribute.
  match mark {
    :owner => file_details.set_metadata(folder, user: 7)
    :group => file_details.set_metadata(folder, group: 7)
    :attribute => expect FileControl.set_attribute(folder.handle, "user.seen", "yes") is :done
  }
}

test "a folder's owner, group and attributes don't outlast a run, and aren't a leak" {
  var snapshot = sample.take_snapshot(), workspace = sample.new_workspace()
  workspace.prepare(edit snapshot, 1, [])
  path = each("", "/shop", "/shop/data/fixed")
  leave(each(Mark.all), snapshot.scratch.subfolder("run-1{path}"))
  _ = workspace.clean(snapshot)
  stamps.wait_for_tick(snapshot.scratch)
  workspace.prepare(edit snapshot, 2, [])

  folder = snapshot.scratch.subfolder("run-2{path}")
  metadata = file_details.metadata_of(folder)
  expect metadata.user == 0 and metadata.group == 0 and file_details.attributes(folder).is_empty()
  expect contents("scratch/run-2/shop") == contents("shop")
  expect io.list_names("scratch") == ["reserve", "run-2", "snapshot"]
  expect snapshot.find_damage().is_empty()
}

test "a workspace that a run only wrote in, or took an empty folder from, is used again" {
  var snapshot = sample.take_snapshot(), workspace = sample.new_workspace()
  workspace.prepare(edit snapshot, 1, [])
  linked = stamps.read_existing(snapshot.scratch, "snapshot/src/a.c")
  snapshot.scratch.save("run-1/shop/src/a.o", "built")
  snapshot.scratch.remove("run-1/shop/empty")
  _ = workspace.clean(snapshot)
  expect workspace.is_linked
  stamps.wait_for_tick(snapshot.scratch)
  workspace.prepare(edit snapshot, 2, [])
  expect stamps.read(snapshot.scratch, "run-2/shop/src/a.c") == linked
}
