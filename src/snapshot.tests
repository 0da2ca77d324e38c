import error
import file_details
import io
import ./sample { contents }
import ./stamps { Damage }
import ./workspace { Workspace }

with Fs, Disk, FileInfo, FileControl = sample.disk()

const linked: Text = "run-1/shop/src/a.c"

fn start_run(edit snapshot: Snapshot, number: Int) -> Workspace {
  var workspace = sample.new_workspace()
  workspace.prepare(edit snapshot, number, [])
  stamps.wait_for_tick(snapshot.scratch)
  workspace
}

fn scribble(scratch: io.Folder, path: Str) { scratch.open_to_write(path).write_at(0, "X") }

table Harm        | damage: Damage {
  write           | :written
  chmod           | :mode
  chmod_and_back  | :touched
  write_same_time | :touched
  write_elsewhere | :written
}

fn inflict(harm: Harm, scratch: io.Folder) {
  before = stamps.read_existing(scratch, linked)
  match harm {
    :write => scribble(scratch, linked)
    :chmod => file_details.set_metadata(scratch, linked, mode: 0)
    :chmod_and_back => for mode in [0, before.mode] {
      file_details.set_metadata(scratch, linked, mode: mode)
    }
    :write_same_time => {
      scribble(scratch, linked)
      file_details.set_metadata(scratch, linked, modified: before.modified)
    }
    :write_elsewhere => {
      scratch.rename(linked, "elsewhere")
      scribble(scratch, "elsewhere")
    }
  }
}

test "a leak is found and repaired, and its repeat changes only a real copy" {
  var snapshot = sample.take_snapshot()
  first = start_run(edit snapshot, 1)
  harm = each(Harm.all)
  inflict(harm, snapshot.scratch)

  // Linking and unlinking the damaged file for another run mustn't hide the damage.
  var second = start_run(edit snapshot, 2)
  file_details.set_metadata(snapshot.scratch, "run-2/shop/empty", user: 7)
  _ = second.clean(snapshot)
  second.prepare(edit snapshot, 3, [])
  damaged = snapshot.find_damage()
  expect damaged == Map.of_pairs([(copy "src/a.c", harm.damage)])

  first.remove(snapshot)
  second.remove(snapshot)
  snapshot.repair(damaged)
  var repeat = start_run(edit snapshot, 1), innocent = start_run(edit snapshot, 2)
  expect contents("scratch/run-1/shop") == contents("shop")
  expect io.is_same_file("scratch/run-1/shop/src/b.c", "scratch/snapshot/src/b.c")
  inflict(harm, snapshot.scratch)
  expect repeat.clean(snapshot) == ["src/a.c"] and innocent.clean(snapshot) == []
  expect snapshot.find_damage().is_empty()
}

test "a repair restores the snapshot, and not what the engineer has edited since" {
  var snapshot = sample.take_snapshot()
  io.save("shop/src/a.c", "edited")
  scribble(snapshot.scratch, "snapshot/src/a.c")
  snapshot.repair(snapshot.find_damage())
  expect io.read_text("scratch/snapshot/src/a.c") == "src/a.c"
}

test "damage that a real copy can't stop ends the session" {
  var snapshot = sample.take_snapshot()
  scribble(snapshot.scratch, "snapshot/run")
  snapshot.repair(snapshot.find_damage())
  scribble(snapshot.scratch, "snapshot/run")
  expect snapshot.repair(snapshot.find_damage()) fails error.Error { .. }
}

test "a damaged reserve is never used" {
  var snapshot = sample.take_snapshot()
  for path in ["snapshot/run", "reserve/run"] { scribble(snapshot.scratch, path) }
  expect snapshot.repair(snapshot.find_damage()) fails error.Error { .. }
}

test "a change in the last byte of a large file is found by reading it" {
  large = List.filled(200_000, u8(7))
  io.save("shop/large", large)
  snapshot = sample.take_snapshot()
  expect snapshot.find_silent_damage().is_empty()
  snapshot.scratch.open_to_write("snapshot/large").write_at(large.size - 1, "X")
  expect snapshot.find_silent_damage().keys() == ["large"]
}

test "a file that has grown or shrunk is found by reading it" {
  snapshot = sample.take_snapshot()
  snapshot.scratch.open_to_write("snapshot/run").resize(each(0, 2, 4))
  expect snapshot.find_silent_damage().keys() == ["run"]
}
