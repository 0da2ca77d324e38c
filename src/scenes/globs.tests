// GLOBs that match nothing.
import file_details
import io
import system
import server/scenarios { main_host, run_command }
import ./machine { with_tests }

// What a project may have, along with the folders that it's in.
table Item   | path: Str {
  source     | "src/a.py"
  empty      | "src/empty"
  link       | "src/link"
  pipe       | "src/pipe"
  plain_file | "lib/b.py"
  deep       | "lib/sub/a.py"
}

fn Item.create(self) {
  path = system.any_path("p/{@path}")
  io.make_folders(system.any_path("p/{@path.cut_last('/').0}"))
  match self {
    :source | :deep => io.save(path, "True")
    :plain_file => io.save(path, "pass")
    :empty => io.make_folders(path)
    :link => file_details.make_symlink("nowhere", path)
    :pipe => file_details.make_pipe(path, 0o644)
  }
}

// Each GLOB, with all the paths that it matches in a project that has every item.
table Sample | text: Str    | paths: Str {
  src        | "src"        | "src"
  lib        | "lib/"       | "lib"
  sub        | "/lib/sub"   | "lib/sub"
  name       | "a.py"       | "src/a.py lib/sub/a.py"
  one_file   | "./lib/b.py" | "lib/b.py"
  in_lib     | "lib/*"      | "lib/b.py lib/sub"
  either     | `{lbi,sub}`  | "lib/sub"
  empty      | "empty"      | "src/empty"
  link       | "link"       | "src/link"
  pipe       | "pipe"       | "src/pipe"
  at_top     | "./*"        | "src lib"
  typo       | "lbi"        | ""
  blank      | ""           | ""
  dot        | "."          | ""
  absolute   | "/here/p"    | ""
  from_above | "p/src"      | ""
}

type Flag = mutate | skip | exclude
type Given = List<(Flag, Sample)> where it.size <= 4

fn is_below(path: Str, folder: Str) -> Bool { path.starts_with("{folder}/") }

// Whether a file, folder or link that counts for this flag matches the GLOB.
fn has_match(flag: Flag, sample: Sample, given: Given, items: [Item]) -> Bool {
  excluded = given.filter(((by, _)) => by is :exclude).map(((_, each)) => each.paths).join(" ")
  sample.paths.words().any(path => {
    items.any(item => (item.path == path and item is not :pipe) or is_below(item.path, path))
      and not excluded.words().any(other => is_below(path, other))
      and (flag is :exclude or not excluded.words().has(path))
  })
}

fn announce() -> Bool {
  io.save("/here/ran", "")
  false
}

test "exactly the GLOBs that match nothing are named, and one after --mutate stops the work" (
  items: List<Item>,
  given: Given,
  is_listing: Bool,
) with scenarios {
  with_tests(announce, () => {
    main_host().run_function(() => {
      io.make_folders("p")
      for item in Set.of(items) { item.create() }
    })

    globs = given.map(((flag, sample)) => "--{flag.name} '{sample.text}'").join(" ")
    ended = run_command("p {globs} {if is_listing { "--list" } else { "-- check" }}")
    unmatched = given.filter(((flag, sample)) => not has_match(flag, sample, given, items))
    complaints = ended.stderr.lines().filter(line => line.contains("matches nothing"))
    expect complaints.size == unmatched.size
    for (flag, sample) in unmatched {
      expect complaints.any(line => line.contains(" --{flag.name} {sample.text} matches nothing"))
    }

    // The tests always fail here, so a session that goes on ends with 3 if there's a mutant.
    if unmatched.any(((flag, _)) => flag is :mutate) {
      expect ended.exit_code == 2 and ended.stdout == "" and scenarios.read_file("ran") is none
    } else if is_listing {
      expect ended.exit_code == 0
    } else if run_command("p {globs} --list").stdout.is_empty() {
      expect ended.exit_code == 2 and ended.stderr.contains("nothing to mutate")
    } else {
      expect ended.exit_code == 3 and scenarios.read_file("ran") is not none
    }
  })
}
