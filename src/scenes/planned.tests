// A project whose tests follow a plan, which has a Behavior for each line of code.py.
import file_details
import io
import json { Json }
import tasks
import ./machine { Outcome, Tenths, with_tests }

pub type Mischief = behaves | writes | writes_and_restores | changes_mode_and_back
pub data Behavior { outcome: Outcome, mischief: Mischief, is_second_file: Bool, delay: Tenths }
Behavior is Json

fn is_clean(path: Path) -> Bool {
  file_details.metadata(path, follow: false)?.mode == 0o644 and io.read_text(path) == "good"
}

fn do_mischief(mischief: Mischief, path: Path) {
  before = file_details.metadata(path, follow: false) else panic("it's in the project")
  if mischief is :writes | :writes_and_restores { io.open_to_write(path).write_at(0, "evil") }
  if mischief is :changes_mode_and_back { file_details.chmod(path, 0o600) }
  _ = tasks.sleep(250ms)
  if mischief is :changes_mode_and_back { file_details.chmod(path, 0o644) }
  if mischief is :writes_and_restores {
    io.open_to_write(path).write_at(0, "good")
    file_details.set_times(path, before.modified, before.accessed)
  }
}

// A run that sees a damaged file fails, whatever its plan.
fn behave() -> Bool {
  mutated_line = io.read_text("code.py").lines().find_where(line => line.contains("False"))
  index = mutated_line else return is_clean("first") and is_clean("second")
  behavior = json.decode<List<Behavior>>(io.read_text("plan"))[index]
  _ = tasks.sleep(behavior.delay * 100ms)
  if not is_clean("first") or not is_clean("second") { return false }
  do_mischief(behavior.mischief, if behavior.is_second_file { "second" } else { "first" })
  behavior.outcome.play()
}

pub fn with_planned_tests(code: Str, behaviors: [Behavior], scene: fn()) {
  plan = json.encode(copy behaviors)
  files: List<(Str, [u8])> = [
    ("p/code.py", code),
    ("p/plan", plan),
    ("p/first", "good"),
    ("p/second", "good"),
  ]
  with_tests(() => behave() catch _ { false }, files: files, scene)
}

pub fn without_mischief(outcomes: [Outcome]) -> List<Behavior> {
  outcomes.map(outcome => Behavior { outcome, mischief: :behaves, is_second_file: false, delay: 0 })
}
