// How a session's findings compare with the saved reports.
import printf
import ./excerpts { Excerpt }
import ./saved { SavedEntry }
import ./selection { Patterns }
import ./session { Findings }

// `accepted` has the indexes of the accepted mutants, and is none without --accept.
pub data Comparison {
  accepted: Set<Size>? = none,
  stale: List<SavedEntry> = [],
  untested: List<SavedEntry> = [],
}

pub fn Comparison.of(
  found: Findings,
  accept: List<SavedEntry>?,
  retest: List<SavedEntry>?,
  excluded: Patterns,
) -> Comparison {
  var compared = Comparison {}
  if retest is some(entries) { compared.untested = find_untested(entries, found) }
  if accept is some(entries) {
    taken = take_misses(entries, found)
    compared.accepted = Set.of(taken.filter_map(index => index))
    if retest is none { compared.stale = find_stale(entries, taken, found, excluded) }
  }

  compared
}

pub fn Comparison.accepts(self, index: Size) -> Bool {
  @accepted is some(indexes) and indexes.has(index)
}

pub fn Comparison.leaves_a_miss(self, found: Findings) -> Bool {
  for index, verdict in found.verdicts {
    if verdict is :missed and not @accepts(index) { return true }
  }

  false
}

fn find_untested(entries: [SavedEntry], found: Findings) -> List<SavedEntry> {
  tested = Set.of(found.mutants.map(mutant => saved.excerpt_of(mutant, found.sources)))
  entries.filter(entry => not tested.has(entry.excerpt))
}

// A missed mutant, and its index in the findings.
type Miss { index: Size, line: Size, column: Size, excerpt: Excerpt }

fn list_misses(found: Findings) -> List<Miss> {
  var misses = List<Miss>()
  for index, mutant in found.mutants {
    if found.verdicts[index] is not :missed { continue }
    excerpt = saved.excerpt_of(mutant, found.sources)
    misses.push(Miss { index, line: mutant.change.line, column: mutant.change.column, excerpt })
  }

  misses
}

// Returns the index of the mutant that each entry accepts, if any.
fn take_misses(entries: [SavedEntry], found: Findings) -> List<Size?> {
  misses = list_misses(found)
  var taken = List<Size?>.filled(entries.size, none)
  take_turns(entries, misses, :same_place, edit taken)
  take_turns(entries, misses, :anywhere, edit taken)
  taken
}

type Reach = same_place | anywhere

fn can_take(entry: SavedEntry, miss: Miss, reach: Reach) -> Bool {
  entry.verdict is :missed
    and (reach is :anywhere or (entry.line == miss.line and entry.column == miss.column))
    and entry.excerpt == miss.excerpt
}

// Each entry that has no miss yet takes the first free one that it can. The search is quadratic,
// but every miss has already cost a run of the tests.
fn take_turns(entries: [SavedEntry], misses: [Miss], reach: Reach, edit taken: List<Size?>) {
  var used = Set.of(taken)
  for turn, entry in entries {
    if taken[turn] is not none { continue }
    free = misses.first_where(miss => can_take(entry, miss, reach) and not used.has(miss.index))
      else continue
    taken[turn] = free.index
    used.add(free.index)
  }
}

fn find_stale(
  entries: [SavedEntry],
  taken: [Size?],
  found: Findings,
  excluded: Patterns,
) -> List<SavedEntry> {
  // An entry has its path as the report prints it.
  unchosen = Set.of(found.unchosen.map(path => printf.replace_control_chars(path)))
  var stale = List<SavedEntry>()
  for turn, entry in entries {
    if entry.verdict is not :missed or taken[turn] is not none { continue }
    path = entry.excerpt.path
    if not excluded.covers(path) and not unchosen.has(path) { stale.push(entry) }
  }

  stale
}
