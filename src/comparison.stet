// How a session's findings compare with the saved reports.
import printf
import ./excerpts { Excerpt }
import ./saved { SavedEntry, fits }
import ./selection { Patterns }
import ./session { Findings }

// `accepted` has the indexes of the accepted mutants, and is none without --accept.
pub data Comparison {
  accepted: Set<Size>? = none,
  stale: List<SavedEntry> = [],
  untested: List<SavedEntry> = [],
}

pub fn Comparison.of(
  found: Findings,
  accept: List<SavedEntry>?,
  retest: List<SavedEntry>?,
  excluded: Patterns,
) -> Comparison {
  // The accepted mutants are exactly those that the entries take.
  claim if accept is some(entries) {
    every index: Size {
      result.accepts(index) == take_misses(entries, found).has(index)
    }
  } else {
    result.accepted is none
  }

  claim if retest is some(entries) {
    result.untested == find_untested(entries, found)
  } else {
    result.untested.is_empty()
  }

  claim if accept is none or retest is not none { result.stale.is_empty() }

  var compared = Comparison {}
  if retest is some(entries) { compared.untested = find_untested(entries, found) }
  if accept is some(entries) {
    taken = take_misses(entries, found)
    compared.accepted = Set.of(taken.filter_map(index => index))
    if retest is none { compared.stale = find_stale(entries, taken, found, excluded) }
  }

  compared
}

pub fn Comparison.accepts(self, index: Size) -> Bool {
  @accepted is some(indexes) and indexes.has(index)
}

pub fn Comparison.leaves_a_miss(self, found: Findings) -> Bool {
  claim result
    == any index, verdict in found.verdicts { verdict is :missed and not @accepts(index) }

  for index, verdict in found.verdicts {
    if verdict is :missed and not @accepts(index) { return true }
  }

  false
}

fn find_untested(entries: [SavedEntry], found: Findings) -> List<SavedEntry> {
  // An entry is named exactly if it fits none of the mutants that were tested.
  claim every entry in entries {
    result.has(entry) == every mutant in found.mutants { not fits(entry, mutant, found.sources) }
  }

  tested = Set.of(found.mutants.map(mutant => saved.excerpt_of(mutant, found.sources)))
  entries.filter(entry => not tested.has(entry.excerpt))
}

// A missed mutant, and its index in the findings.
type Miss { index: Size, line: Size, column: Size, excerpt: Excerpt }

fn list_misses(found: Findings) -> List<Miss> {
  claim every miss in result {
    found.verdicts.get(miss.index) == :missed
      and found.mutants.get(miss.index) is some(mutant)
      and miss.excerpt == saved.excerpt_of(mutant, found.sources)
  }

  claim every index in 0..found.mutants.size {
    if found.verdicts.get(index) == :missed {
      any miss in result { miss.index == index }
    }
  }

  var misses = List<Miss>()
  for index, mutant in found.mutants {
    if found.verdicts[index] is not :missed { continue }
    excerpt = saved.excerpt_of(mutant, found.sources)
    misses.push(Miss { index, line: mutant.change.line, column: mutant.change.column, excerpt })
  }

  misses
}

spec fn may_accept(entry: SavedEntry, index: Int, found: Findings) -> Bool {
  entry.verdict == :missed
    and found.verdicts.get(index) == :missed
    and found.mutants.get(index) is some(mutant)
    and fits(entry, mutant, found.sources)
}

spec fn has_no_repeats(taken: [Size?]) -> Bool {
  every later in 0..taken.size {
    every earlier in 0..later { taken[earlier] is none or taken[earlier] != taken[later] }
  }
}

// Returns the index of the mutant that each entry accepts, if any.
fn take_misses(entries: [SavedEntry], found: Findings) -> List<Size?> {
  // An entry takes at most one mutant, which is a miss that it fits and that no other entry takes.
  claim result.size == entries.size and has_no_repeats(result)
  claim every turn, entry in entries {
    if result[turn] is some(index) { may_accept(entry, index, found) }
  }

  // Wherever a miss has moved to, it isn't left over while an entry that fits it goes unused.
  claim every turn, entry in entries {
    every index in 0..found.mutants.size {
      if result[turn] is none and may_accept(entry, index, found) { result.has(index) }
    }
  }

  misses = list_misses(found)
  var taken = List<Size?>.filled(entries.size, none)
  take_turns(entries, misses, :same_place, edit taken)
  take_turns(entries, misses, :anywhere, edit taken)
  taken
}

type Reach = same_place | anywhere

fn can_take(entry: SavedEntry, miss: Miss, reach: Reach) -> Bool {
  entry.verdict is :missed
    and (reach is :anywhere or (entry.line == miss.line and entry.column == miss.column))
    and entry.excerpt == miss.excerpt
}

// Each entry that has no miss yet takes the first free one that it can. The search is quadratic,
// but every miss has already cost a run of the tests.
fn take_turns(entries: [SavedEntry], misses: [Miss], reach: Reach, edit taken: List<Size?>) {
  proved require taken.size == entries.size and has_no_repeats(taken)
  claim taken.size == entries.size and has_no_repeats(taken)
  claim every turn, entry in entries {
    taken[turn] == (old taken)[turn]
      or any miss in misses { taken[turn] == miss.index and can_take(entry, miss, reach) }
  }

  claim every turn, entry in entries {
    every miss in misses {
      if taken[turn] is none and can_take(entry, miss, reach) { taken.has(miss.index) }
    }
  }

  var used = Set.of(taken)
  for turn, entry in entries {
    invariant taken.size == entries.size and has_no_repeats(taken)
    invariant every index: Size { used.has(index) == taken.has(index) }
    invariant every earlier in 0..turn {
      every miss in misses {
        if taken[earlier] is none and can_take(entries[earlier], miss, reach) {
          used.has(miss.index)
        }
      }
    }

    if taken[turn] is not none { continue }
    free = misses.first_where(miss => can_take(entry, miss, reach) and not used.has(miss.index))
      else continue
    taken[turn] = free.index
    used.add(free.index)
  }
}

fn find_stale(
  entries: [SavedEntry],
  taken: [Size?],
  found: Findings,
  excluded: Patterns,
) -> List<SavedEntry> {
  // An entry has its path as the report prints it.
  unchosen = Set.of(found.unchosen.map(path => printf.replace_control_chars(path)))
  var stale = List<SavedEntry>()
  for turn, entry in entries {
    if entry.verdict is not :missed or taken[turn] is not none { continue }
    path = entry.excerpt.swap.path
    if not excluded.covers(path) and not unchosen.has(path) { stale.push(entry) }
  }

  stale
}
