// How a session's findings compare with the saved reports.
import ./saved { SavedEntry }
import ./session { Findings }

pub data Comparison { untested: List<SavedEntry> = [] }

pub fn Comparison.of(found: Findings, retest: List<SavedEntry>?) -> Comparison {
  Comparison { untested: if retest is some(entries) { find_untested(entries, found) } else { [] } }
}

fn find_untested(entries: [SavedEntry], found: Findings) -> List<SavedEntry> {
  tested = Set.of(found.mutants.map(mutant => saved.excerpt_of(mutant, found.sources)))
  entries.filter(entry => not tested.has(entry.excerpt))
}
