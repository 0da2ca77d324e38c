// The record of the writes that leaked between workspaces, and of where they came from.
//
// A damaged file doesn't say which run damaged it. But the suspects are repeated with real copies
// of that file, so the one that then changes its own copy is the source.
import ./mutants { Job }
import ./stamps { Damage }

// The damage that one repair mended, and the runs that were thrown out for it.
pub data Leak {
  damaged: Map<Text, Damage>,
  suspects: List<Job>,
  sources: Map<Text, List<Job>> = Map(),
}

// Takes note of a run that changed its real copies of the files at `paths`.
pub fn Leak.trace_to(edit self, job: Job, paths: [Text]) {
  if not @suspects.has(job) { return }
  for path in paths {
    if @damaged.has(path) { @sources.get_or_insert(path, []).push_unique(job) }
  }
}
