// The record of the writes that leaked between workspaces.
import ./mutants { Job }
import ./stamps { Damage }

// The damage that one repair mended, and the runs that were thrown out for it.
pub data Leak { damaged: Map<Text, Damage>, suspects: List<Job> }
