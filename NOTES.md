# Notes

## Rules that must always hold
1. My own project is never touched. Tests that follow its path, where it stands whole in an argument, a variable or one of its text files, reach their own workspace, and never my project or another run's workspace. Tests can still reach it by another spelling, or through a link to outside the project that leads back in.
2. A mutant is called caught only if the unaltered project passes, and the tests failed among clean files, as rule 3 has them. Nor is it blamed for a rebuild or for the other runs:
   - It isn't called caught because another run was executing one of my project's files, or because linkmut was preparing or clearing another workspace.
   - It isn't called a timeout, or caught, just because its file's new date set off a rebuild. The exception is a build step that only one file's new date sets off, and not the new dates of all the files that have mutants.
   - It isn't called a timeout just because its file had to be rebuilt while other runs were under way.
3. A workspace differs from the snapshot by one small change, by its own path in place of whatever stands whole as the project's, and by nothing that another run did. A run that overlapped a leak is thrown out, and repeated after the repair. There are two exceptions, and neither is a leak:
   - What a link leads to outside the project is shared and unwatched, like a database. So is a workspace's `../..`.
   - A folder's `chattr` flags, and a new value of an attribute that it was made with, can reach the next run.
4. Every mutant gets exactly one verdict. Each miss is shown and gives exit code 1, unless an `--accept` entry that fits it accepts it, and no entry accepts two.
5. An endless loop leaves no processes behind, and is reported as a timeout. But it's called caught if it fails first on the memory or file-size limit, or on a hard limit on CPU time that linkmut inherited.
6. With `--timeout`, a slow first clean run never, by itself, lengthens the timeout or ends the session.
7. A GLOB that matches nothing never passes unremarked, and one that matches something is never complained of.
8. A warning never changes the report or the exit code.
9. Moving lines within a file, or re-indenting them with spaces and tabs, never, by itself, brings an accepted miss back. The exception is a deeply indented line that moves to or from a byte order mark. Among identical lines, it can change which are accepted, but not how many.
10. In a retest's report, every entry has had all its chosen mutants tested, or is named as untested.

## Other rules
### Clean runs and timeouts
- The clean runs keep the project's dates, apart from the clean rebuilds. In a mutant's run, only the altered file looks new.
- In the side-by-side clean rebuilds, the new dates are a microsecond apart, in the reverse of the files' old order. So a source that's generated from another looks out of date.
- If one of those took longer than `--timeout`, and some mutants timed out, each of their files is rebuilt alone, in place of the usual clean run after the mutants. Only that file looks new in it.
- Timeouts are repeated only once the clean runs after the mutants have passed, and not with `--jobs 1` or just one mutant.
- If the unaltered tests don't fit in `--timeout`, that's found only after the mutants, and the error advises a larger one.
- If a clean run before the mutants fails, the last 4,000 bytes of its output are shown. That output goes to a file, so `--file-size` limits it too. All other output is discarded.
- Standard error shows the timeout before the mutants run.
- Accepted mutants count as missed for the warning that every mutant was missed.

### Leaks
- A change that was undone is a leak too. So is removing, replacing or linking to a linked file, since that can't be told from one.
- A program is any file with an execute bit. A change to a workspace's copy of a program, or of a file that has mutants, is a leak as it would be for a link, but a lock on it isn't. It's found when that workspace's own run ends. On tmpfs, those copies' bytes are compared after each round too.
- An exclusive lock on a linked file is a leak, except with `--jobs 1`. It isn't traced to one run.
- A lock, or a write that's found only by comparing bytes, throws out the round's finished runs too.
- The report names as a leak's source each repeated run that changes its own copy of the file. For each leak, it names at most ten files, and ten runs for each file.
- A test that damages the snapshot of a file that has already leaked ends the session, with exit code 2.
- If a run changes a folder's owner or group, or adds or removes one of its extended attributes or ACLs, that workspace is made anew. It isn't a leak. But linking changes a file's ctime in every workspace, so no more runs start until those under way have ended. They wait too if a run has moved a folder of linked files out of its workspace.

### The tests' processes
- A command that can't be started ends the session, with exit code 2.
- The tests have no input. They can still write to /dev/tty, but a run that reads from it or changes its modes is stopped, and counts as failed. Their TMPDIR is private to the run, and they don't inherit variables whose names begin with STET_.
- Processes that a run leaves behind are killed at once, and don't change its verdict.
- No resource limit is raised above the one that linkmut was started with.
- SIGINT, SIGTERM and SIGHUP stop the tests and remove the workspaces, and nothing is reported. After SIGKILL the tests still stop, but the linkmut-* folder stays.

### Workspaces and the project's path
- A temporary folder inside the project is refused.
- A workspace's folder has the project's name, at a new path for each run. That's never just as long as the project's, so a cache that goes by a file's date and size sees that a path in it has changed.
- Copies keep their modes and modification times, except that their owner can always read them, set-id and sticky bits are dropped, and a time in the future becomes the snapshot's. Sockets, pipes and devices are left out, and hard links within the project become separate files.
- A link that leaves the project still leads to the same place. A link to a folder above the project is refused.
- A path stands whole if it's between separators, which are a space, a tab, a newline and any of ``:=,;'"`()[]<>|&``. A slash or `}` may follow it. Slashes may come first. It also counts right after any `@` or `{`, and right after an option. That's a dash and any number of letters, as in `-isystem` and `${NAME:-`, after a separator or `{`. After a separator, it may also be a dash and any one byte. In a file, it also counts right after `#!`, and before a carriage return.
- In an argument or a variable, an absolute path that enters the project through a link is pointed at the workspace too. So is a path to an excluded file, which is missing there.
- A text file is one with no NUL byte. If it has the project's path, it's copied for each run, and keeps its other bytes, its mode and its date. A test's change to it reaches no other run, and isn't a leak.
- A mutant is made from my own file, and then the paths in it are pointed at the workspace. So a path that the mutant itself breaks stays as the mutant has it. `--list` and the report give my own file's lines, columns and text.

### Options and the choice of mutants
- A bad `--timeout`, a saved report that's unreadable or malformed, and a `--mutate` GLOB that matches nothing give exit code 2 before any test runs, with `--list` too.
- If `--accept`, `--retest` or `--timeout` is given twice, the last one counts. Each `--timeout` has to be valid.
- Files with a NUL byte and symbolic links are never mutated. By default, nor is a file that the command's first two words name.
- A GLOB has to match a file, folder or link below the project's top. What's inside an excluded folder never counts, and for `--mutate` and `--skip`, nothing that's excluded does. A file that's skipped or has no mutants counts.
- A GLOB is judged as a whole, so `{src,lbi}` has matched if either does. One that's given twice is named twice.
- In a .jsx or .tsx file, a `/*` that touches a word, a `*` or a `>` before it, as in `image/*`, begins a comment only if that ends on the same line.
- In Ruby, a `%` after a name begins a literal if there's a space only before it.

### Saved reports
- A saved report is found from where linkmut starts, and is read after the GLOBs are checked. It may be a pipe, be empty, begin with a byte order mark, end its lines with CRLF, or have reasons that aren't UTF-8.
- A reason between an entry's lines makes it malformed. So is a reason that begins with `missed ` or `timeout `. A malformed `timeout` entry stops `--accept` too. Only the first malformed entry is named.
- A byte order mark at the start of a `-` or `+` line, and the indentation after it, play no part in fitting. The mark stays behind when a file's first line moves. An accepted miss may come back if its line is re-indented with other blanks, such as no-break spaces.
- The `--accept` entries take their turns in the file's order, twice. First, each takes a free miss that it fits at its exact line and column. Then each that's left takes the first free miss that it fits.
- With `--accept`, the summary has a fourth count, of the accepted mutants, and they aren't counted as missed.
- Only a `missed` entry can be stale, and not if its path is excluded, or its file is there but isn't chosen for mutation. A symbolic link or a file with a NUL byte is there but isn't chosen. A folder, or a path that leads through a link, isn't a file that's there. A chosen file's entries can be stale even if it has no mutants left.
- One `--retest` entry may fit several mutants. If no entry fits any, even because the project has none, there's nothing to retest, and the exit code is 2. With `--list`, linkmut prints those that some entry fits, and exits with 0 even if there are none.
- With both options, `--accept` applies to the retested mutants, and no entry is stale.
- Stale and untested entries never change the exit code. Control characters in their lines are replaced, as in the rest of the report. An entry's path is compared with `--exclude` as the report printed it.
