# Reviews

## 2027-01-06, at c55d650
I found three bugs. In the cases below, `CHEAP` stands for the line `is_cheap() { [ "$1" -lt 10 ]; }`.

### Bugs, worst first
**1. With `--timeout`, a rebuild that fits alone but not beside other runs hides misses behind exit code 0.**

Input, on four cores: shop/rules.sh is `CHEAP`. shop/small.sh has `is_1() { [ "$1" -eq 1 ]; }` and `is_2() { [ "$1" -eq 2 ]; }`. shop/stamp is newer than both. The rebuild keeps every core busy for 1.5 s, as `make -j` would:

    linkmut shop --timeout 2 -- sh -c 'if [ rules.sh -nt stamp ]; then
        for i in $(seq $(nproc)); do perl -e "1 while (times)[0]+(times)[1] < 1.5" & done; wait
      fi; . ./rules.sh; . ./small.sh; is_cheap 5 && is_1 1 && is_2 2'

- Right: "3 caught, 1 missed" and exit code 1, as it says with `-j 1` or without `--timeout`. Or else exit code 3 and no report, which NOTES.md promises when `--timeout` is too short for a rebuild. No mutant loops or is any slower, so rule 7 forbids a timeout.
- It did: "4 mutants: 2 caught, 0 missed, 2 timed out", with exit code 0 and no warning. A Makefile run by `make -j4 check` lost both its misses in the same way, in two tries of two.

**2. One line of valid shell can hide the mutants in the lines after it, without a word.**

Input: `linkmut shop -- bash -c '. ./rules.sh; is_free 0 && is_cheap 5'`, where rules.sh is:

    is_free() { [ "$1" -eq 0 ]; }
    strip() { x="$(echo ${1%% #*})"; }
    is_cheap() { [ "$1" -lt 10 ]; }
    usage() { echo 'give a price'; }

- Right: "3 mutants: 2 caught, 1 missed" and exit code 1, as it says when line 2 is just `:`. The `-lt` is outside comments and strings, and README.md says that linkmut knows shell well enough to tell.
- It did: "1 mutant: 1 caught, 0 missed, 0 timed out", with exit code 0. So it does if line 2 is `greet() { echo "${1:-"it's me"}"; }` or `unquote() { echo "${1//'"'/}"; }`.
- `--list` loses a later `<` in other languages too: after `<p>Accepts image/* only</p>` in a .jsx file, after ``s.replace(/[&<>"'/`]/g, "")`` in JavaScript that has a template string further on, and after `%r{"}` in Ruby that has a string further on.
- It also lists mutants inside strings, which README.md rules out: in those later strings, in Ruby's `%w[true or false]`, in Kotlin's `"${if (a) "true" else "1"}"` and in Swift's `#"a " true "#`.

**3. An argument or a variable that leads out of the project is pointed at the workspace, if it begins with the project's path.**

Input: shop/rules.sh is `CHEAP`. Beside shop is lib/assert.sh, with `check() { "$@"; }`. In shop, run:

    LIB=$PWD/../lib linkmut . -- sh -c '. "$LIB/assert.sh"; . ./rules.sh; check is_cheap 5'

- Right: "1 caught, 1 missed" and exit code 1, as it says when LIB names that folder without `..`. The tests pass by hand, and README.md redirects only the arguments and variables "that lead into the project".
- It did: exit code 3, "the tests fail on the unaltered project", as they can't open `…/run-1/shop/../lib/assert.sh`. The command `$PWD/../lib/run` gives exit code 2, "can't start the test command".
- It can be silent. With `PYTHONPATH=$PWD/../lib` and a test that's skipped when its import fails, "2 caught" became "1 caught, 1 missed".

### Gaps for the owner to decide
README.md or NOTES.md allows each of these, and I saw each do harm.

- **A project with a short path has ordinary text rewritten.** For a project at /code, as is common in a container, `"</code>"` in a source became `"</…/run-1/code>"`, and passing tests gave exit code 3. For a project at P, the same rule breaks `P/../lib` in a file, and an argument that names the sibling folder `P data`.
- **Tests can write in the project.** They did so through `\"P\"` in a script and through `sh -c 'cd ~/shop; …'`, with warnings. When only a mutant's run did it, through a path in a binary file, there was no warning, since only the first clean run is watched.
- **A slow build that goes by contents hides misses, with no warning unless most mutants time out.** "5 caught, 1 missed" became "4 caught, 0 missed, 2 timed out", with exit code 0.
- **A failing build step that only one file's date sets off** turned the same project into "6 caught", with exit code 0.
- **One run can change another's verdict, with no leak reported.** It happened with a lock held for 50 ms, a write through a link to outside the project that was undone, a mapped write on tmpfs that was undone, and a folder's `chattr` flag.
- **An endless loop that fills its memory is called caught, and tests that fail with exit code 152 are called a timeout.**
- **An entry can accept a new miss on an identical line.** When the known miss became caught and its twin became missed, the exit code stayed 0, and nothing was stale.

### What else I tried, and found right
- Real projects in Rust (already built), Go, Java, JavaScript and Python (in git, with endless loops).
- Runs that write, move, replace or `chmod` linked files, undo a write, remove their workspace, plant a link to the project, or stop themselves and leave a daemon.
- Replacing a source during a session, suspending linkmut past the timeout, `nohup`, SIGTERM and SIGKILL.
- The edges of `--timeout`, the largest factor and `-j`, limits of 0, and empty or unclosed GLOBs.
- Saved reports that are piped from linkmut, doubled, cut short, or have CRLF and a byte order mark. Moved lines, and one project inside another.
- Names and variables that aren't UTF-8, a name that looks like an entry, broken and looping links, and a named pipe.
- 50,000 files with 20 mutants and `-j 8`, which took 32 s and gave the same counts with and without `--timeout 1`.

I ran everything as root, so I didn't try denied permissions.
