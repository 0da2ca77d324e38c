# Reviews

## 2027-01-06, at c55d650
I found three bugs. In the cases below, `CHEAP` stands for the line `is_cheap() { [ "$1" -lt 10 ]; }`.

### Bugs, worst first
**1. With `--timeout`, a rebuild that fits alone but not beside other runs hides misses behind exit code 0.**

Input, on four cores: shop/rules.sh is `CHEAP`. shop/small.sh has `is_1() { [ "$1" -eq 1 ]; }` and `is_2() { [ "$1" -eq 2 ]; }`. shop/stamp is newer than both. The rebuild keeps every core busy for 1.5 s, as `make -j` would:

    linkmut shop --timeout 2 -- sh -c 'if [ rules.sh -nt stamp ]; then
        for i in $(seq $(nproc)); do perl -e "1 while (times)[0]+(times)[1] < 1.5" & done; wait
      fi; . ./rules.sh; . ./small.sh; is_cheap 5 && is_1 1 && is_2 2'

- Right: "3 caught, 1 missed" and exit code 1, as it says with `-j 1` or without `--timeout`. Or else exit code 3 and no report, which NOTES.md promises when `--timeout` is too short for a rebuild. No mutant loops or is any slower, so rule 7 forbids a timeout.
- It did: "4 mutants: 2 caught, 0 missed, 2 timed out", with exit code 0 and no warning. A Makefile run by `make -j4 check` lost both its misses in the same way, in two tries of two.

**2. One line of valid shell can hide the mutants in the lines after it, without a word.**

Input: `linkmut shop -- bash -c '. ./rules.sh; is_free 0 && is_cheap 5'`, where rules.sh is:

    is_free() { [ "$1" -eq 0 ]; }
    strip() { x="$(echo ${1%% #*})"; }
    is_cheap() { [ "$1" -lt 10 ]; }
    usage() { echo 'give a price'; }

- Right: "3 mutants: 2 caught, 1 missed" and exit code 1, as it says when line 2 is just `:`. The `-lt` is outside comments and strings, and README.md says that linkmut knows shell well enough to tell.
- It did: "1 mutant: 1 caught, 0 missed, 0 timed out", with exit code 0. So it does if line 2 is `greet() { echo "${1:-"it's me"}"; }` or `unquote() { echo "${1//'"'/}"; }`.
- `--list` loses a later `<` in other languages too: after `<p>Accepts image/* only</p>` in a .jsx file, after ``s.replace(/[&<>"'/`]/g, "")`` in JavaScript that has a template string further on, and after `%r{"}` in Ruby that has a string further on.
- It also lists mutants inside strings, which README.md rules out: in those later strings, in Ruby's `%w[true or false]`, in Kotlin's `"${if (a) "true" else "1"}"` and in Swift's `#"a " true "#`.

**3. An argument or a variable that leads out of the project is pointed at the workspace, if it begins with the project's path.**

Input: shop/rules.sh is `CHEAP`. Beside shop is lib/assert.sh, with `check() { "$@"; }`. In shop, run:

    LIB=$PWD/../lib linkmut . -- sh -c '. "$LIB/assert.sh"; . ./rules.sh; check is_cheap 5'

- Right: "1 caught, 1 missed" and exit code 1, as it says when LIB names that folder without `..`. The tests pass by hand, and README.md redirects only the arguments and variables "that lead into the project".
- It did: exit code 3, "the tests fail on the unaltered project", as they can't open `…/run-1/shop/../lib/assert.sh`. The command `$PWD/../lib/run` gives exit code 2, "can't start the test command".
- It can be silent. With `PYTHONPATH=$PWD/../lib` and a test that's skipped when its import fails, "2 caught" became "1 caught, 1 missed".

### Gaps for the owner to decide
README.md or NOTES.md allows each of these, and I saw each do harm.

- **A project with a short path has ordinary text rewritten.** For a project at /code, as is common in a container, `"</code>"` in a source became `"</…/run-1/code>"`, and passing tests gave exit code 3. For a project at P, the same rule breaks `P/../lib` in a file, and an argument that names the sibling folder `P data`.
- **Tests can write in the project.** They did so through `\"P\"` in a script and through `sh -c 'cd ~/shop; …'`, with warnings. When only a mutant's run did it, through a path in a binary file, there was no warning, since only the first clean run is watched.
- **A slow build that goes by contents hides misses, with no warning unless most mutants time out.** "5 caught, 1 missed" became "4 caught, 0 missed, 2 timed out", with exit code 0.
- **A failing build step that only one file's date sets off** turned the same project into "6 caught", with exit code 0.
- **One run can change another's verdict, with no leak reported.** It happened with a lock held for 50 ms, a write through a link to outside the project that was undone, a mapped write on tmpfs that was undone, and a folder's `chattr` flag.
- **An endless loop that fills its memory is called caught, and tests that fail with exit code 152 are called a timeout.**
- **An entry can accept a new miss on an identical line.** When the known miss became caught and its twin became missed, the exit code stayed 0, and nothing was stale.

### What else I tried, and found right
- Real projects in Rust (already built), Go, Java, JavaScript and Python (in git, with endless loops).
- Runs that write, move, replace or `chmod` linked files, undo a write, remove their workspace, plant a link to the project, or stop themselves and leave a daemon.
- Replacing a source during a session, suspending linkmut past the timeout, `nohup`, SIGTERM and SIGKILL.
- The edges of `--timeout`, the largest factor and `-j`, limits of 0, and empty or unclosed GLOBs.
- Saved reports that are piped from linkmut, doubled, cut short, or have CRLF and a byte order mark. Moved lines, and one project inside another.
- Names and variables that aren't UTF-8, a name that looks like an entry, broken and looping links, and a named pipe.
- 50,000 files with 20 mutants and `-j 8`, which took 32 s and gave the same counts with and without `--timeout 1`.

I ran everything as root, so I didn't try denied permissions.

## 2027-01-06, second review, at 2d20276
I looked where the first review didn't, and found five more bugs. They're numbered on from its three, and `CHEAP` is as above. The machine had four cores.

### Bugs, worst first
**4. A mutant is called caught because another run is executing a linked program that it has to rewrite.**

Input: shop/a.sh is `is_free() { [ "$1" -eq 0 ]; }`. shop/few has already been built from shop/few.c, which is:

    #include <unistd.h>
    int main(int n, char **a) { sleep(1); return n < 3; }

The build installs the program only if it has changed:

    linkmut shop -- sh -c 'cc few.c -o new && { cmp -s new few || cp new few; } &&
      ./few a b c && . ./a.sh && is_free 0'

- Right: a leak of `few`, "2 caught, 2 missed" and exit code 1, as it says with `-j 1`. Two of the mutants pass these tests, and rule 4 says that the report shows them.
- It did: "4 mutants: 4 caught, 0 missed, 0 timed out", with exit code 0, no leak and no warning, in five tries of seven with two or four jobs. Their `cp` failed with "Text file busy". The tests take no lock, and share nothing outside the project, so no limit in README.md covers it.

**5. Tests that only read the project's files with `tar` get false catches when they run side by side.**

Input: shop/rules.sh is `CHEAP`. Then:

    for i in $(seq 40); do
      { echo "is_$i() { [ \"\$1\" -eq $i ]; }"; seq -f '# %g' 2000; } > shop/f$i.sh
    done
    linkmut shop -- sh -c 'tar czf "$TMPDIR/dist.tgz" *.sh && . ./rules.sh && is_cheap 5'

- Right: "1 caught, 41 missed", as it says with `-j 1`. No test runs the code in those forty files, or changes any of them.
- It did: 3, 2, 2, 5, 5, 1 and 3 caught, in seven tries, with no leak and no warning. The false catches failed with lines such as "tar: f25.sh: file changed as we read it". So misses are hidden at random, against rules 2 and 4.

**6. A path after `-isystem`, `@` or `{`, in an argument or a variable, still leads to the real project.**

Input: shop/rules.h is `int cheap(int p) { return p < 10; }`, shop/five.h is `int five(int p) { return p == 5; }`, and shop/test.c is:

    #include <rules.h>
    #include "five.h"
    int main(void) { return !cheap(5) || cheap(10) || !five(5); }

In shop, run:

    CFLAGS=-isystem$PWD linkmut . -- sh -c 'cc $CFLAGS test.c && ./a.out'

- Right: "3 caught" and exit code 0, as it says with `-I$PWD` or `"-isystem $PWD"`. README.md says that arguments and variables that lead into the project are pointed at each run's copy, and NOTES.md lets "an option such as `-I`" come first.
- It did: "1 caught, 2 missed", with exit code 1 and no warning. So it does with `CFLAGS=@$PWD/flags`, where that file has `-I` and the project's path, though `@flags` works.
- It can lose data, against rule 1. With `CHEAP` and two files a.out and b.out, the command `bash -c ". ./rules.sh; is_cheap 5 || { rm {$PWD/a.out,$PWD/b.out}; false; }"` removed the project's own a.out, with no warning.
- NOTES.md's rule for a whole path leaves out `@` and `{`, but README.md gives no such limit for arguments and variables.

**7. On a large project with many jobs, the timeout isn't the one that's promised.**

Input: shop/rules.sh is `CHEAP`. shop/s.sh has 14 lines such as `is_1() { [ "$1" -eq 1 ]; }`. shop/d has 500 folders, each with 100 .txt files of one byte.

    linkmut shop -j 16 --timeout 1 -- sh -c '. ./rules.sh; if is_cheap 10; then sleep 3; fi; is_cheap 5'

- Right: the `-le` mutant takes 3 s, so it's stopped after 1 s and is a timeout, as it is with `-j 1`.
- It did: said "with a timeout of 1s", let that run finish, and called it missed, in two tries of two.
- The timeout that's worked out is wrong too. For tests that are just `. ./rules.sh; is_cheap 5`, README.md's rule gives 2.1 s, and so does `-j 1`. With `-j 16` it was 12.8 s, though a clean run takes milliseconds.

**8. Under an inherited limit on CPU time, an endless loop is called caught.**

Input: shop/rules.sh is `CHEAP`. In bash, with a limit that runs out before the timeout:

    (ulimit -t 1; linkmut shop -- sh -c '. ./rules.sh; while is_cheap 10; do :; done; is_cheap 5')

- Right: "1 caught, 0 missed, 1 timed out", as it says after `ulimit -St 1`. That's rule 5, and README.md and NOTES.md both say that running out of CPU time is a timeout.
- It did: "2 caught, 0 missed, 0 timed out".

### Gaps for the owner to decide
SPEC.md, README.md or NOTES.md can be read to allow each of these, and I saw each happen.

- **All runs share `../..`.** Tests that build into `../../dist`, as a package in a larger repository may, ran each other's mutants. "3 caught, 1 missed" with `-j 1` became "4 caught" with `-j 4`, with exit code 0 and no leak.
- **A linked folder outside the project can lead back in.** With the links `shop/plugin -> ../plugin` and `plugin/shop -> ../shop`, a mutant's run emptied a file of the real project, with no warning. A command that's found on PATH, as a link into the project, runs the project's own file too.
- **Some comparisons get no mutant, because of their spacing.** `--list` has none for the operators in C's `x==-1`, `x<-5`, `x >5`, `x<'a'` and `x&&!*p`, or in Java's `i<n`.
- **A tool that refuses hard links never earns a real copy.** `gzip -k data` passes by hand, but gives exit code 3, with "data has 1 other link -- file ignored". No option asks for a copy.
- **A GLOB that ends in a slash matches at any depth.** `build/` matches src/build too, though README.md says that only of a GLOB with no slash.
- **Two inputs cost far more than their size.** A sparse file of 2 GB took 4 GB of scratch space. When a rebuild touched one linked output for each source, linkmut took 140 MB of memory for 4,000 sources, and 2.1 GB for 16,000.

### What else I tried, and found right
- `--list` on the top-level modules of Python's standard library, against Python's own tokenizer. None of its 22,263 mutants was in a string or a comment, and no comparison, `and` or `or` was passed over.
- 12,000 files of random quotes, brackets and comment marks, with eleven extensions. There was no panic or slowness.
- `--accept` and `--retest` on 2,083 misses whose lines have control characters, odd Unicode, invalid bytes or a character that's cut by the excerpt, also after reversing and re-indenting the lines.
- Denied permissions, with root's right to override them dropped: an unreadable folder, with and without `--exclude`, a read-only project, and a run that locks itself out.
- Variables with odd names, an exported shell function, and absolute and relative PATH entries in the project.
- A TMPDIR that's relative, empty, missing or a link, and files dated 1960, 1970 and 2400.
- Closed or full standard streams, an ignored SIGCHLD, and `-j 128`. With 1,024 open files allowed, `-j 400` stops with exit code 2 and says why.
