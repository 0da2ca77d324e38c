# Notes

## Open questions
- **Is a timeout a catch?** SPEC.md only says that it's reported as a timeout. It's listed by itself, counts as neither caught nor missed, and doesn't change the exit code.

## Rules that must always hold
1. My own project is never touched.
2. A mutant counts as caught only if the unaltered project passes, and the tests failed among clean files.
3. A run that overlapped a leak is thrown out, and repeated after the repair.
4. Every mutant gets exactly one verdict, and the report shows each change that the tests missed.
5. An endless loop is reported as a timeout, and leaves no processes behind.
6. A workspace differs from the snapshot by one small change, and by nothing that an earlier run left.
