# Reviews

## 2027-01-07, after the lamp probe
**No bug was found.** All of this was tried on the built program, at f61e9ab.

- **Every fault.** Ran all 122 tests on all 277 faults, with each probe. Every fault shows, no two
  print alike, and the manual's rules for finding the part never point away from the faulty one. Jobs
  0 to 3999 plant all 277.
- **Whole jobs.** Played one for each fault and each probe: random tests, wrong answers and wrong
  swaps, then hints to the end. Every count of candidates, hint, piece of advice and scorecard matched
  a separate model, which knew only the readings that `try` and `good` print.
- **Hints from the middle of a job,** which NOTES.md says may take more than three tests. They never
  did in those jobs, nor in the model after any set of wrong swaps. The first hint took about 0.1 s.
- **Input.** Bad, repeated and extreme options, half-typed commands, pins that don't exist, CR LF, a
  byte order mark, bytes that aren't UTF-8, a line of 100 MB, closed input, the program piped into
  itself, and a terminal with `NO_COLOR` and Ctrl-D.
- **`--sound`.** A folder, a missing folder, a named pipe, links, and the file that the commands were
  being read from. Each failure was reported, the job went on, and the exit code was 1.

### Known gaps, for the owner to decide
- With `--probe lamp`, `help` still says that `probe` will "count how often one pin is high", so an
  apprentice is promised a count that never comes. This is the open question in NOTES.md.

The owner has already accepted these two, and they're still so:
- `--sound` replaces any file without asking. Given a link to a text file, it replaced that file.
- A terminal with `TERM=dumb` is sent color codes, unless it has `--style plain` or `NO_COLOR`.
