# Reviews

## 2027-01-07, after the lamp probe
**No bug was found.** All of this was tried on the built program, at f61e9ab.

- **Every fault.** Ran all 122 tests on all 277 faults, with each probe. Every fault shows, no two
  print alike, and the manual's rules for finding the part never point away from the faulty one. Jobs
  0 to 3999 plant all 277.
- **Whole jobs.** Played one for each fault and each probe: random tests, wrong answers and wrong
  swaps, then hints to the end. Every count of candidates, hint, piece of advice and scorecard matched
  a separate model, which knew only the readings that `try` and `good` print.
- **Hints from the middle of a job,** which NOTES.md says may take more than three tests. They never
  did in those jobs, nor in the model after any set of wrong swaps. The first hint took about 0.1 s.
- **Input.** Bad, repeated and extreme options, half-typed commands, pins that don't exist, CR LF, a
  byte order mark, bytes that aren't UTF-8, a line of 100 MB, closed input, the program piped into
  itself, and a terminal with `NO_COLOR` and Ctrl-D.
- **`--sound`.** A folder, a missing folder, a named pipe, links, and the file that the commands were
  being read from. Each failure was reported, the job went on, and the exit code was 1.

### Known gaps, for the owner to decide
- With `--probe lamp`, `help` still says that `probe` will "count how often one pin is high", so an
  apprentice is promised a count that never comes. This has since been mended.

The owner has already accepted these two, and they're still so:
- `--sound` replaces any file without asking. Given a link to a text file, it replaced that file.
- A terminal with `TERM=dumb` is sent color codes, unless it has `--style plain` or `NO_COLOR`.

## 2027-01-07, a second look
**No bug was found.** This tried what the review above didn't, on the built program, at ef910b9.

- **The saved sound.** For a good board and all 277 faults, both melodies' WAV files matched a
  separate model of the tone unit, sample for sample. With four benches saving to one file, or a
  bench killed at a random moment, the file was always whole, and no stray file was left.
- **Color.** Every picture of every fault decodes to the same pixels as its plain text. Two pictures
  that differ do so in at least 8 pixels.
- **The manual's rules for finding the lines,** and for tracing them with either probe, on the faults
  that they cover. They hold, but for the first gap below.
- **The ticket's promise that nothing else changes.** 300 random jobs printed the same as the build
  from before the lamp probe (d652433), with `--probe counter` and without.
- **Hints from the middle of a job,** in a model: after any one test, and from 1,500 random sets of
  candidates with each probe, such as wrong answers could leave. None took more than three.
- **Job numbers.** A random job's number brings back its fault, and the nine parts come up about
  equally often.
- **A terminal.** Stopping and resuming, the signal for a resize, Ctrl-C, Ctrl-D in mid-line, an arrow
  key, and 30 pictures at once on a terminal that's set not to block.

### Known gaps, for the owner to decide
These are besides those above. In both, the reading is the faulty board's true one. Both have since
been mended.
- The manual says that a stuck bit "makes every wrong value off by the same power of two", but the
  meter's loudness can break that rule. In job 66 (U6 D6 low), `sound tune` hears beats 1 and 10 at
  loudness 86 where 143 was written, though D6 is already low in 143. Those notes drop to 8 Hz, and
  have faded before their first pulse. It happens on two beats of the tune, with D6 or D7 low in U1,
  U6 or U7, and could make an apprentice doubt a right diagnosis.
- In color, a few differences on `frame sprites` are only navy against black (colors 17 and 16), which
  a dim screen could hide, against rule 5 in NOTES.md. In job 581 (U2 D0 high), 64 navy pixels are all
  that's behind "Differs from a good board". `--style plain` shows them as dots.
