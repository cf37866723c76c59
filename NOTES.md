# Notes

## Open questions
None.

## Rules that must always hold
"I" is the apprentice. Probing a pin is a test, in these rules and the others, except on the
scorecard. A swap isn't a test. The rules hold with either probe, and a job's tests are those that its
own probe can make.
1. Every symptom that I'm shown comes from running the faulty board, and every probe reading from
   that board's own traffic.
2. The real fault is always among the candidates.
3. A suggested test separates at least two candidates, and I get one whenever there is one. Following
   the hints always ends with exactly one candidate, the real fault. From the start of a job, that's
   within three tests. From the middle of one, it may take more.
4. My answer is right if no test can tell it from the real fault, and wrong otherwise.
5. No candidate is ruled out by a difference that I couldn't see on my screen. In color, every other
   color has a contrast of at least 1.5 to 1 against black.
6. Every fault shows in some test, and only swapping the faulty part mends it.
7. Until I give up or mend the board, what I'm told depends on the fault only through my readings,
   the verdicts on my answers and the results of my swaps.
8. A faulty line reads as good until its signal reaches the faulty part.
9. The lamp probe never shows a count, on my board or under `good` and `try`. So a pulsing line is
   `Same as a good board` however often it's high, and candidates, hints and the advice after a wrong
   answer go by the lamps alone.
10. What the manual says of a stuck bit in a sound test is true of every note, for every stuck bit in
    U1, U6 and U7.

## Other rules
**The board**
- A job picks its faulty part first, and then one of that part's faults, so timers come up often.
- Every test starts from a board that was just switched on, with the same junk in its RAM.
- Of two joined address lines, a low one pulls the other down.

**The probes**
- Either probe writes the checker pattern from address 0 up to the whole of the part's RAM (the tile
  RAM, for U1), and then the picture or sound circuit fetches each address once. U1's pins are watched
  during the writes, and all others during the fetches.
- In a fetch, the address passes through the latch and then the RAM, and the data through the RAM and
  then the latch. A pin shows its line as it leaves that part, after that part's own fault.
- A pin reads `Steady low` if its line is never high, `Steady high` if it always is, and otherwise
  `Pulsing`.
- A job's number gives the same fault with either probe.
- `help` describes the probe that the job has, and the manual describes both.

**Hints**
- The most revealing test is the one that leaves the fewest candidates on average, if all are equally
  likely. A tie goes to memory patterns, then frames, sounds and timers, and then to probes by part,
  each part's D0 to D7 before its A0 to A7. A swap is never suggested.
- The first hint takes under half a second.

**The scorecard**
- It counts probes of my own board apart from tests, repeats included, and alike with either probe.
- It counts `suspects` as a hint, but not a `hint` that has no test to suggest.
- Some test tells any two faults apart, so every swap that doesn't mend the board is a wasted part.
  Swapping a part that's already new costs nothing.
- The verdict is the first of these that applies: a part was wasted; the fault was never named; it was
  a guess, since more than one candidate was left just before the first right answer; it was hunting,
  with more than four probes; it was a sound repair, with a hint or a wrong answer; it was a master's.
- It's for practice, and doesn't catch someone who looks a job up and runs it again.

**The command**
- A job ends with the right swap, even with no answer. Naming the fault doesn't end it.
- `quit` and the end of the input keep the fault secret. Nothing is saved between runs.
- A mistyped command gets advice and costs nothing, and the job goes on. Anything after `probe` but a
  part and then one of its lines gets the advice on probes. That goes for `good` and `try` too, but a
  `try` with a bad fault is told of that first.
- `--sound` replaces the file that it's given, whatever that is.
- A terminal without color needs `--style plain`.
- The exit code is 0 whether or not the board was mended, 2 for a bad option, and 1 if input or
  output failed. A sound that can't be saved makes it 1 too, but the job goes on.
