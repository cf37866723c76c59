# Notes

## Open questions
- **Is swapping a part a test?** The spec says that faults which no test distinguishes are the same
  answer, and a swap would tell any two parts apart. Here a swap is a repair and not a test, since
  the point is to read symptoms before replacing parts. So two faults in different parts can be the
  same answer, though only a new part in the right place mends the board. `answer U6 D3 high` is
  even right after a new U6 has failed to mend U7's stuck bit. If a swap were a test, it'd be wrong.
- **Should the scorecard be hard to fool?** `give up` tells a job's fault, and running the same job
  again with just the answer and the swap earns "A master's repair: you read the fault from its
  symptoms alone", beside "0 tests". That does no harm in practice runs. If the scorecard is used to
  grade apprentices, it could ask for readings that narrow the fault to one answer.
- **Should `--sound` refuse a file that's in use?** It replaces whatever file it names, even the one
  that the commands come from or the output goes to, as in `--sound log > log`, with no warning. It
  reports that it can't save to a pipe, so it can't feed a player directly.
- **Should a terminal without 256 colors get plain pictures by itself?** Even with `TERM=dumb` it gets
  color codes, and can't show the picture, unless there's `--style plain` or `NO_COLOR`.

## Rules that must always hold
1. Every symptom that I'm shown comes from running the faulty board.
2. The real fault is always among the candidates.
3. A suggested test separates at least two candidates, and I get one whenever there is one.
4. My answer is right if no test can tell it from the real fault, and wrong otherwise.
5. No candidate is ruled out by a difference that I couldn't see on my screen.
6. Every fault shows in some test, and only swapping the faulty part mends it.
7. Until I give up or mend the board, what I'm told depends on the fault only through my readings,
   the verdicts on my answers and the results of my swaps.

## Other rules
- A job picks its faulty part first, and then one of that part's faults, so timers come up often.
- Every test starts from a board that was just switched on, with the same junk in its RAM.
- Of two joined address lines, a low one pulls the other down.
- The most revealing test is the one that leaves the fewest candidates on average, if all are equally
  likely. A tie goes to memory patterns, then frames, sounds and timers. A swap is never suggested.
- The only faults that count as one answer are the same stuck bit in the tone RAM and the tone latch.
  They count as two candidates, and swapping the other one's part isn't scored as a waste.
- A right answer is told the fault if one candidate is left, and otherwise that it's one of the two.
- A wrong answer, and a swap that doesn't help, rule out candidates too. `good` and `try` don't.
- A job ends with the right swap, even with no answer. Naming the fault doesn't end it.
- The scorecard counts `suspects` as a hint, but not a `hint` that has no test to suggest. Swapping a
  part that's already new costs nothing.
- `quit` and the end of the input keep the fault secret. Nothing is saved between runs.
- A mistyped command gets advice, and the job goes on.
- The exit code is 0 whether or not the board was mended, 2 for a bad option, and 1 if input or
  output failed. A sound that can't be saved makes it 1 too, but the job goes on.
