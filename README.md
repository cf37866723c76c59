# Broken Arcade Repair Bench

A repair trainer. It runs Night Moth, an invented arcade board with tile memory, sprite memory and a
tone unit, and secretly plants one of 277 faults: a stuck data bit, two joined address lines or a
stopped timer. You read the garbled picture, the sound and the test readings, follow the signal with
a logic probe, name the fault, and swap the part.

## Running it

    stet build
    tmp/main                     # a random job
    tmp/main --job 12            # the same number always has the same fault
    tmp/main --probe lamp        # a probe with only lamps; the default is counter
    tmp/main --sound board.wav   # also save the latest sound test, to play in any player

Pictures take 256 colors on a terminal. In a pipe, or with `--style plain`, they're plain text.
In color, every other color has a contrast of at least 1.5 to 1 against black, by WCAG's formula on
the standard 256 colors. No rule can suit every screen, so use `--style plain` if a difference is
still hard to see.

The counter probe tells in how many accesses a pin was high. The lamp probe says only `Steady low.`,
`Steady high.` or `Pulsing.`, so it finds stuck bits, but joined lines pulse like good ones.
Candidates and hints go by what your probe shows.

| At the prompt | |
|-|-|
| `frame game`, `later`, `columns`, `rows` or `sprites` | look at the game or a test card |
| `sound tune`, `sound scale` | measure each note's pitch and loudness |
| `memory tiles address` | write a pattern (`zeros`, `ones`, `checker`, `address`) to `tiles` or `sprites`, and read it back |
| `timers` | count each timer's ticks |
| `probe U3 A5` | see whether one pin is steady or pulsing: D0 to D7 or A0 to A7 on U1 to U7 (U6 and U7 stop at A4) |
| `good frame game`, `try U2 D3 high on frame game` | run a test on a good board, or on one with a fault that you name |
| `answer U2 D3 high`, `answer U5 A1 A4`, `answer U9 tempo` | name the fault |
| `swap U2` | fit a new part; the right one ends the job |
| `hint`, `suspects` | get the most revealing next test, or the faults that still fit |
| `manual`, `help`, `give up`, `quit` | the manual has the schematic, and what symptoms mean |

Here's a whole job. The column numbers repeat and the rows are mixed up, but the RAM passes, so the
fault is in the latch between the RAM and the screen.

    printf '%s\n' 'frame columns' 'frame rows' 'memory tiles address' 'answer U3 A3 A5' 'swap U3' |
      tmp/main --job 12

A fault is only a mask on the traffic through one part (src/board.stet), so the first hint, which
runs all 16 tests and 106 probes on all 277 boards, takes about 0.15 seconds.

## What's proved
A probe counts as a test here, except on the scorecard. All of this holds with either probe, and a
job's tests are those that its own probe can make. The proofs start once an option or a command has
been understood: reading what you type is only tested.

**The job** (src/job.stet, src/session.stet)
- The real fault never changes, and is always among the candidates.
- Each test is given the board that has the planted fault, and you get that test's reading and sound.
  "Same as a good board" is printed exactly when a good board gives that reading. What a test does
  with the board, and drawing the reading, are only tested.
- An answer is right exactly when no test tells it from the real fault. If a right answer leaves one
  candidate, the reply names the real fault. That it always leaves just one is only tested.
- A swap mends the board, and ends the job, exactly when it's of the faulty part. That rests on some
  test showing the fault, which is checked as each job starts.
- A test, an answer or a swap leaves exactly the candidates that would have had the same outcome,
  and nothing else rules one out. The printed count is the number that's left.
- The scorecard keeps a true count of tests, probes, hints and wrong answers, and records a guess just
  when more than one candidate was left before the first right answer. `suspects` counts as a hint.
  Printing the scorecard, choosing its verdict and judging which parts were wasted are only tested.

**Hints** (src/advice.stet)
- A suggested test rules out a candidate whichever fault is real, and there's no suggestion only
  when no test separates any two.
- No test leaves fewer candidates on average, and a tie goes to the earliest in the list of tests.
- The printed hint names that test, how many different readings it has, and the most that it can
  leave.

**The secret** (src/secrecy.stet)
- Replies give away no more than your readings, answers and swaps have shown: with any other
  candidate as the fault, they'd have had the same text. The exceptions are `give up` and the swap
  that mends the board, which name the fault.
- That leaves out how long a reply takes, and the recording of your board's sound. And the job's
  number fixes the fault, so a second run can look it up.

**The board** (src/board.stet, src/pixels.stet, src/tone.stet)
- A fault changes the lines or the timer that it names as it should, and no other line of any part.
- The picture circuit draws each pixel that the fetched tile and sprite bytes call for, and the tone
  unit makes each sample from the fetched notes and the timers' ticks. That a write or a fetch passes
  through the right parts is only tested.

**The probe** (src/probing.stet, src/bench.stet, src/session.stet)
- A job has the probe that `--probe` chose, and every command uses that one, even `good` and `try`.
  The lamp probe's reading is always one of its three lines, with no count. Which lamp is lit is only
  tested.
- A faulty line reads as good until its signal reaches the faulty part. So U1's pins read as good when
  the fault is elsewhere, a RAM's data pins do when its latch has a stuck bit, and a latch's address
  pins do when its RAM has joined lines. What any other pin reads, and what a good pin reads, are only
  tested.

**The command** (src/main.stet)
- During a job, standard output gets each reply unchanged, and besides them only the greeting, the
  prompt, the farewell and blank lines. No command is read after the job ends.
- Nothing is saved but the latest reply's sound. That `--sound` does save it, as a WAV file, is
  only tested.

## What's only tested
For all 277 faults, and with either probe:
- Memory traffic matches a wire by wire model. So does every pattern's and every probe's reading, and
  every picture and sound that a stuck bit or joined lines give.
- Some test shows the fault, and no other fault gives all the same readings. Following the hints from
  the start leaves just that fault, within three tests or probes.
- Each pin reads what the manual says, and only the sound is wrong just when U6, U7 or U9 is faulty.
- Every reading can be read back from the screen, in color or plain text, so readings that differ
  never print the same.
- A recording tells no more faults apart than the meter's reading does.

In every case:
- With a stuck bit in U1, U6 or U7, each note's pitch and `loud` are as the manual says.
- Every other color has a contrast of at least 1.5 to 1 against black. Contrast between those colors
  isn't tested.
- `help` promises a count just when the probe gives one, and a swap says "a new" just when the part's
  name is singular.

On examples: the lists of faults and tests, what the game and the test cards hold, the meter, the
list of suspects, the advice after a wrong answer, and the wording of a fault. The first hint's speed
is only measured by hand.

The proofs are about calls that return, and nothing is proved about panics. Indexes and sums that
the compiler can't prove safe are checked at run time, as is the rule that the planted fault is one
of the 277.
