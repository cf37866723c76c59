# Broken Arcade Repair Bench

This is a trainer for repair shop apprentices, who need practice at reading symptoms before they
replace parts. It runs Night Moth, an invented arcade board with tile memory, sprite memory and a tone
unit, whose parts are labeled U1 to U9.

Each run is one *job*: a board comes in with one of 277 faults secretly planted in it. That fault is a
stuck data bit, two joined address lines or a stopped timer. You read the garbled picture, the sound
and the test readings, follow the signal with a logic probe, name the fault, and swap the part. A
scorecard then says how well you went about it.

The *candidates* are the faults that still fit all that you've seen, and the bench tells you how many
are left. Your tests rule candidates out, and so do your answers and swaps, even wrong ones.

## Running a job

Build the program, and start a random job. Type your commands at its prompt, beginning with
`frame game` or `help`.

    stet build
    tmp/main

Commands can also come from a pipe. Here is the whole of job 12, with `grep` leaving out its pictures.

    printf '%s\n' 'frame columns' 'frame rows' 'memory tiles address' 'answer U3 A3 A5' 'swap U3' |
      tmp/main --job 12 | grep -v '^  |'

In those pictures, the column numbers repeat and the rows are mixed up. But the RAM passes its test,
so the fault is in the latch between the RAM and the screen. The command prints this:

    Job 12: a Night Moth board has come in with one fault.
    Start with `frame game`, or type `help` or `manual`.

    [frame columns, on your board]
    Differs from a good board. 2 candidates are left.

    [frame rows, on your board]
    Differs from a good board. 1 candidate is left.

    [memory tiles address, on your board]
    Wrote each address to itself. All 256 bytes read back right.
    Same as a good board. 1 candidate is left.

    Right! The fault: address lines A3 and A5 are joined in U3, the tile latch.
    Now swap the part.

    You fit a new tile latch at U3, and the board passes every test.
    The fault: address lines A3 and A5 are joined in U3, the tile latch.
    3 tests, 0 probes, 0 hints, 0 wrong answers, 0 wasted parts.
    A master's repair: you read the fault from its symptoms alone.

### Commands

| Type | To |
|-|-|
| `frame game`, `later`, `columns`, `rows` or `sprites` | Look at the game or a test card. |
| `sound tune`, `sound scale` | Measure each note's pitch and loudness. |
| `memory tiles address` | Write a pattern (`zeros`, `ones`, `checker` or `address`) to `tiles` or `sprites`, and read it back. |
| `timers` | Count each timer's ticks. |
| `probe U3 A5` | See whether one pin is steady or pulsing. U1 to U7 have pins D0 to D7 and A0 to A7, but U6 and U7 stop at A4. |
| `good frame game`, `try U2 D3 high on frame game` | Run a test on a good board, or on one with a fault that you name. These rule out no candidates. |
| `answer U2 D3 high`, `answer U5 A1 A4`, `answer U9 tempo` | Name the fault. |
| `swap U2` | Fit a new part. The right one ends the job. |
| `hint`, `suspects` | Get the most revealing next test, or a list of the candidates. |
| `manual`, `help` | Read the schematic and what symptoms mean, or list the commands. |
| `give up`, `quit` | Leave, with or without being told the fault. |

### Options

- `--job 12` chooses the job. The same number always has the same fault.
- `--probe lamp` gives you the lamp probe in place of the default, `--probe counter`. The counter
  probe tells in how many accesses a pin was high. The lamp probe says only `Steady low.`,
  `Steady high.` or `Pulsing.`, so it finds stuck bits, but joined lines pulse like good ones.
- `--sound board.wav` also saves the latest sound test, to play in any player.
- `--style plain` draws pictures as plain text, as they are in a pipe. `--style color` draws them in
  256 colors, as they are on a terminal.

In color, every other color has a contrast of at least 1.5 to 1 against black, by WCAG's formula on
the standard 256 colors. That limit is only against black, so two other colors, such as pink and blue,
may have less between them. No rule can suit every screen, so use `--style plain` if a difference is
hard to see.

## What's proved and what's only tested

`stet prove --thorough` checks the proofs, and `stet test --thorough --scripts` runs the tests. Each
module's tests are beside it in src/, and whole jobs are in src/transcripts/.

In the lists below, "a test" is one that you run on the board. Probing a pin counts as one, except on
the scorecard. Everything holds with either probe, and a job's tests are those that its probe can make.

### Proved

**The job** (src/job.stet, src/session.stet, src/alike.stet)
- The real fault never changes, and is always among the candidates.
- Each test is given the board that has the planted fault, and you get that test's reading and sound.
  "Same as a good board" is printed exactly when a good board gives that reading.
- An answer is right exactly when no test tells it from the real fault. If a right answer leaves one
  candidate, the reply names the real fault.
- A swap mends the board, and ends the job, exactly when it's of the faulty part. That rests on some
  test showing the fault, which is checked as each job starts.
- A test, an answer or a swap leaves exactly the candidates that would have had the same outcome,
  and nothing else rules one out. The printed count is the number that's left.
- The scorecard keeps a true count of tests, probes, hints and wrong answers, and records a guess just
  when more than one candidate was left before the first right answer.

**Hints** (src/advice.stet, src/session.stet)
- A suggested test rules out a candidate whichever fault is real, and there's no suggestion only
  when no test separates any two.
- No test leaves fewer candidates on average, and a tie goes to the earliest in the list of tests.
- The printed hint names that test, how many different readings it has, and the most that it can
  leave.

**The secret** (src/secrecy.stet)
- Replies give away no more than your readings, answers and swaps have shown: with any other
  candidate as the fault, they'd have had the same text. The exceptions are `give up` and the swap
  that mends the board, which name the fault.
- That leaves out how long a reply takes, and the recording of your board's sound. And the job's
  number fixes the fault, so a second run can look it up.

**The board** (src/board.stet, src/pixels.stet, src/tone.stet)
- A fault changes the lines or the timer that it names as it should, and no other line of any part.
- The picture circuit draws each pixel that the fetched tile and sprite bytes call for, and the tone
  unit makes each sample from the fetched notes and the timers' ticks.

**The probe** (src/probing.stet, src/bench.stet, src/session.stet)
- A job has the probe that `--probe` chose, and every command uses that one, even `good` and `try`.
  The lamp probe's reading is always one of its three lines, with no count.
- A faulty line reads as on a good board until its signal reaches the faulty part. So U1's pins read
  as good when the fault is elsewhere, a RAM's data pins do when its latch has a stuck bit, and a
  latch's address pins do when its RAM has joined lines.

**The command** (src/main.stet)
- During a job, standard output gets each reply unchanged, and besides them only the greeting, the
  prompt, the farewell and blank lines. No command is read after the job ends.
- Nothing is saved but the latest reply's sound.

The proofs start once an option or a command has been understood. They're about calls that return, so
nothing is proved about panics. Indexes and sums that the compiler can't prove safe are checked at run
time, as is the rule that the planted fault is one of the 277.

### Only tested

These are tested for all 277 faults:
- Writes and fetches pass through the right parts, as a wire by wire model says. Every pattern's and
  every probe's reading matches that model, and so does every picture and sound that a stuck bit or
  joined lines give.
- Some test shows the fault, and no other fault gives all the same readings, so a right answer always
  leaves one candidate.
- Following the hints from the start leaves just the real fault, within three tests.
- Each pin, good or faulty, gives the count or lights the lamp that the manual says.
- Only the sound is wrong just when U6, U7 or U9 is faulty.
- Every reading is drawn so that it can be read back from the screen, in color or plain text. So
  readings that differ never print the same.
- A recording tells no more faults apart than a sound test's printed reading does.

These are tested in every case:
- With a stuck bit in U1, U6 or U7, each note's pitch and loudness are as the manual says.
- Every color but black meets the limit on contrast against black.
- `help` promises a count just when the probe gives one, and a swap says "a new" just when the part's
  name is singular.

These are tested on examples:
- Options and commands are read as you meant them, and a mistyped one gets advice.
- The lists of faults and tests are complete, the game and the test cards hold what they should, and
  each note is measured rightly.
- The scorecard prints its counts, judges which parts were wasted, and chooses the right verdict.
- The list of suspects, the advice after a wrong answer and the description of a fault are right.
- Faults that no test told apart would be listed as the same answer, though this board has none.
- `--sound` does save the sound, as a WAV file.

Speed is only measured by hand. A fault is just a mask on the traffic through one part, so the first
hint, which runs all 16 tests and probes all 106 pins on all 277 boards, takes about 0.1 seconds.
