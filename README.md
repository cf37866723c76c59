# Broken Arcade Repair Bench

A repair trainer. It runs Night Moth, an invented arcade board with tile memory, sprite memory and a
tone unit, and secretly plants one of 277 faults: a stuck data bit, two joined address lines or a
stopped timer. You read the garbled picture, the sound and the test readings, name the fault, and
swap the part.

## Running it

    stet build
    tmp/main                     # a random job
    tmp/main --job 12            # the same number always has the same fault
    tmp/main --sound board.wav   # also save the latest sound test, to play in any player

Pictures take 256 colors on a terminal. In a pipe, or with `--style plain`, they're plain text.

| At the prompt | |
|-|-|
| `frame game`, `later`, `columns`, `rows` or `sprites` | look at the game or a test card |
| `sound tune`, `sound scale` | measure each note's pitch and loudness |
| `memory tiles address` | write a pattern (`zeros`, `ones`, `checker`, `address`) to `tiles` or `sprites`, and read it back |
| `timers` | count each timer's ticks |
| `good frame game`, `try U2 D3 high on frame game` | run a test on a good board, or on one with a fault that you name |
| `answer U2 D3 high`, `answer U5 A1 A4`, `answer U9 tempo` | name the fault |
| `swap U2` | fit a new part; the right one ends the job |
| `hint`, `suspects` | get the most revealing next test, or the faults that still fit |
| `manual`, `help`, `give up`, `quit` | the manual has the schematic, and what symptoms mean |

Here's a whole job. The column numbers repeat and the rows are mixed up, but the RAM passes, so the
fault is in the latch between the RAM and the screen.

    printf '%s\n' 'frame columns' 'frame rows' 'memory tiles address' 'answer U3 A3 A5' 'swap U3' |
      tmp/main --job 12

A fault is only a mask on the traffic through one part (src/board.stet), so the first hint, which
runs all 16 tests on all 277 boards, takes about a tenth of a second.

## What's proved
- The real fault is always among the candidates, whatever tests, answers and swaps came before.
- A test's reading is the result of running the board that has the planted fault, and the candidates
  that remain are exactly those that give the same reading. Showing that reading is only tested.
- Given the candidates, a suggested test separates at least two of them, and there's no suggestion
  only when no test separates any.
- An answer is right exactly when no test tells it from the real fault.
- The mask for a stuck bit or for joined lines changes those lines as it should, and no others.

## What's only tested
- Memory traffic through the masks matches a wire by wire model, for every fault.
- The picture, the sound, the timers, the WAV file and the commands are checked on examples.
- For every fault: some test shows it, only its own part mends it, and following the hints narrows
  it to one answer within two tests.
- Readings that differ never print the same, in color or plain text.
- No test leaves fewer candidates on average than the suggested one, on generated sets of them.

Nothing is proved about panics. Indexes and sums that the compiler can't prove safe are checked at
run time, as is the rule that the planted fault is one of the 277.
