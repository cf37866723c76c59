// `help`, hints, and the advice on a mistyped command.
import server/scenarios
import ./play { check_job, mended_picture }

// `purpose` is what it says that the probe does.
fn help_text(purpose: Str) -> Text {
  """
    Tests
      frame game          look at the game's opening picture
      frame later         the same, half a second later
      frame columns       a test card with each tile's column number
      frame rows          a test card with each tile's row number
      frame sprites       a test card with all 16 sprites, numbered
      sound tune          measure each note of the game's jingle
      sound scale         measure 16 notes that rise in even steps
      memory RAM PATTERN  write a pattern to a RAM and read it back
                          RAM is tiles or sprites
                          PATTERN is zeros, ones, checker or address
      timers              count each timer's ticks
      probe PART LINE     {purpose}, as in probe U3 A5
                          PART is U1 to U7
                          LINE is D0 to D7 or A0 to A7 (A0 to A4 on U6 and U7)
    Repair
      answer FAULT        name the fault, and hear whether you're right
      swap PART           fit a new part (U1 to U9); the right one ends the job
    For comparison
      good TEST           run a test on a good board
      try FAULT on TEST   run it on a board with a fault that you name
    When you're stuck
      manual              read how the board works, and what its symptoms mean
      hint                suggest the most revealing next test
      suspects            list the faults that fit your readings
    Other
      give up             be told the fault
      quit                leave without being told
    A FAULT is a stuck data bit (U2 D3 high), two joined address lines (U5 A1 A4)
    or a stopped timer (U9 tempo).
    """
}

test "`help` describes the probe that you hold" with scenarios {
  (options, purpose, reading, comparison) = each(
    (
      "--probe lamp",
      "see if one pin is low, high or pulsing",
      "Pulsing.",
      "Same as a good board. 277 candidates are left.",
    ),
    (
      "",
      "count how often one pin is high",
      "Pulsing: high for 64 of 256 accesses.",
      "Differs from a good board. 7 candidates are left.",
    ),
  )
  check_job("--job 12 {options}", ["help", "probe U3 A5"], """
    {help_text(purpose)}

    [probe U3 A5, on your board]
    {reading}
    {comparison}

    The board is still broken. Run with --job 12 to start on it again.
    """)
}

test "`?` is `help`, and `exit` is `quit`" with scenarios {
  commands = [
    "?",
    "memory tiles checker",
    "memory tiles address",
    "memory sprites address",
    "suspects",
    "exit",
    "give up",
  ]
  check_job("--job 28", commands, """
    {help_text("count how often one pin is high")}

    [memory tiles checker, on your board]
    Wrote 55 to even addresses and aa to odd ones. All 256 bytes read back right.
    Same as a good board. 231 candidates are left.

    [memory tiles address, on your board]
    Wrote each address to itself. 128 of 256 bytes read back wrong:
         _0 _1 _2 _3 _4 _5 _6 _7 _8 _9 _a _b _c _d _e _f
      0_ 04 05 04 05 .. .. .. .. 0c 0d 0c 0d .. .. .. ..
      1_ 14 15 14 15 .. .. .. .. 1c 1d 1c 1d .. .. .. ..
      2_ 24 25 24 25 .. .. .. .. 2c 2d 2c 2d .. .. .. ..
      3_ 34 35 34 35 .. .. .. .. 3c 3d 3c 3d .. .. .. ..
      4_ 44 45 44 45 .. .. .. .. 4c 4d 4c 4d .. .. .. ..
      5_ 54 55 54 55 .. .. .. .. 5c 5d 5c 5d .. .. .. ..
      6_ 64 65 64 65 .. .. .. .. 6c 6d 6c 6d .. .. .. ..
      7_ 74 75 74 75 .. .. .. .. 7c 7d 7c 7d .. .. .. ..
      8_ 84 85 84 85 .. .. .. .. 8c 8d 8c 8d .. .. .. ..
      9_ 94 95 94 95 .. .. .. .. 9c 9d 9c 9d .. .. .. ..
      a_ a4 a5 a4 a5 .. .. .. .. ac ad ac ad .. .. .. ..
      b_ b4 b5 b4 b5 .. .. .. .. bc bd bc bd .. .. .. ..
      c_ c4 c5 c4 c5 .. .. .. .. cc cd cc cd .. .. .. ..
      d_ d4 d5 d4 d5 .. .. .. .. dc dd dc dd .. .. .. ..
      e_ e4 e5 e4 e5 .. .. .. .. ec ed ec ed .. .. .. ..
      f_ f4 f5 f4 f5 .. .. .. .. fc fd fc fd .. .. .. ..
    Differs from a good board. 2 candidates are left.

    [memory sprites address, on your board]
    Wrote each address to itself. All 256 bytes read back right.
    Same as a good board. 1 candidate is left.

    1 candidate is left.
      U2 tile RAM      U2 A1 A2

    The board is still broken. Run with --job 28 to start on it again.
    """)
}

test "a hint suggests a probe when no other test would help" with scenarios {
  commands = [
    "hint",
    "sound tune",
    "memory tiles ones",
    "hint",
    "probe U6 D2",
    "hint",
    "try U6 D2 low on probe U7 D2",
    "answer U7 D2 low",
    "swap U7",
  ]
  check_job("--job 20", commands, """
    Try `frame later`. The 277 candidates give 181 different readings,
    so it will leave at most 55.

    [sound tune, on your board]
              written           heard          pitch (o written, # heard)
      beat    Hz  loud     Hz  loud  fades to
         0   440   240    408   240        96  |      #                         |
         1   520   143    520   139        56  |        #                       |
         2   656   143    656   139        56  |          #                     |
         3   880   143    848   139        56  |             #                  |
         4   832   240    832   240        96  |             #                  |
         5   656   143    656   139        56  |          #                     |
         6   496   143    464   139        56  |       #                        |
         7   832   143    832   139        56  |             #                  |
         8  1048   240   1048   240        96  |                #               |
         9   656   143    656   139        56  |          #                     |
        10   520   143    520   139        56  |        #                       |
        11  1048   143   1048   139        56  |                #               |
        12   984   240    984   240        96  |               #                |
        13   784   143    784   139        56  |            #                   |
        14   656   143    656   139        56  |          #                     |
        15   880   143    848   139        56  |             #                  |
    Differs from a good board. 3 candidates are left.

    [memory tiles ones, on your board]
    Wrote ff to every address. All 256 bytes read back right.
    Same as a good board. 2 candidates are left.

    Try `probe U6 D2`. The 2 candidates give 2 different readings,
    so it will leave at most 1.

    [probe U6 D2, on your board]
    Pulsing: high for 16 of 32 accesses.
    Same as a good board. 1 candidate is left.

    No test can narrow it down further. Type `suspects` to see what's left.

    [probe U7 D2, on a board with U6 D2 low]
    Steady low: high for 0 of 32 accesses.

    Right! The fault: data bit D2 is stuck low in U7, the tone latch.
    Now swap the part.

    {mended_picture()}
    You fit a new tone latch at U7, and the board passes every test.
    The fault: data bit D2 is stuck low in U7, the tone latch.
    2 tests, 1 probe, 2 hints, 0 wrong answers, 0 wasted parts.
    A sound repair. Try the next with no hints and no wrong answers.
    """)
}

test "each kind of mistake gets its own advice, and costs nothing" with scenarios {
  commands = [
    "dance",
    "",
    "memory tone ones",
    "good",
    "answer U8 tempo",
    "answer U6 A0 A5",
    "swap U10",
    "swap U1 U2",
    "try U8 frame timers",
    "try U2 D9 low on probe U9 D0",
    "quit now",
    "TIMERS",
    "answer  Pitch u9",
    "swap u9",
    "hint",
  ]
  check_job("--job 16", commands, """
    That isn't a command. Type `help` for the list.


    That isn't a test. Type `help` for the list.

    That isn't a test. Type `help` for the list.

    The board has no such fault. Name one like U2 D3 high, U5 A1 A4 or U9 tempo.

    The board has no such fault. Name one like U2 D3 high, U5 A1 A4 or U9 tempo.

    Name one part, from U1 to U9, as in `swap U4`.

    Name one part, from U1 to U9, as in `swap U4`.

    Name a fault and a test, as in `try U2 D3 high on memory tiles zeros`.

    The board has no such fault. Name one like U2 D3 high, U5 A1 A4 or U9 tempo.

    That isn't a command. Type `help` for the list.

    [timers, on your board]
      timer      ticks a second   rated
      U8 frame               32      32
      U8 blink                2       2
      U9 pitch                0    8000
      U9 fade                64      64
      U9 tempo                8       8
    Differs from a good board. 1 candidate is left.

    Right! The fault: the pitch timer has stopped in U9, the tone timers.
    Now swap the part.

    {mended_picture()}
    You fit new tone timers at U9, and the board passes every test.
    The fault: the pitch timer has stopped in U9, the tone timers.
    1 test, 0 probes, 0 hints, 0 wrong answers, 0 wasted parts.
    A master's repair: you read the fault from its symptoms alone.
    """)
}
