// `help`, hints, and the advice on a mistyped command.
import server/scenarios
import ./play { check_job, mended_picture }

test "`help` describes the probe that you hold" with scenarios {
  (options, purpose, reading, comparison) = each(
    (
      "--probe lamp",
      "see if one pin is low, high or pulsing",
      "Pulsing.",
      "Same as a good board. 277 candidates are left.",
    ),
    (
      "",
      "count how often one pin is high",
      "Pulsing: high for 64 of 256 accesses.",
      "Differs from a good board. 7 candidates are left.",
    ),
  )
  check_job("--job 12 {options}", ["help", "probe U3 A5"], """
    Tests
      frame game          look at the game's opening picture
      frame later         the same, half a second later
      frame columns       a test card with each tile's column number
      frame rows          a test card with each tile's row number
      frame sprites       a test card with all 16 sprites, numbered
      sound tune          measure each note of the game's jingle
      sound scale         measure 16 notes that rise in even steps
      memory RAM PATTERN  write a pattern to a RAM and read it back
                          RAM is tiles or sprites
                          PATTERN is zeros, ones, checker or address
      timers              count each timer's ticks
      probe PART LINE     {purpose}, as in probe U3 A5
                          PART is U1 to U7
                          LINE is D0 to D7 or A0 to A7 (A0 to A4 on U6 and U7)
    Repair
      answer FAULT        name the fault, and hear whether you're right
      swap PART           fit a new part (U1 to U9); the right one ends the job
    For comparison
      good TEST           run a test on a good board
      try FAULT on TEST   run it on a board with a fault that you name
    When you're stuck
      manual              read how the board works, and what its symptoms mean
      hint                suggest the most revealing next test
      suspects            list the faults that fit your readings
    Other
      give up             be told the fault
      quit                leave without being told
    A FAULT is a stuck data bit (U2 D3 high), two joined address lines (U5 A1 A4)
    or a stopped timer (U9 tempo).

    [probe U3 A5, on your board]
    {reading}
    {comparison}

    The board is still broken. Run with --job 12 to start on it again.
    """)
}

test "a hint suggests a probe when no other test would help" with scenarios {
  commands = [
    "hint",
    "sound tune",
    "memory tiles ones",
    "hint",
    "probe U6 D2",
    "hint",
    "try U6 D2 low on probe U7 D2",
    "answer U7 D2 low",
    "swap U7",
  ]
  check_job("--job 20", commands, """
    Try `frame later`. The 277 candidates give 181 different readings,
    so it will leave at most 55.

    [sound tune, on your board]
              written           heard          pitch (o written, # heard)
      beat    Hz  loud     Hz  loud  fades to
         0   440   240    408   240        96  |      #                         |
         1   520   143    520   139        56  |        #                       |
         2   656   143    656   139        56  |          #                     |
         3   880   143    848   139        56  |             #                  |
         4   832   240    832   240        96  |             #                  |
         5   656   143    656   139        56  |          #                     |
         6   496   143    464   139        56  |       #                        |
         7   832   143    832   139        56  |             #                  |
         8  1048   240   1048   240        96  |                #               |
         9   656   143    656   139        56  |          #                     |
        10   520   143    520   139        56  |        #                       |
        11  1048   143   1048   139        56  |                #               |
        12   984   240    984   240        96  |               #                |
        13   784   143    784   139        56  |            #                   |
        14   656   143    656   139        56  |          #                     |
        15   880   143    848   139        56  |             #                  |
    Differs from a good board. 3 candidates are left.

    [memory tiles ones, on your board]
    Wrote ff to every address. All 256 bytes read back right.
    Same as a good board. 2 candidates are left.

    Try `probe U6 D2`. The 2 candidates give 2 different readings,
    so it will leave at most 1.

    [probe U6 D2, on your board]
    Pulsing: high for 16 of 32 accesses.
    Same as a good board. 1 candidate is left.

    No test can narrow it down further. Type `suspects` to see what's left.

    [probe U7 D2, on a board with U6 D2 low]
    Steady low: high for 0 of 32 accesses.

    Right! The fault: data bit D2 is stuck low in U7, the tone latch.
    Now swap the part.

    {mended_picture()}
    You fit a new tone latch at U7, and the board passes every test.
    The fault: data bit D2 is stuck low in U7, the tone latch.
    2 tests, 1 probe, 2 hints, 0 wrong answers, 0 wasted parts.
    A sound repair. Try the next with no hints and no wrong answers.
    """)
}
