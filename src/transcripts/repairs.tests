// Answers and swaps, both wrong and right.
import server/scenarios
import ./play { check_job, mended_picture }

test "U6's and U7's stuck bits are different answers and different parts" with scenarios {
  commands = [
    "sound tune", "memory tiles zeros", "hint", "answer U7 D4 high", "probe U6 D4",
    "answer U7 D4 high", "swap U7", "answer U6 D4 high", "swap U6",
  ]
  check_job("--job 32", commands, """
    [sound tune, on your board]
              written           heard          pitch (o written, # heard)
      beat    Hz  loud     Hz  loud  fades to
         0   440   240    440   240        96  |      #                         |
         1   520   143    648   159        65  |        o #                     |
         2   656   143    656   159        65  |          #                     |
         3   880   143   1008   159        65  |             o #                |
         4   832   240    960   240        96  |             o #                |
         5   656   143    656   159        65  |          #                     |
         6   496   143    496   159        65  |       #                        |
         7   832   143    960   159        65  |             o #                |
         8  1048   240   1176   240        96  |                o #             |
         9   656   143    656   159        65  |          #                     |
        10   520   143    648   159        65  |        o #                     |
        11  1048   143   1176   159        65  |                o #             |
        12   984   240    984   240        96  |               #                |
        13   784   143    912   159        65  |            o #                 |
        14   656   143    656   159        65  |          #                     |
        15   880   143   1008   159        65  |             o #                |
    Differs from a good board. 3 candidates are left.

    [memory tiles zeros, on your board]
    Wrote 00 to every address. All 256 bytes read back right.
    Same as a good board. 2 candidates are left.

    Try `probe U6 D4`. The 2 candidates give 2 different readings,
    so it will leave at most 1.

    No. 1 candidate is left.
    None of the tests that you've run would show the difference.

    [probe U6 D4, on your board]
    Steady high: high for 32 of 32 accesses.
    Differs from a good board. 1 candidate is left.

    No. 1 candidate is left.
    Compare your reading with `try U7 D4 high on probe U6 D4`.

    You fit a new tone latch at U7, but the board still fails. 1 candidate is left.

    Right! The fault: data bit D4 is stuck high in U6, the tone RAM.
    Now swap the part.

    {mended_picture()}
    You fit a new tone RAM at U6, and the board passes every test.
    The fault: data bit D4 is stuck high in U6, the tone RAM.
    2 tests, 1 probe, 1 hint, 2 wrong answers, 1 wasted part.
    Mended, but the shop paid for good parts. Read the symptoms before you swap.
    """)
}

test "new tone timers mend a board that new video timers didn't" with scenarios {
  check_job("--job 10", ["swap U8", "swap U7", "swap U8", "swap U9"], """
    You fit new video timers at U8, but the board still fails. 275 candidates are left.

    You fit a new tone latch at U7, but the board still fails. 249 candidates are left.

    U8 is already new.

    {mended_picture()}
    You fit new tone timers at U9, and the board passes every test.
    The fault: the fade timer has stopped in U9, the tone timers.
    0 tests, 0 probes, 0 hints, 0 wrong answers, 2 wasted parts.
    Mended, but the shop paid for good parts. Read the symptoms before you swap.
    """)
}

test "new video timers mend a board that new tone timers didn't" with scenarios {
  check_job("--job 8 --style color", ["swap U9", "timers", "answer U8 blink", "swap U8"], """
    You fit new tone timers at U9, but the board still fails. 274 candidates are left.

    [timers, on your board]
      timer      ticks a second   rated
      U8 frame               32      32
      U8 blink                0       2
      U9 pitch             8000    8000
      U9 fade                64      64
      U9 tempo                8       8
    Differs from a good board. 1 candidate is left.

    Right! The fault: the blink timer has stopped in U8, the video timers.
    Now swap the part.

    {mended_picture(:color)}
    You fit new video timers at U8, and the board passes every test.
    The fault: the blink timer has stopped in U8, the video timers.
    1 test, 0 probes, 0 hints, 0 wrong answers, 1 wasted part.
    Mended, but the shop paid for good parts. Read the symptoms before you swap.
    """)
}

test "a wrong answer points to the first reading that contradicts it, if any does" with scenarios {
  commands = [
    "probe U3 A5", "answer U2 A3 A5", "frame columns", "hint", "frame rows", "answer U3 A3 A4",
    "answer a5 a3 u3", "swap U3",
  ]
  check_job("--job 12 --probe lamp", commands, """
    [probe U3 A5, on your board]
    Pulsing.
    Same as a good board. 277 candidates are left.

    No. 276 candidates are left.
    None of the tests that you've run would show the difference.

    [frame columns, on your board]
      |###  #  ### ### # # ### ### ### ###  #  ### ### # # ### ### ### |
      |# # ##    #   # # # #   #     # # # ##    #   # # # #   #     # |
      |# #  #  ###  ## ### ### ###   # # #  #  ###  ## ### ### ###   # |
      |# #  #  #     #   #   # # #   # # #  #  #     #   #   # # #   # |
      |### ### ### ###   # ### ###   # ### ### ### ###   # ### ###   # |
      |ooo  o  ooo ooo o o ooo ooo ooo ooo  o  ooo ooo o o ooo ooo ooo |
      |o o oo    o   o o o o   o     o o o oo    o   o o o o   o     o |
      |o o  o  ooo  oo ooo ooo ooo   o o o  o  ooo  oo ooo ooo ooo   o |
      |o o  o  o     o   o   o o o   o o o  o  o     o   o   o o o   o |
      |ooo ooo ooo ooo   o ooo ooo   o ooo ooo ooo ooo   o ooo ooo   o |
      |###  #  ### ### # # ### ### ### ### ###  #  ##   ## ##  ### ### |
      |# # ##    #   # # # #   #     # # # # # # # # # #   # # #   #   |
      |# #  #  ###  ## ### ### ###   # ### ### ### ##  #   # # ##  ##  |
      |# #  #  #     #   #   # # #   # # #   # # # # # #   # # #   #   |
      |### ### ### ###   # ### ###   # ### ### # # ##   ## ##  ### #   |
      |ooo  o  ooo ooo o o ooo ooo ooo ooo ooo  o  oo   oo oo  ooo ooo |
      |o o oo    o   o o o o   o     o o o o o o o o o o   o o o   o   |
      |o o  o  ooo  oo ooo ooo ooo   o ooo ooo ooo oo  o   o o oo  oo  |
      |o o  o  o     o   o   o o o   o o o   o o o o o o   o o o   o   |
      |ooo ooo ooo ooo   o ooo ooo   o ooo ooo o o oo   oo oo  ooo o   |
      |###  #  ### ### # # ### ### ### ###  #  ### ### # # ### ### ### |
      |# # ##    #   # # # #   #     # # # ##    #   # # # #   #     # |
      |# #  #  ###  ## ### ### ###   # # #  #  ###  ## ### ### ###   # |
      |# #  #  #     #   #   # # #   # # #  #  #     #   #   # # #   # |
      |### ### ### ###   # ### ###   # ### ### ### ###   # ### ###   # |
      |ooo  o  ooo ooo o o ooo ooo ooo ooo  o  ooo ooo o o ooo ooo ooo |
      |o o oo    o   o o o o   o     o o o oo    o   o o o o   o     o |
      |o o  o  ooo  oo ooo ooo ooo   o o o  o  ooo  oo ooo ooo ooo   o |
      |o o  o  o     o   o   o o o   o o o  o  o     o   o   o o o   o |
      |ooo ooo ooo ooo   o ooo ooo   o ooo ooo ooo ooo   o ooo ooo   o |
      |###  #  ### ### # # ### ### ### ### ###  #  ##   ## ##  ### ### |
      |# # ##    #   # # # #   #     # # # # # # # # # #   # # #   #   |
      |# #  #  ###  ## ### ### ###   # ### ### ### ##  #   # # ##  ##  |
      |# #  #  #     #   #   # # #   # # #   # # # # # #   # # #   #   |
      |### ### ### ###   # ### ###   # ### ### # # ##   ## ##  ### #   |
      |ooo  o  ooo ooo o o ooo ooo ooo ooo ooo  o  oo   oo oo  ooo ooo |
      |o o oo    o   o o o o   o     o o o o o o o o o o   o o o   o   |
      |o o  o  ooo  oo ooo ooo ooo   o ooo ooo ooo oo  o   o o oo  oo  |
      |o o  o  o     o   o   o o o   o o o   o o o o o o   o o o   o   |
      |ooo ooo ooo ooo   o ooo ooo   o ooo ooo o o oo   oo oo  ooo o   |
    Differs from a good board. 1 candidate is left.

    No test can narrow it down further. Type `suspects` to see what's left.

    [frame rows, on your board]
      |### ### ### ### ### ### ### ### ### ### ### ### ### ### ### ### |
      |# # # # # # # # # # # # # # # # # # # # # # # # # # # # # # # # |
      |# # # # # # # # # # # # # # # # # # # # # # # # # # # # # # # # |
      |# # # # # # # # # # # # # # # # # # # # # # # # # # # # # # # # |
      |### ### ### ### ### ### ### ### ### ### ### ### ### ### ### ### |
      | o   o   o   o   o   o   o   o   o   o   o   o   o   o   o   o  |
      |oo  oo  oo  oo  oo  oo  oo  oo  oo  oo  oo  oo  oo  oo  oo  oo  |
      | o   o   o   o   o   o   o   o   o   o   o   o   o   o   o   o  |
      | o   o   o   o   o   o   o   o   o   o   o   o   o   o   o   o  |
      |ooo ooo ooo ooo ooo ooo ooo ooo ooo ooo ooo ooo ooo ooo ooo ooo |
      |### ### ### ### ### ### ### ### ### ### ### ### ### ### ### ### |
      |# # # # # # # # # # # # # # # #   #   #   #   #   #   #   #   # |
      |# # # # # # # # # # # # # # # # ### ### ### ### ### ### ### ### |
      |# # # # # # # # # # # # # # # # #   #   #   #   #   #   #   #   |
      |### ### ### ### ### ### ### ### ### ### ### ### ### ### ### ### |
      | o   o   o   o   o   o   o   o  ooo ooo ooo ooo ooo ooo ooo ooo |
      |oo  oo  oo  oo  oo  oo  oo  oo    o   o   o   o   o   o   o   o |
      | o   o   o   o   o   o   o   o   oo  oo  oo  oo  oo  oo  oo  oo |
      | o   o   o   o   o   o   o   o    o   o   o   o   o   o   o   o |
      |ooo ooo ooo ooo ooo ooo ooo ooo ooo ooo ooo ooo ooo ooo ooo ooo |
      |# # # # # # # # # # # # # # # # # # # # # # # # # # # # # # # # |
      |# # # # # # # # # # # # # # # # # # # # # # # # # # # # # # # # |
      |### ### ### ### ### ### ### ### ### ### ### ### ### ### ### ### |
      |  #   #   #   #   #   #   #   #   #   #   #   #   #   #   #   # |
      |  #   #   #   #   #   #   #   #   #   #   #   #   #   #   #   # |
      |ooo ooo ooo ooo ooo ooo ooo ooo ooo ooo ooo ooo ooo ooo ooo ooo |
      |o   o   o   o   o   o   o   o   o   o   o   o   o   o   o   o   |
      |ooo ooo ooo ooo ooo ooo ooo ooo ooo ooo ooo ooo ooo ooo ooo ooo |
      |  o   o   o   o   o   o   o   o   o   o   o   o   o   o   o   o |
      |ooo ooo ooo ooo ooo ooo ooo ooo ooo ooo ooo ooo ooo ooo ooo ooo |
      |# # # # # # # # # # # # # # # # ### ### ### ### ### ### ### ### |
      |# # # # # # # # # # # # # # # # #   #   #   #   #   #   #   #   |
      |### ### ### ### ### ### ### ### ### ### ### ### ### ### ### ### |
      |  #   #   #   #   #   #   #   # # # # # # # # # # # # # # # # # |
      |  #   #   #   #   #   #   #   # ### ### ### ### ### ### ### ### |
      |ooo ooo ooo ooo ooo ooo ooo ooo ooo ooo ooo ooo ooo ooo ooo ooo |
      |o   o   o   o   o   o   o   o     o   o   o   o   o   o   o   o |
      |ooo ooo ooo ooo ooo ooo ooo ooo   o   o   o   o   o   o   o   o |
      |  o   o   o   o   o   o   o   o   o   o   o   o   o   o   o   o |
      |ooo ooo ooo ooo ooo ooo ooo ooo   o   o   o   o   o   o   o   o |
    Differs from a good board. 1 candidate is left.

    No. 1 candidate is left.
    Compare your reading with `try U3 A3 A4 on frame columns`.

    Right! The fault: address lines A3 and A5 are joined in U3, the tile latch.
    Now swap the part.

    {mended_picture()}
    You fit a new tile latch at U3, and the board passes every test.
    The fault: address lines A3 and A5 are joined in U3, the tile latch.
    2 tests, 1 probe, 0 hints, 2 wrong answers, 0 wasted parts.
    A sound repair. Try the next with no hints and no wrong answers.
    """)
}
