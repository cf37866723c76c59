// Following a signal with the lamp probe.
import server/scenarios
import ./play { check_job, mended_picture }

test "the lamp probe clears U6 of a bit that's stuck high in U7" with scenarios {
  commands = ["sound tune", "probe U7 D3", "probe U6 D3", "answer U7 D3 high", "swap U7"]
  check_job("--job 7 --probe lamp", commands, """
    [sound tune, on your board]
              written           heard          pitch (o written, # heard)
      beat    Hz  loud     Hz  loud  fades to
         0   440   240    504   248        99  |      o#                        |
         1   520   143    584   143        59  |        o#                      |
         2   656   143    720   143        59  |          o#                    |
         3   880   143    880   143        59  |             #                  |
         4   832   240    832   248        99  |             #                  |
         5   656   143    720   143        59  |          o#                    |
         6   496   143    496   143        59  |       #                        |
         7   832   143    832   143        59  |             #                  |
         8  1048   240   1112   248        99  |                o#              |
         9   656   143    720   143        59  |          o#                    |
        10   520   143    584   143        59  |        o#                      |
        11  1048   143   1112   143        59  |                o#              |
        12   984   240    984   248        99  |               #                |
        13   784   143    848   143        59  |            o#                  |
        14   656   143    720   143        59  |          o#                    |
        15   880   143    880   143        59  |             #                  |
    Differs from a good board. 3 candidates are left.

    [probe U7 D3, on your board]
    Steady high.
    Differs from a good board. 3 candidates are left.

    [probe U6 D3, on your board]
    Pulsing.
    Same as a good board. 1 candidate is left.

    Right! The fault: data bit D3 is stuck high in U7, the tone latch.
    Now swap the part.

    {mended_picture()}
    You fit a new tone latch at U7, and the board passes every test.
    The fault: data bit D3 is stuck high in U7, the tone latch.
    1 test, 2 probes, 0 hints, 0 wrong answers, 0 wasted parts.
    A master's repair: you read the fault from its symptoms alone.
    """)
}

test "the lamp probe finds a bit that's stuck low in U7" with scenarios {
  commands = ["sound scale", "probe U6 D5", "probe U7 D5", "answer U7 D5 low", "swap U7"]
  check_job("--job 15 --probe lamp", commands, """
    [sound scale, on your board]
              written           heard          pitch (o written, # heard)
      beat    Hz  loud     Hz  loud  fades to
         0   120   255    120   223        91  | #                              |
         1   240   240    240   208        84  |   #                            |
         2   360   225    104   193        77  | #   o                          |
         3   480   210    224   210        84  |   #   o                        |
         4   600   195    600   195        79  |         #                      |
         5   720   180    720   148        60  |           #                    |
         6   840   165    584   133        55  |         #   o                  |
         7   960   150    704   150        62  |           #   o                |
         8  1080   135   1080   135        56  |                #               |
         9  1200   120   1200    88        37  |                  #             |
        10  1320   105   1064    73        30  |                #   o           |
        11  1440    90   1184    90        38  |                  #   o         |
        12  1560    75   1560    75        31  |                        #       |
        13  1680    60   1680    28        13  |                          #     |
        14  1800    45   1544    13         7  |                        #   o   |
        15  1920    30   1664    30        14  |                          #   o |
    Differs from a good board. 3 candidates are left.

    [probe U6 D5, on your board]
    Pulsing.
    Same as a good board. 1 candidate is left.

    [probe U7 D5, on your board]
    Steady low.
    Differs from a good board. 1 candidate is left.

    Right! The fault: data bit D5 is stuck low in U7, the tone latch.
    Now swap the part.

    {mended_picture()}
    You fit a new tone latch at U7, and the board passes every test.
    The fault: data bit D5 is stuck low in U7, the tone latch.
    1 test, 2 probes, 0 hints, 0 wrong answers, 0 wasted parts.
    A master's repair: you read the fault from its symptoms alone.
    """)
}

test "the lamp probe alone can find a stuck bit" with scenarios {
  commands = ["probe U3 D1", "probe U2 D1", "suspects", "give up"]
  check_job("--job 11 --probe lamp", commands, """
    [probe U3 D1, on your board]
    Steady high.
    Differs from a good board. 3 candidates are left.

    [probe U2 D1, on your board]
    Pulsing.
    Same as a good board. 1 candidate is left.

    1 candidate is left.
      U3 tile latch    U3 D1 high

    The fault: data bit D1 is stuck high in U3, the tile latch.
    """)
}

test "`good` and `try` use the lamp probe too" with scenarios {
  commands = [
    "good probe U1 A7",
    "good probe U6 D0",
    "try U4 D2 low on probe U5 D2",
    "try U4 D2 low on probe U1 D2",
    "try U1 D7 high on probe U7 D7",
    "probe U6 A5",
    "timers",
    "quit",
  ]
  check_job("--job 12 --probe lamp", commands, """
    [probe U1 A7, on a good board]
    Pulsing.

    [probe U6 D0, on a good board]
    Pulsing.

    [probe U5 D2, on a board with U4 D2 low]
    Steady low.

    [probe U1 D2, on a board with U4 D2 low]
    Pulsing.

    [probe U7 D7, on a board with U1 D7 high]
    Steady high.

    Name a part from U1 to U7 and one of its lines, as in `probe U3 A5`.

    [timers, on your board]
      timer      ticks a second   rated
      U8 frame               32      32
      U8 blink                2       2
      U9 pitch             8000    8000
      U9 fade                64      64
      U9 tempo                8       8
    Same as a good board. 272 candidates are left.

    The board is still broken. Run with --job 12 to start on it again.
    """)
}
