// The scorecard's verdict on a job. The verdict on a wasted part is in repairs.tests.
import server/scenarios
import ./play { check_job, mended_picture }

test "a right answer among three candidates is a guess" with scenarios {
  commands = ["sound scale", "answer U7 D5 low", "probe U6 D5", "answer U7 D5 low", "swap U7"]
  check_job("--job 15", commands, """
    [sound scale, on your board]
              written           heard          pitch (o written, # heard)
      beat    Hz  loud     Hz  loud  fades to
         0   120   255    120   223        91  | #                              |
         1   240   240    240   208        84  |   #                            |
         2   360   225    104   193        77  | #   o                          |
         3   480   210    224   210        84  |   #   o                        |
         4   600   195    600   195        79  |         #                      |
         5   720   180    720   148        60  |           #                    |
         6   840   165    584   133        55  |         #   o                  |
         7   960   150    704   150        62  |           #   o                |
         8  1080   135   1080   135        56  |                #               |
         9  1200   120   1200    88        37  |                  #             |
        10  1320   105   1064    73        30  |                #   o           |
        11  1440    90   1184    90        38  |                  #   o         |
        12  1560    75   1560    75        31  |                        #       |
        13  1680    60   1680    28        13  |                          #     |
        14  1800    45   1544    13         7  |                        #   o   |
        15  1920    30   1664    30        14  |                          #   o |
    Differs from a good board. 3 candidates are left.

    Right! The fault: data bit D5 is stuck low in U7, the tone latch.
    Now swap the part.

    [probe U6 D5, on your board]
    Pulsing: high for 16 of 32 accesses.
    Same as a good board. 1 candidate is left.

    Right! The fault: data bit D5 is stuck low in U7, the tone latch.
    Now swap the part.

    {mended_picture()}
    You fit a new tone latch at U7, and the board passes every test.
    The fault: data bit D5 is stuck low in U7, the tone latch.
    1 test, 1 probe, 0 hints, 0 wrong answers, 0 wasted parts.
    Mended, but that was a guess. Narrow it to one candidate before you answer.
    """)
}

test "a probe of U6 clears it, and four probes aren't hunting" with scenarios {
  commands = [
    "sound scale",
    "probe U7 D3",
    "probe U6 D3",
    "probe U6 D3",
    "probe U1 D3",
    "good probe U7 D3",
    "try U6 D3 high on probe U6 D3",
    "answer U7 D3 high",
    "swap U7",
  ]
  check_job("--job 7", commands, """
    [sound scale, on your board]
              written           heard          pitch (o written, # heard)
      beat    Hz  loud     Hz  loud  fades to
         0   120   255    120   255       103  | #                              |
         1   240   240    240   248        99  |   #                            |
         2   360   225    360   233        93  |     #                          |
         3   480   210    480   218        87  |       #                        |
         4   600   195    600   203        81  |         #                      |
         5   720   180    720   188        76  |           #                    |
         6   840   165    840   173        70  |             #                  |
         7   960   150    960   158        64  |               #                |
         8  1080   135   1144   143        59  |                o#              |
         9  1200   120   1264   120        49  |                  o#            |
        10  1320   105   1384   105        43  |                    o#          |
        11  1440    90   1504    90        38  |                      o#        |
        12  1560    75   1624    75        31  |                        o#      |
        13  1680    60   1744    60        26  |                          o#    |
        14  1800    45   1864    45        20  |                            o#  |
        15  1920    30   1984    30        14  |                              o#|
    Differs from a good board. 3 candidates are left.

    [probe U7 D3, on your board]
    Steady high: high for 32 of 32 accesses.
    Differs from a good board. 3 candidates are left.

    [probe U6 D3, on your board]
    Pulsing: high for 16 of 32 accesses.
    Same as a good board. 1 candidate is left.

    [probe U6 D3, on your board]
    Pulsing: high for 16 of 32 accesses.
    Same as a good board. 1 candidate is left.

    [probe U1 D3, on your board]
    Pulsing: high for 128 of 256 accesses.
    Same as a good board. 1 candidate is left.

    [probe U7 D3, on a good board]
    Pulsing: high for 16 of 32 accesses.

    [probe U6 D3, on a board with U6 D3 high]
    Steady high: high for 32 of 32 accesses.

    Right! The fault: data bit D3 is stuck high in U7, the tone latch.
    Now swap the part.

    {mended_picture()}
    You fit a new tone latch at U7, and the board passes every test.
    The fault: data bit D3 is stuck high in U7, the tone latch.
    1 test, 4 probes, 0 hints, 0 wrong answers, 0 wasted parts.
    A master's repair: you read the fault from its symptoms alone.
    """)
}

test "five probes are hunting" with scenarios {
  commands = [
    "probe U1 D1", "probe U2 D1", "probe U3 D0", "probe U3 D0", "probe U3 D1", "suspects",
    "answer U3 D1 high", "swap U3",
  ]
  check_job("--job 11", commands, """
    [probe U1 D1, on your board]
    Pulsing: high for 128 of 256 accesses.
    Same as a good board. 275 candidates are left.

    [probe U2 D1, on your board]
    Pulsing: high for 128 of 256 accesses.
    Same as a good board. 231 candidates are left.

    [probe U3 D0, on your board]
    Pulsing: high for 128 of 256 accesses.
    Same as a good board. 225 candidates are left.

    [probe U3 D0, on your board]
    Pulsing: high for 128 of 256 accesses.
    Same as a good board. 225 candidates are left.

    [probe U3 D1, on your board]
    Steady high: high for 256 of 256 accesses.
    Differs from a good board. 1 candidate is left.

    1 candidate is left.
      U3 tile latch    U3 D1 high

    Right! The fault: data bit D1 is stuck high in U3, the tile latch.
    Now swap the part.

    {mended_picture()}
    You fit a new tile latch at U3, and the board passes every test.
    The fault: data bit D1 is stuck high in U3, the tile latch.
    0 tests, 5 probes, 1 hint, 0 wrong answers, 0 wasted parts.
    Mended by hunting. Read the symptoms first, and probe only to confirm.
    """)
}

test "five lamp probes are hunting" with scenarios {
  commands = [
    "sound tune", "hint", "probe U6 D4", "probe U6 D4", "probe U7 D4", "probe U1 D4", "probe U6 D4",
    "answer U6 D4 high", "swap U6",
  ]
  check_job("--job 32 --probe lamp", commands, """
    [sound tune, on your board]
              written           heard          pitch (o written, # heard)
      beat    Hz  loud     Hz  loud  fades to
         0   440   240    440   240        96  |      #                         |
         1   520   143    648   159        65  |        o #                     |
         2   656   143    656   159        65  |          #                     |
         3   880   143   1008   159        65  |             o #                |
         4   832   240    960   240        96  |             o #                |
         5   656   143    656   159        65  |          #                     |
         6   496   143    496   159        65  |       #                        |
         7   832   143    960   159        65  |             o #                |
         8  1048   240   1176   240        96  |                o #             |
         9   656   143    656   159        65  |          #                     |
        10   520   143    648   159        65  |        o #                     |
        11  1048   143   1176   159        65  |                o #             |
        12   984   240    984   240        96  |               #                |
        13   784   143    912   159        65  |            o #                 |
        14   656   143    656   159        65  |          #                     |
        15   880   143   1008   159        65  |             o #                |
    Differs from a good board. 3 candidates are left.

    Try `memory tiles zeros`. The 3 candidates give 2 different readings,
    so it will leave at most 2.

    [probe U6 D4, on your board]
    Steady high.
    Differs from a good board. 2 candidates are left.

    [probe U6 D4, on your board]
    Steady high.
    Differs from a good board. 2 candidates are left.

    [probe U7 D4, on your board]
    Steady high.
    Differs from a good board. 2 candidates are left.

    [probe U1 D4, on your board]
    Pulsing.
    Same as a good board. 1 candidate is left.

    [probe U6 D4, on your board]
    Steady high.
    Differs from a good board. 1 candidate is left.

    Right! The fault: data bit D4 is stuck high in U6, the tone RAM.
    Now swap the part.

    {mended_picture()}
    You fit a new tone RAM at U6, and the board passes every test.
    The fault: data bit D4 is stuck high in U6, the tone RAM.
    1 test, 5 probes, 1 hint, 0 wrong answers, 0 wasted parts.
    Mended by hunting. Read the symptoms first, and probe only to confirm.
    """)
}

test "a swap with no answer mends the board, but leaves the fault unnamed" with scenarios {
  commands = ["frame later", "hint", "swap U8"]
  check_job("--job 71", commands, """
    [frame later, on your board]
      |@ @  @  @@@ @ @         ###  #  ### ### ###                     |
      |@@@ @ @  @  @ @         # # ##    # #   # #         % % % % % % |
      |@@@ @ @  @  @@@         # #  #  ### ### # #         %%% %%% %%% |
      |@ @ @ @  @  @ @         # #  #  #     # # #          %   %   %  |
      |@ @  @   @  @ @         ### ### ### ### ###                     |
      |................................................................|
      |.........#...........................................#.$$$$.....|
      |.................#..#.....+............--.............$$$$....+.|
      |..................##..................----...........$$$$.......|
      |..*......*.....##.##.##..............------..........$$$$.......|
      |..**....**.....########.............--------.........$$$$.......|
      |..***..***.....########..............------..........$$$$$..$...|
      |..********......######........................#.......$$$$$$....|
      |...*.**.*......###..###................................$$$$.....|
      |....****........#....#..........................................|
      |.....**.........................................................|
      |.................................#..............................|
      |..........+..................@@.................................|
      |...........................@@@@@@................&...&.....+....|
      |...........................@.@@.@................&&&&&..........|
      |...%%%%%%..................@@@@@@..........==....&.&.&...,,.....|
      |..%%%%%%%%.................@@@@@@.........====...&&&&&..,,,,....|
      |.%%%%%%%%%%................@.@@.@........======...&&&..&,,,,....|
      |%%%%%%%%%%%%...............@@@@@@.......========.&&&&&.&,,,,....|
      |%%%%%%%%%%%%.................@@.........========.&&&&&.&.,,.....|
      |~~~~~~~~~~~~.................--.........--------.&&&&&&..==.....|
      |~@@~~  ~~@@~++++++++.........--.........-@@--  -++++++++.==.....|
      |~@@~~  ~~@@~.+.+.+.+.xx......--.........-@@--  -.+.+.+.+.==..xx.|
      |~~~~~  ~~~~~++++++++xxxx.....--.........-----  -++++++++.==.xxxx|
      |~~~~~  ~~~~~.+.+.+.+xxxx.....--.........-----  -.+.+.+.+.==.xxxx|
      |,,,,,,,,,,,,,,,,,,,,,,,,,,,,,,,,,,,,,,,,,,,,,,,,,,,,,,,,,,,,,,,,|
      |,x,x,*,,,x,x,x,x,@,,,x,x,x,x,x,x,#,,,x,x,x,x,*,,,x,x,x,x,@,,,x,x|
      |x,x,*,*,x,x,x,x,@,@,x,x,x,x,x,x,#,#,x,x,x,x,*,*,x,x,x,x,@,@,x,x,|
      |,,,,,*,,,,,,,,,,,@,,,,,,,,,,,,,,,#,,,,,,,,,,,*,,,,,,,,,,,@,,,,,,|
      |,,,,,,,,,,,,,,,,,,,,,,,,,,,,,,,,,,,,,,,,,,,,,,,,,,,,,,,,,,,,,,,,|
      |            **  **  ***  **  **      ** ***  *  **  ***         |
      |            * * * * *   *   *       *    *  * * * *  *          |
      |            **  **  **   *   *       *   *  *** **   *          |
      |            *   * * *     *   *       *  *  * * * *  *          |
      |            *   * * *** **  **      **   *  * * * *  *          |
    Differs from a good board. 1 candidate is left.

    No test can narrow it down further. Type `suspects` to see what's left.

    {mended_picture()}
    You fit new video timers at U8, and the board passes every test.
    The fault: the frame timer has stopped in U8, the video timers.
    1 test, 0 probes, 0 hints, 0 wrong answers, 0 wasted parts.
    Mended. Next time, name the fault with `answer` before you swap.
    """)
}
