// Comparing your board with others, by `good` and `try`.
import server/scenarios
import ./play { check_job }

test "joined lines read back alike in U1 and U4, and `give up` says which it was" with scenarios {
  commands = [
    "memory sprites address",
    "try U4 A3 A5 on memory sprites address",
    "give up",
    "timers",
  ]
  check_job("--job 21", commands, """
    [memory sprites address, on your board]
    Wrote each address to itself. 128 of 256 bytes read back wrong:
         _0 _1 _2 _3 _4 _5 _6 _7 _8 _9 _a _b _c _d _e _f
      0_ 20 21 22 23 24 25 26 27 20 21 22 23 24 25 26 27
      1_ 30 31 32 33 34 35 36 37 30 31 32 33 34 35 36 37
      2_ .. .. .. .. .. .. .. .. .. .. .. .. .. .. .. ..
      3_ .. .. .. .. .. .. .. .. .. .. .. .. .. .. .. ..
      4_ 60 61 62 63 64 65 66 67 60 61 62 63 64 65 66 67
      5_ 70 71 72 73 74 75 76 77 70 71 72 73 74 75 76 77
      6_ .. .. .. .. .. .. .. .. .. .. .. .. .. .. .. ..
      7_ .. .. .. .. .. .. .. .. .. .. .. .. .. .. .. ..
      8_ a0 a1 a2 a3 a4 a5 a6 a7 a0 a1 a2 a3 a4 a5 a6 a7
      9_ b0 b1 b2 b3 b4 b5 b6 b7 b0 b1 b2 b3 b4 b5 b6 b7
      a_ .. .. .. .. .. .. .. .. .. .. .. .. .. .. .. ..
      b_ .. .. .. .. .. .. .. .. .. .. .. .. .. .. .. ..
      c_ e0 e1 e2 e3 e4 e5 e6 e7 e0 e1 e2 e3 e4 e5 e6 e7
      d_ f0 f1 f2 f3 f4 f5 f6 f7 f0 f1 f2 f3 f4 f5 f6 f7
      e_ .. .. .. .. .. .. .. .. .. .. .. .. .. .. .. ..
      f_ .. .. .. .. .. .. .. .. .. .. .. .. .. .. .. ..
    Differs from a good board. 2 candidates are left.

    [memory sprites address, on a board with U4 A3 A5]
    Wrote each address to itself. 128 of 256 bytes read back wrong:
         _0 _1 _2 _3 _4 _5 _6 _7 _8 _9 _a _b _c _d _e _f
      0_ 20 21 22 23 24 25 26 27 20 21 22 23 24 25 26 27
      1_ 30 31 32 33 34 35 36 37 30 31 32 33 34 35 36 37
      2_ .. .. .. .. .. .. .. .. .. .. .. .. .. .. .. ..
      3_ .. .. .. .. .. .. .. .. .. .. .. .. .. .. .. ..
      4_ 60 61 62 63 64 65 66 67 60 61 62 63 64 65 66 67
      5_ 70 71 72 73 74 75 76 77 70 71 72 73 74 75 76 77
      6_ .. .. .. .. .. .. .. .. .. .. .. .. .. .. .. ..
      7_ .. .. .. .. .. .. .. .. .. .. .. .. .. .. .. ..
      8_ a0 a1 a2 a3 a4 a5 a6 a7 a0 a1 a2 a3 a4 a5 a6 a7
      9_ b0 b1 b2 b3 b4 b5 b6 b7 b0 b1 b2 b3 b4 b5 b6 b7
      a_ .. .. .. .. .. .. .. .. .. .. .. .. .. .. .. ..
      b_ .. .. .. .. .. .. .. .. .. .. .. .. .. .. .. ..
      c_ e0 e1 e2 e3 e4 e5 e6 e7 e0 e1 e2 e3 e4 e5 e6 e7
      d_ f0 f1 f2 f3 f4 f5 f6 f7 f0 f1 f2 f3 f4 f5 f6 f7
      e_ .. .. .. .. .. .. .. .. .. .. .. .. .. .. .. ..
      f_ .. .. .. .. .. .. .. .. .. .. .. .. .. .. .. ..

    The fault: address lines A3 and A5 are joined in U1, the bus buffer.
    """)
}

test "each of U9's timers spoils the tune in its own way" with scenarios {
  commands = [
    "sound tune",
    "good sound scale",
    "try U9 pitch on sound tune",
    "try U9 fade on sound tune",
    "quit",
  ]
  check_job("--job 112", commands, """
    [sound tune, on your board]
              written           heard          pitch (o written, # heard)
      beat    Hz  loud     Hz  loud  fades to
         0   440   240    440   240        96  |      #                         |
         1   520   143    440    84        35  |      # o                       |
         2   656   143    440    31        14  |      #   o                     |
         3   880   143    440    13         7  |      #      o                  |
         4   832   240    440     7         7  |      #      o                  |
         5   656   143    440     7         7  |      #   o                     |
         6   496   143    440     7         7  |      #o                        |
         7   832   143    440     7         7  |      #      o                  |
         8  1048   240    440     7         7  |      #         o               |
         9   656   143    440     7         7  |      #   o                     |
        10   520   143    440     7         7  |      # o                       |
        11  1048   143    440     7         7  |      #         o               |
        12   984   240    440     7         7  |      #        o                |
        13   784   143    440     7         7  |      #     o                   |
        14   656   143    440     7         7  |      #   o                     |
        15   880   143    440     7         7  |      #      o                  |
    Differs from a good board. 1 candidate is left.

    [sound scale, on a good board]
              written           heard          pitch (o written, # heard)
      beat    Hz  loud     Hz  loud  fades to
         0   120   255    120   255       103  | #                              |
         1   240   240    240   240        96  |   #                            |
         2   360   225    360   225        91  |     #                          |
         3   480   210    480   210        84  |       #                        |
         4   600   195    600   195        79  |         #                      |
         5   720   180    720   180        73  |           #                    |
         6   840   165    840   165        67  |             #                  |
         7   960   150    960   150        62  |               #                |
         8  1080   135   1080   135        56  |                #               |
         9  1200   120   1200   120        49  |                  #             |
        10  1320   105   1320   105        43  |                    #           |
        11  1440    90   1440    90        38  |                      #         |
        12  1560    75   1560    75        31  |                        #       |
        13  1680    60   1680    60        26  |                          #     |
        14  1800    45   1800    45        20  |                            #   |
        15  1920    30   1920    30        14  |                              # |

    [sound tune, on a board with U9 pitch]
              written           heard          pitch (o written, # heard)
      beat    Hz  loud     Hz  loud  fades to
         0   440   240      0     0         0  |      o                         |
         1   520   143      0     0         0  |        o                       |
         2   656   143      0     0         0  |          o                     |
         3   880   143      0     0         0  |             o                  |
         4   832   240      0     0         0  |             o                  |
         5   656   143      0     0         0  |          o                     |
         6   496   143      0     0         0  |       o                        |
         7   832   143      0     0         0  |             o                  |
         8  1048   240      0     0         0  |                o               |
         9   656   143      0     0         0  |          o                     |
        10   520   143      0     0         0  |        o                       |
        11  1048   143      0     0         0  |                o               |
        12   984   240      0     0         0  |               o                |
        13   784   143      0     0         0  |            o                   |
        14   656   143      0     0         0  |          o                     |
        15   880   143      0     0         0  |             o                  |

    [sound tune, on a board with U9 fade]
              written           heard          pitch (o written, # heard)
      beat    Hz  loud     Hz  loud  fades to
         0   440   240    440   240       240  |      #                         |
         1   520   143    520   143       143  |        #                       |
         2   656   143    656   143       143  |          #                     |
         3   880   143    880   143       143  |             #                  |
         4   832   240    832   240       240  |             #                  |
         5   656   143    656   143       143  |          #                     |
         6   496   143    496   143       143  |       #                        |
         7   832   143    832   143       143  |             #                  |
         8  1048   240   1048   240       240  |                #               |
         9   656   143    656   143       143  |          #                     |
        10   520   143    520   143       143  |        #                       |
        11  1048   143   1048   143       143  |                #               |
        12   984   240    984   240       240  |               #                |
        13   784   143    784   143       143  |            #                   |
        14   656   143    656   143       143  |          #                     |
        15   880   143    880   143       143  |             #                  |

    The board is still broken. Run with --job 112 to start on it again.
    """)
}
