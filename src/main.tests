// These tests run the real main on a simulated machine.
import server/scenarios { CommandResult, read_file_bytes, run_command }
import ./bench
import ./board { Board }
import ./display
import ./helpers { broken }

fn with_tool(scene: fn()) { scenarios.run(main, autostart: false, scene) }

fn greeting(job_number: Int) -> Text {
  "Job {job_number}: a Night Moth board has come in with one fault.\n"
    + "Start with `frame game`, or type `help` or `manual`.\n"
}

test "leaving keeps the fault secret" with scenarios {
  input = each("", "quit\ngive up\n")
  farewell = "The board is still broken. Run with --job 7 to start on it again.\n"
  with_tool(() => {
    expect run_command("--job 7", input) == CommandResult { stdout: "{greeting(7)}\n{farewell}" }
  })
}

test "a mistake doesn't end the job, and giving up names the fault" with scenarios {
  with_tool(() => {
    expect run_command("--job 7", input: concat([[0xff, '\n'], "give up"])) == CommandResult {
      stdout: "{greeting(7)}\nThat isn't a command. Type `help` for the list.\n\n"
        + "The fault: data bit D3 is stuck high in U7, the tone latch.\n",
    }
  })
}

test "a job that's picked at random can be had again by its number" with scenarios {
  with_tool(() => {
    first = run_command("", input: "give up")
    number = first.stdout.cut(':').0.trim_prefix("Job ")
    expect run_command("--job {number}", input: "give up") == first
  })
}

test "a bad option is refused" with scenarios {
  with_tool(() => { expect run_command("--job seven").exit_code == 2 })
}

test "a probe with any other name, or none, is refused" with scenarios {
  name = each("scope", "lamps", "")
  with_tool(() => {
    result = run_command("--job 7 --probe {name}", input: "quit\n")
    expect result.exit_code == 2 and result.stdout == "" and result.stderr.contains("--probe")
  })
}

test "--help gives the probe's option and its names" with scenarios {
  with_tool(() => {
    usage = run_command("--help").stdout
    expect usage.contains("--probe NAME") and usage.contains("counter, lamp")
  })
}

test "a job's number gives the same fault and greeting with either probe" with scenarios {
  number = each(1..=10)
  with_tool(() => {
    expect run_command("--job {number} --probe lamp", input: "give up")
      == run_command("--job {number}", input: "give up")
  })
}

test "pictures are in color on a terminal, unless that's turned off" with scenarios {
  (arguments, has_terminal, is_color) = each(
    ("", true, true),
    ("", false, false),
    ("NO_COLOR=1", true, false),
    ("--style plain", true, false),
    ("--style color", false, true),
  )
  with_tool(() => {
    result = run_command(arguments, input: "frame game\nquit\n", has_terminal: has_terminal)
    expect result.exit_code == 0 and result.stdout.contains("\u{1b}[38;5;") == is_color
  })
}

test "the sound file has the latest sound, from the board that played it" with scenarios {
  (input, board) = each(
    ("good sound scale\nsound tune\ntimers", broken("U7 D3 high")),
    ("sound tune\ngood sound tune", Board.good()),
    ("try U9 tempo on sound tune", broken("U9 tempo")),
  )
  with_tool(() => {
    expect run_command("--job 7 --sound out.wav", input).exit_code == 0
    expect read_file_bytes("out.wav") == wav.encode(bench.record(board, :tune))
  })
}

test "a sound that can't be saved is reported, and the job goes on" with scenarios {
  with_tool(() => {
    result = run_command("--job 7 --sound missing/out.wav", input: "sound tune\nswap U7")
    expect result.exit_code == 1 and result.stderr.contains("the sound wasn't saved")
    expect result.stdout.contains("the board passes every test")
  })
}

// Plays a whole job, and compares all that it prints. `replies` is what follows the greeting.
fn check_job(options: Str, commands: [Str], replies: Str) {
  ["--job", digits, ..] = options.words().list()[..] else panic("the options start with --job")
  job_number = digits.to_int() else panic("a job has a number")
  with_tool(() => {
    expect run_command(options, input: commands.join("\n"))
      == CommandResult { stdout: "{greeting(job_number)}\n{replies}\n" }
  })
}

fn mended_picture(style: Style = :plain) -> Text {
  display.show(bench.run(Board.good(), :frame(:game)), style).trim_end()
}

test "a probe of U6 clears it, and four probes aren't hunting" with scenarios {
  commands = [
    "sound scale",
    "probe U7 D3",
    "probe U6 D3",
    "probe U6 D3",
    "probe U1 D3",
    "good probe U7 D3",
    "try U6 D3 high on probe U6 D3",
    "answer U7 D3 high",
    "swap U7",
  ]
  check_job("--job 7", commands, """
    [sound scale, on your board]
              written           heard          pitch (o written, # heard)
      beat    Hz  loud     Hz  loud  fades to
         0   120   255    120   255       103  | #                              |
         1   240   240    240   248        99  |   #                            |
         2   360   225    360   233        93  |     #                          |
         3   480   210    480   218        87  |       #                        |
         4   600   195    600   203        81  |         #                      |
         5   720   180    720   188        76  |           #                    |
         6   840   165    840   173        70  |             #                  |
         7   960   150    960   158        64  |               #                |
         8  1080   135   1144   143        59  |                o#              |
         9  1200   120   1264   120        49  |                  o#            |
        10  1320   105   1384   105        43  |                    o#          |
        11  1440    90   1504    90        38  |                      o#        |
        12  1560    75   1624    75        31  |                        o#      |
        13  1680    60   1744    60        26  |                          o#    |
        14  1800    45   1864    45        20  |                            o#  |
        15  1920    30   1984    30        14  |                              o#|
    Differs from a good board. 3 candidates are left.

    [probe U7 D3, on your board]
    Steady high: high for 32 of 32 accesses.
    Differs from a good board. 3 candidates are left.

    [probe U6 D3, on your board]
    Pulsing: high for 16 of 32 accesses.
    Same as a good board. 1 candidate is left.

    [probe U6 D3, on your board]
    Pulsing: high for 16 of 32 accesses.
    Same as a good board. 1 candidate is left.

    [probe U1 D3, on your board]
    Pulsing: high for 128 of 256 accesses.
    Same as a good board. 1 candidate is left.

    [probe U7 D3, on a good board]
    Pulsing: high for 16 of 32 accesses.

    [probe U6 D3, on a board with U6 D3 high]
    Steady high: high for 32 of 32 accesses.

    Right! The fault: data bit D3 is stuck high in U7, the tone latch.
    Now swap the part.

    {mended_picture()}
    You fit a new tone latch at U7, and the board passes every test.
    The fault: data bit D3 is stuck high in U7, the tone latch.
    1 test, 4 probes, 0 hints, 0 wrong answers, 0 wasted parts.
    A master's repair: you read the fault from its symptoms alone.
    """)
}

test "U6's and U7's stuck bits are different answers and different parts" with scenarios {
  commands = [
    "sound tune", "memory tiles zeros", "hint", "answer U7 D4 high", "probe U6 D4",
    "answer U7 D4 high", "swap U7", "answer U6 D4 high", "swap U6",
  ]
  check_job("--job 32", commands, """
    [sound tune, on your board]
              written           heard          pitch (o written, # heard)
      beat    Hz  loud     Hz  loud  fades to
         0   440   240    440   240        96  |      #                         |
         1   520   143    648   159        65  |        o #                     |
         2   656   143    656   159        65  |          #                     |
         3   880   143   1008   159        65  |             o #                |
         4   832   240    960   240        96  |             o #                |
         5   656   143    656   159        65  |          #                     |
         6   496   143    496   159        65  |       #                        |
         7   832   143    960   159        65  |             o #                |
         8  1048   240   1176   240        96  |                o #             |
         9   656   143    656   159        65  |          #                     |
        10   520   143    648   159        65  |        o #                     |
        11  1048   143   1176   159        65  |                o #             |
        12   984   240    984   240        96  |               #                |
        13   784   143    912   159        65  |            o #                 |
        14   656   143    656   159        65  |          #                     |
        15   880   143   1008   159        65  |             o #                |
    Differs from a good board. 3 candidates are left.

    [memory tiles zeros, on your board]
    Wrote 00 to every address. All 256 bytes read back right.
    Same as a good board. 2 candidates are left.

    Try `probe U6 D4`. The 2 candidates give 2 different readings,
    so it will leave at most 1.

    No. 1 candidate is left.
    None of the tests that you've run would show the difference.

    [probe U6 D4, on your board]
    Steady high: high for 32 of 32 accesses.
    Differs from a good board. 1 candidate is left.

    No. 1 candidate is left.
    Compare your reading with `try U7 D4 high on probe U6 D4`.

    You fit a new tone latch at U7, but the board still fails. 1 candidate is left.

    Right! The fault: data bit D4 is stuck high in U6, the tone RAM.
    Now swap the part.

    {mended_picture()}
    You fit a new tone RAM at U6, and the board passes every test.
    The fault: data bit D4 is stuck high in U6, the tone RAM.
    2 tests, 1 probe, 1 hint, 2 wrong answers, 1 wasted part.
    Mended, but the shop paid for good parts. Read the symptoms before you swap.
    """)
}

test "joined lines are traced from the latch to the RAM" with scenarios {
  commands = [
    "probe U3 A5",
    "PROBE u2 a5",
    "probe U1 A5",
    "probe U3 A3",
    "good probe U3 A5",
    "try U2 A3 A5 on probe U3 A5",
    "try U2 A3 A5 on probe U2 A5",
    "try U2 A0 A5 on probe U3 D0",
    "suspects",
  ]
  check_job("--job 12", commands, """
    [probe U3 A5, on your board]
    Pulsing: high for 64 of 256 accesses.
    Differs from a good board. 7 candidates are left.

    [probe U2 A5, on your board]
    Pulsing: high for 64 of 256 accesses.
    Differs from a good board. 7 candidates are left.

    [probe U1 A5, on your board]
    Pulsing: high for 128 of 256 accesses.
    Same as a good board. 7 candidates are left.

    [probe U3 A3, on your board]
    Pulsing: high for 64 of 256 accesses.
    Differs from a good board. 1 candidate is left.

    [probe U3 A5, on a good board]
    Pulsing: high for 128 of 256 accesses.

    [probe U3 A5, on a board with U2 A3 A5]
    Pulsing: high for 128 of 256 accesses.

    [probe U2 A5, on a board with U2 A3 A5]
    Pulsing: high for 64 of 256 accesses.

    [probe U3 D0, on a board with U2 A0 A5]
    Pulsing: high for 192 of 256 accesses.

    1 candidate is left.
      U3 tile latch    U3 A3 A5

    The board is still broken. Run with --job 12 to start on it again.
    """)
}

test "lines that are joined in the bus buffer leave junk for the probe to find" with scenarios {
  commands = ["probe U1 D1", "probe U2 A3", "probe U2 D1", "probe U7 D0", "probe U1 A3", "give up"]
  check_job("--job 21", commands, """
    [probe U1 D1, on your board]
    Pulsing: high for 128 of 256 accesses.
    Same as a good board. 275 candidates are left.

    [probe U2 A3, on your board]
    Pulsing: high for 128 of 256 accesses.
    Same as a good board. 261 candidates are left.

    [probe U2 D1, on your board]
    Pulsing: high for 143 of 256 accesses.
    Differs from a good board. 5 candidates are left.

    [probe U7 D0, on your board]
    Pulsing: high for 17 of 32 accesses.
    Differs from a good board. 1 candidate is left.

    [probe U1 A3, on your board]
    Pulsing: high for 64 of 256 accesses.
    Differs from a good board. 1 candidate is left.

    The fault: address lines A3 and A5 are joined in U1, the bus buffer.
    """)
}

test "a probe of no pin costs nothing, and probes alone can find a fault" with scenarios {
  commands = [
    "probe",
    "probe U3",
    "probe U6 A5",
    "probe U9 fade",
    "probe U2 D8",
    "probe U2 A1 A2",
    "good probe U8 D0",
    "try U2 D3 high on probe U7 A7",
    "probe U7 A4",
    "probe U4 A0",
    "probe U5 A0",
    "probe U4 A2",
    "hint",
    "answer U4 A0 A2",
    "swap U4",
  ]
  check_job("--job 23", commands, """
    Name a part from U1 to U7 and one of its lines, as in `probe U3 A5`.

    Name a part from U1 to U7 and one of its lines, as in `probe U3 A5`.

    Name a part from U1 to U7 and one of its lines, as in `probe U3 A5`.

    Name a part from U1 to U7 and one of its lines, as in `probe U3 A5`.

    Name a part from U1 to U7 and one of its lines, as in `probe U3 A5`.

    Name a part from U1 to U7 and one of its lines, as in `probe U3 A5`.

    Name a part from U1 to U7 and one of its lines, as in `probe U3 A5`.

    Name a part from U1 to U7 and one of its lines, as in `probe U3 A5`.

    [probe U7 A4, on your board]
    Pulsing: high for 16 of 32 accesses.
    Same as a good board. 273 candidates are left.

    [probe U4 A0, on your board]
    Pulsing: high for 64 of 256 accesses.
    Differs from a good board. 14 candidates are left.

    [probe U5 A0, on your board]
    Pulsing: high for 128 of 256 accesses.
    Same as a good board. 7 candidates are left.

    [probe U4 A2, on your board]
    Pulsing: high for 64 of 256 accesses.
    Differs from a good board. 1 candidate is left.

    No test can narrow it down further. Type `suspects` to see what's left.

    Right! The fault: address lines A0 and A2 are joined in U4, the sprite RAM.
    Now swap the part.

    {mended_picture()}
    You fit a new sprite RAM at U4, and the board passes every test.
    The fault: address lines A0 and A2 are joined in U4, the sprite RAM.
    0 tests, 4 probes, 0 hints, 0 wrong answers, 0 wasted parts.
    A master's repair: you read the fault from its symptoms alone.
    """)
}

test "a right answer among three candidates is a guess" with scenarios {
  commands = ["sound scale", "answer U7 D5 low", "probe U6 D5", "answer U7 D5 low", "swap U7"]
  check_job("--job 15", commands, """
    [sound scale, on your board]
              written           heard          pitch (o written, # heard)
      beat    Hz  loud     Hz  loud  fades to
         0   120   255    120   223        91  | #                              |
         1   240   240    240   208        84  |   #                            |
         2   360   225    104   193        77  | #   o                          |
         3   480   210    224   210        84  |   #   o                        |
         4   600   195    600   195        79  |         #                      |
         5   720   180    720   148        60  |           #                    |
         6   840   165    584   133        55  |         #   o                  |
         7   960   150    704   150        62  |           #   o                |
         8  1080   135   1080   135        56  |                #               |
         9  1200   120   1200    88        37  |                  #             |
        10  1320   105   1064    73        30  |                #   o           |
        11  1440    90   1184    90        38  |                  #   o         |
        12  1560    75   1560    75        31  |                        #       |
        13  1680    60   1680    28        13  |                          #     |
        14  1800    45   1544    13         7  |                        #   o   |
        15  1920    30   1664    30        14  |                          #   o |
    Differs from a good board. 3 candidates are left.

    Right! The fault: data bit D5 is stuck low in U7, the tone latch.
    Now swap the part.

    [probe U6 D5, on your board]
    Pulsing: high for 16 of 32 accesses.
    Same as a good board. 1 candidate is left.

    Right! The fault: data bit D5 is stuck low in U7, the tone latch.
    Now swap the part.

    {mended_picture()}
    You fit a new tone latch at U7, and the board passes every test.
    The fault: data bit D5 is stuck low in U7, the tone latch.
    1 test, 1 probe, 0 hints, 0 wrong answers, 0 wasted parts.
    Mended, but that was a guess. Narrow it to one candidate before you answer.
    """)
}

test "five probes are hunting" with scenarios {
  commands = [
    "probe U1 D1", "probe U2 D1", "probe U3 D0", "probe U3 D0", "probe U3 D1", "suspects",
    "answer U3 D1 high", "swap U3",
  ]
  check_job("--job 11", commands, """
    [probe U1 D1, on your board]
    Pulsing: high for 128 of 256 accesses.
    Same as a good board. 275 candidates are left.

    [probe U2 D1, on your board]
    Pulsing: high for 128 of 256 accesses.
    Same as a good board. 231 candidates are left.

    [probe U3 D0, on your board]
    Pulsing: high for 128 of 256 accesses.
    Same as a good board. 225 candidates are left.

    [probe U3 D0, on your board]
    Pulsing: high for 128 of 256 accesses.
    Same as a good board. 225 candidates are left.

    [probe U3 D1, on your board]
    Steady high: high for 256 of 256 accesses.
    Differs from a good board. 1 candidate is left.

    1 candidate is left.
      U3 tile latch    U3 D1 high

    Right! The fault: data bit D1 is stuck high in U3, the tile latch.
    Now swap the part.

    {mended_picture()}
    You fit a new tile latch at U3, and the board passes every test.
    The fault: data bit D1 is stuck high in U3, the tile latch.
    0 tests, 5 probes, 1 hint, 0 wrong answers, 0 wasted parts.
    Mended by hunting. Read the symptoms first, and probe only to confirm.
    """)
}

test "a hint suggests a probe when no other test would help" with scenarios {
  commands = [
    "hint",
    "sound tune",
    "memory tiles ones",
    "hint",
    "probe U6 D2",
    "hint",
    "try U6 D2 low on probe U7 D2",
    "answer U7 D2 low",
    "swap U7",
  ]
  check_job("--job 20", commands, """
    Try `frame later`. The 277 candidates give 181 different readings,
    so it will leave at most 55.

    [sound tune, on your board]
              written           heard          pitch (o written, # heard)
      beat    Hz  loud     Hz  loud  fades to
         0   440   240    408   240        96  |      #                         |
         1   520   143    520   139        56  |        #                       |
         2   656   143    656   139        56  |          #                     |
         3   880   143    848   139        56  |             #                  |
         4   832   240    832   240        96  |             #                  |
         5   656   143    656   139        56  |          #                     |
         6   496   143    464   139        56  |       #                        |
         7   832   143    832   139        56  |             #                  |
         8  1048   240   1048   240        96  |                #               |
         9   656   143    656   139        56  |          #                     |
        10   520   143    520   139        56  |        #                       |
        11  1048   143   1048   139        56  |                #               |
        12   984   240    984   240        96  |               #                |
        13   784   143    784   139        56  |            #                   |
        14   656   143    656   139        56  |          #                     |
        15   880   143    848   139        56  |             #                  |
    Differs from a good board. 3 candidates are left.

    [memory tiles ones, on your board]
    Wrote ff to every address. All 256 bytes read back right.
    Same as a good board. 2 candidates are left.

    Try `probe U6 D2`. The 2 candidates give 2 different readings,
    so it will leave at most 1.

    [probe U6 D2, on your board]
    Pulsing: high for 16 of 32 accesses.
    Same as a good board. 1 candidate is left.

    No test can narrow it down further. Type `suspects` to see what's left.

    [probe U7 D2, on a board with U6 D2 low]
    Steady low: high for 0 of 32 accesses.

    Right! The fault: data bit D2 is stuck low in U7, the tone latch.
    Now swap the part.

    {mended_picture()}
    You fit a new tone latch at U7, and the board passes every test.
    The fault: data bit D2 is stuck low in U7, the tone latch.
    2 tests, 1 probe, 2 hints, 0 wrong answers, 0 wasted parts.
    A sound repair. Try the next with no hints and no wrong answers.
    """)
}

test "the lamp probe clears U6 of a bit that's stuck high in U7" with scenarios {
  commands = ["sound tune", "probe U7 D3", "probe U6 D3", "answer U7 D3 high", "swap U7"]
  check_job("--job 7 --probe lamp", commands, """
    [sound tune, on your board]
              written           heard          pitch (o written, # heard)
      beat    Hz  loud     Hz  loud  fades to
         0   440   240    504   248        99  |      o#                        |
         1   520   143    584   143        59  |        o#                      |
         2   656   143    720   143        59  |          o#                    |
         3   880   143    880   143        59  |             #                  |
         4   832   240    832   248        99  |             #                  |
         5   656   143    720   143        59  |          o#                    |
         6   496   143    496   143        59  |       #                        |
         7   832   143    832   143        59  |             #                  |
         8  1048   240   1112   248        99  |                o#              |
         9   656   143    720   143        59  |          o#                    |
        10   520   143    584   143        59  |        o#                      |
        11  1048   143   1112   143        59  |                o#              |
        12   984   240    984   248        99  |               #                |
        13   784   143    848   143        59  |            o#                  |
        14   656   143    720   143        59  |          o#                    |
        15   880   143    880   143        59  |             #                  |
    Differs from a good board. 3 candidates are left.

    [probe U7 D3, on your board]
    Steady high.
    Differs from a good board. 3 candidates are left.

    [probe U6 D3, on your board]
    Pulsing.
    Same as a good board. 1 candidate is left.

    Right! The fault: data bit D3 is stuck high in U7, the tone latch.
    Now swap the part.

    {mended_picture()}
    You fit a new tone latch at U7, and the board passes every test.
    The fault: data bit D3 is stuck high in U7, the tone latch.
    1 test, 2 probes, 0 hints, 0 wrong answers, 0 wasted parts.
    A master's repair: you read the fault from its symptoms alone.
    """)
}

test "the lamp probe finds a bit that's stuck low in U7" with scenarios {
  commands = ["sound scale", "probe U6 D5", "probe U7 D5", "answer U7 D5 low", "swap U7"]
  check_job("--job 15 --probe lamp", commands, """
    [sound scale, on your board]
              written           heard          pitch (o written, # heard)
      beat    Hz  loud     Hz  loud  fades to
         0   120   255    120   223        91  | #                              |
         1   240   240    240   208        84  |   #                            |
         2   360   225    104   193        77  | #   o                          |
         3   480   210    224   210        84  |   #   o                        |
         4   600   195    600   195        79  |         #                      |
         5   720   180    720   148        60  |           #                    |
         6   840   165    584   133        55  |         #   o                  |
         7   960   150    704   150        62  |           #   o                |
         8  1080   135   1080   135        56  |                #               |
         9  1200   120   1200    88        37  |                  #             |
        10  1320   105   1064    73        30  |                #   o           |
        11  1440    90   1184    90        38  |                  #   o         |
        12  1560    75   1560    75        31  |                        #       |
        13  1680    60   1680    28        13  |                          #     |
        14  1800    45   1544    13         7  |                        #   o   |
        15  1920    30   1664    30        14  |                          #   o |
    Differs from a good board. 3 candidates are left.

    [probe U6 D5, on your board]
    Pulsing.
    Same as a good board. 1 candidate is left.

    [probe U7 D5, on your board]
    Steady low.
    Differs from a good board. 1 candidate is left.

    Right! The fault: data bit D5 is stuck low in U7, the tone latch.
    Now swap the part.

    {mended_picture()}
    You fit a new tone latch at U7, and the board passes every test.
    The fault: data bit D5 is stuck low in U7, the tone latch.
    1 test, 2 probes, 0 hints, 0 wrong answers, 0 wasted parts.
    A master's repair: you read the fault from its symptoms alone.
    """)
}

test "the lamp probe alone can find a stuck bit" with scenarios {
  commands = ["probe U3 D1", "probe U2 D1", "suspects", "give up"]
  check_job("--job 11 --probe lamp", commands, """
    [probe U3 D1, on your board]
    Steady high.
    Differs from a good board. 3 candidates are left.

    [probe U2 D1, on your board]
    Pulsing.
    Same as a good board. 1 candidate is left.

    1 candidate is left.
      U3 tile latch    U3 D1 high

    The fault: data bit D1 is stuck high in U3, the tile latch.
    """)
}

test "`good` and `try` use the lamp probe too" with scenarios {
  commands = [
    "good probe U1 A7",
    "good probe U6 D0",
    "try U4 D2 low on probe U5 D2",
    "try U4 D2 low on probe U1 D2",
    "try U1 D7 high on probe U7 D7",
    "probe U6 A5",
    "timers",
    "quit",
  ]
  check_job("--job 12 --probe lamp", commands, """
    [probe U1 A7, on a good board]
    Pulsing.

    [probe U6 D0, on a good board]
    Pulsing.

    [probe U5 D2, on a board with U4 D2 low]
    Steady low.

    [probe U1 D2, on a board with U4 D2 low]
    Pulsing.

    [probe U7 D7, on a board with U1 D7 high]
    Steady high.

    Name a part from U1 to U7 and one of its lines, as in `probe U3 A5`.

    [timers, on your board]
      timer      ticks a second   rated
      U8 frame               32      32
      U8 blink                2       2
      U9 pitch             8000    8000
      U9 fade                64      64
      U9 tempo                8       8
    Same as a good board. 272 candidates are left.

    The board is still broken. Run with --job 12 to start on it again.
    """)
}

test "five lamp probes are hunting" with scenarios {
  commands = [
    "sound tune", "hint", "probe U6 D4", "probe U6 D4", "probe U7 D4", "probe U1 D4", "probe U6 D4",
    "answer U6 D4 high", "swap U6",
  ]
  check_job("--job 32 --probe lamp", commands, """
    [sound tune, on your board]
              written           heard          pitch (o written, # heard)
      beat    Hz  loud     Hz  loud  fades to
         0   440   240    440   240        96  |      #                         |
         1   520   143    648   159        65  |        o #                     |
         2   656   143    656   159        65  |          #                     |
         3   880   143   1008   159        65  |             o #                |
         4   832   240    960   240        96  |             o #                |
         5   656   143    656   159        65  |          #                     |
         6   496   143    496   159        65  |       #                        |
         7   832   143    960   159        65  |             o #                |
         8  1048   240   1176   240        96  |                o #             |
         9   656   143    656   159        65  |          #                     |
        10   520   143    648   159        65  |        o #                     |
        11  1048   143   1176   159        65  |                o #             |
        12   984   240    984   240        96  |               #                |
        13   784   143    912   159        65  |            o #                 |
        14   656   143    656   159        65  |          #                     |
        15   880   143   1008   159        65  |             o #                |
    Differs from a good board. 3 candidates are left.

    Try `memory tiles zeros`. The 3 candidates give 2 different readings,
    so it will leave at most 2.

    [probe U6 D4, on your board]
    Steady high.
    Differs from a good board. 2 candidates are left.

    [probe U6 D4, on your board]
    Steady high.
    Differs from a good board. 2 candidates are left.

    [probe U7 D4, on your board]
    Steady high.
    Differs from a good board. 2 candidates are left.

    [probe U1 D4, on your board]
    Pulsing.
    Same as a good board. 1 candidate is left.

    [probe U6 D4, on your board]
    Steady high.
    Differs from a good board. 1 candidate is left.

    Right! The fault: data bit D4 is stuck high in U6, the tone RAM.
    Now swap the part.

    {mended_picture()}
    You fit a new tone RAM at U6, and the board passes every test.
    The fault: data bit D4 is stuck high in U6, the tone RAM.
    1 test, 5 probes, 1 hint, 0 wrong answers, 0 wasted parts.
    Mended by hunting. Read the symptoms first, and probe only to confirm.
    """)
}

test "the counter probe can be asked for by name" with scenarios {
  commands = ["probe U7 D2", "probe U6 D2", "good probe U7 D2", "quit"]
  check_job("--job 20 --probe counter", commands, """
    [probe U7 D2, on your board]
    Steady low: high for 0 of 32 accesses.
    Differs from a good board. 3 candidates are left.

    [probe U6 D2, on your board]
    Pulsing: high for 16 of 32 accesses.
    Same as a good board. 1 candidate is left.

    [probe U7 D2, on a good board]
    Pulsing: high for 16 of 32 accesses.

    The board is still broken. Run with --job 20 to start on it again.
    """)
}

// Counts the pixels that are drawn in this one of the terminal's colors.
fn pixels_in(screen: Str, code: Int) -> Int {
  screen.split('\u{1b}').list().sum(piece => {
    halves = Int(piece.starts_with("[38;5;{code};")) + Int(piece.contains(";48;5;{code}m"))
    halves * piece.count("▀")
  })
}

test "a difference that's only navy on black is drawn in terminal color 19" with scenarios {
  (number, navy_pixels) = each((581, 64), (378, 1132))
  with_tool(() => {
    screen = run_command("--job {number} --style color", input: "frame sprites\n").stdout
    expect screen.contains("Differs from a good board. 2 candidates are left.\n")
    expect pixels_in(screen, 19) == navy_pixels
    expect pixels_in(screen, 17) == 0
  })
}

test "a plain picture shows navy on black as dots" with scenarios {
  check_job("--job 581 --style plain", ["frame sprites", "suspects"], """
    [frame sprites, on your board]
      |                                                                |
      | .  %%%%%%%% .   .  &&&&&&&& .   .  @@@@@@@@ .   .  xxxxxxxx .  |
      |    %%   %%%        &&& &&&&        @@   @@@        xx   xxx    |
      |    %% % %%%        &&  &&&&        @@@@ @@@        xxxx xxx    |
      |    %% % %%%        &&& &&&&        @@   @@@        xxx  xxx    |
      |    %% % %%%        &&& &&&&        @@ @@@@@        xxxx xxx    |
      | .  %%   %%% .   .  &&   &&& .   .  @@   @@@ .   .  xx   xxx .  |
      |    %%%%%%%%        &&&&&&&&        @@@@@@@@        xxxxxxxx    |
      |                                                                |
      |                                                                |
      |                                                                |
      | .  oooooooo .   .  ~~~~~~~~ .   .  ******** .   .  $$$$$$$$ .  |
      |    oo o ooo        ~~   ~~~        **   ***        $$   $$$    |
      |    oo o ooo        ~~ ~~~~~        ** *****        $$$$ $$$    |
      |    oo   ooo        ~~   ~~~        **   ***        $$$$ $$$    |
      |    oooo ooo        ~~~~ ~~~        ** * ***        $$$$ $$$    |
      | .  oooo ooo .   .  ~~   ~~~ .   .  **   *** .   .  $$$$ $$$ .  |
      |    oooooooo        ~~~~~~~~        ********        $$$$$$$$    |
      |                                                                |
      |                                                                |
      |                                                                |
      | .  %%%%%%%% .   .  &&&&&&&& .   .  @@@@@@@@ .   .  xxxxxxxx .  |
      |    %%   %%%        &&   &&&        @@@ @@@@        xx  xxxx    |
      |    %% % %%%        && & &&&        @@ @ @@@        xx x xxx    |
      |    %%   %%%        &&   &&&        @@   @@@        xx  xxxx    |
      |    %% % %%%        &&&& &&&        @@ @ @@@        xx x xxx    |
      | .  %%   %%% .   .  &&   &&& .   .  @@ @ @@@ .   .  xx  xxxx .  |
      |    %%%%%%%%        &&&&&&&&        @@@@@@@@        xxxxxxxx    |
      |                                                                |
      |                                                                |
      |                                                                |
      | .  oooooooo .   .  ~~~~~~~~ .   .  ******** .   .  $$$$$$$$ .  |
      |    ooo  ooo        ~~  ~~~~        **   ***        $$   $$$    |
      |    oo ooooo        ~~ ~ ~~~        ** *****        $$ $$$$$    |
      |    oo ooooo        ~~ ~ ~~~        **  ****        $$  $$$$    |
      |    oo ooooo        ~~ ~ ~~~        ** *****        $$ $$$$$    |
      | .  ooo  ooo .   .  ~~  ~~~~ .   .  **   *** .   .  $$ $$$$$ .  |
      |    oooooooo        ~~~~~~~~        ********        $$$$$$$$    |
      |                                                                |
      |                                                                |
    Differs from a good board. 2 candidates are left.

    2 candidates are left.
      U2 tile RAM      U2 D0 high
      U3 tile latch    U3 D0 high

    The board is still broken. Run with --job 581 to start on it again.
    """)
}

const manual: Str = embed "manual.txt"

test "a very low note reads too quiet, and the manual warns of that" with scenarios {
  check_job("--job 66", ["sound tune", "manual", "probe U6 D6", "answer U6 D6 low", "swap U6"], """
    [sound tune, on your board]
              written           heard          pitch (o written, # heard)
      beat    Hz  loud     Hz  loud  fades to
         0   440   240    440   176        71  |      #                         |
         1   520   143      8    86        86  |#       o                       |
         2   656   143    144   143        59  |  #       o                     |
         3   880   143    368   143        59  |     #       o                  |
         4   832   240    320   176        71  |     #       o                  |
         5   656   143    144   143        59  |  #       o                     |
         6   496   143    496   143        59  |       #                        |
         7   832   143    320   143        59  |     #       o                  |
         8  1048   240   1048   176        71  |                #               |
         9   656   143    144   143        59  |  #       o                     |
        10   520   143      8    86        86  |#       o                       |
        11  1048   143   1048   143        59  |                #               |
        12   984   240    472   176        71  |       #       o                |
        13   784   143    272   143        59  |    #       o                   |
        14   656   143    144   143        59  |  #       o                     |
        15   880   143    368   143        59  |     #       o                  |
    Differs from a good board. 3 candidates are left.

    {manual.trim_end()}

    [probe U6 D6, on your board]
    Steady low: high for 0 of 32 accesses.
    Differs from a good board. 2 candidates are left.

    Right! The fault: data bit D6 is stuck low in U6, the tone RAM.
    Now swap the part.

    {mended_picture()}
    You fit a new tone RAM at U6, and the board passes every test.
    The fault: data bit D6 is stuck low in U6, the tone RAM.
    1 test, 1 probe, 0 hints, 0 wrong answers, 0 wasted parts.
    Mended, but that was a guess. Narrow it to one candidate before you answer.
    """)

  expect manual.contains("""
    Then find the lines.
      - A stuck bit makes every wrong value off by the same power of two. `zeros`
        shows one that's stuck high, and `ones` one that's stuck low.
      - In a sound test, that holds for `loud`, and for pitch in steps of 8 Hz. But
        a note that's heard below 40 Hz fades before its first pulse, so its `loud`
        reads too low. Go by the other notes.
      - Joined lines
    """)
}

test "`help` describes the probe that you hold" with scenarios {
  (options, purpose, reading, comparison) = each(
    (
      "--probe lamp",
      "see if one pin is low, high or pulsing",
      "Pulsing.",
      "Same as a good board. 277 candidates are left.",
    ),
    (
      "",
      "count how often one pin is high",
      "Pulsing: high for 64 of 256 accesses.",
      "Differs from a good board. 7 candidates are left.",
    ),
  )
  check_job("--job 12 {options}", ["help", "probe U3 A5"], """
    Tests
      frame game          look at the game's opening picture
      frame later         the same, half a second later
      frame columns       a test card with each tile's column number
      frame rows          a test card with each tile's row number
      frame sprites       a test card with all 16 sprites, numbered
      sound tune          measure each note of the game's jingle
      sound scale         measure 16 notes that rise in even steps
      memory RAM PATTERN  write a pattern to a RAM and read it back
                          RAM is tiles or sprites
                          PATTERN is zeros, ones, checker or address
      timers              count each timer's ticks
      probe PART LINE     {purpose}, as in probe U3 A5
                          PART is U1 to U7
                          LINE is D0 to D7 or A0 to A7 (A0 to A4 on U6 and U7)
    Repair
      answer FAULT        name the fault, and hear whether you're right
      swap PART           fit a new part (U1 to U9); the right one ends the job
    For comparison
      good TEST           run a test on a good board
      try FAULT on TEST   run it on a board with a fault that you name
    When you're stuck
      manual              read how the board works, and what its symptoms mean
      hint                suggest the most revealing next test
      suspects            list the faults that fit your readings
    Other
      give up             be told the fault
      quit                leave without being told
    A FAULT is a stuck data bit (U2 D3 high), two joined address lines (U5 A1 A4)
    or a stopped timer (U9 tempo).

    [probe U3 A5, on your board]
    {reading}
    {comparison}

    The board is still broken. Run with --job 12 to start on it again.
    """)
}

test "new tone timers mend a board that new video timers didn't" with scenarios {
  check_job("--job 10", ["swap U8", "swap U7", "swap U8", "swap U9"], """
    You fit new video timers at U8, but the board still fails. 275 candidates are left.

    You fit a new tone latch at U7, but the board still fails. 249 candidates are left.

    U8 is already new.

    {mended_picture()}
    You fit new tone timers at U9, and the board passes every test.
    The fault: the fade timer has stopped in U9, the tone timers.
    0 tests, 0 probes, 0 hints, 0 wrong answers, 2 wasted parts.
    Mended, but the shop paid for good parts. Read the symptoms before you swap.
    """)
}

test "new video timers mend a board that new tone timers didn't" with scenarios {
  check_job("--job 8 --style color", ["swap U9", "timers", "answer U8 blink", "swap U8"], """
    You fit new tone timers at U9, but the board still fails. 274 candidates are left.

    [timers, on your board]
      timer      ticks a second   rated
      U8 frame               32      32
      U8 blink                0       2
      U9 pitch             8000    8000
      U9 fade                64      64
      U9 tempo                8       8
    Differs from a good board. 1 candidate is left.

    Right! The fault: the blink timer has stopped in U8, the video timers.
    Now swap the part.

    {mended_picture(:color)}
    You fit new video timers at U8, and the board passes every test.
    The fault: the blink timer has stopped in U8, the video timers.
    1 test, 0 probes, 0 hints, 0 wrong answers, 1 wasted part.
    Mended, but the shop paid for good parts. Read the symptoms before you swap.
    """)
}
