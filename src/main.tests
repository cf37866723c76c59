// The options and the sound file, tested by running the real main on a simulated machine. Whole
// jobs are in transcripts/.
import server/scenarios { CommandResult, read_file_bytes, run_command }
import ./bench
import ./board { Board }
import ./helpers { broken }
import ./transcripts/play { check_job, mended_picture }

pub fn with_tool(scene: fn()) { scenarios.run(main, autostart: false, scene) }

test "a job that's picked at random can be had again by its number" with scenarios {
  with_tool(() => {
    first = run_command("", input: "give up")
    number = first.stdout.cut(':').0.trim_prefix("Job ")
    expect run_command("--job {number}", input: "give up") == first
  })
}

test "a bad option is refused" with scenarios {
  with_tool(() => { expect run_command("--job seven").exit_code == 2 })
}

test "a probe with any other name, or none, is refused" with scenarios {
  name = each("scope", "lamps", "")
  with_tool(() => {
    result = run_command("--job 7 --probe {name}", input: "quit\n")
    expect result.exit_code == 2 and result.stdout == "" and result.stderr.contains("--probe")
  })
}

test "--help gives the probe's option and its names" with scenarios {
  with_tool(() => {
    usage = run_command("--help").stdout
    expect usage.contains("--probe NAME") and usage.contains("counter, lamp")
  })
}

test "a job's number gives the same fault and greeting with either probe" with scenarios {
  number = each(1..=10)
  with_tool(() => {
    expect run_command("--job {number} --probe lamp", input: "give up")
      == run_command("--job {number}", input: "give up")
  })
}

test "pictures are in color on a terminal, unless that's turned off" with scenarios {
  (arguments, has_terminal, is_color) = each(
    ("", true, true),
    ("", false, false),
    ("NO_COLOR=1", true, false),
    ("--style plain", true, false),
    ("--style color", false, true),
  )
  with_tool(() => {
    result = run_command(arguments, input: "frame game\nquit\n", has_terminal: has_terminal)
    expect result.exit_code == 0 and result.stdout.contains("\u{1b}[38;5;") == is_color
  })
}

test "the sound file has the latest sound, from the board that played it" with scenarios {
  (input, board) = each(
    ("good sound scale\nsound tune\ntimers", broken("U7 D3 high")),
    ("sound tune\ngood sound tune", Board.good()),
    ("try U9 tempo on sound tune", broken("U9 tempo")),
  )
  with_tool(() => {
    expect run_command("--job 7 --sound out.wav", input).exit_code == 0
    expect read_file_bytes("out.wav") == wav.encode(bench.record(board, :tune))
  })
}

test "a sound that can't be saved is reported, and the job goes on" with scenarios {
  with_tool(() => {
    result = run_command("--job 7 --sound missing/out.wav", input: "sound tune\nswap U7")
    expect result.exit_code == 1 and result.stderr.contains("the sound wasn't saved")
    expect result.stdout.contains("the board passes every test")
  })
}

const manual: Str = embed "manual.txt"

test "a very low note reads too quiet, and the manual warns of that" with scenarios {
  check_job("--job 66", ["sound tune", "manual", "probe U6 D6", "answer U6 D6 low", "swap U6"], """
    [sound tune, on your board]
              written           heard          pitch (o written, # heard)
      beat    Hz  loud     Hz  loud  fades to
         0   440   240    440   176        71  |      #                         |
         1   520   143      8    86        86  |#       o                       |
         2   656   143    144   143        59  |  #       o                     |
         3   880   143    368   143        59  |     #       o                  |
         4   832   240    320   176        71  |     #       o                  |
         5   656   143    144   143        59  |  #       o                     |
         6   496   143    496   143        59  |       #                        |
         7   832   143    320   143        59  |     #       o                  |
         8  1048   240   1048   176        71  |                #               |
         9   656   143    144   143        59  |  #       o                     |
        10   520   143      8    86        86  |#       o                       |
        11  1048   143   1048   143        59  |                #               |
        12   984   240    472   176        71  |       #       o                |
        13   784   143    272   143        59  |    #       o                   |
        14   656   143    144   143        59  |  #       o                     |
        15   880   143    368   143        59  |     #       o                  |
    Differs from a good board. 3 candidates are left.

    {manual.trim_end()}

    [probe U6 D6, on your board]
    Steady low: high for 0 of 32 accesses.
    Differs from a good board. 2 candidates are left.

    Right! The fault: data bit D6 is stuck low in U6, the tone RAM.
    Now swap the part.

    {mended_picture()}
    You fit a new tone RAM at U6, and the board passes every test.
    The fault: data bit D6 is stuck low in U6, the tone RAM.
    1 test, 1 probe, 0 hints, 0 wrong answers, 0 wasted parts.
    Mended, but that was a guess. Narrow it to one candidate before you answer.
    """)

  expect manual.contains("""
    Then find the lines.
      - A stuck bit makes every wrong value off by the same power of two. `zeros`
        shows one that's stuck high, and `ones` one that's stuck low.
      - In a sound test, that holds for `loud`, and for pitch in steps of 8 Hz. But
        a note that's heard below 40 Hz fades before its first pulse, so its `loud`
        reads too low. Go by the other notes.
      - Joined lines
    """)
}
