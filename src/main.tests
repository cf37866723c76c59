// The options and the sound file, tested by running the real main on a simulated machine. Whole
// jobs are in transcripts/.
import server/scenarios { read_file_bytes, run_command }
import ./bench
import ./board { Board }
import ./helpers { broken }

pub fn with_tool(scene: fn()) { scenarios.run(main, autostart: false, scene) }

test "a job that's picked at random can be had again by its number" with scenarios {
  with_tool(() => {
    first = run_command("", input: "give up")
    number = first.stdout.cut(':').0.trim_prefix("Job ")
    expect run_command("--job {number}", input: "give up") == first
  })
}

test "a bad option is refused" with scenarios {
  with_tool(() => { expect run_command("--job seven").exit_code == 2 })
}

test "a style with any other name is refused" with scenarios {
  with_tool(() => {
    result = run_command("--job 7 --style fancy", input: "quit\n")
    expect result.exit_code == 2 and result.stdout == "" and result.stderr.contains("--style")
  })
}

test "a probe with any other name, or none, is refused" with scenarios {
  name = each("scope", "lamps", "")
  with_tool(() => {
    result = run_command("--job 7 --probe {name}", input: "quit\n")
    expect result.exit_code == 2 and result.stdout == "" and result.stderr.contains("--probe")
  })
}

test "--help gives the probe's option and its names" with scenarios {
  with_tool(() => {
    usage = run_command("--help").stdout
    expect usage.contains("--probe NAME") and usage.contains("counter, lamp")
  })
}

test "a job's number gives the same fault and greeting with either probe" with scenarios {
  number = each(1..=10)
  with_tool(() => {
    expect run_command("--job {number} --probe lamp", input: "give up")
      == run_command("--job {number}", input: "give up")
  })
}

test "pictures are in color on a terminal, unless that's turned off" with scenarios {
  (arguments, has_terminal, is_color) = each(
    ("", true, true),
    ("", false, false),
    ("NO_COLOR=1", true, false),
    ("--style plain", true, false),
    ("--style color", false, true),
  )
  with_tool(() => {
    result = run_command(arguments, input: "frame game\nquit\n", has_terminal: has_terminal)
    expect result.exit_code == 0 and result.stdout.contains("\u{1b}[38;5;") == is_color
  })
}

test "the sound file has the latest sound, from the board that played it" with scenarios {
  (input, board) = each(
    ("good sound scale\nsound tune\ntimers", broken("U7 D3 high")),
    ("sound tune\ngood sound tune", Board.good()),
    ("try U9 tempo on sound tune", broken("U9 tempo")),
  )
  with_tool(() => {
    expect run_command("--job 7 --sound out.wav", input).exit_code == 0
    expect read_file_bytes("out.wav") == wav.encode(bench.record(board, :tune))
  })
}

test "a sound that can't be saved is reported, and the job goes on" with scenarios {
  with_tool(() => {
    result = run_command("--job 7 --sound missing/out.wav", input: "sound tune\nswap U7")
    expect result.exit_code == 1 and result.stderr.contains("the sound wasn't saved")
    expect result.stdout.contains("the board passes every test")
  })
}
