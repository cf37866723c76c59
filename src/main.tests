// These tests run the real main on a simulated machine.
import server/scenarios { CommandResult, read_file_bytes, run_command }
import ./bench
import ./board { Board }
import ./helpers { broken }

fn with_tool(scene: fn()) { scenarios.run(main, autostart: false, scene) }

const greeting = "Job 7: a Night Moth board has come in with one fault.\n"
  + "Start with `frame game`, or type `help` or `manual`.\n"

test "leaving keeps the fault secret" with scenarios {
  input = each("", "quit\ngive up\n")
  farewell = "The board is still broken. Run with --job 7 to start on it again.\n"
  with_tool(() => {
    expect run_command("--job 7", input) == CommandResult { stdout: "{greeting}\n{farewell}" }
  })
}

test "a mistake doesn't end the job, and giving up names the fault" with scenarios {
  with_tool(() => {
    expect run_command("--job 7", input: concat([[0xff, '\n'], "give up"])) == CommandResult {
      stdout: "{greeting}\nThat isn't a command. Type `help` for the list.\n\n"
        + "The fault: data bit D3 is stuck high in U7, the tone latch.\n",
    }
  })
}

test "a job that's picked at random can be had again by its number" with scenarios {
  with_tool(() => {
    first = run_command("", input: "give up")
    number = first.stdout.cut(':').0.trim_prefix("Job ")
    expect run_command("--job {number}", input: "give up") == first
  })
}

test "a bad option is refused" with scenarios {
  with_tool(() => { expect run_command("--job seven").exit_code == 2 })
}

test "pictures are in color on a terminal, unless that's turned off" with scenarios {
  (arguments, has_terminal, is_color) = each(
    ("", true, true),
    ("", false, false),
    ("NO_COLOR=1", true, false),
    ("--style plain", true, false),
    ("--style color", false, true),
  )
  with_tool(() => {
    result = run_command(arguments, input: "frame game\nquit\n", has_terminal: has_terminal)
    expect result.exit_code == 0 and result.stdout.contains("\u{1b}[38;5;") == is_color
  })
}

test "the sound file has the latest sound, from the board that played it" with scenarios {
  (input, board) = each(
    ("good sound scale\nsound tune\ntimers", broken("U7 D3 high")),
    ("sound tune\ngood sound tune", Board.good()),
    ("try U9 tempo on sound tune", broken("U9 tempo")),
  )
  with_tool(() => {
    expect run_command("--job 7 --sound out.wav", input).exit_code == 0
    expect read_file_bytes("out.wav") == wav.encode(bench.record(board, :tune))
  })
}

test "a sound that can't be saved is reported, and the job goes on" with scenarios {
  with_tool(() => {
    result = run_command("--job 7 --sound missing/out.wav", input: "sound tune\nswap U7")
    expect result.exit_code == 1 and result.stderr.contains("the sound wasn't saved")
    expect result.stdout.contains("the board passes every test")
  })
}
