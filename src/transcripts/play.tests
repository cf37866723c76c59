// Each test in this folder plays a job on the real main, and looks at what it prints. There's a
// file for each subject, and these are the helpers that they share.
import server/scenarios { CommandResult, run_command }
import ../bench
import ../board { Board }
import ../display { Style }
import ../main { with_tool }

// Plays a whole job, and compares all that it prints. `replies` is what follows the greeting.
pub fn check_job(options: Str, commands: [Str], replies: Str) {
  ["--job", digits, ..] = options.words().list()[..] else panic("the options start with --job")
  job_number = digits.to_int() else panic("a job has a number")
  with_tool(() => {
    expect run_command(options, input: commands.join("\n"))
      == CommandResult { stdout: "{greeting(job_number)}\n{replies}\n" }
  })
}

pub fn greeting(job_number: Int) -> Text {
  "Job {job_number}: a Night Moth board has come in with one fault.\n"
    + "Start with `frame game`, or type `help` or `manual`.\n"
}

// The picture that's shown when a swap mends the board.
pub fn mended_picture(style: Style = :plain) -> Text {
  display.show(bench.run(Board.good(), :frame(:game)), style).trim_end()
}
