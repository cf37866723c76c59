// Plants a fault, and then answers the learner's commands from standard input.
import cli
import io
import ./display { Style }
import ./session { Session }
import ./wav

// Plants a fault in an arcade board, for you to find and repair. Type `help` at its prompt.
data Options {
  job: Int?,         // which job to work on (the same number always has the same fault)
  style: Style?,     // how to draw pictures (in color on a terminal, unless NO_COLOR is set)
  sound: cli.File?,  // save each sound test to this WAV file, in place of the one before
}

Options is cli.Cli { job as "--job NUMBER", style as "--style" }

// A job that's picked at random gets a number that's short enough to remember.
const random_jobs = 100_000

fn default_style() -> Style {
  wants_no_color = Env.get("NO_COLOR") is some(value) and not value.is_empty()
  if Terminal.is_terminal(:output) and not wants_no_color { :color } else { :plain }
}

// Returns the exit code. A sound that can't be saved makes it 1, but doesn't end the job.
fn work(options: Options) -> u8 {
  job_number = options.job else Random.below(random_jobs)
  var session = Session.new(job_number, options.style else default_style()), input = io.stdin()
  is_typed = Terminal.is_terminal(:input)
  var exit_code = u8(0)
  io.write_stdout(session.greeting())
  loop {
    io.write_stdout(if is_typed { "\nbench> " } else { "\n" })
    line = input.read_line() else {
      if is_typed { io.write_stdout("\n") }  // Ctrl-D leaves the cursor after the prompt.
      io.write_stdout(session.farewell())
      return exit_code
    }

    reply = session.respond(line.utf8_lossy())
    io.write_stdout(reply.text)
    if reply.sound is some(levels) and options.sound is some(file) {
      io.save(file.path(), wav.encode(levels)) catch e {
        exit_code = io.report(1, "repair-bench: the sound wasn't saved: {e}")
      }
    }

    if reply.is_last { return exit_code }
  }
}

fn main() -> u8 {
  options = cli.read<Options>("repair-bench") catch e { return cli.report(e) }
  work(options) catch e { io.report(1, "repair-bench: {e}") }
}
