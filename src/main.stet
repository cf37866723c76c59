// Plants a fault, and then answers the learner's commands from standard input.
import cli
import io
import ./display { Style }
import ./session { Session }

// Plants a fault in an arcade board, for you to find and repair. Type `help` at its prompt.
data Options {
  job: Int?,      // which job to work on (the same number always has the same fault)
  style: Style?,  // how to draw pictures (in color on a terminal, unless NO_COLOR is set)
}

Options is cli.Cli { job as "--job NUMBER", style as "--style" }

// A job that's picked at random gets a number that's short enough to remember.
const random_jobs = 100_000

fn default_style() -> Style {
  wants_no_color = Env.get("NO_COLOR") is some(value) and not value.is_empty()
  if Terminal.is_terminal(:output) and not wants_no_color { :color } else { :plain }
}

fn work(options: Options) {
  job_number = options.job else Random.below(random_jobs)
  var session = Session.new(job_number, options.style else default_style()), input = io.stdin()
  prompt = if Terminal.is_terminal(:input) { "bench> " } else { "" }
  io.write_stdout(session.greeting())
  loop {
    io.write_stdout("\n{prompt}")
    line = input.read_line() else return io.write_stdout(session.farewell())
    reply = session.respond(line.utf8_lossy())
    io.write_stdout(reply.text)
    if reply.is_last { return }
  }
}

fn main() -> u8 {
  options = cli.read<Options>("repair-bench") catch e { return cli.report(e) }
  work(options) catch e { return io.report(1, "repair-bench: {e}") }
  0
}
