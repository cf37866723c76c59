// Plants a fault, and then answers the learner's commands from standard input.
import cli
import io
import ./display { Style }
import ./job
import ./probing { Probe }
import ./session { Session }
import ./wav

// Plants a fault in an arcade board, for you to find and repair. Type `help` at its prompt.
data Options {
  job: Int?,                // which job to work on (the same number always has the same fault)
  style: Style?,            // how to draw pictures (in color on a terminal, unless NO_COLOR is set)
  probe: Probe = :counter,  // which logic probe to use (a lamp probe shows no count)
  sound: cli.File?,         // save each sound test to this WAV file, in place of the one before
}

Options is cli.Cli {
  job as "--job NUMBER", style as "--style", probe as "--probe"
}

// A job that's picked at random gets a number that's short enough to remember.
const random_jobs = 100_000

fn default_style() -> Style {
  wants_no_color = Env.get("NO_COLOR") is some(value) and not value.is_empty()
  if Terminal.is_terminal(:output) and not wants_no_color { :color } else { :plain }
}

// The learner is shown nothing but the session's words and the prompt.
claim before io.write_stdout(text) {
  text == "\n".bytes
    or text == "\nbench> ".bytes
    or (last Session.respond returned reply and text == reply.text.bytes)
    or (last Session.greeting returned greeting and text == greeting.bytes)
    or (last Session.farewell returned farewell and text == farewell.bytes)
}

claim never uses Stdout except [io.write_stdout, cli.read, cli.report]

// The session is asked only what the learner typed.
claim before Session.respond(_, line) {
  last io.Reader.read_line returned some(typed) and line == typed.utf8_lossy()
}

// Nothing more is read once a reply has ended the job.
claim before io.Reader.read_line(_, _) {
  not (last Session.respond returned reply and reply.is_last)
}

// The only file that's saved is the sound of the latest reply.
claim before io.save(_, contents, _) {
  last Session.respond returned reply
    and reply.sound is some(levels)
    and contents == wav.encode(levels)
}

claim never uses files except [files.read, io.save]

// Nothing but a session's replies can get at the fault.
claim never uses job.fault_for except [Session.new]
claim never uses job.Job.give_up except [Session.respond]

// Returns the exit code. A sound that can't be saved makes it 1, but doesn't end the job.
fn work(options: Options) -> u8 {
  claim Session.new.calls.size <= 1
  claim before Session.new(_, _, probe) { probe == options.probe }
  claim if succeeds {
    after Session.respond(_, _) returned reply { io.write_stdout(reply.text) returned _ }
  }

  job_number = options.job else Random.below(random_jobs)
  var session = Session.new(job_number, options.style else default_style(), options.probe)
  var input = io.stdin()
  is_typed = Terminal.is_terminal(:input)
  var exit_code = u8(0)
  io.write_stdout(session.greeting())
  loop {
    io.write_stdout(if is_typed { "\nbench> " } else { "\n" })
    line = input.read_line() else {
      if is_typed { io.write_stdout("\n") }  // Ctrl-D leaves the cursor after the prompt.
      io.write_stdout(session.farewell())
      return exit_code
    }

    reply = session.respond(line.utf8_lossy())
    io.write_stdout(reply.text)
    if reply.sound is some(levels) and options.sound is some(file) {
      io.save(file.path(), wav.encode(levels)) catch e {
        exit_code = io.report(1, "repair-bench: the sound wasn't saved: {e}")
      }
    }

    if reply.is_last { return exit_code }
  }
}

fn main() -> u8 {
  options = cli.read<Options>("repair-bench") catch e { return cli.report(e) }
  work(options) catch e { io.report(1, "repair-bench: {e}") }
}
