// The conversation at the bench: a line goes in, and a reply comes out.
import ./bench { Test }
import ./board { Board }
import ./command
import ./display { Style }
import ./job { Job, symptom }

pub type Session { job_number: Int, job: Job, style: Style }

pub data Reply { text: Text, is_last: Bool = false }

pub fn Session.new(job_number: Int, style: Style) -> Session {
  Session { job_number, job: Job.new(job.fault_for(job_number)), style }
}

pub fn Session.greeting(self) -> Text {
  "Job {@job_number}: a Night Moth board has come in with one fault.\n"
    + "Start with `frame game`, or type `help` for the commands.\n"
}

pub fn Session.farewell(self) -> Text {
  "The board is still broken. Run with --job {@job_number} to start on it again.\n"
}

pub fn Session.respond(edit self, line: Str) -> Reply {
  if line.is_blank() { return Reply { text: "" } }
  wanted = command.parse(line) catch mistake { return Reply { text: "{mistake.advice}\n" } }
  match wanted {
    :run(test) => @run(test)
    :run_good(test) => @report("a good board", test, bench.run(Board.good(), test))
    :run_with(fault, test) => @report("a board with {fault.code()}", test, symptom(fault, test))
    :help => Reply { text: command.help }
    :give_up => Reply { text: "The fault: {@job.give_up().description()}.\n", is_last: true }
    :quit => Reply { text: @farewell(), is_last: true }
  }
}

fn Session.run(edit self, test: Test) -> Reply { @report("your board", test, @job.run(test)) }

fn Session.report(self, whose: Str, test: Test, reading: bench.Reading) -> Reply {
  Reply { text: "[{test.command()}, on {whose}]\n{display.show(reading, @style)}" }
}
