// The conversation at the bench: a line goes in, and a reply comes out.
import ./advice
import ./bench { Test, symptom }
import ./board { Board }
import ./command
import ./display { Style }
import ./faults { Part }
import ./job { Job }

pub type Session { job_number: Int, job: Job, style: Style }

pub data Reply { text: Text, is_last: Bool = false }

pub fn Session.new(job_number: Int, style: Style) -> Session {
  Session { job_number, job: Job.new(job.fault_for(job_number)), style }
}

pub fn Session.greeting(self) -> Text {
  "Job {@job_number}: a Night Moth board has come in with one fault.\n"
    + "Start with `frame game`, or type `help` for the commands.\n"
}

pub fn Session.farewell(self) -> Text {
  "The board is still broken. Run with --job {@job_number} to start on it again.\n"
}

pub fn Session.respond(edit self, line: Str) -> Reply {
  if line.is_blank() { return Reply { text: "" } }
  wanted = command.parse(line) catch mistake { return Reply { text: "{mistake.advice}\n" } }
  match wanted {
    :run(test) => @run(test)
    :run_good(test) => @report("a good board", test, bench.run(Board.good(), test))
    :run_with(fault, test) => @report("a board with {fault.code()}", test, symptom(fault, test))
    :hint => @hint()
    :suspects => @suspects()
    :help => Reply { text: command.help }
    :give_up => Reply { text: "The fault: {@job.give_up().description()}.\n", is_last: true }
    :quit => Reply { text: @farewell(), is_last: true }
  }
}

fn Session.run(edit self, test: Test) -> Reply {
  reading = @job.run(test)
  var reply = @report("your board", test, reading)
  is_normal = reading == bench.run(Board.good(), test)
  reply.text.add(
    "{if is_normal { "Same as" } else { "Differs from" }} a good board. {@progress()}\n"
  )
  reply
}

fn Session.progress(self) -> Text {
  "{@job.candidates.size.with_noun("candidate is", "candidates are")} left."
}

fn Session.hint(edit self) -> Reply {
  test = advice.suggest(@job.candidates) else return Reply {
    text: "No test can narrow it down further. To see what your readings point to, type `suspects`.\n",
  }

  groups = advice.group_sizes(@job.candidates, test)
  largest = groups.max() else panic("a suggested test has candidates to separate")
  Reply {
    text: "Try `{test.command()}`. The {@job.candidates.size} candidates give {groups.size} different "
      + "readings,\nso it will leave at most {largest}.\n",
  }
}

// A part with more candidates than this has them counted and not listed, to fit on a line.
const most_listed = 4

fn Session.suspects(edit self) -> Reply {
  var text = "{@progress()}\n"
  for part in Part.all {
    codes = @job.candidates.filter(fault => fault.part == part).map(fault => fault.code())
    if codes.is_empty() { continue }
    list = if codes.size <= most_listed { codes.join(", ") } else { "{codes.size} faults" }
    text.add("  {part.label} {part.title.pad_end(13)} {list}\n")
  }

  Reply { text }
}

fn Session.report(self, whose: Str, test: Test, reading: bench.Reading) -> Reply {
  Reply { text: "[{test.command()}, on {whose}]\n{display.show(reading, @style)}" }
}
