// The conversation at the bench: a line goes in, and a reply comes out.
import ./advice
import ./bench { Reading, Test, look_alike, symptom }
import ./board { Board }
import ./command
import ./display { Style }
import ./faults { Fault, Part, catalog }
import ./job { Job }
import ./scorecard { Scorecard }

const manual: Str = embed "manual.txt"

pub type Session {
  job_number: Int,
  job: Job,
  style: Style,
  seen: List<(Test, Reading)> = [],
  card: Scorecard = Scorecard {},
}

// `sound` is what came out of the speaker, if the command played anything.
pub data Reply { text: Text, sound: List<u8>? = none, is_last: Bool = false }

pub fn Session.new(job_number: Int, style: Style) -> Session {
  Session { job_number, job: Job.new(job.fault_for(job_number)), style }
}

pub fn Session.greeting(self) -> Text {
  "Job {@job_number}: a Night Moth board has come in with one fault.\n"
    + "Start with `frame game`, or type `help` or `manual`.\n"
}

pub fn Session.farewell(self) -> Text {
  "The board is still broken. Run with --job {@job_number} to start on it again.\n"
}

pub fn Session.respond(edit self, line: Str) -> Reply {
  if line.is_blank() { return Reply { text: "" } }
  wanted = command.parse(line) catch mistake { return Reply { text: "{mistake.advice}\n" } }
  match wanted {
    :run(test) => @run(test)
    :run_good(test) => @compare("a good board", Board.good(), test)
    :run_with(fault, test) => @compare("a board with {fault.code()}", Board.with_fault(fault), test)
    :answer(guess) => @answer(guess)
    :swap(part) => @swap(part)
    :hint => @hint()
    :suspects => @suspects()
    :manual => Reply { text: manual }
    :help => Reply { text: command.help }
    :give_up => Reply { text: explain(@job.give_up()), is_last: true }
    :quit => Reply { text: @farewell(), is_last: true }
  }
}

fn Session.run(edit self, test: Test) -> Reply {
  reading = @job.run(test)
  @card.tests += 1
  @seen.push((test, reading))
  var reply = @report("your board", test, reading)
  if test is :sound(melody) { reply.sound = @job.record(melody) }
  is_normal = reading == bench.run(Board.good(), test)
  comparison = if is_normal { "Same as a good board." } else { "Differs from a good board." }
  reply.text.add("{comparison} {@progress()}\n")
  reply
}

// Runs a test on some other board than the job's, so it's no evidence.
fn Session.compare(self, whose: Str, board: Board, test: Test) -> Reply {
  var reply = @report(whose, test, bench.run(board, test))
  if test is :sound(melody) { reply.sound = bench.record(board, melody) }
  reply
}

fn Session.progress(self) -> Text {
  candidates = @job.candidates
  if candidates.size == 1 { return "1 candidate is left." }
  if candidates.all(candidate => look_alike(candidate, candidates[0])) {
    return "{candidates.size} candidates are left, and they're the same answer."
  }

  "{candidates.size} candidates are left."
}

fn Session.answer(edit self, guess: Fault) -> Reply {
  if @job.answer(guess) {
    @card.is_diagnosed = true
    return Reply { text: "Right! {explain(guess)}Now swap the part.\n" }
  }

  @card.wrong_answers += 1
  reason = match @seen.first_where(((test, reading)) => symptom(guess, test) != reading) {
    some((test, _)) => "Compare your reading with `try {guess.code()} on {test.command()}`."
    none => "None of the tests that you've run would show the difference."
  }

  Reply { text: "No. {@progress()}\n{reason}\n" }
}

fn Session.swap(edit self, part: Part) -> Reply {
  if @card.needless_swaps.has(part) { return Reply { text: "{part.label} is already new.\n" } }
  fitted = "You fit a new {part.title} at {part.label}"
  repair = @job.swap(part) else {
    @card.needless_swaps.push(part)
    return Reply { text: "{fitted}, but the board still fails. {@progress()}\n" }
  }

  picture = display.show(bench.run(repair.board, :frame(:game)), @style)
  Reply {
    text: "{picture}{fitted}, and the board passes every test.\n"
      + explain(repair.fault)
      + @card.summary(repair.fault),
    is_last: true,
  }
}

fn explain(fault: Fault) -> Text {
  var text = "The fault: {fault.description()}.\n"
  for other in catalog {
    if other != fault and look_alike(other, fault) {
      text.add("No test can tell that from {other.code()}, so they're the same answer.\n")
    }
  }

  text
}

fn Session.hint(edit self) -> Reply {
  test = advice.suggest(@job.candidates) else return Reply {
    text: "No test can narrow it down further. Type `suspects` to see what's left.\n",
  }

  @card.hints += 1
  groups = advice.group_sizes(advice.readings_of(@job.candidates, test))
  largest = groups.max() else panic("a suggested test has candidates to separate")
  Reply {
    text: "Try `{test.command()}`. The {@job.candidates.size} candidates give {groups.size} different "
      + "readings,\nso it will leave at most {largest}.\n",
  }
}

// A part with more candidates than this has them counted and not listed, to fit on a line.
const most_listed = 4

fn Session.suspects(edit self) -> Reply {
  @card.hints += 1
  var text = "{@progress()}\n"
  for part in Part.all {
    codes = @job.candidates.filter(fault => fault.part == part).map(fault => fault.code())
    if codes.is_empty() { continue }
    list = if codes.size <= most_listed { codes.join(", ") } else { "{codes.size} faults" }
    text.add("  {part.label} {part.title.pad_end(13)} {list}\n")
  }

  Reply { text }
}

fn Session.report(self, whose: Str, test: Test, reading: Reading) -> Reply {
  Reply { text: "[{test.command()}, on {whose}]\n{display.show(reading, @style)}" }
}
