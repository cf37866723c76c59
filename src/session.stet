// The conversation at the bench: a line goes in, and a reply comes out.
part secrecy

import ./advice
import ./alike { confirmation, explain, look_alike, progress }
import ./bench { Reading, Test, symptom }
import ./board { Board }
import ./command { Command }
import ./display { Style }
import ./faults { Fault, Part, catalog }
import ./job { Job }
import ./probing { Probe }
import ./scorecard { Scorecard }

const manual: Str = embed "manual.txt"

pub type Session {
  job_number: Int,
  job: Job,
  style: Style,
  seen: List<(Test, Reading)> = [],
  card: Scorecard = Scorecard {},
}
  // "Already new" is never said of the faulty part, which would make the job impossible.
  claim not @card.failed_swaps.has(@job.planted().part)

  // No command changes the fault or the probe.
  claim every method {
    @job.planted() == (old @job).planted() and @job.probe == old @job.probe
  }

// `sound` is what came out of the speaker, if the command played anything.
pub data Reply { text: Text, sound: List<u8>? = none, is_last: Bool = false }

pub fn Session.new(job_number: Int, style: Style, probe: Probe) -> Session {
  claim result.job.planted() == job.fault_for(job_number) and result.job.candidates == catalog
  claim result.job.probe == probe

  // The fault is nowhere but in the job, and the scorecard starts empty.
  claim result.job_number == job_number and result.style == style and result.seen.is_empty()
  claim result.card == Scorecard {
    tests: 0,
    probes: 0,
    hints: 0,
    wrong_answers: 0,
    failed_swaps: [],
    diagnosis: :unnamed,
  }

  Session { job_number, job: Job.new(job.fault_for(job_number), probe), style }
}

pub fn Session.greeting(self) -> Text {
  "Job {@job_number}: a Night Moth board has come in with one fault.\n"
    + "Start with `frame game`, or type `help` or `manual`.\n"
}

pub fn Session.farewell(self) -> Text {
  "The board is still broken. Run with --job {@job_number} to start on it again.\n"
}

pub fn Session.respond(edit self, line: Str) -> Reply {
  // A command is obeyed once, and that's the reply. Any other line changes nothing.
  claim if command.parse(line, old @job.probe) returns wanted {
    (self, result) == obeyed(old self, wanted)
  }

  claim if command.parse(line, old @job.probe) fails mistake {
    self == old self
      and result == Reply { text: if line.is_blank() { "" } else { "{mistake.advice}\n" } }
  }

  wanted = command.parse(line, @job.probe) catch mistake {
    return Reply { text: if line.is_blank() { "" } else { "{mistake.advice}\n" } }
  }

  @obey(wanted)
}

// This is for claims, which can't call a method that edits. It says whose promise each command
// keeps, and doesn't call `Session.obey`, so that a command sent to the wrong method fails a proof.
fn obeyed(session: Session, wanted: Command) -> (Session, Reply) {
  var after = copy session
  reply = match wanted {
    :run(test) => after.run(test)
    :run_good(test) => after.compare("a good board", Board.good(), test)
    :run_with(fault, test) =>
      after.compare("a board with {fault.code()}", Board.with_fault(fault), test)
    :answer(guess) => after.answer(guess)
    :swap(part) => after.swap(part)
    :hint => after.hint()
    :suspects => after.suspects()
    :manual => Reply { text: manual }
    :help => Reply { text: command.help(after.job.probe) }
    :give_up => after.give_up()
    :quit => Reply { text: after.farewell(), is_last: true }
  }

  (after, reply)
}

// These claims are about all commands. Each command's own promise is on its method.
fn Session.obey(edit self, wanted: Command) -> Reply {
  // Only leaving, or a swap of the faulty part, ends the job.
  claim result.is_last == (wanted is :give_up | :quit or wanted == :swap(@job.planted().part))

  // Only a test, an answer or a swap rules out a candidate, and only a test makes a sound.
  claim wanted is :run(_) | :answer(_) | :swap(_) or @job.candidates == old @job.candidates
  claim wanted.test() is not none or result.sound is none

  // Only the readings of the job's own board are remembered.
  claim wanted is :run(_) or @seen == old @seen

  match wanted {
    :run(test) => @run(test)
    :run_good(test) => @compare("a good board", Board.good(), test)
    :run_with(fault, test) => @compare("a board with {fault.code()}", Board.with_fault(fault), test)
    :answer(guess) => @answer(guess)
    :swap(part) => @swap(part)
    :hint => @hint()
    :suspects => @suspects()
    :manual => Reply { text: manual }
    :help => Reply { text: command.help(@job.probe) }
    :give_up => @give_up()
    :quit => Reply { text: @farewell(), is_last: true }
  }
}

fn Session.run(edit self, test: Test) -> Reply {
  // It shows and plays the faulty board's reading, and says truly whether that's normal.
  spec faulty = Board.with_fault((old @job).planted())
  spec shown = bench.run(faulty, test)
  claim result.text
    == "[{test.command()}, on your board]\n{display.show(shown, old @style)}"
      + (if shown == bench.run(Board.good(), test) { "Same as" } else { "Differs from" })
      + " a good board. {progress(@job.candidates, @job.probe)}\n"
  claim result.sound == bench.sound_of(faulty, test)

  // It leaves the candidates that give that reading, remembers it, and counts one test or probe.
  claim @job.candidates
    == (old @job).candidates.filter(candidate => symptom(candidate, test) == shown)
  claim @seen == old @seen + [(test, shown)]
  claim @card == match test {
    :pin(_, _) => Scorecard { ..old @card, probes: old @card.probes + 1 }
    else => Scorecard { ..old @card, tests: old @card.tests + 1 }
  }

  reading = @job.run(test)
  @card.count_test(test)
  @seen.push((test, reading))
  is_normal = reading == bench.run(Board.good(), test)
  comparison = if is_normal { "Same as a good board." } else { "Differs from a good board." }
  Reply {
    text: @report("your board", test, reading)
      + "{comparison} {progress(@job.candidates, @job.probe)}\n",
    sound: @job.sound_of(test),
  }
}

// Runs a test on some other board than the job's, so it's no evidence.
fn Session.compare(self, whose: Str, board: Board, test: Test) -> Reply {
  claim result.text
    == "[{test.command()}, on {whose}]\n{display.show(bench.run(board, test), @style)}"
  claim result.sound == bench.sound_of(board, test)

  Reply { text: @report(whose, test, bench.run(board, test)), sound: bench.sound_of(board, test) }
}

// Shows a reading under a heading that says whose it is.
fn Session.report(self, whose: Str, test: Test, reading: Reading) -> Text {
  "[{test.command()}, on {whose}]\n{display.show(reading, @style)}"
}

// Whatever is typed, on whichever board, the lamp probe's reading is one of three lines.
// `Session.run` and `Session.compare` claim that this is the text that a reply shows.
pub proof fn the_lamp_probe_shows_no_count(line: Str, board: Board, style: Style) {
  claim if command.parse(line, :lamp) returns wanted {
    if wanted.test() is some(test) and test is :pin(_, _) {
      if display.show(bench.run(board, test), style) returns shown {
        shown == "Steady low.\n" or shown == "Steady high.\n" or shown == "Pulsing.\n"
      }
    }
  }
}

fn Session.answer(edit self, guess: Fault) -> Reply {
  // It's right if no test tells it from the real fault, and leaves the candidates that would have
  // had the same verdict.
  spec fault = (old @job).planted()
  spec before = (old @job).candidates
  spec is_alike = look_alike(guess, fault, old @job.probe)
  claim result.text.starts_with(
    if is_alike { "Right! " } else { "No. {progress(@job.candidates, @job.probe)}\n" }
  )
  claim @job.candidates
    == before.filter(candidate => look_alike(guess, candidate, @job.probe) == is_alike)

  // A right answer's reply names the real fault, unless there's still more than one candidate.
  claim if is_alike and @job.candidates.size == 1 {
    result.text.starts_with("Right! The fault: {fault.description()}.")
  }

  // Each wrong answer is counted, and the first right one settles whether it was a guess.
  claim @card == match (is_alike, old @card.diagnosis) {
    (false, _) => Scorecard { ..old @card, wrong_answers: old @card.wrong_answers + 1 }
    (true, :unnamed) => Scorecard {
      ..old @card,
      diagnosis: if before.size > 1 { :guessed } else { :narrowed },
    }
    else => old @card
  }

  candidates_before = @job.candidates.size
  is_right = @job.answer(guess)
  @card.count_answer(is_right, candidates_before)
  if is_right {
    return Reply { text: "Right! {confirmation(@job.candidates, @job.probe)}" }
  }

  reason = match @seen.first_where(((test, reading)) => symptom(guess, test) != reading) {
    some((test, _)) => "Compare your reading with `try {guess.code()} on {test.command()}`."
    none => "None of the tests that you've run would show the difference."
  }

  Reply { text: "No. {progress(@job.candidates, @job.probe)}\n{reason}\n" }
}

fn Session.swap(edit self, part: Part) -> Reply {
  // The faulty part can always be swapped, which ends the job with the fault and the scorecard.
  spec fault = (old @job).planted()
  spec is_new = (old @card).failed_swaps.has(part)
  claim result.is_last == (part == fault.part)
  claim if part == fault.part {
    @card == old @card
      and result.text.ends_with(explain(fault, @job.probe) + @card.summary(fault, @job.probe))
  }

  // Any other part is ruled out and counted, but only once.
  claim if is_new { self == old self }
  claim if part != fault.part and not is_new {
    result.text.ends_with("but the board still fails. {progress(@job.candidates, @job.probe)}\n")
      and @job.candidates == (old @job).candidates.filter(candidate => {
        candidate.part != part and bench.shows(candidate, @job.probe)
      })
      and @card == Scorecard { ..old @card, failed_swaps: old @card.failed_swaps + [part] }
  }

  if @card.failed_swaps.has(part) { return Reply { text: "{part.label} is already new.\n" } }
  article = if part.is_plural { "" } else { "a " }
  fitted = "You fit {article}new {part.title} at {part.label}"
  repair = @job.swap(part) else {
    @card.count_failed_swap(part)
    return Reply {
      text: "{fitted}, but the board still fails. {progress(@job.candidates, @job.probe)}\n",
    }
  }

  picture = display.show(bench.run(repair.board, :frame(:game)), @style)
  Reply {
    text: "{picture}{fitted}, and the board passes every test.\n"
      + explain(repair.fault, @job.probe)
      + @card.summary(repair.fault, @job.probe),
    is_last: true,
  }
}

fn Session.hint(edit self) -> Reply {
  // It names the suggested test, and says truly what that can leave.
  spec candidates = (old @job).candidates
  claim if advice.suggest(candidates, @job.probe) is some(test) {
    readings = advice.readings_of(candidates, test)
    result.text
      == "Try `{test.command()}`. The {candidates.size} candidates give "
        + "{advice.different(readings)} different readings,\n"
        + "so it will leave at most {advice.most_left(readings)}.\n"
  } else {
    result.text.starts_with("No test can narrow it down further.")
  }

  // It's counted only if it has a test to suggest.
  spec has_test = advice.suggest(candidates, old @job.probe) is not none
  claim @card.hints == old @card.hints + Int(has_test)
  claim @card == Scorecard { ..old @card, hints: @card.hints }

  test = advice.suggest(@job.candidates, @job.probe) else return Reply {
    text: "No test can narrow it down further. Type `suspects` to see what's left.\n",
  }

  @card.count_hint()
  groups = advice.group_sizes(advice.readings_of(@job.candidates, test))
  largest = groups.max() else panic("a suggested test has candidates to separate")
  Reply {
    text: "Try `{test.command()}`. The {@job.candidates.size} candidates give "
      + "{groups.size} different readings,\n"
      + "so it will leave at most {largest}.\n",
  }
}

// A part with more candidates than this has them counted and not listed, to fit on a line.
const most_listed = 4

fn Session.suspects(edit self) -> Reply {
  // It says how many candidates are left, and counts as a hint.
  claim result.text.starts_with(progress(@job.candidates, @job.probe))
  claim @card == Scorecard { ..old @card, hints: old @card.hints + 1 }

  @card.count_hint()
  Reply { text: "{progress(@job.candidates, @job.probe)}\n{list_by_part(@job.candidates)}" }
}

fn list_by_part(candidates: [Fault]) -> Text {
  var text = ""
  for part in Part.all {
    codes = candidates.filter(fault => fault.part == part).map(fault => fault.code())
    if codes.is_empty() { continue }
    list = if codes.size <= most_listed { codes.join(", ") } else { "{codes.size} faults" }
    text.add("  {part.label} {part.title.pad_end(13)} {list}\n")
  }

  text
}

fn Session.give_up(self) -> Reply {
  claim result.text.starts_with("The fault: {@job.planted().description()}.")

  Reply { text: explain(@job.give_up(), @job.probe), is_last: true }
}
