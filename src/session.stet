// The conversation at the bench: a line goes in, and a reply comes out.
part secrecy

import ./advice
import ./alike { confirmation, explain, look_alike, progress }
import ./bench { Reading, Test, symptom }
import ./board { Board }
import ./command { Command }
import ./display { Style }
import ./faults { Fault, Part, catalog }
import ./job { Job }
import ./probing { Probe }
import ./scorecard { Scorecard }

const manual: Str = embed "manual.txt"

pub type Session {
  job_number: Int,
  job: Job,
  style: Style,
  seen: List<(Test, Reading)> = [],
  card: Scorecard = Scorecard {},
}
  // "Already new" is never said of the faulty part, which would make the job impossible.
  claim not @card.failed_swaps.has(@job.planted().part)

// `sound` is what came out of the speaker, if the command played anything.
pub data Reply { text: Text, sound: List<u8>? = none, is_last: Bool = false }

pub fn Session.new(job_number: Int, style: Style, probe: Probe) -> Session {
  claim result.job.planted() == job.fault_for(job_number) and result.job.candidates == catalog
  claim result.job.probe == probe

  // The fault is nowhere but in the job, and the scorecard starts empty.
  claim result.job_number == job_number and result.style == style and result.seen.is_empty()
  claim result.card == Scorecard {
    tests: 0,
    probes: 0,
    hints: 0,
    wrong_answers: 0,
    failed_swaps: [],
    diagnosis: :unnamed,
  }

  Session { job_number, job: Job.new(job.fault_for(job_number), probe), style }
}

pub fn Session.greeting(self) -> Text {
  "Job {@job_number}: a Night Moth board has come in with one fault.\n"
    + "Start with `frame game`, or type `help` or `manual`.\n"
}

pub fn Session.farewell(self) -> Text {
  "The board is still broken. Run with --job {@job_number} to start on it again.\n"
}

pub fn Session.respond(edit self, line: Str) -> Reply {
  // A command is obeyed once, and that's the reply. Any other line changes nothing.
  claim if command.parse(line, old @job.probe) returns wanted {
    (self, result) == obeyed(old self, wanted)
  }

  claim if command.parse(line, old @job.probe) fails mistake {
    self == old self
      and result == Reply { text: if line.is_blank() { "" } else { "{mistake.advice}\n" } }
  }

  wanted = command.parse(line, @job.probe) catch mistake {
    return Reply { text: if line.is_blank() { "" } else { "{mistake.advice}\n" } }
  }

  @obey(wanted)
}

// Whatever is typed, on whichever board, the lamp probe's reading is one of three lines.
// `Session.obey` claims that this is the text that a reply shows.
pub proof fn the_lamp_probe_shows_no_count(line: Str, board: Board, style: Style) {
  claim if command.parse(line, :lamp) returns wanted {
    if wanted.test() is some(test) and test is :pin(_, _) {
      if display.show(bench.run(board, test), style) returns shown {
        shown == "Steady low.\n" or shown == "Steady high.\n" or shown == "Pulsing.\n"
      }
    }
  }
}

// This is for claims, which can't call a method that edits.
fn obeyed(session: Session, wanted: Command) -> (Session, Reply) {
  var after = copy session
  reply = after.obey(wanted)
  (after, reply)
}

fn Session.obey(edit self, wanted: Command) -> Reply {
  spec fault = (old @job).planted()
  spec before = (old @job).candidates
  spec probe = (old @job).probe
  claim @job.planted() == fault and @job.probe == probe

  // A test shows the faulty board's reading, says truly whether that's normal, and leaves the
  // candidates that give it.
  claim if wanted is :run(test) {
    reading = bench.run(Board.with_fault(fault), test)
    is_normal = reading == bench.run(Board.good(), test)
    result.text
        == "[{test.command()}, on your board]\n{display.show(reading, old @style)}"
          + (if is_normal { "Same as" } else { "Differs from" })
          + " a good board. {progress(@job.candidates, probe)}\n"
      and @job.candidates == before.filter(candidate => symptom(candidate, test) == reading)
  }

  // A sound comes from the board that was asked to play it.
  claim match wanted {
    :run(:sound(melody)) => result.sound == bench.record(Board.with_fault(fault), melody)
    :run_good(:sound(melody)) => result.sound == bench.record(Board.good(), melody)
    :run_with(named, :sound(melody)) =>
      result.sound == bench.record(Board.with_fault(named), melody)
    else => result.sound is none
  }

  claim if wanted is :answer(guess) {
    is_right = look_alike(guess, fault, probe)
    result.text.starts_with(
      if is_right { "Right! " } else { "No. {progress(@job.candidates, probe)}\n" }
    )
      and @job.candidates
        == before.filter(candidate => look_alike(guess, candidate, probe) == is_right)
  }

  // A right answer's reply names the real fault, unless there's still more than one candidate.
  claim if wanted is :answer(guess)
      and look_alike(guess, fault, probe)
      and @job.candidates.size == 1 {
    result.text.starts_with("Right! The fault: {fault.description()}.")
  }

  // The faulty part can always be swapped, and only that or leaving ends the job.
  claim result.is_last == (wanted is :give_up | :quit or wanted == :swap(fault.part))
  claim if wanted == :swap(fault.part) {
    result.text.ends_with(explain(fault, probe) + (old @card).summary(fault, probe))
  }

  claim if wanted is :swap(part) and part != fault.part {
    if (old @card).failed_swaps.has(part) {
      self == old self
    } else {
      result.text.ends_with("but the board still fails. {progress(@job.candidates, probe)}\n")
        and @job.candidates
          == before.filter(candidate => candidate.part != part and bench.shows(candidate, probe))
    }
  }

  // A hint names the suggested test, and says truly what it can leave.
  claim if wanted is :hint {
    if advice.suggest(before, probe) is some(test) {
      readings = advice.readings_of(before, test)
      result.text
        == "Try `{test.command()}`. The {before.size} candidates give "
          + "{advice.different(readings)} different readings,\n"
          + "so it will leave at most {advice.most_left(readings)}.\n"
    } else {
      result.text.starts_with("No test can narrow it down further.")
    }
  }

  // The other replies are about the job or the board that they should be.
  claim if wanted is :suspects { result.text.starts_with(progress(@job.candidates, probe)) }
  claim if wanted is :give_up { result.text.starts_with("The fault: {fault.description()}.") }
  claim if wanted is :run_good(test) {
    result.text
      == "[{test.command()}, on a good board]\n{display.show(bench.run(Board.good(), test), old @style)}"
  }

  claim if wanted is :run_with(named, test) {
    result.text
      == "[{test.command()}, on a board with {named.code()}]\n"
        + display.show(symptom(named, test), old @style)
  }

  // The session remembers each reading, and the scorecard counts just what was done.
  claim @seen
    == if wanted is :run(test) { old @seen + [(test, symptom(fault, test))] } else { old @seen }
  claim @card.tests == old @card.tests + Int(wanted is :run(test) and test is not :pin(_, _))
  claim @card.probes == old @card.probes + Int(wanted is :run(:pin(_, _)))
  claim @card.hints
    == old @card.hints
      + Int(wanted is :suspects or (wanted is :hint and advice.suggest(before, probe) is not none))
  claim @card.wrong_answers
    == old @card.wrong_answers
      + Int(wanted is :answer(guess) and not look_alike(guess, fault, probe))
  claim @card.diagnosis
    == if old @card.diagnosis == :unnamed
        and wanted is :answer(guess)
        and look_alike(guess, fault, probe) {
          if before.size > 1 { :guessed } else { :narrowed }
        } else {
          old @card.diagnosis
        }

  claim @card.failed_swaps
    == if wanted is :swap(part) and part != fault.part and not (old @card).failed_swaps.has(part) {
      old @card.failed_swaps + [part]
    } else {
      old @card.failed_swaps
    }

  // Nothing else rules out a candidate.
  claim wanted is :run(_) | :answer(_) | :swap(_) or @job.candidates == before

  match wanted {
    :run(test) => @run(test)
    :run_good(test) => @compare("a good board", Board.good(), test)
    :run_with(fault, test) => @compare("a board with {fault.code()}", Board.with_fault(fault), test)
    :answer(guess) => @answer(guess)
    :swap(part) => @swap(part)
    :hint => @hint()
    :suspects => @suspects()
    :manual => Reply { text: manual }
    :help => Reply { text: command.help(@job.probe) }
    :give_up => Reply { text: explain(@job.give_up(), @job.probe), is_last: true }
    :quit => Reply { text: @farewell(), is_last: true }
  }
}

fn Session.run(edit self, test: Test) -> Reply {
  reading = @job.run(test)
  @card.count_test(test)
  @seen.push((test, reading))
  is_normal = reading == bench.run(Board.good(), test)
  comparison = if is_normal { "Same as a good board." } else { "Differs from a good board." }
  Reply {
    text: @report("your board", test, reading)
      + "{comparison} {progress(@job.candidates, @job.probe)}\n",
    sound: @job.sound_of(test),
  }
}

// Runs a test on some other board than the job's, so it's no evidence.
fn Session.compare(self, whose: Str, board: Board, test: Test) -> Reply {
  Reply { text: @report(whose, test, bench.run(board, test)), sound: bench.sound_of(board, test) }
}

// Shows a reading under a heading that says whose it is.
fn Session.report(self, whose: Str, test: Test, reading: Reading) -> Text {
  "[{test.command()}, on {whose}]\n{display.show(reading, @style)}"
}

fn Session.answer(edit self, guess: Fault) -> Reply {
  candidates_before = @job.candidates.size
  is_right = @job.answer(guess)
  @card.count_answer(is_right, candidates_before)
  if is_right {
    return Reply { text: "Right! {confirmation(@job.candidates, @job.probe)}" }
  }

  reason = match @seen.first_where(((test, reading)) => symptom(guess, test) != reading) {
    some((test, _)) => "Compare your reading with `try {guess.code()} on {test.command()}`."
    none => "None of the tests that you've run would show the difference."
  }

  Reply { text: "No. {progress(@job.candidates, @job.probe)}\n{reason}\n" }
}

fn Session.swap(edit self, part: Part) -> Reply {
  if @card.failed_swaps.has(part) { return Reply { text: "{part.label} is already new.\n" } }
  article = if part.is_plural { "" } else { "a " }
  fitted = "You fit {article}new {part.title} at {part.label}"
  repair = @job.swap(part) else {
    @card.count_failed_swap(part)
    return Reply {
      text: "{fitted}, but the board still fails. {progress(@job.candidates, @job.probe)}\n",
    }
  }

  picture = display.show(bench.run(repair.board, :frame(:game)), @style)
  Reply {
    text: "{picture}{fitted}, and the board passes every test.\n"
      + explain(repair.fault, @job.probe)
      + @card.summary(repair.fault, @job.probe),
    is_last: true,
  }
}

fn Session.hint(edit self) -> Reply {
  test = advice.suggest(@job.candidates, @job.probe) else return Reply {
    text: "No test can narrow it down further. Type `suspects` to see what's left.\n",
  }

  @card.count_hint()
  groups = advice.group_sizes(advice.readings_of(@job.candidates, test))
  largest = groups.max() else panic("a suggested test has candidates to separate")
  Reply {
    text: "Try `{test.command()}`. The {@job.candidates.size} candidates give "
      + "{groups.size} different readings,\n"
      + "so it will leave at most {largest}.\n",
  }
}

// A part with more candidates than this has them counted and not listed, to fit on a line.
const most_listed = 4

fn Session.suspects(edit self) -> Reply {
  @card.count_hint()
  Reply { text: "{progress(@job.candidates, @job.probe)}\n{list_by_part(@job.candidates)}" }
}

fn list_by_part(candidates: [Fault]) -> Text {
  var text = ""
  for part in Part.all {
    codes = candidates.filter(fault => fault.part == part).map(fault => fault.code())
    if codes.is_empty() { continue }
    list = if codes.size <= most_listed { codes.join(", ") } else { "{codes.size} faults" }
    text.add("  {part.label} {part.title.pad_end(13)} {list}\n")
  }

  text
}
