import ./helpers { fault_named }

fn session_with(code: Str) -> Session {
  Session { ..Session.new(1, :plain), job: Job.new(fault_named(code)) }
}

fn Session.say(edit self, line: Str) -> Text { @respond(line).text }

test "a reading says how many candidates are left, and `suspects` lists them" {
  var session = session_with("U2 D3 high")
  expect session.say("timers").ends_with("Same as a good board. 272 candidates are left.\n")
  expect session.say("suspects").lines()[1] == "  U1 bus buffer    44 faults"
  expect session.say("memory tiles zeros")
    .ends_with("Differs from a good board. 2 candidates are left.\n")
  expect session.say("suspects").lines()[1..]
    == ["  U1 bus buffer    U1 D3 high", "  U2 tile RAM      U2 D3 high"]
}

test "a hint names a test until none would help" {
  var session = session_with("U2 D3 high")
  _ = session.say("memory tiles zeros")
  expect session.say("hint")
    == "Try `memory sprites zeros`. The 2 candidates give 2 different readings,\nso it will leave at most 1.\n"
  _ = session.say("memory sprites zeros")
  expect session.say("hint").starts_with("No test can narrow it down further.")
}

test "looking at other boards rules nothing out" {
  var session = session_with("U2 D3 high")
  _ = session.say(each("good frame game", "try U2 D3 high on frame game"))
  expect session.job.candidates == faults.catalog
}

test "a fault that no test tells from the real one is the same answer" {
  var session = session_with(each("U6 D2 high", "U7 D2 high"))
  expect session.say("sound scale").ends_with("3 candidates are left.\n")  // U1 sounds the same.
  expect session.say("memory tiles zeros")
    .ends_with("2 candidates are left, and they're the same answer.\n")
  expect session.say("answer U7 D2 high").lines() == [
    "Right! The fault is one of these, and no test can tell which:",
    "  data bit D2 is stuck high in U6, the tone RAM",
    "  data bit D2 is stuck high in U7, the tone latch",
    "Now swap one of their parts, and the other if the board still fails.",
  ]
}

test "a right answer doesn't put the fault in a part that was just replaced" {
  var session = session_with("U7 D3 high")
  _ = session.say("swap U6")
  expect session.say("answer U6 D3 high").lines() == [
    "Right! The fault: data bit D3 is stuck high in U7, the tone latch.",
    "No test can tell that from U6 D3 high, so they're the same answer.",
    "Now swap the part.",
  ]
}

fn described_in(text: Str) -> List<Fault> {
  catalog.filter(fault => text.contains(fault.description()))
}

// Gives each right answer, before and after swapping the parts that only look faulty.
fn check_right_answers(fault: Fault, alike: [Fault]) {
  var session = session_with(fault.code())
  for guess in alike {
    expect described_in(session.say("answer {guess.code()}")) == alike
  }

  for other in alike.filter(other => other != fault) { _ = session.say("swap {other.part.label}") }
  for guess in alike {
    expect described_in(session.say("answer {guess.code()}")) == [fault]
  }
}

test "any right answer describes just the faults that the board can still have" {
  set_time_limit(120s)
  groups = catalog.group_by(fault => bench.all_tests.map(test => symptom(fault, test)))
  for _, alike in groups {
    // Of the faults that look like no other, one for each part will do.
    if alike.size == 1 and alike[0] != alike[0].part.faults().last() { continue }
    for fault in alike { check_right_answers(fault, alike) }
  }
}

test "either of two faults that look alike names the other" {
  (code, other) = each(("U6 D2 high", "U7 D2 high"), ("U7 D2 high", "U6 D2 high"))
  var session = session_with(code)
  expect session.say("give up").lines()[1..]
    == ["No test can tell that from {other}, so they're the same answer."]
}

test "a wrong answer points to the reading that contradicts it, if there's one" {
  var session = session_with("U2 D3 high")
  _ = session.say("timers")
  _ = session.say("memory tiles zeros")
  expect session.say("answer U2 D4 high").lines() == [
    "No. 2 candidates are left.",
    "Compare your reading with `try U2 D4 high on memory tiles zeros`.",
  ]

  expect session.say("answer U1 D3 high").lines()
    == ["No. 1 candidate is left.", "None of the tests that you've run would show the difference."]
}

test "the right swap ends the job, with the mended board's picture and the scorecard" {
  var session = session_with("U2 D3 high")
  for line in ["frame game", "timers", "suspects", "answer U1 D3 high"] { _ = session.say(line) }
  expect session.respond("swap U3") == Reply {
    text: "You fit a new tile latch at U3, but the board still fails. 1 candidate is left.\n",
  }

  expect session.say("swap u3") == "U3 is already new.\n"
  _ = session.say("answer U2 D3 high")

  reply = session.respond("swap U2")
  lines = reply.text.lines()
  expect reply.is_last and lines[..40] == session.say("good frame game").lines()[1..]
  expect lines[40..] == [
    "You fit a new tile RAM at U2, and the board passes every test.",
    "The fault: data bit D3 is stuck high in U2, the tile RAM.",
    "2 tests, 1 hint, 1 wrong answer, 1 wasted part.",
    "Mended, but the shop paid for good parts. Read the symptoms before you swap.",
  ]
}

test "the manual names every part and timer" {
  var session = session_with("U8 frame")
  text = session.say("manual")
  expect Part.all.all(part => text.contains(part.label))
  expect faults.Timer.all.all(timer => text.contains(timer.name))
}

test "the longer replies fit a terminal of 80 columns" {
  var session = session_with("U7 D0 low")
  for line in [
    "help", "manual", "hint", "suspects", "sound tune", "sound scale", "hint", "swap U7",
  ] {
    expect session.say(line).lines().all(shown => shown.size <= 80)
  }
}

type FaultIndex = Int where 0 <= it < catalog.size
type TestIndex = Int where 0 <= it < bench.all_tests.size
type Move = run(TestIndex) | answer(FaultIndex) | swap(Part) | hint | noise(Text)

test "in any session, the symptoms are the planted fault's, and it stays a candidate" (
  planted: FaultIndex,
  moves: [Move; 4],
) {
  set_time_limit(120s)
  fault = catalog[planted]
  var session = session_with(fault.code())
  for move in moves {
    match move {
      :run(index) => {
        test = bench.all_tests[index]
        expect session.say(test.command()).contains(display.show(symptom(fault, test), :plain))
      }
      :answer(index) => expect session.say("answer {catalog[index].code()}").starts_with("Right")
        == look_alike(catalog[index], fault)
      :swap(part) => {
        expect session.respond("swap {part.label}").is_last == (part == fault.part)
        if part == fault.part { return }
      }
      :hint => _ = session.say("hint")
      :noise(line) => if session.respond(line).is_last { return }
    }

    expect session.job.candidates.has(fault)
  }
}

test "a blank line gets no reply" {
  var session = session_with("U8 frame")
  expect session.respond(each("", " \t")) == Reply { text: "" }
}

test "`suspects` names a part's candidates if there are up to four, and counts them if there are more" {
  var session = session_with("U9 tempo")
  for line in ["swap U1", "swap U2", "swap U3", "swap U4", "swap U5", "swap U6", "swap U8"] {
    _ = session.say(line)
  }

  in_latch = Part.tone_latch.faults()
  for fault in in_latch[5..] { _ = session.say("answer {fault.code()}") }
  timers = "  U9 tone timers   U9 pitch, U9 fade, U9 tempo"
  expect session.say("suspects").lines()
    == ["8 candidates are left.", "  U7 tone latch    5 faults", timers]

  _ = session.say("answer U7 D0 high")
  expect session.say("suspects").lines() == [
    "7 candidates are left.",
    "  U7 tone latch    U7 D0 low, U7 D1 low, U7 D1 high, U7 D2 low",
    timers,
  ]
}

// The proof in secrecy.stet has half of this. The other half is that the learner can see whatever
// rules a fault out.
test "two jobs get the same replies for just as long as each one's fault is the other's candidate" {
  (code, other_code, first_difference) = each(
    ("U6 D2 high", "U7 D2 high", "swap U6"),
    ("U3 A0 A1", "U3 A0 A2", "frame columns"),
    ("U1 D3 high", "U2 D3 high", "answer U1 D3 high"),
    ("U8 frame", "U8 blink", "timers"),
    ("U7 A0 A1", "U7 A1 A2", "sound tune"),
  )
  var real = session_with(code), twin = session_with(other_code)
  for line in [
    "memory tiles zeros",
    "answer U4 D0 low",
    "swap U9",
    "swap U9",
    "suspects",
    "answer U1 D3 high",
    "frame columns",
    "timers",
    "sound tune",
    "hint",
    "answer U7 D2 high",
    "suspects",
    "dance",
    "good sound scale",
    "try U7 D2 high on timers",
    "swap U6",
  ] {
    is_same = real.respond(line) == twin.respond(line)
    expect is_same == real.job.candidates.has(fault_named(other_code))
    expect is_same == (line != first_difference)
    if not is_same { break }
  }
}
