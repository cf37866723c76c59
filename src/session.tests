import ./helpers { fault_named }

fn session_with(code: Str, probe: Probe = :counter) -> Session {
  Session { ..Session.new(1, :plain, probe), job: Job.new(fault_named(code), probe) }
}

fn Session.say(edit self, line: Str) -> Text { @respond(line).text }

test "a reading says how many candidates are left, and `suspects` lists them" {
  var session = session_with("U2 D3 high")
  expect session.say("timers").ends_with("Same as a good board. 272 candidates are left.\n")
  expect session.say("suspects").lines()[1] == "  U1 bus buffer    44 faults"
  expect session.say("memory tiles zeros")
    .ends_with("Differs from a good board. 2 candidates are left.\n")
  expect session.say("suspects").lines()[1..]
    == ["  U1 bus buffer    U1 D3 high", "  U2 tile RAM      U2 D3 high"]
}

test "a hint names a test until none would help" {
  var session = session_with("U2 D3 high")
  _ = session.say("memory tiles zeros")
  expect session.say("hint")
    == "Try `memory sprites zeros`. The 2 candidates give 2 different readings,\nso it will leave at most 1.\n"
  _ = session.say("memory sprites zeros")
  expect session.say("hint").starts_with("No test can narrow it down further.")
}

test "looking at other boards rules nothing out" {
  var session = session_with("U2 D3 high")
  _ = session.say(
    each(
      "good frame game",
      "try U2 D3 high on frame game",
      "good probe U2 D3",
      "try U2 D3 high on probe U2 D3",
    )
  )
  expect session.job.candidates == faults.catalog
}

test "a probe tells a stuck bit in the tone RAM from one in its latch" {
  (code, probe, reading, comparison) = each(
    ("U6 D2 high", Probe.counter, "Steady high: high for 32 of 32 accesses.", "Differs from"),
    ("U7 D2 high", Probe.counter, "Pulsing: high for 16 of 32 accesses.", "Same as"),
    ("U6 D2 high", Probe.lamp, "Steady high.", "Differs from"),
    ("U7 D2 high", Probe.lamp, "Pulsing.", "Same as"),
  )
  var session = session_with(code, probe)
  expect session.say("sound scale").ends_with("3 candidates are left.\n")  // U1 sounds the same.
  expect session.say("memory tiles zeros").ends_with("2 candidates are left.\n")
  expect session.say("hint").starts_with("Try `probe U6 D2`.")
  expect session.say("probe u6 d2").lines()
    == ["[probe U6 D2, on your board]", reading, "{comparison} a good board. 1 candidate is left."]
  expect session.job.candidates == [fault_named(code)]
}

test "a count that the lamp probe doesn't show is no evidence" {
  var session = session_with("U3 A3 A5", :lamp)
  expect session.say("probe U3 A5").lines() == [
    "[probe U3 A5, on your board]",
    "Pulsing.",
    "Same as a good board. 277 candidates are left.",
  ]
  expect session.say("answer U2 A3 A5").lines() == [
    "No. 276 candidates are left.",
    "None of the tests that you've run would show the difference.",
  ]
}

test "an answer that puts the fault in a part that was just replaced is wrong" {
  var session = session_with("U7 D3 high")
  _ = session.say("swap U6")
  expect session.say("answer U6 D3 high").starts_with("No. ")
  expect session.say("answer U7 D3 high").lines()
    == ["Right! The fault: data bit D3 is stuck high in U7, the tone latch.", "Now swap the part."]
}

fn described_in(text: Str) -> List<Fault> {
  catalog.filter(fault => text.contains(fault.description()))
}

test "a right answer describes just the real fault" {
  set_time_limit(120s)
  part = each(Part.all)
  for fault in part.faults() {
    // Apart from the stuck bits that only a probe tells apart, one fault for each part will do.
    needs_probe = part is :tone_ram | :tone_latch and fault.defect is :stuck(_, _)
    if not needs_probe and fault != part.faults().last() { continue }
    var session = session_with(fault.code())
    expect described_in(session.say("answer {fault.code()}")) == [fault]
  }
}

test "giving up names one fault, even of two that sound alike" {
  code = each("U6 D2 high", "U7 D2 high")
  var session = session_with(code)
  expect session.say("give up") == "The fault: {fault_named(code).description()}.\n"
}

test "a wrong answer points to the reading that contradicts it, if there's one" {
  var session = session_with("U2 D3 high")
  _ = session.say("timers")
  _ = session.say("memory tiles zeros")
  expect session.say("answer U2 D4 high").lines() == [
    "No. 2 candidates are left.",
    "Compare your reading with `try U2 D4 high on memory tiles zeros`.",
  ]

  expect session.say("answer U1 D3 high").lines()
    == ["No. 1 candidate is left.", "None of the tests that you've run would show the difference."]
}

test "the right swap ends the job, with the mended board's picture and the scorecard" {
  var session = session_with("U2 D3 high")
  for line in ["frame game", "timers", "suspects", "answer U1 D3 high"] { _ = session.say(line) }
  expect session.respond("swap U3") == Reply {
    text: "You fit a new tile latch at U3, but the board still fails. 1 candidate is left.\n",
  }

  expect session.say("swap u3") == "U3 is already new.\n"
  _ = session.say("answer U2 D3 high")

  reply = session.respond("swap U2")
  lines = reply.text.lines()
  expect reply.is_last and lines[..40] == session.say("good frame game").lines()[1..]
  expect lines[40..] == [
    "You fit a new tile RAM at U2, and the board passes every test.",
    "The fault: data bit D3 is stuck high in U2, the tile RAM.",
    "2 tests, 0 probes, 1 hint, 1 wrong answer, 1 wasted part.",
    "Mended, but the shop paid for good parts. Read the symptoms before you swap.",
  ]
}

test "a swap says `a new` just when the part's name is singular, whether or not it mends" {
  (part, mends) = (each(Part.all), each(true, false))
  fault = catalog.first_where(fault => (fault.part == part) == mends) else panic("no such fault")
  var session = session_with(fault.code())
  article = if part.title.ends_with("s") { "" } else { "a " }
  outcome = if mends { "and the board passes every test" } else { "but the board still fails" }
  expect session.say("swap {part.label}")
    .contains("You fit {article}new {part.title} at {part.label}, {outcome}.")
}

// Types these lines and swaps the faulty part, and returns the scorecard's two lines.
fn scorecard_after(code: Str, lines: [Str]) -> List<Text> {
  var session = session_with(code)
  for line in lines { _ = session.say(line) }
  ending = session.say("swap {fault_named(code).part.label}")
  ending.lines().last_items(2).map(line => copy line)
}

test "only probes of your own board are counted, with repeats, and apart from tests" {
  lines = [
    "probe U3 D1",
    "timers",
    "probe U3 D1",
    "good probe U3 D1",
    "try U3 D1 low on probe U3 D1",
    "probe U3",
  ]
  expect scorecard_after("U3 D1 high", lines)[0]
    == "1 test, 2 probes, 0 hints, 0 wrong answers, 0 wasted parts."
}

test "it's a guess if more than one candidate was left just before the first right answer" {
  right = "answer U2 D3 high"
  two_left = "memory tiles zeros"
  guess = "Mended, but that was a guess. Narrow it to one candidate before you answer."
  expect scorecard_after("U2 D3 high", [right])[1] == guess
  expect scorecard_after("U2 D3 high", [two_left, right])[1] == guess
  expect scorecard_after("U2 D3 high", [two_left, right, "probe U1 D3", right])[1] == guess
  expect scorecard_after("U2 D3 high", [two_left, "probe U1 D3", right])[1]
    .starts_with("A master's")
  expect scorecard_after("U2 D3 high", [two_left, "answer U1 D3 high", right])[1]
    .starts_with("A sound")
}

// This leaves out the manual, which describes both probes.
test "a count is promised just when the probe gives one" {
  var session = session_with("U3 A3 A5", each(Probe.all))
  reading = session.say("good probe U3 A5")
  gives_count = reading.lines()[1].bytes.any(byte => byte.is_digit())

  var guidance = session.greeting()
  for line in [each("help", "?"), "hint", "suspects"] { guidance.add(session.say(line)) }
  for mistake in command.Mistake.all { guidance.add("{mistake.advice}\n") }
  promises = guidance.lines().filter(line => line.contains("probe") and line.contains("count"))
  expect promises.is_empty() != gives_count
}

test "the longer replies fit a terminal of 80 columns" {
  var session = session_with("U7 D0 low", each(Probe.all))
  for line in [
    "help", "manual", "hint", "suspects", "sound tune", "sound scale", "hint", "swap U7",
  ] {
    expect session.say(line).lines().all(shown => shown.size <= 80)
  }
}

type FaultIndex = Int where 0 <= it < catalog.size
type PinIndex = Int where 0 <= it < probing.all_pins.size

// Probes are a move of their own, since there are so many that they'd crowd out the other tests.
type TestIndex = Int where 0 <= it < bench.tests_with(:counter).size - probing.all_pins.size
type Move = run(TestIndex) | pin(PinIndex) | answer(FaultIndex) | swap(Part) | hint | noise(Text)

fn Session.check_symptom(edit self, fault: Fault, test: Test) {
  expect @say(test.command()).contains(display.show(symptom(fault, test), :plain))
}

test "in any session, the symptoms are the planted fault's, and it stays a candidate" (
  planted: FaultIndex,
  moves: [Move; 4],
) {
  set_time_limit(120s)
  (fault, probe) = (catalog[planted], each(Probe.all))
  var session = session_with(fault.code(), probe)
  for move in moves {
    match move {
      :run(index) => session.check_symptom(fault, bench.tests_with(probe)[index])
      :pin(index) => session.check_symptom(fault, :pin(probe, probing.all_pins[index]))
      :answer(index) => expect session.say("answer {catalog[index].code()}").starts_with("Right")
        == look_alike(catalog[index], fault, probe)
      :swap(part) => {
        expect session.respond("swap {part.label}").is_last == (part == fault.part)
        if part == fault.part { return }
      }
      :hint => _ = session.say("hint")
      :noise(line) => if session.respond(line).is_last { return }
    }

    expect session.job.candidates.has(fault)
  }
}

test "a blank line gets no reply" {
  var session = session_with("U8 frame")
  expect session.respond(each("", " \t")) == Reply { text: "" }
}

test "`suspects` names a part's candidates if there are up to four, and counts them if there are more" {
  var session = session_with("U9 tempo")
  for line in ["swap U1", "swap U2", "swap U3", "swap U4", "swap U5", "swap U6", "swap U8"] {
    _ = session.say(line)
  }

  in_latch = Part.tone_latch.faults()
  for fault in in_latch[5..] { _ = session.say("answer {fault.code()}") }
  timers = "  U9 tone timers   U9 pitch, U9 fade, U9 tempo"
  expect session.say("suspects").lines()
    == ["8 candidates are left.", "  U7 tone latch    5 faults", timers]

  _ = session.say("answer U7 D0 high")
  expect session.say("suspects").lines() == [
    "7 candidates are left.",
    "  U7 tone latch    U7 D0 low, U7 D1 low, U7 D1 high, U7 D2 low",
    timers,
  ]
}

// The proof in secrecy.stet has half of this. The other half is that the learner can see whatever
// rules a fault out.
test "two jobs get the same replies for just as long as each one's fault is the other's candidate" {
  (code, other_code, first_difference) = each(
    ("U6 D2 high", "U7 D2 high", "answer U7 D2 high"),
    ("U6 D3 high", "U7 D3 high", "swap U6"),
    ("U6 D4 low", "U7 D4 low", "probe U6 D4"),
    ("U3 A0 A1", "U3 A0 A2", "frame columns"),
    ("U1 D3 high", "U2 D3 high", "answer U1 D3 high"),
    ("U8 frame", "U8 blink", "timers"),
    ("U7 A0 A1", "U7 A1 A2", "sound tune"),
  )
  probe = each(Probe.all)
  var real = session_with(code, probe), twin = session_with(other_code, probe)
  for line in [
    "memory tiles zeros",
    "answer U4 D0 low",
    "swap U9",
    "swap U9",
    "suspects",
    "answer U1 D3 high",
    "frame columns",
    "timers",
    "sound tune",
    "hint",
    "probe U7 D4",
    "probe U6 D4",
    "answer U7 D2 high",
    "suspects",
    "dance",
    "good sound scale",
    "try U7 D2 high on timers",
    "swap U6",
  ] {
    is_same = real.respond(line) == twin.respond(line)
    expect is_same == real.job.candidates.has(fault_named(other_code))
    expect is_same == (line != first_difference)
    if not is_same { break }
  }
}

test "a probe leaves just the faults whose `try` prints what your board did" {
  (code, probe) = (each("U3 A3 A5", "U1 A3 A5", "U2 A0 A5", "U1 D1 low"), each(Probe.all))
  pin = each("U1 A3", "U3 A5", "U2 D0", "U2 D1", "U7 D0")
  var session = session_with(code, probe)
  shown = session.say("probe {pin}")
  var alike = List<Fault>()
  for fault in catalog {
    tried = session.say("try {fault.code()} on probe {pin}")
    if tried.lines()[1] == shown.lines()[1] { alike.push(fault) }
  }

  normal = session.say("good probe {pin}")
  expect session.job.candidates == alike
  expect shown.contains("Same as") == (normal.lines()[1] == shown.lines()[1])
}
