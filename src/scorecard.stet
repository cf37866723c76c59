// How the learner went about a job.
import ./bench { look_alike }
import ./faults { Fault, Part }

pub data Scorecard {
  tests: Int = 0,
  hints: Int = 0,
  wrong_answers: Int = 0,
  needless_swaps: List<Part> = [],
  is_diagnosed: Bool = false,
}

// A swap isn't held against the learner if no test could have cleared that part.
fn Scorecard.wasted_parts(self, fault: Fault) -> Int {
  @needless_swaps.count(part => not part.faults().any(other => look_alike(other, fault)))
}

pub fn Scorecard.summary(self, fault: Fault) -> Text {
  wasted = @wasted_parts(fault)
  counts = [
    @tests.with_noun("test", "tests"),
    @hints.with_noun("hint", "hints"),
    @wrong_answers.with_noun("wrong answer", "wrong answers"),
    wasted.with_noun("wasted part", "wasted parts"),
  ]

  "{counts.join(", ")}.\n{verdict(wasted > 0, @is_diagnosed, @hints + @wrong_answers > 0)}\n"
}

table verdict(has_wasted: Bool, is_diagnosed: Bool, had_help: Bool) -> Str {
  true | _     | _    => "Mended, but the shop paid for good parts. Read the symptoms before you swap."
  _    | false | _    => "Mended. Next time, name the fault with `answer` before you swap."
  _    | _     | true => "A sound repair. Try the next with no hints and no wrong answers."
  _    | _     | _    => "A master's repair: you read the fault from its symptoms alone."
}
