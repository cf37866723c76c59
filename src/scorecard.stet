// How the learner went about a job.
import ./alike { is_wasted }
import ./bench { Test }
import ./faults { Fault, Part }
import ./probing { Probe }

// Whether the learner has named the fault, and if so, how they came to it.
pub type Diagnosis = unnamed | guessed | narrowed

// A learner who probes more often than this is hunting.
const most_probes = 4

pub data Scorecard {
  tests: Int = 0,
  probes: Int = 0,
  hints: Int = 0,
  wrong_answers: Int = 0,
  failed_swaps: List<Part> = [],  // the parts that were replaced without mending the board
  diagnosis: Diagnosis = :unnamed,
}

pub fn Scorecard.count_test(edit self, test: Test) {
  if test is :pin(_, _) { @probes += 1 } else { @tests += 1 }
}

pub fn Scorecard.count_hint(edit self) { @hints += 1 }

// The first right answer is a guess if more than one candidate was left just before it.
pub fn Scorecard.count_answer(edit self, is_right: Bool, candidates_before: Size) {
  if not is_right {
    @wrong_answers += 1
  } else if @diagnosis == :unnamed {
    @diagnosis = if candidates_before > 1 { :guessed } else { :narrowed }
  }
}

pub fn Scorecard.count_failed_swap(edit self, part: Part) { @failed_swaps.push(part) }

pub fn Scorecard.summary(self, fault: Fault, probe: Probe) -> Text {
  wasted = @failed_swaps.count(part => is_wasted(part, fault, probe))
  counts = [
    @tests.with_noun("test", "tests"),
    @probes.with_noun("probe", "probes"),
    @hints.with_noun("hint", "hints"),
    @wrong_answers.with_noun("wrong answer", "wrong answers"),
    wasted.with_noun("wasted part", "wasted parts"),
  ]

  remark = verdict(wasted > 0, @diagnosis, @probes > most_probes, @hints + @wrong_answers > 0)
  "{counts.join(", ")}.\n{remark}\n"
}

table verdict(has_wasted: Bool, diagnosis: Diagnosis, has_hunted: Bool, had_help: Bool) -> Str {
  true | _        | _    | _    => "Mended, but the shop paid for good parts. Read the symptoms before you swap."
  _    | :unnamed | _    | _    => "Mended. Next time, name the fault with `answer` before you swap."
  _    | :guessed | _    | _    => "Mended, but that was a guess. Narrow it to one candidate before you answer."
  _    | _        | true | _    => "Mended by hunting. Read the symptoms first, and probe only to confirm."
  _    | _        | _    | true => "A sound repair. Try the next with no hints and no wrong answers."
  _    | _        | _    | _    => "A master's repair: you read the fault from its symptoms alone."
}
