// What the learner can type at the prompt.
import ./bench { Test, tests_with }
import ./faults { Fault, Part }
import ./probing { Probe }

pub type Command =
  | run(Test)
  | run_good(Test)
  | run_with(Fault, Test)
  | answer(Fault)
  | swap(Part)
  | hint
  | suspects
  | manual
  | help
  | give_up
  | quit

pub table Mistake | advice: Str {
  unknown_command | "That isn't a command. Type `help` for the list."
  unknown_test    | "That isn't a test. Type `help` for the list."
  unknown_fault   | "The board has no such fault. Name one like U2 D3 high, U5 A1 A4 or U9 tempo."
  unknown_part    | "Name one part, from U1 to U9, as in `swap U4`."
  unknown_pin     | "Name a part from U1 to U7 and one of its lines, as in `probe U3 A5`."
  incomplete_try  | "Name a fault and a test, as in `try U2 D3 high on memory tiles zeros`."
}

table purpose_of(probe: Probe) -> Str {
  :counter => "count how often one pin is high"
  :lamp    => "see if one pin is low, high or pulsing"
}

pub fn help(probe: Probe) -> Text {
  """
    Tests
      frame game          look at the game's opening picture
      frame later         the same, half a second later
      frame columns       a test card with each tile's column number
      frame rows          a test card with each tile's row number
      frame sprites       a test card with all 16 sprites, numbered
      sound tune          measure each note of the game's jingle
      sound scale         measure 16 notes that rise in even steps
      memory RAM PATTERN  write a pattern to a RAM and read it back
                          RAM is tiles or sprites
                          PATTERN is zeros, ones, checker or address
      timers              count each timer's ticks
      probe PART LINE     {purpose_of(probe)}, as in probe U3 A5
                          PART is U1 to U7
                          LINE is D0 to D7 or A0 to A7 (A0 to A4 on U6 and U7)
    Repair
      answer FAULT        name the fault, and hear whether you're right
      swap PART           fit a new part (U1 to U9); the right one ends the job
    For comparison
      good TEST           run a test on a good board
      try FAULT on TEST   run it on a board with a fault that you name
    When you're stuck
      manual              read how the board works, and what its symptoms mean
      hint                suggest the most revealing next test
      suspects            list the faults that fit your readings
    Other
      give up             be told the fault
      quit                leave without being told
    A FAULT is a stuck data bit (U2 D3 high), two joined address lines (U5 A1 A4)
    or a stopped timer (U9 tempo).

    """
}

pub spec fn Command.test(self) -> Test? {
  match self {
    :run(test) | :run_good(test) | :run_with(_, test) => test
    else => none
  }
}

pub fn parse(line: Str, probe: Probe) -> Command {
  // No command reaches for another probe than the one that the learner holds.
  claim if succeeds and result.test() is some(:pin(its_probe, _)) { its_probe == probe }

  lowered = line.lower_ascii()
  words = lowered.words().list()
  match words[..] {
    ["hint"] => :hint
    ["suspects"] => :suspects
    ["manual"] => :manual
    ["help"] | ["?"] => :help
    ["give", "up"] => :give_up
    ["quit"] | ["exit"] => :quit
    ["answer", ..] => :answer(parse_fault(words[1..]))
    ["swap", label] => :swap(Part.parse(label) else fail Mistake.unknown_part)
    ["swap", ..] => fail Mistake.unknown_part
    ["good", ..] => :run_good(parse_test(words[1..], probe))
    ["try", ..] => {
      on = words.find("on") else fail Mistake.incomplete_try
      :run_with(parse_fault(words[1..on]), parse_test(words[on + 1..], probe))
    }
    ["memory" | "frame" | "sound" | "timers" | "probe", ..] => :run(parse_test(words, probe))
    else => fail Mistake.unknown_command
  }
}

fn parse_test(words: [Str], probe: Probe) -> Test {
  claim if succeeds and result is :pin(its_probe, _) { its_probe == probe }

  proof bench.tests_use_only_their_own_probe(probe)
  wanted = words.join(" ")
  mistake: Mistake = if words is ["probe", ..] { :unknown_pin } else { :unknown_test }
  tests_with(probe).first_where(test => test.command().equals_no_case_ascii(wanted))
    else fail mistake
}

fn parse_fault(words: [Str]) -> Fault { Fault.parse(words) else fail Mistake.unknown_fault }
