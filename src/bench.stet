// The tests that the bench can run. Each starts from a board that was just switched on, so a board
// always gives the same reading for a test.
import ./board { Board, Memory, clock_hz }
import ./faults { Fault, Timer }
import ./probing { Activity, Pin, Probe, all_pins }
import ./screens { Screen }
import ./tone { Melody, Note }
import ./video

pub type Pattern = zeros | ones | checker | address

pub fn Pattern.byte_at(self, address: u8) -> u8 {
  match self {
    :zeros => 0x00
    :ones => 0xff
    :checker => if address % 2 == 0 { 0x55 } else { 0xaa }
    :address => address
  }
}

// Each test is named for what it looks at.
pub type Test = memory(Memory, Pattern) | frame(Screen) | sound(Melody) | timers | pin(Probe, Pin)

// The tone RAM is missing, because the processor can only write to it.
const readable: List<Memory> = [:tiles, :sprites]

const counter_tests: List<Test> = list_tests(:counter)
const lamp_tests: List<Test> = list_tests(:lamp)

// Every test that a learner who holds this kind of probe can run.
pub table tests_with(probe: Probe) -> [Test] {
  :counter => counter_tests
  :lamp    => lamp_tests
}

pub proof fn tests_use_only_their_own_probe(probe: Probe) {
  claim every test in tests_with(probe) {
    if test is :pin(its_probe, _) { its_probe == probe }
  }
}

fn list_tests(probe: Probe) -> List<Test> {
  var tests = List<Test>()
  for memory in readable {
    for pattern in Pattern.all { tests.push(:memory(memory, pattern)) }
  }

  for screen in Screen.all { tests.push(:frame(screen)) }
  for melody in Melody.all { tests.push(:sound(melody)) }
  tests.push(:timers)
  for pin in all_pins { tests.push(:pin(probe, pin)) }
  tests
}

// Returns the command that runs the test.
pub fn Test.command(self) -> Text {
  match self {
    :memory(memory, pattern) => "memory {memory.name} {pattern.name}"
    :frame(screen) => "frame {screen.name}"
    :sound(melody) => "sound {melody.name}"
    :timers => "timers"
    :pin(_, pin) => "probe {pin.code()}"
  }
}

// A reading holds just what the learner is shown.
pub type Reading =
  | bytes(Pattern, List<u8>)   // what was read back from each address
  | picture(List<u8>)          // each pixel's color
  | notes(Melody, List<Note>)  // what the meter heard in each beat
  | rates(List<Int>)           // each timer's ticks in a second
  | pulses(Int, Int)           // in how many accesses a pin was high, and how many there were
  | activity(Activity)         // whether a pin was low, high or pulsing

pub fn run(switched_on: Board, test: Test) -> Reading {
  // A test has no board but the one that it's given, so it can't get around the fault.
  claim never uses Board.good
  claim never uses Board.with_fault
  claim never uses Board.with_new_part

  var board = copy switched_on
  match test {
    :memory(memory, pattern) => {
      board.load(memory, List.filled_by(256, address => pattern.byte_at(u8(address))))
      :bytes(pattern, List.filled_by(256, address => board.read_back(memory, u8(address))))
    }
    :frame(screen) => {
      screens.load(edit board, screen)
      :picture(video.draw(board))
    }
    :sound(melody) => :notes(melody, tone.measure(record(board, melody)))
    :timers => :rates(Timer.all.map(timer => board.count_ticks(timer, clock_hz)))
    :pin(probe, pin) => {
      bytes = checker_for(pin)
      high = probing.count_high(board, pin, bytes)
      match probe {
        :counter => :pulses(high, bytes.size)
        :lamp => :activity(probing.activity_of(high, bytes.size))
      }
    }
  }
}

// A probe writes to every address that its part has lines for.
fn checker_for(pin: Pin) -> List<u8> {
  List.filled_by(1 << pin.part.address_lines, address => Pattern.checker.byte_at(u8(address)))
}

// Runs a test on a board that has this fault.
pub fn symptom(fault: Fault, test: Test) -> Reading { run(Board.with_fault(fault), test) }

// A probe gives a good board's reading until the pin's signal reaches the faulty part.
pub proof fn probes_read_as_good_before_the_fault(fault: Fault, probe: Probe, pin: Pin) {
  require not pin.part.is_timer_chip() and probing.comes_before(pin, fault)

  claim if symptom(fault, :pin(probe, pin)) returns reading {
    if run(Board.good(), :pin(probe, pin)) returns normal { reading == normal }
  }

  probing.reads_as_good_before_the_fault(fault, pin, checker_for(pin))
}

// Returns the test's recording, or none if it plays nothing.
pub fn sound_of(board: Board, test: Test) -> List<u8>? {
  claim match test {
    :sound(melody) => result == record(board, melody)
    else => result is none
  }

  :sound(melody) = test else return none
  record(board, melody)
}

// Returns what comes out of the speaker in a sound test.
pub fn record(switched_on: Board, melody: Melody) -> List<u8> {
  var board = copy switched_on
  board.load(:tone, melody.score())
  tone.play(board)
}

// Whether some test tells a board with this fault from a good one.
pub fn shows(fault: Fault, probe: Probe) -> Bool {
  claim result == any test in tests_with(probe) { symptom(fault, test) != run(Board.good(), test) }

  not passes_every_test(Board.with_fault(fault), probe)
}

pub fn passes_every_test(board: Board, probe: Probe) -> Bool {
  tests_with(probe).all(test => run(board, test) == run(Board.good(), test))
}
