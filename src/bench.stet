// The tests that the bench can run. Each starts from a board that was just switched on, so a board
// always gives the same reading for a test.
import ./board { Board, Memory, clock_hz }
import ./faults { Timer }

pub type Pattern = zeros | ones | checker | address

pub fn Pattern.byte_at(self, address: u8) -> u8 {
  match self {
    :zeros => 0x00
    :ones => 0xff
    :checker => if address % 2 == 0 { 0x55 } else { 0xaa }
    :address => address
  }
}

pub type Test = memory(Memory, Pattern) | timers

// The tone RAM is missing, because the processor can only write to it.
const readable: List<Memory> = [:tiles, :sprites]

pub const all_tests: List<Test> = list_tests()

fn list_tests() -> List<Test> {
  var tests = List<Test>()
  for memory in readable {
    for pattern in Pattern.all { tests.push(:memory(memory, pattern)) }
  }

  tests.push(:timers)
  tests
}

// Returns the command that runs the test.
pub fn Test.command(self) -> Text {
  match self {
    :memory(memory, pattern) => "memory {memory.name} {pattern.name}"
    :timers => "timers"
  }
}

// A reading holds just what the learner is shown.
pub type Reading =
  | bytes(Pattern, List<u8>)  // what was read back from each address
  | rates(List<Int>)          // each timer's ticks in a second

pub fn run(switched_on: Board, test: Test) -> Reading {
  var board = copy switched_on
  match test {
    :memory(memory, pattern) => {
      board.load(memory, List.filled_by(256, address => pattern.byte_at(u8(address))))
      :bytes(pattern, List.filled_by(256, address => board.read_back(memory, u8(address))))
    }
    :timers => :rates(Timer.all.map(timer => board.count_ticks(timer, clock_hz)))
  }
}
