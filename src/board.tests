import ./faults { catalog }
import ./helpers { broken }

// A plain model of one part, which handles each wire by itself and has no masks.
fn wires(byte: u8) -> List<Bool> { List.filled_by(8, line => (byte >> line) & 1 == 1) }

fn number(levels: [Bool]) -> u8 {
  var total = 0
  for level in reverse levels { total = 2 * total + Int(level) }
  u8(total)
}

fn plain_data(fault: Fault, part: Part, byte: u8) -> u8 {
  var levels = wires(byte)
  if fault.part == part and fault.defect is :stuck(line, level) { levels[line] = level == :high }
  number(levels)
}

fn plain_address(fault: Fault, part: Part, address: u8) -> u8 {
  var levels = wires(address)
  if fault.part == part and fault.defect is :joined(first, second) {
    both = levels[first] and levels[second]
    levels[first] = both
    levels[second] = both
  }

  number(levels)
}

test "every faulty board agrees with the wire by wire model" {
  memory = each(Memory.all)
  size = 1 << memory.ram.address_lines
  bytes = List.filled_by(size, address => u8.wrap(37 * address + 11))
  for fault in catalog {
    var board = Board.with_fault(fault), cells = junk
    board.load(memory, bytes)
    for address, byte in bytes {
      at = plain_address(fault, memory.ram, plain_address(fault, :bus_buffer, u8(address)))
      cells[at] = plain_data(fault, :bus_buffer, byte)
    }

    for address in 0..size {
      actual = [board.read_back(memory, u8(address)), board.fetch(memory, u8(address))]
      for route, part in [Part.bus_buffer, memory.latch] {
        at = plain_address(fault, memory.ram, plain_address(fault, part, u8(address)))
        expect actual[route] == plain_data(fault, part, plain_data(fault, memory.ram, cells[at]))
      }
    }
  }
}

test "a good board gives back what was written" (bytes: [u8; 32], memory: Memory) {
  var board = Board.good()
  board.load(memory, bytes)
  for address, byte in bytes {
    expect board.read_back(memory, u8(address)) == byte and board.fetch(memory, u8(address)) == byte
  }
}

test "the processor can't see a fault in a latch" {
  var board = broken("U3 D7 high")
  board.load(:tiles, [1])
  expect board.read_back(:tiles, 0) == 1 and board.fetch(:tiles, 0) == 0x81
}

test "joined lines make three addresses share a cell" {
  var board = broken("U2 A0 A1")
  board.load(:tiles, [10, 11, 12, 13])
  expect List.filled_by(4, address => board.fetch(:tiles, u8(address))) == [12, 12, 12, 13]
}

test "a stopped timer leaves the others ticking" {
  board = broken("U9 fade")
  expect Timer.all.map(timer => board.count_ticks(timer, clock_hz)) == [32, 2, 8000, 0, 8]
}
