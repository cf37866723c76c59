import ./bench
import ./faults { catalog }
import ./helpers { broken }
import ./probing
import ./screens
import ./tone
import ./video

// A plain model of one part, which handles each wire by itself and has no masks.
fn wires(byte: u8) -> List<Bool> { List.filled_by(8, line => (byte >> line) & 1 == 1) }

fn number(levels: [Bool]) -> u8 {
  var total = 0
  for level in reverse levels { total = 2 * total + Int(level) }
  u8(total)
}

fn plain_data(fault: Fault, part: Part, byte: u8) -> u8 {
  var levels = wires(byte)
  if fault.part == part and fault.defect is :stuck(line, level) { levels[line] = level == :high }
  number(levels)
}

fn plain_address(fault: Fault, part: Part, address: u8) -> u8 {
  var levels = wires(address)
  if fault.part == part and fault.defect is :joined(first, second) {
    both = levels[first] and levels[second]
    levels[first] = both
    levels[second] = both
  }

  number(levels)
}

// The address and the data in each access.
data PlainTrace {
  writes: List<(u8, u8)> = [],     // as they leave the bus buffer
  at_ram: List<(u8, u8)> = [],     // in a read, as they leave the RAM
  at_reader: List<(u8, u8)> = [],  // in a read, as they leave the latch or the bus buffer
}

// The processor writes these bytes, and then each address is read through the reader.
fn plain_trace(fault: Fault, ram: Part, reader: Part, bytes: [u8]) -> PlainTrace {
  var cells = junk, seen = PlainTrace {}
  for address, byte in bytes {
    at = plain_address(fault, :bus_buffer, u8(address))
    written = plain_data(fault, :bus_buffer, byte)
    seen.writes.push((at, written))
    cells[plain_address(fault, ram, at)] = written
  }

  for address in 0..bytes.size {
    after_reader = plain_address(fault, reader, u8(address))
    after_ram = plain_address(fault, ram, after_reader)
    byte = plain_data(fault, ram, cells[after_ram])
    seen.at_ram.push((after_ram, byte))
    seen.at_reader.push((after_reader, plain_data(fault, reader, byte)))
  }

  seen
}

// What comes out through the reader, address by address, after the processor writes these bytes.
fn plain_traffic(fault: Fault, memory: Memory, reader: Part, bytes: [u8]) -> List<u8> {
  plain_trace(fault, memory.ram, reader, bytes).at_reader.map(((_, byte)) => byte)
}

test "every faulty board agrees with the wire by wire model" {
  memory = each(Memory.all)
  size = 1 << memory.ram.address_lines
  bytes = List.filled_by(size, address => u8.wrap(37 * address + 11))
  for fault in catalog {
    var board = Board.with_fault(fault)
    board.load(memory, bytes)
    expect List.filled_by(size, address => board.read_back(memory, u8(address)))
      == plain_traffic(fault, memory, :bus_buffer, bytes)
    expect List.filled_by(size, address => board.fetch(memory, u8(address)))
      == plain_traffic(fault, memory, memory.latch, bytes)
  }
}

fn wiring_faults() -> List<Fault> { catalog.filter(fault => fault.defect is not :stopped(_)) }

test "each pattern reads back as the wire by wire model says, for every fault" {
  memory = each(Memory.tiles, Memory.sprites)
  pattern = each(bench.Pattern.all)
  written = List.filled_by(256, address => pattern.byte_at(u8(address)))
  for fault in catalog {
    expect bench.symptom(fault, :memory(memory, pattern))
      == :bytes(pattern, plain_traffic(fault, memory, :bus_buffer, written))
  }
}

test "each faulty picture is what a good board draws from the model's garbled bytes" {
  screen = each(screens.Screen.all)
  var meant = Board.good()
  screens.load(edit meant, screen)
  for fault in wiring_faults() {
    var board = Board.good()
    for (memory, latch) in [(Memory.tiles, Part.tile_latch), (:sprites, :sprite_latch)] {
      board.load(memory, plain_traffic(fault, memory, latch, meant.cells[Int(memory)]))
    }

    expect bench.symptom(fault, :frame(screen)) == :picture(video.draw(board))
  }
}

test "each faulty sound is what a good board plays from the model's garbled bytes" {
  melody = each(tone.Melody.all)
  for fault in wiring_faults() {
    var board = Board.good()
    board.load(:tone, plain_traffic(fault, :tone, :tone_latch, melody.score()))
    samples = tone.play(board)
    expect bench.record(Board.with_fault(fault), melody) == samples
    expect bench.symptom(fault, :sound(melody)) == :notes(melody, tone.measure(samples))
  }
}

// The address and the data that leave a part in each access of a probe.
fn plain_pins(fault: Fault, part: Part) -> List<(u8, u8)> {
  (ram, latch, size) = match part {
    :sprite_ram | :sprite_latch => (Part.sprite_ram, Part.sprite_latch, 256)
    :tone_ram | :tone_latch => (Part.tone_ram, Part.tone_latch, 32)
    else => (Part.tile_ram, Part.tile_latch, 256)
  }

  checker = List.filled_by(size, address => u8(if address % 2 == 0 { 0x55 } else { 0xaa }))
  seen = plain_trace(fault, ram, latch, checker)
  if part == :bus_buffer { seen.writes } else if part == ram { seen.at_ram } else { seen.at_reader }
}

test "each probe reads as the wire by wire model says, for every fault" {
  part = each(Part.all[..7])
  for fault in catalog {
    levels = plain_pins(fault, part).map(((address, byte)) => (wires(address), wires(byte)))
    for pin in probing.all_pins.filter(pin => pin.part == part) {
      high = levels.count(((address, byte)) => match pin.wire {
        :data_bit(line) => byte[line]
        :address_line(line) => address[line]
      })

      expect bench.symptom(fault, :pin(:counter, pin)) == :pulses(high, levels.size)

      :activity(activity) = bench.symptom(fault, :pin(:lamp, pin)) else panic("not an activity")
      expect (activity == :low) == (high == 0) and (activity == :high) == (high == levels.size)
    }
  }
}

test "a good board gives back what was written" (bytes: [u8; 32], memory: Memory) {
  var board = Board.good()
  board.load(memory, bytes)
  for address, byte in bytes {
    expect board.read_back(memory, u8(address)) == byte and board.fetch(memory, u8(address)) == byte
  }
}

test "the processor can't see a fault in a latch" {
  var board = broken("U3 D7 high")
  board.load(:tiles, [1])
  expect board.read_back(:tiles, 0) == 1 and board.fetch(:tiles, 0) == 0x81
}

test "joined lines make three addresses share a cell" {
  var board = broken("U2 A0 A1")
  board.load(:tiles, [10, 11, 12, 13])
  expect List.filled_by(4, address => board.fetch(:tiles, u8(address))) == [12, 12, 12, 13]
}

test "a write leaves the bus buffer with that part's fault, and no other's" {
  expect broken("U1 D7 high").trace_write(1, 2) == Signals { address: 1, byte: 0x82 }
  expect broken("U1 A0 A1").trace_write(1, 2) == Signals { address: 0, byte: 2 }
  expect broken(each("U2 D7 high", "U2 A0 A1")).trace_write(1, 2) == Signals { address: 1, byte: 2 }
}

test "a fetch's address meets the latch first, and its data meets the RAM first" {
  (code, at_latch, at_ram) = each(
    ("U3 A0 A1", Signals { address: 0, byte: 10 }, Signals { address: 0, byte: 10 }),
    ("U2 A0 A1", Signals { address: 1, byte: 11 }, Signals { address: 0, byte: 11 }),
    ("U2 D0 low", Signals { address: 1, byte: 10 }, Signals { address: 1, byte: 10 }),
    ("U3 D0 low", Signals { address: 1, byte: 10 }, Signals { address: 1, byte: 11 }),
  )
  var board = broken(code)
  board.load(:tiles, [10, 11])
  expect board.trace_fetch(:tiles, 1) == ReadTrace { outer: at_latch, ram: at_ram }
}

test "a stopped timer leaves the others ticking" {
  board = broken("U9 fade")
  expect Timer.all.map(timer => board.count_ticks(timer, clock_hz)) == [32, 2, 8000, 0, 8]
}
