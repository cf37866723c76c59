// The board's memories, and the parts that their traffic passes through:
//
//     processor <-> bus buffer <-> RAM -> latch -> screen or speaker
//
// A fault is nothing but a mask on one part. No other code knows that there is one, so a faulty
// board runs the same instructions as a good one.
import ./faults { Fault, Line, Part, Timer }

pub const clock_hz = 8000

pub table Memory | ram: Part   | latch: Part {
  tiles          | :tile_ram   | :tile_latch
  sprites        | :sprite_ram | :sprite_latch
  tone           | :tone_ram   | :tone_latch
}

// What one part does to the lines that pass through it. The defaults change nothing.
data Masks { stuck_low: u8 = 0, stuck_high: u8 = 0, joined: u8 = 0 }

fn Masks.pass_data(self, byte: u8) -> u8 { (byte & ~@stuck_low) | @stuck_high }

// Of two joined lines, a low one pulls the other down.
fn Masks.pass_address(self, address: u8) -> u8 {
  if (address & @joined) == @joined { address } else { address & ~@joined }
}

fn bit(line: Line) -> u8 { u8(1) << line }

fn masks_for(defect: faults.Defect) -> Masks {
  match defect {
    :stuck(line, :low) => Masks { stuck_low: bit(line) }
    :stuck(line, :high) => Masks { stuck_high: bit(line) }
    :joined(first, second) => Masks { joined: bit(first) | bit(second) }
    :stopped(timer) => Masks { stuck_low: bit(timer.line) }
  }
}

// A stuck bit holds its level, and every other bit gets through.
claim every line: Line, other: Line, level: faults.Level, byte: u8 {
  is_high(masks_for(:stuck(line, level)).pass_data(byte), other)
    == if other == line { level == :high } else { is_high(byte, other) }
}

// Joined lines are high only if both are driven high, and every other line gets through.
claim every first: Line, second: Line, other: Line, address: u8 {
  is_high(masks_for(:joined(first, second)).pass_address(address), other)
    == if other == first or other == second {
      is_high(address, first) and is_high(address, second)
    } else {
      is_high(address, other)
    }
}

spec fn is_high(byte: u8, line: Line) -> Bool { (byte >> line) & 1 == 1 }

const part_count = Part.all.size
const memory_count = Memory.all.size

// RAM wakes up full of junk. It's the same junk every time, so a test can be repeated.
const junk: [u8; 256] = make_junk()

fn make_junk() -> [u8; 256] {
  var cells = [u8(0); 256], state = u32(1981)
  for edit cell in cells {
    state = state *% 1_664_525 +% 1_013_904_223
    cell = u8(state >> 24)
  }

  cells
}

// The tone RAM has five address lines, and so uses only its first 32 cells.
pub type Board { masks: [Masks; part_count], cells: [[u8; 256]; memory_count] }

// Returns a board with no fault, just after it's switched on.
pub fn Board.good() -> Board {
  Board { masks: [Masks {}; part_count], cells: [junk; memory_count] }
}

pub fn Board.with_fault(fault: Fault) -> Board {
  var board = Board.good()
  board.masks[Int(fault.part)] = masks_for(fault.defect)
  board
}

pub fn Board.with_new_part(self, part: Part) -> Board {
  var board = copy self
  board.masks[Int(part)] = Masks {}
  board
}

// On a faulty board, each line through each part is sound, apart from those that the fault names.
pub proof fn only_the_named_lines_fail(fault: Fault, part: Part, byte: u8, line: Line) {
  masks = Board.with_fault(fault).masks_of(part)
  claim is_high(masks.pass_data(byte), line) == match fault.defect {
    :stuck(held, level) if part == fault.part and line == held => level == :high
    :stopped(timer) if part == fault.part and line == timer.line => false
    else => is_high(byte, line)
  }

  claim is_high(masks.pass_address(byte), line) == match fault.defect {
    :joined(first, second) if part == fault.part and (line == first or line == second) =>
      is_high(byte, first) and is_high(byte, second)
    else => is_high(byte, line)
  }
}

// A new part in the faulty place makes a good board, and one anywhere else changes nothing.
pub proof fn only_the_faulty_part_matters(fault: Fault, part: Part) {
  claim identical(
    Board.with_fault(fault).with_new_part(part),
    if part == fault.part { Board.good() } else { Board.with_fault(fault) },
  )
}

fn Board.masks_of(self, part: Part) -> Masks { @masks[Int(part)] }

// What's on a part's pins during one access: each line as it leaves that part.
pub data Signals { address: u8, byte: u8 }

// What leaves the bus buffer as the processor writes a byte.
pub fn Board.trace_write(self, address: u8, byte: u8) -> Signals {
  bus = @masks_of(:bus_buffer)
  Signals { address: bus.pass_address(address), byte: bus.pass_data(byte) }
}

// The processor writes these bytes one at a time, from address 0 up.
pub fn Board.load(edit self, memory: Memory, bytes: [u8]) {
  require bytes.size <= 1 << memory.ram.address_lines

  // Writing neither mends the board nor disturbs another memory.
  claim @masks == old @masks
  claim every other: Memory {
    other == memory or @cells[Int(other)] == (old @cells)[Int(other)]
  }

  // Each byte lands where the bus buffer and the RAM send it.
  claim every cell: u8 { @cell(memory, cell) == stored(old self, memory, bytes, cell) }

  ram = @masks_of(memory.ram)
  for address, byte in bytes {
    bus = @trace_write(u8(address), byte)
    @cells[Int(memory)][ram.pass_address(bus.address)] = bus.byte
  }
}

spec fn Board.cell(self, memory: Memory, cell: u8) -> u8 { @cells[Int(memory)][cell] }

// What a cell holds after these writes: the last byte that reached it.
spec fn stored(board: Board, memory: Memory, bytes: [u8], cell: u8) -> u8 {
  last = bytes.last() else return board.cell(memory, cell)
  bus = board.trace_write(u8.wrap(bytes.size - 1), last)
  if board.masks_of(memory.ram).pass_address(bus.address) == cell { return bus.byte }
  stored(board, memory, bytes[..bytes.size - 1], cell)
}

// A fault in a latch doesn't change what's stored.
pub proof fn latches_leave_writes_alone(fault: Fault, memory: Memory, bytes: [u8]) {
  require fault.part == memory.latch

  claim every cell: u8 {
    stored(Board.with_fault(fault), memory, bytes, cell)
      == stored(Board.good(), memory, bytes, cell)
  }

  if not bytes.is_empty() {
    latches_leave_writes_alone(fault, memory, bytes[..bytes.size - 1])
  }
}

// The processor reads a byte back.
pub fn Board.read_back(self, memory: Memory, address: u8) -> u8 {
  @read_through(:bus_buffer, memory, address).outer.byte
}

// The picture or sound circuit reads a byte.
pub fn Board.fetch(self, memory: Memory, address: u8) -> u8 {
  @trace_fetch(memory, address).outer.byte
}

// A read's address goes in through an outer part, the latch or the bus buffer, and then the RAM.
// Its data comes back the other way.
pub data ReadTrace { outer: Signals, ram: Signals }

pub fn Board.trace_fetch(self, memory: Memory, address: u8) -> ReadTrace {
  @read_through(memory.latch, memory, address)
}

fn Board.read_through(self, part: Part, memory: Memory, address: u8) -> ReadTrace {
  outer = @masks_of(part)
  ram = @masks_of(memory.ram)
  outer_address = outer.pass_address(address)
  ram_address = ram.pass_address(outer_address)
  ram_byte = ram.pass_data(@cells[Int(memory)][ram_address])
  ReadTrace {
    outer: Signals { address: outer_address, byte: outer.pass_data(ram_byte) },
    ram: Signals { address: ram_address, byte: ram_byte },
  }
}

// Whether a tick comes out of the timer at the end of this clock cycle.
pub inline fn Board.ticks(self, timer: Timer, cycle: Size) -> Bool {
  output: u8 = if (cycle + 1) % timer.period == 0 { bit(timer.line) } else { 0 }
  @masks_of(timer.chip).pass_data(output) != 0
}

// A timer ticks at the end of each period, unless it's the one that has stopped.
pub proof fn only_the_stopped_timer_is_still(stopped: Timer, timer: Timer, cycle: Size) {
  is_due = (cycle + 1) % timer.period == 0
  fault = Fault { part: stopped.chip, defect: :stopped(stopped) }
  claim Board.good().ticks(timer, cycle) == is_due
  claim Board.with_fault(fault).ticks(timer, cycle) == (is_due and timer != stopped)
}

// No fault in a memory's traffic reaches a timer.
pub proof fn wiring_faults_leave_the_timers_alone(fault: Fault, timer: Timer, cycle: Size) {
  require not fault.part.is_timer_chip()

  claim Board.with_fault(fault).ticks(timer, cycle) == Board.good().ticks(timer, cycle)
}

// Counts the ticks that come out of the timer in this many clock cycles.
pub inline fn Board.count_ticks(self, timer: Timer, cycles: Size) -> Int {
  claim result == range_list(0, cycles).count(cycle => @ticks(timer, cycle))

  var count = 0
  for cycle in 0..cycles { count += Int(@ticks(timer, cycle)) }
  count
}
