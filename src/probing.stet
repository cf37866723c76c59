// The logic probe, which touches one pin and watches the board's own traffic go by.
import ./board { Board, Memory }
import ./faults { Fault, Line, Part }

// Both kinds watch the same traffic. One counts it, and the other only lights a lamp.
pub type Probe = counter | lamp

// What a line did while it was watched. The lamp probe shows this and nothing more.
pub type Activity = low | high | pulsing

// Returns the activity of a line that was high in this many of the accesses.
pub fn activity_of(high: Int, accesses: Int) -> Activity {
  if high == 0 { :low } else if high == accesses { :high } else { :pulsing }
}

pub type Wire = data_bit(Line) | address_line(Line)
pub data Pin { part: Part, wire: Wire }

// The timer chips have no pins to probe.
pub const all_pins: List<Pin> = Part.all.flat_map(part => pins_of(part))

fn pins_of(part: Part) -> List<Pin> {
  var wires = List<Wire>()
  if not part.is_timer_chip() {
    for line in 0..8 { wires.push(:data_bit(line)) }
  }

  for line in 0..part.address_lines { wires.push(:address_line(line)) }
  wires.map(wire => Pin { part, wire })
}

// Returns the pin as the learner types it, such as "U3 A5".
pub fn Pin.code(self) -> Text {
  match @wire {
    :data_bit(line) => "{@part.label} D{line}"
    :address_line(line) => "{@part.label} A{line}"
  }
}

// Which RAM is written while a part is probed.
table memory_for(part: Part) -> Memory? {
  :bus_buffer or :tile_ram or :tile_latch => :tiles
  :sprite_ram or :sprite_latch            => :sprites
  :tone_ram or :tone_latch                => :tone
  :video_timers or :tone_timers           => none
}

// The processor writes these bytes, and then the picture or sound circuit fetches each address.
// Returns how often the pin is high: in the writes for the bus buffer, and else in the fetches.
pub fn count_high(switched_on: Board, pin: Pin, bytes: [u8]) -> Int {
  claim memory_for(pin.part) is some(memory)
    and result == times_high(loaded(switched_on, memory, bytes), pin, memory, bytes)

  memory = memory_for(pin.part) else panic("a timer chip can't be probed")
  board = loaded(switched_on, memory, bytes)
  var count = 0
  for address, byte in bytes { count += Int(is_high(board, pin, memory, u8(address), byte)) }
  count
}

fn loaded(switched_on: Board, memory: Memory, bytes: [u8]) -> Board {
  var board = copy switched_on
  board.load(memory, bytes)
  board
}

fn is_high(board: Board, pin: Pin, memory: Memory, address: u8, written: u8) -> Bool {
  signals = if pin.part == :bus_buffer {
    board.trace_write(address, written)
  } else {
    fetch = board.trace_fetch(memory, address)
    if pin.part == memory.ram { fetch.ram } else { fetch.outer }
  }

  match pin.wire {
    :data_bit(line) => (signals.byte >> line) & 1 == 1
    :address_line(line) => (signals.address >> line) & 1 == 1
  }
}

spec fn times_high(board: Board, pin: Pin, memory: Memory, bytes: [u8]) -> Int {
  last = bytes.last() else return 0
  earlier = bytes[..bytes.size - 1]
  times_high(board, pin, memory, earlier)
    + Int(is_high(board, pin, memory, u8.wrap(earlier.size), last))
}

// Whether the pin comes before the faulty part, on the way that the faulty lines' signals travel.
pub spec fn comes_before(pin: Pin, fault: Fault) -> Bool {
  if pin.part == :bus_buffer { return fault.part != :bus_buffer }
  any memory: Memory {
    match (fault.defect, pin.wire) {
      (:stuck(_, _), :data_bit(_)) => pin.part == memory.ram and fault.part == memory.latch
      (:joined(_, _), :address_line(_)) => pin.part == memory.latch and fault.part == memory.ram
      else => false
    }
  }
}

// A faulty line reads as good until its signal reaches the faulty part.
pub proof fn reads_as_good_before_the_fault(fault: Fault, pin: Pin, bytes: [u8]) {
  require comes_before(pin, fault) and not pin.part.is_timer_chip()
  require bytes.size <= 1 << pin.part.address_lines

  claim if count_high(Board.with_fault(fault), pin, bytes) returns count {
    if count_high(Board.good(), pin, bytes) returns normal { count == normal }
  }

  if memory_for(pin.part) is some(memory) {
    faulty = loaded(Board.with_fault(fault), memory, bytes)
    good = loaded(Board.good(), memory, bytes)
    if fault.part == memory.latch { board.latches_leave_writes_alone(fault, memory, bytes) }
    same_levels_count_alike(faulty, good, pin, memory, bytes)
  }
}

proof fn same_levels_count_alike(one: Board, other: Board, pin: Pin, memory: Memory, bytes: [u8]) {
  require every address: u8, byte: u8 {
    is_high(one, pin, memory, address, byte) == is_high(other, pin, memory, address, byte)
  }

  claim times_high(one, pin, memory, bytes) == times_high(other, pin, memory, bytes)

  if not bytes.is_empty() {
    same_levels_count_alike(one, other, pin, memory, bytes[..bytes.size - 1])
  }
}
