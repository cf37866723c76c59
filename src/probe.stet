// The logic probe, which touches one pin and watches the board's own traffic go by.
import ./board { Board, Memory }
import ./faults { Line, Part }

pub type Wire = data_bit(Line) | address_line(Line)
pub data Pin { part: Part, wire: Wire }

// The timer chips have no pins to probe.
pub const all_pins: List<Pin> = Part.all.flat_map(part => pins_of(part))

fn pins_of(part: Part) -> List<Pin> {
  var wires = List<Wire>()
  if part.address_lines > 0 {
    for line in 0..8 { wires.push(:data_bit(line)) }
  }

  for line in 0..part.address_lines { wires.push(:address_line(line)) }
  wires.map(wire => Pin { part, wire })
}

// Returns the pin as the learner types it, such as "U3 A5".
pub fn Pin.code(self) -> Text {
  match @wire {
    :data_bit(line) => "{@part.label} D{line}"
    :address_line(line) => "{@part.label} A{line}"
  }
}

// Which RAM is written while a part is probed.
table memory_for(part: Part) -> Memory? {
  :bus_buffer or :tile_ram or :tile_latch => :tiles
  :sprite_ram or :sprite_latch            => :sprites
  :tone_ram or :tone_latch                => :tone
  :video_timers or :tone_timers           => none
}

// The processor writes these bytes, and then the picture or sound circuit fetches each address
// once.
// Returns how often the pin is high: in the writes for the bus buffer, and otherwise in the
// fetches.
pub fn count_high(switched_on: Board, pin: Pin, bytes: [u8]) -> Int {
  memory = memory_for(pin.part) else panic("a timer chip can't be probed")
  var board = copy switched_on
  board.load(memory, bytes)

  var count = 0
  for address, byte in bytes { count += Int(is_high(board, pin, memory, u8(address), byte)) }
  count
}

fn is_high(board: Board, pin: Pin, memory: Memory, address: u8, written: u8) -> Bool {
  signals = if pin.part == :bus_buffer {
    board.trace_write(address, written)
  } else {
    fetch = board.trace_fetch(memory, address)
    if pin.part == memory.ram { fetch.ram } else { fetch.outer }
  }

  match pin.wire {
    :data_bit(line) => (signals.byte >> line) & 1 == 1
    :address_line(line) => (signals.address >> line) & 1 == 1
  }
}
