// Turns a reading into text for the terminal.
import ./bench { Pattern, Reading }
import ./board { clock_hz }
import ./faults { Timer }

pub fn show(reading: Reading) -> Text {
  match reading {
    :bytes(pattern, bytes) => show_bytes(pattern, bytes)
    :rates(rates) => show_rates(rates)
  }
}

table what_was_written(pattern: Pattern) -> Str {
  :zeros   => "00 to every address"
  :ones    => "ff to every address"
  :checker => "55 to even addresses and aa to odd ones"
  :address => "each address to itself"
}

// Shows the bytes that came back wrong, in a grid by address.
fn show_bytes(pattern: Pattern, bytes: [u8]) -> Text {
  var grid = "    ", wrong = 0
  for column in 0..16 { grid.add(" _{column.hex(1)}") }
  for address, byte in bytes {
    if address % 16 == 0 { grid.add("\n  {(address / 16).hex(1)}_") }
    if byte == pattern.byte_at(u8(address)) {
      grid.add(" ..")
    } else {
      grid.add(" {byte.hex(2)}")
      wrong += 1
    }
  }

  heading = "Wrote {what_was_written(pattern)}."
  if wrong == 0 { return "{heading} All {bytes.size} bytes read back right.\n" }
  "{heading} {wrong} of {bytes.size} bytes read back wrong:\n{grid}\n"
}

fn show_rates(rates: [Int]) -> Text {
  var text = "  timer      ticks a second   rated\n"
  for index, timer in Timer.all {
    measured = "{rates[index]}".pad_start(17)
    rated = "{clock_hz / timer.period}".pad_start(8)
    text.add("  {timer.chip.label} {timer.name.pad_end(5)}{measured}{rated}\n")
  }

  text
}
