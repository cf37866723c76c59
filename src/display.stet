// Turns a reading into text for the terminal.
import ./bench { Pattern, Reading }
import ./board { clock_hz }
import ./faults { Timer }
import ./probing { Activity }
import ./tone { Melody, Note, hz_step }
import ./video { Color, height, width }

pub type Style = color | plain

pub fn show(reading: Reading, style: Style) -> Text {
  match reading {
    :bytes(pattern, bytes) => show_bytes(pattern, bytes)
    :picture(pixels) => if style == :color { color_picture(pixels) } else { plain_picture(pixels) }
    :notes(melody, notes) => show_notes(melody, notes)
    :rates(rates) => show_rates(rates)
    :pulses(high, accesses) => show_pulses(high, accesses)
    :activity(activity) => "{words_for(activity)}.\n"
  }
}

table what_was_written(pattern: Pattern) -> Str {
  :zeros   => "00 to every address"
  :ones    => "ff to every address"
  :checker => "55 to even addresses and aa to odd ones"
  :address => "each address to itself"
}

// Shows the bytes that came back wrong, in a grid by address.
fn show_bytes(pattern: Pattern, bytes: [u8]) -> Text {
  var grid = "    ", wrong = 0
  for column in 0..16 { grid.add(" _{column.hex(1)}") }
  for address, byte in bytes {
    if address % 16 == 0 { grid.add("\n  {(address / 16).hex(1)}_") }
    if byte == pattern.byte_at(u8(address)) {
      grid.add(" ..")
    } else {
      grid.add(" {byte.hex(2)}")
      wrong += 1
    }
  }

  heading = "Wrote {what_was_written(pattern)}."
  if wrong == 0 { return "{heading} All {bytes.size} bytes read back right.\n" }
  "{heading} {wrong} of {bytes.size} bytes read back wrong:\n{grid}\n"
}

// Each character is two pixels: an upper half block in one color, on a background of the other.
fn color_picture(pixels: [u8]) -> Text {
  var text = ""
  for y in 0..height by 2 {
    text.add("  ")
    var current: (u8, u8)? = none
    for x in 0..width {
      pair = (pixels[y * width + x], pixels[(y + 1) * width + x])
      if current != pair {
        text.add(
          "\u{1b}[38;5;{Color.all[pair.0].terminal_code};48;5;{Color.all[pair.1].terminal_code}m"
        )
        current = pair
      }

      text.add("▀")
    }

    text.add("\u{1b}[0m\n")
  }

  text
}

fn plain_picture(pixels: [u8]) -> Text {
  var text = ""
  for row in pixels.chunks(width) {
    text.add("  |")
    for pixel in row { text.add(Color.all[pixel].symbol) }
    text.add("|\n")
  }

  text
}

const chart_width = 32

// Shows what was written beside what was heard, with a chart of both pitches.
fn show_notes(melody: Melody, notes: [Note]) -> Text {
  score = melody.score()
  var text = "          written           heard          pitch (o written, # heard)\n"
  text.add("  beat    Hz  loud     Hz  loud  fades to\n")
  for beat, note in notes {
    written_hz = hz_step * score[2 * beat]
    var chart = List.filled(chart_width, u8(' '))
    chart[chart_column(written_hz)] = 'o'
    if note.hz > 0 { chart[chart_column(note.hz)] = '#' }

    text.add("{cell(beat, 6)}{cell(written_hz, 6)}{cell(score[2 * beat + 1], 6)}")
    text.add("{cell(note.hz, 7)}{cell(note.loudness, 6)}{cell(note.fades_to, 10)}")
    text.add("  |{chart.utf8_lossy()}|\n")
  }

  text
}

fn chart_column(hz: Int) -> Int { hz * chart_width / (256 * hz_step) }

fn cell(number: Int, size: Size) -> Text { "{number}".pad_start(size) }

fn show_rates(rates: [Int]) -> Text {
  var text = "  timer      ticks a second   rated\n"
  for index, timer in Timer.all {
    measured = cell(rates[index], 17)
    rated = cell(clock_hz / timer.period, 8)
    text.add("  {timer.chip.label} {timer.name.pad_end(5)}{measured}{rated}\n")
  }

  text
}

table words_for(activity: Activity) -> Str {
  :low     => "Steady low"
  :high    => "Steady high"
  :pulsing => "Pulsing"
}

fn show_pulses(high: Int, accesses: Int) -> Text {
  "{words_for(probing.activity_of(high, accesses))}: high for {high} of {accesses} accesses.\n"
}
