import ./board { Board }
import ./faults { catalog }
import ./helpers { broken }

test "a pattern that passes takes one line" {
  expect show(bench.run(Board.good(), :memory(:tiles, :ones)), :plain)
    == "Wrote ff to every address. All 256 bytes read back right.\n"
}

test "a pattern that fails shows each wrong byte at its address" {
  lines = show(bench.run(broken("U2 A0 A4"), :memory(:tiles, :address)), :plain).lines()
  expect lines.size == 18
  expect lines[..4] == [
    "Wrote each address to itself. 128 of 256 bytes read back wrong:",
    "     _0 _1 _2 _3 _4 _5 _6 _7 _8 _9 _a _b _c _d _e _f",
    "  0_ 10 10 12 12 14 14 16 16 18 18 1a 1a 1c 1c 1e 1e",
    "  1_ .. .. .. .. .. .. .. .. .. .. .. .. .. .. .. ..",
  ]
}

test "a timer's rate is shown beside its rating" {
  expect show(bench.run(broken("U8 blink"), :timers), :plain).lines()[..3] == [
    "  timer      ticks a second   rated",
    "  U8 frame               32      32",
    "  U8 blink                0       2",
  ]
}

test "a pin is steady only if it's never high or always high" {
  (high, accesses, line) = each(
    (0, 256, "Steady low: high for 0 of 256 accesses.\n"),
    (1, 256, "Pulsing: high for 1 of 256 accesses.\n"),
    (32, 256, "Pulsing: high for 32 of 256 accesses.\n"),
    (255, 256, "Pulsing: high for 255 of 256 accesses.\n"),
    (32, 32, "Steady high: high for 32 of 32 accesses.\n"),
  )
  expect show(:pulses(high, accesses), each(Style.all)) == line
}

test "a pin's activity is shown with no count" {
  (high, accesses, line) = each(
    (0, 256, "Steady low.\n"),
    (1, 256, "Pulsing.\n"),
    (32, 256, "Pulsing.\n"),
    (255, 256, "Pulsing.\n"),
    (32, 32, "Steady high.\n"),
  )
  expect show(:activity(probing.activity_of(high, accesses)), each(Style.all)) == line
}

test "a picture in color has two pixels to a character" {
  var pixels = List.filled(width * height, u8(0))
  pixels[width + 1] = 7
  lines = show(:picture(pixels), :color).lines()
  black = "\u{1b}[38;5;16;48;5;16m"
  expect lines.size == height / 2
  expect lines[0] == "  {black}▀\u{1b}[38;5;16;48;5;231m▀{black}{"▀".repeat(width - 2)}\u{1b}[0m"
}

test "a plain picture has a character for each pixel" {
  lines = show(bench.run(Board.good(), :frame(:columns)), :plain).lines()
  expect lines.size == height
  expect lines[..5] == [
    "  |###  #  ### ### # # ### ### ### ### ###  #  ##   ## ##  ### ### |",
    "  |# # ##    #   # # # #   #     # # # # # # # # # #   # # #   #   |",
    "  |# #  #  ###  ## ### ### ###   # ### ### ### ##  #   # # ##  ##  |",
    "  |# #  #  #     #   #   # # #   # # #   # # # # # #   # # #   #   |",
    "  |### ### ### ###   # ### ###   # ### ### # # ##   ## ##  ### #   |",
  ]
}

test "a sound shows what was written beside what was heard" {
  lines = show(bench.run(broken("U7 D6 high"), :sound(:scale)), :plain).lines()
  expect lines.size == 18
  expect lines[2] == "     0   120   255    632   255       103  | o       #                      |"
}

test "no two colors are drawn alike" {
  expect Set.of(Color.all.map(color => color.terminal_code)).size == 16
  expect Set.of(Color.all.map(color => copy color.symbol)).size == 16
}

// Of the standard 256 colors, 16 to 231 are a cube with six levels a side, and the rest are grays.
fn red_green_blue(code: Int) -> (Int, Int, Int) {
  require 16 <= code < 256  // Each terminal has its own idea of the first 16.

  if code >= 232 {
    gray = 8 + 10 * (code - 232)
    return (gray, gray, gray)
  }

  levels = [0, 95, 135, 175, 215, 255]
  place = code - 16
  (levels[place / 36], levels[place / 6 % 6], levels[place % 6])
}

// The next three are WCAG's formula.
fn linear(level: Int) -> F64 {
  share = F64(level) / 255.0
  if share <= 0.04045 { share / 12.92 } else { ((share + 0.055) / 1.055).pow(2.4) }
}

fn luminance(code: Int) -> F64 {
  (red, green, blue) = red_green_blue(code)
  0.2126 * linear(red) + 0.7152 * linear(green) + 0.0722 * linear(blue)
}

fn contrast(lighter: Int, darker: Int) -> F64 {
  (luminance(lighter) + 0.05) / (luminance(darker) + 0.05)
}

test "the formula for contrast gives the known ratios against black" {
  (code, ratio) = each((16, "1.00"), (17, "1.17"), (196, "5.25"), (244, "5.32"), (231, "21.00"))
  expect contrast(code, 16).to_fixed(2) == ratio
}

test "every other color has a contrast of at least 1.5 to 1 against black" {
  color = each(Color.all.filter(color => color != :black))
  expect contrast(color.terminal_code, Color.black.terminal_code) >= 1.5
}

// These read the screen back, as a learner would.
fn number(word: Str, radix: Int = 10) -> Int { word.parse_digits(radix) else panic("not a number") }

fn read_bytes(text: Str, pattern: Pattern) -> List<u8> {
  var bytes = List.filled_by(256, address => pattern.byte_at(u8(address))), wrong = 0
  for row, line in text.lines().last_items(16) {
    if line.ends_with("All 256 bytes read back right.") { return bytes }
    for column, word in line.words().list()[1..] {
      if word == ".." { continue }
      bytes[16 * row + column] = u8(number(word, 16))
      wrong += 1
    }
  }

  expect text.contains(" {wrong} of 256 bytes read back wrong")
  bytes
}

fn color_where(is_it: fn(Color) -> Bool) -> u8 {
  u8(Color.all.find_where(is_it) else panic("no such color"))
}

fn read_plain(text: Str) -> List<u8> {
  text.lines().flat_map(line => {
    line.bytes[3..line.size - 1].map(symbol => color_where(color => color.symbol[0] == symbol))
  })
}

fn read_color(text: Str) -> List<u8> {
  var pixels = List<u8>()
  for line in text.lines() {
    var upper = List<u8>(), lower = List<u8>()
    for piece in line.trim_suffix("\u{1b}[0m").split('\u{1b}').list()[1..] {
      (codes, some(blocks)) = piece.cut('m') else panic("not a color")
      ["[38", "5", ink, "48", "5", paper] = codes.split(';').list()[..] else panic("not a color")
      upper.grow_by(blocks.count("▀"), color_where(color => color.terminal_code == number(ink)))
      lower.grow_by(blocks.count("▀"), color_where(color => color.terminal_code == number(paper)))
    }

    pixels += upper + lower
  }

  pixels
}

fn read_notes(text: Str, melody: Melody) -> List<Note> {
  var notes = List<Note>()
  for beat, line in text.lines()[2..] {
    cells = line.cut('|').0.words().map(word => number(word))
    expect cells[..3]
      == [beat, 8 * Int(melody.score()[2 * beat]), Int(melody.score()[2 * beat + 1])]
    notes.push(Note { hz: cells[3], loudness: u8(cells[4]), fades_to: u8(cells[5]) })
  }

  notes
}

fn read_screen(text: Str, test: bench.Test, style: Style) -> Reading {
  match test {
    :memory(_, pattern) => :bytes(pattern, read_bytes(text, pattern))
    :frame(_) => :picture(if style == :color { read_color(text) } else { read_plain(text) })
    :sound(melody) => :notes(melody, read_notes(text, melody))
    :timers => :rates(text.lines()[1..].map(line => number(line.words().list()[2])))
    :pin(:counter, _) => {
      numbers = text.words().filter_map(word => word.parse_digits(10))
      :pulses(numbers[0], numbers[1])
    }
    :pin(:lamp, _) => match text {
      "Steady low.\n" => :activity(:low)
      "Steady high.\n" => :activity(:high)
      "Pulsing.\n" => :activity(:pulsing)
      else => panic("not an activity")
    }
  }
}

// It follows that readings which differ never look the same.
test "every reading that any fault gives can be read back from the screen" {
  (test, style) = (each(bench.tests_with(each(probing.Probe.all))), each(Style.all))
  for reading in Set.of(catalog.map(fault => bench.symptom(fault, test))) {
    expect read_screen(show(reading, style), test, style) == reading
  }
}

test "even one wrong byte is shown" (pattern: Pattern, address: u8, byte: u8) {
  var bytes = List.filled_by(256, at => pattern.byte_at(u8(at)))
  bytes[address] = byte
  expect read_bytes(show(:bytes(pattern, bytes), :plain), pattern) == bytes
}

test "each pattern is what its heading says" {
  (pattern, words, sample) = each(
    (Pattern.zeros, "00 to every address", [0x00, 0x00, 0x00]),
    (Pattern.ones, "ff to every address", [0xff, 0xff, 0xff]),
    (Pattern.checker, "55 to even addresses and aa to odd ones", [0x55, 0xaa, 0xaa]),
    (Pattern.address, "each address to itself", [0x00, 0x01, 0xff]),
  )
  expect what_was_written(pattern) == words
  expect [0, 1, 255].map(address => Int(pattern.byte_at(u8(address)))) == sample
}
