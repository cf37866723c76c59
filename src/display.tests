import ./board { Board }
import ./faults { catalog }
import ./helpers { broken }

test "a pattern that passes takes one line" {
  expect show(bench.run(Board.good(), :memory(:tiles, :ones)), :plain)
    == "Wrote ff to every address. All 256 bytes read back right.\n"
}

test "a pattern that fails shows each wrong byte at its address" {
  lines = show(bench.run(broken("U2 A0 A4"), :memory(:tiles, :address)), :plain).lines()
  expect lines.size == 18
  expect lines[..4] == [
    "Wrote each address to itself. 128 of 256 bytes read back wrong:",
    "     _0 _1 _2 _3 _4 _5 _6 _7 _8 _9 _a _b _c _d _e _f",
    "  0_ 10 10 12 12 14 14 16 16 18 18 1a 1a 1c 1c 1e 1e",
    "  1_ .. .. .. .. .. .. .. .. .. .. .. .. .. .. .. ..",
  ]
}

test "a timer's rate is shown beside its rating" {
  expect show(bench.run(broken("U8 blink"), :timers), :plain).lines()[..3] == [
    "  timer      ticks a second   rated",
    "  U8 frame               32      32",
    "  U8 blink                0       2",
  ]
}

test "a picture in color has two pixels to a character" {
  var pixels = List.filled(width * height, u8(0))
  pixels[width + 1] = 7
  lines = show(:picture(pixels), :color).lines()
  black = "\u{1b}[38;5;16;48;5;16m"
  expect lines.size == height / 2
  expect lines[0] == "  {black}▀\u{1b}[38;5;16;48;5;231m▀{black}{"▀".repeat(width - 2)}\u{1b}[0m"
}

test "a plain picture has a character for each pixel" {
  lines = show(bench.run(Board.good(), :frame(:columns)), :plain).lines()
  expect lines.size == height
  expect lines[..5] == [
    "  |###  #  ### ### # # ### ### ### ### ###  #  ##   ## ##  ### ### |",
    "  |# # ##    #   # # # #   #     # # # # # # # # # #   # # #   #   |",
    "  |# #  #  ###  ## ### ### ###   # ### ### ### ##  #   # # ##  ##  |",
    "  |# #  #  #     #   #   # # #   # # #   # # # # # #   # # #   #   |",
    "  |### ### ### ###   # ### ###   # ### ### # # ##   ## ##  ### #   |",
  ]
}

test "a sound shows what was written beside what was heard" {
  lines = show(bench.run(broken("U7 D6 high"), :sound(:scale)), :plain).lines()
  expect lines.size == 18
  expect lines[2] == "     0   120   255    632   255       103  | o       #                      |"
}

test "readings that differ never look the same" {
  test = each(bench.all_tests)
  readings = Set.of(catalog.map(fault => bench.symptom(fault, test))).keys()
  for style in Style.all {
    expect Set.of(readings.map(reading => show(reading, style))).size == readings.size
  }
}

test "no two colors are drawn alike" {
  expect Set.of(Color.all.map(color => color.terminal_code)).size == 16
  expect Set.of(Color.all.map(color => copy color.symbol)).size == 16
}
