import ./helpers { broken, pin_named }

test "the pins go by part, with each part's data bits before its address lines" {
  var codes = List<Text>()
  for chip in 1..=7 {
    for line in 0..8 { codes.push("U{chip} D{line}") }
    for line in 0..(if chip <= 5 { 8 } else { 5 }) { codes.push("U{chip} A{line}") }
  }

  expect all_pins.map(pin => pin.code()) == codes and codes.size == 106
}

// Writes four bytes, of which one has D0 high, and probes this line of U1, U2 and U3.
fn counts(board: Board, line: Str) -> List<Int> {
  ["U1", "U2", "U3"].map(label => count_high(board, pin_named("{label} {line}"), [1, 0, 0, 0]))
}

test "a stuck bit shows from its own part on toward the screen" {
  expect counts(Board.good(), "D0") == [1, 1, 1]
  expect counts(broken("U1 D0 high"), "D0") == [4, 4, 4]
  expect counts(broken("U2 D0 high"), "D0") == [1, 4, 4]
  expect counts(broken("U3 D0 low"), "D0") == [1, 1, 0]
}

test "joined lines show from the latch on to the RAM, and the bus buffer's only there" {
  expect counts(Board.good(), "A1") == [2, 2, 2]
  expect counts(broken("U1 A0 A1"), "A1") == [1, 2, 2]
  expect counts(broken("U2 A0 A1"), "A1") == [2, 1, 2]
  expect counts(broken("U3 A0 A1"), "A1") == [2, 1, 1]
}
