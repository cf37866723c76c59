fn parse(text: Str) -> Fault? { Fault.parse(text.words().list()) }

test "the catalog has each stuck bit, pair of address lines and timer once" {
  expect catalog.size == 5 * (16 + 28) + 2 * (16 + 10) + 5
  expect Set.of(catalog).size == catalog.size
}

test "every fault can be typed by its code" {
  for fault in catalog { expect parse(fault.code()) == fault }
}

test "a code may be in any order and either case" {
  expect parse("a4 A1 u2") == Fault { part: :tile_ram, defect: :joined(1, 4) }
  expect Part.parse("u7") == :tone_latch
}

test "a fault that the board can't have is refused" {
  expect parse(each("", "U2", "U2 D8 low", "U2 A1 A1", "U6 A0 A5", "U8 tempo", "U9 D0 low")) is none
}

test "a description names the defect and the part" {
  expect parse("U4 D3 high")?.description() == "data bit D3 is stuck high in U4, the sprite RAM"
  expect parse("U3 A5 A1")?.description()
    == "address lines A1 and A5 are joined in U3, the tile latch"
  expect parse("U9 fade")?.description() == "the fade timer has stopped in U9, the tone timers"
}
