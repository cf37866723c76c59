test "the ROM has 64 glyphs that all look different, and each has a name of its own" {
  expect character_rom.size == 64 * tile_height
  expect Set.of(
    List.filled_by(64, code => copy character_rom[code * tile_height..][..tile_height])
  ).size == 64
  expect glyph_names.size == 64 and Set.of(glyph_names.bytes).size == 64
}

test "a drawing is packed a row at a time" {
  expect character_rom[glyph('L') * tile_height..][..tile_height] == [0x80, 0x80, 0x80, 0x80, 0xe0]
  expect shapes.size == Shape.all.size * sprite_size
}
