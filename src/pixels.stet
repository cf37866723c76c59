// What the manual says that each pixel is, in terms of the bytes that the circuit fetches for it.
// `draw` is proved to match this, so a fault in any of those bytes reaches the picture.
part of video

// The color at a point, once the tiles and this many sprites are drawn.
spec fn pixel(board: Board, sprites: Int, x: Int, y: Int) -> u8 {
  require 0 <= x < 64, 0 <= y < 40, sprites <= 16

  if sprites <= 0 { return tile_dot(board, cell_at(x, y), x % 4, y % 5) }
  sprite = sprites - 1
  sprite_dot(board, sprite, across(board, sprite, x), down(board, sprite, y))
    else pixel(board, sprite, x, y)
}

spec fn cell_at(x: Int, y: Int) -> Int { y / 5 * 16 + x / 4 }

// The color at a point within a tile.
spec fn tile_dot(board: Board, cell: Int, x: Int, y: Int) -> u8 {
  opaque

  require 0 <= cell < 128, 0 <= x < 4, 0 <= y < 5

  code = board.fetch(:tiles, u8(cell))
  colors = board.fetch(:tiles, u8(0x80 + cell))
  row = character_rom[Int(code % 64) * 5 + if is_set(code, 6) { 4 - y } else { y }]
  if is_set(row, 7 - x) != is_set(code, 7) { colors % 16 } else { colors / 16 }
}

// The color at a point that's measured from a sprite's corner, or none if the sprite isn't there.
spec fn sprite_dot(board: Board, sprite: Int, x: Int, y: Int) -> u8? {
  require 0 <= sprite < 16, x >= 0, y >= 0

  shape = sprite_byte(board, sprite, 2) % 16
  color = sprite_byte(board, sprite, 3) % 16
  if color == 0 or x >= 8 or y >= 8 { return none }
  if is_set(board.fetch(:sprites, u8(8 * Int(shape) + y)), 7 - x) { color } else { none }
}

spec fn across(board: Board, sprite: Int, x: Int) -> Int {
  require 0 <= sprite < 16

  (x - sprite_byte(board, sprite, 0)).floor_mod(64)
}

spec fn down(board: Board, sprite: Int, y: Int) -> Int {
  require 0 <= sprite < 16

  (y - sprite_byte(board, sprite, 1)).floor_mod(64)
}

spec fn sprite_byte(board: Board, sprite: Int, offset: Int) -> u8 {
  require 0 <= sprite < 16, 0 <= offset < 4

  board.fetch(:sprites, u8(0x80 + 4 * sprite + offset))
}

spec fn is_set(byte: u8, bit: Int) -> Bool {
  require 0 <= bit < 8

  (byte >> bit) & 1 == 1
}

// The rest of this file is for the proof, and says how far the drawing has got.

spec fn has_tiles_before(board: Board, pixels: [u8], cell: Int, line: Int, column: Int) -> Bool {
  pixels.size == 2560 and every at in 0..2560 {
    (x, y) = (at % 64, at / 64)
    20 * cell_at(x, y) + 4 * (y % 5) + x % 4 >= 20 * cell + 4 * line + column
      or pixels[at] == pixel(board, 0, x, y)
  }
}

spec fn has_sprites(board: Board, pixels: [u8], count: Int) -> Bool {
  count <= 16
    and pixels.size == 2560
    and every at in 0..2560 { pixels[at] == pixel(board, count, at % 64, at / 64) }
}

spec fn has_sprite_before(board: Board, pixels: [u8], sprite: Int, line: Int, column: Int) -> Bool {
  0 <= sprite < 16 and pixels.size == 2560 and every at in 0..2560 {
    (x, y) = (at % 64, at / 64)
    is_drawn = 64 * down(board, sprite, y) + across(board, sprite, x) < 64 * line + column
    pixels[at] == if is_drawn { pixel(board, sprite + 1, x, y) } else { pixel(board, sprite, x, y) }
  }
}

proof fn next_sprite_dot(board: Board, pixels: [u8], sprite: Int, line: Int, x: Int) {
  require 0 <= x < 8, 0 <= line < 8, has_sprite_before(board, pixels, sprite, line, x)

  here = (Int(sprite_byte(board, sprite, 1)) + line) % 64 * 64
    + (Int(sprite_byte(board, sprite, 0)) + x) % 64
  claim if here < 2560 {
    drawn = if sprite_dot(board, sprite, x, line) is some(color) {
      pixels.with_item_at(here, color)
    } else {
      pixels
    }

    has_sprite_before(board, drawn, sprite, line, x + 1)
  }
}

proof fn bits_of(byte: u8) {
  claim byte & 0x0f == byte % 16 and byte & 0x3f == byte % 64 and byte >> 4 == byte / 16
  claim (byte & 0x40 != 0) == is_set(byte, 6) and (byte & 0x80 != 0) == is_set(byte, 7)
}
