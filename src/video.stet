// The picture circuit, which draws whatever it fetches from the two memories.
//
// Tile memory has a code for each of 16 by 8 cells, and then a color byte for each.
// Sprite memory has 16 shapes of 8 bytes, and then 16 sprites of 4 bytes.
part pixels

import ./art { character_rom, sprite_size, tile_height, tile_width }
import ./board { Board }

pub const columns = 16
pub const rows = 8
pub const width = columns * tile_width
pub const height = rows * tile_height

pub const colors_start = 0x80
pub const sprites_start = 0x80
pub const sprite_count = 16

// A color is shown as one of the terminal's 256 colors, or else as a character. Each needs a
// contrast of at least 1.5 to 1 against black, or a dim screen could hide it.
pub table Color | terminal_code: Int | symbol: Str {
  black         | 16                 | " "
  navy          | 19                 | "."
  plum          | 53                 | ":"
  forest        | 22                 | ","
  brown         | 130                | "="
  slate         | 240                | "-"
  silver        | 250                | "+"
  white         | 231                | "#"
  red           | 160                | "%"
  orange        | 208                | "&"
  yellow        | 226                | "@"
  green         | 40                 | "x"
  blue          | 39                 | "o"
  lavender      | 103                | "~"
  pink          | 211                | "*"
  peach         | 223                | "$"
}

// The low six bits of a tile's code choose its glyph.
const upside_down: u8 = 0x40
const inverse: u8 = 0x80

// Returns the number of a Color for each pixel, row by row.
pub fn draw(board: Board) -> List<u8> {
  claim result.size == width * height
  claim every at, color in result { color == pixel(board, sprite_count, at % width, at / width) }

  var pixels = List.filled(width * height, u8(0))
  for cell in 0..columns * rows { draw_tile(board, cell, edit pixels) }
  for sprite in 0..sprite_count { draw_sprite(board, sprite, edit pixels) }
  pixels
}

fn draw_tile(board: Board, cell: Int, edit pixels: [u8]) {
  proved require 0 <= cell < columns * rows and has_tiles_before(board, pixels, cell, 0, 0)
  claim has_tiles_before(board, pixels, cell + 1, 0, 0)

  code = board.fetch(:tiles, u8(cell))
  colors = board.fetch(:tiles, u8(colors_start + cell))
  (ink, paper) = (colors & 0x0f, colors >> 4)
  glyph_start = Int(code & 0x3f) * tile_height
  corner = cell / columns * tile_height * width + cell % columns * tile_width

  for y in 0..tile_height {
    var row =
      character_rom[glyph_start + if code & upside_down == 0 { y } else { tile_height - 1 - y }]
    if code & inverse != 0 { row = ~row }
    for x in 0..tile_width {
      invariant has_tiles_before(board, pixels, cell, y, x)

      proof bits_of(code)
      pixels[corner + y * width + x] = if is_lit(row, x) { ink } else { paper }
    }
  }
}

// A sprite's bytes are its x, y, shape and color. Color 0 hides it. The position counters have six
// bits, so a sprite wraps around at 64, which is the right edge, and some way below the bottom.
fn draw_sprite(board: Board, sprite: Int, edit pixels: [u8]) {
  proved require 0 <= sprite < sprite_count and has_sprites(board, pixels, sprite)
  claim has_sprites(board, pixels, sprite + 1)

  entry = u8(sprites_start + 4 * sprite)
  left = Int(board.fetch(:sprites, entry))
  top = Int(board.fetch(:sprites, entry + 1))
  shape = board.fetch(:sprites, entry + 2) & 0x0f
  color = board.fetch(:sprites, entry + 3) & 0x0f
  if color == 0 { return }

  for line in 0..sprite_size {
    invariant has_sprite_before(board, pixels, sprite, line, 0)

    y = (top + line) % 64
    if y >= height { continue }
    row = board.fetch(:sprites, shape * sprite_size + u8(line))
    for x in 0..sprite_size {
      invariant has_sprite_before(board, pixels, sprite, line, x)

      proof next_sprite_dot(board, pixels, sprite, line, x)
      if is_lit(row, x) { pixels[y * width + (left + x) % 64] = color }
    }
  }
}

fn is_lit(row: u8, x: Int) -> Bool {
  claim if 0 <= x < 8 {
    result == is_set(row, 7 - x) and result != is_set(~row, 7 - x)
  }

  row & (0x80 >> x) != 0
}
