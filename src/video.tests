import ./helpers { broken }

// Draws a blank screen with one tile in its corner, and one sprite whose shape is a single dot.
fn draw_scene(fresh: Board, code: u8, sprite: [u8]) -> List<u8> {
  var board = copy fresh, tiles = List.filled(256, u8(0)), sprites = List.filled(256, u8(0))
  tiles[0] = code
  tiles[colors_start] = 0x12
  sprites[sprite_size + 1] = 0x20
  sprites[sprites_start..][..sprite.size].copy_from(sprite)
  board.load(:tiles, tiles)
  board.load(:sprites, sprites)
  draw(board)
}

fn corner(pixels: [u8]) -> Text {
  List
    .filled_by(tile_height, y => pixels[y * width..][..tile_width].map(color => "{color}").join(""))
    .join(" ")
}

test "a tile can be upside down or inverse" {
  letter = art.glyph('L')
  expect corner(draw_scene(Board.good(), letter, [])) == "2111 2111 2111 2111 2221"
  expect corner(draw_scene(Board.good(), letter | 0x40, [])) == "2221 2111 2111 2111 2111"
  expect corner(draw_scene(Board.good(), letter | 0x80, [])) == "1222 1222 1222 1222 1112"
}

test "a stuck bit turns one letter into another" {
  expect corner(draw_scene(broken("U3 D0 low"), art.glyph('L'), []))
    == corner(draw_scene(Board.good(), art.glyph('K'), []))
}

test "a sprite covers the tiles, and wraps around" (x: u8, y: u8) {
  var expected = draw_scene(Board.good(), 0, [])
  (dot_x, dot_y) = ((Int(x) + 2) % 64, (Int(y) + 1) % 64)
  if dot_y < height { expected[dot_y * width + dot_x] = 9 }
  expect draw_scene(Board.good(), 0, [x, y, 1, 9]) == expected
}

test "color 0 hides a sprite" {
  expect draw_scene(Board.good(), 0, [0, 0, 1, 0]) == draw_scene(Board.good(), 0, [])
}
