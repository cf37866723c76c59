// What the processor writes to tile and sprite memory, for the game and for each test card.
import ./art { Shape, glyph, sprite_size, tile_height }
import ./board { Board, clock_hz }
import ./video { Color, colors_start, columns, rows, sprite_count, sprites_start }

pub type Screen = game | later | columns | rows | sprites

// Each memory's contents, as the processor means them to be.
type Images { tiles: [u8; 256] = [0; 256], sprites: [u8; 256] = [0; 256] }

data Sprite { x: Int, y: Int, shape: Int, color: Color }

pub fn load(edit board: Board, screen: Screen) {
  images = match screen {
    :game => game(board, 0)
    :later => game(board, clock_hz / 2)
    :columns => numbered_cells((column, _) => column)
    :rows => numbered_cells((_, row) => row)
    :sprites => numbered_sprites()
  }

  board.load(:tiles, images.tiles)
  board.load(:sprites, images.sprites)
}

fn Images.put_tile(edit self, column: Int, row: Int, code: u8, ink: Color, paper: Color) {
  cell = row * columns + column
  @tiles[cell] = code
  @tiles[colors_start + cell] = u8(16 * Int(paper) + Int(ink))
}

fn Images.put_sprite(edit self, slot: Int, sprite: Sprite) {
  entry = [u8(sprite.x), u8(sprite.y), u8(sprite.shape), u8(Int(sprite.color))]
  @sprites[sprites_start + 4 * slot..][..4].copy_from(entry)
}

// A row of glyphs, with a hex digit for each one's ink and paper.
data SceneRow { glyphs: Str, inks: Str, papers: Str }

const village = [
  SceneRow { glyphs: `MOTH  01250  vvv`, inks: "aaaa007777700888", papers: "0000000000000000" },
  SceneRow { glyphs: `  .   '  ,   . '`, inks: "0070006007000706", papers: "1111111111111111" },
  SceneRow { glyphs: `,    .     '    `, inks: "6000070000070000", papers: "1111111111111111" },
  SceneRow { glyphs: `  '     .     , `, inks: "0060000070000060", papers: "1111111111111111" },
  SceneRow { glyphs: `/#\       /\  o `, inks: "8880000000440030", papers: "1111111111111111" },
  SceneRow { glyphs: `:n:==^ |  :n==|^`, inks: "a0a66b0500a0664b", papers: "ddd1111111551111" },
  SceneRow { glyphs: `~"~~"~~~"~~"~~"~`, inks: "bebbabbb7bbebbab", papers: "3333333333333333" },
  SceneRow { glyphs: `                `, inks: "0000000000000000", papers: "0000000000000000" },
]

fn color_at(digits: Str, column: Int) -> Color {
  Color.all[digits[column].to_digit(16) else panic("a color is a hex digit")]
}

// The game after this many clock cycles. It knows the time only by counting its timers' ticks.
fn game(board: Board, cycles: Size) -> Images {
  var images = Images {}
  for row, scene in village {
    for column, name in scene.glyphs.bytes {
      images.put_tile(
        column,
        row,
        glyph(name),
        color_at(scene.inks, column),
        color_at(scene.papers, column),
      )
    }
  }

  is_blinked = board.count_ticks(:blink, cycles) % 2 == 1
  for at, name in (if is_blinked { " PRESS START" } else { " INSERT COIN" }).bytes {
    images.put_tile(at + 2, rows - 1, glyph(name), if is_blinked { :pink } else { :blue }, :black)
  }

  images.sprites[..art.shapes.size].copy_from(art.shapes)
  for slot, sprite in cast(board.count_ticks(:frame, cycles)) { images.put_sprite(slot, sprite) }
  images
}

// The bat chases the moth toward the lantern.
fn cast(frames: Int) -> List<Sprite> {
  is_flapping = frames / 16 % 2 == 1
  moth: Shape = if is_flapping { :moth_flapping } else { :moth }
  bat: Shape = if is_flapping { :bat_flapping } else { :bat }
  [
    Sprite { x: 53, y: 6, shape: Int(Shape.moon), color: :peach },
    Sprite { x: 36 + frames / 4, y: 6, shape: Int(Shape.cloud), color: :slate },
    Sprite { x: 26, y: 17, shape: Int(Shape.lantern), color: :yellow },
    Sprite { x: 48, y: 18, shape: Int(Shape.cat), color: :orange },
    Sprite { x: 15 + frames / 4, y: 7 + frames / 8, shape: Int(moth), color: :white },
    Sprite { x: 2 + frames / 2, y: 9 - frames / 8, shape: Int(bat), color: :pink },
  ]
}

// Each cell shows a hex digit. Rows alternate in color, so that their digits don't run together.
fn numbered_cells(number: fn(Int, Int) -> Int) -> Images {
  var images = Images {}
  for row in 0..rows {
    ink: Color = if row % 2 == 0 { :white } else { :blue }
    for column in 0..columns {
      images.put_tile(column, row, u8(number(column, row)), ink, :black)
    }
  }

  images
}

// Every sprite, in a 4 by 4 grid. Each has a shape of its own: a block with its number cut out.
fn numbered_sprites() -> Images {
  var images = Images {}
  images.tiles[..colors_start].fill(glyph(' '))
  for slot in 0..sprite_count {
    edit shape = images.sprites[slot * sprite_size..][..sprite_size]
    shape[..tile_height + 2].fill(0xff)
    for y in 0..tile_height {
      shape[y + 1] = ~(art.character_rom[slot * tile_height + y] >> 2)
    }

    color = Color.all[8 + slot % 8]
    images.put_sprite(slot, Sprite {
      x: 4 + 16 * (slot % 4),
      y: 1 + 10 * (slot / 4),
      shape: slot,
      color,
    })
  }

  images
}
