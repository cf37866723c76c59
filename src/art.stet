// The character ROM, and the game's sprite shapes. They're drawn here as text, and packed into bits
// when the program is built.

pub const tile_width = 4
pub const tile_height = 5
pub const sprite_size = 8

// Each glyph has a character that stands for it in a scene, in the order of the ROM.
const glyph_names = `0123456789ABCDEFGHIJKLMNOPQRSTUVWXYZ .,'*+v#/\^_=|:;n"[]-<>?!%~o`

const glyph_sheet = """
  ###. .#.. ###. ###. #.#. ###. ###. ###. ###. ###. .#.. ##.. .##. ##.. ###. ###.
  #.#. ##.. ..#. ..#. #.#. #... #... ..#. #.#. #.#. #.#. #.#. #... #.#. #... #...
  #.#. .#.. ###. .##. ###. ###. ###. ..#. ###. ###. ###. ##.. #... #.#. ##.. ##..
  #.#. .#.. #... ..#. ..#. ..#. #.#. ..#. #.#. ..#. #.#. #.#. #... #.#. #... #...
  ###. ###. ###. ###. ..#. ###. ###. ..#. ###. ###. #.#. ##.. .##. ##.. ###. #...

  .##. #.#. ###. ..#. #.#. #... #.#. ##.. .#.. ##.. .#.. ##.. .##. ###. #.#. #.#.
  #... #.#. .#.. ..#. #.#. #... ###. #.#. #.#. #.#. #.#. #.#. #... .#.. #.#. #.#.
  #.#. ###. .#.. ..#. ##.. #... ###. #.#. #.#. ##.. #.#. ##.. .#.. .#.. #.#. #.#.
  #.#. #.#. .#.. #.#. #.#. #... #.#. #.#. #.#. #... ##.. #.#. ..#. .#.. #.#. #.#.
  .##. #.#. ###. .#.. #.#. ###. #.#. #.#. .#.. #... .##. #.#. ##.. .#.. ###. .#..

  #.#. #.#. #.#. ###. .... .... .... .... .... .... .... #### ...# #... .... ....
  #.#. #.#. #.#. ..#. .... .#.. .... .... #.#. .#.. #.#. #### ..## ##.. .... ....
  ###. .#.. .#.. .#.. .... .... .... ..#. .#.. ###. ###. #### .### ###. .##. ....
  ###. #.#. .#.. #... .... .... ...# .... #.#. .#.. .#.. #### #### #### #### #.#.
  #.#. #.#. .#.. ###. .... .... .... .... .... .... .... #### #### #### #### ####

  .... .##. .... .... .... .... ##.. ..## .... ..#. #... ###. .#.. #.#. .... .##.
  #### .##. .##. #.#. .##. .#.. #... ...# .... .#.. .#.. ..#. .#.. .#.# .#.# ####
  .#.# .##. .##. .... .##. #.#. #... ...# ###. #... ..#. .#.. .#.. #.#. #.#. ####
  #### .##. .... #.#. .##. .#.. #... ...# .... .#.. .#.. .... .... .#.# .... ####
  .#.# .##. .... .... .##. .... ##.. ..## .... ..#. #... .#.. .#.. #.#. .... .##.
  """

pub type Shape = moth | moth_flapping | bat | bat_flapping | moon | lantern | cat | cloud

const shape_sheet = """
  ..#..#.. ..#..#.. #......# ........ ..####.. ...##... .#...#.. ........
  ...##... ...##... ##....## ..#..#.. .####... .######. .#####.. ...##...
  ##.##.## .#.##.#. ###..### ..####.. ####.... .#.##.#. .#.#.#.. ..####..
  ######## .######. ######## .#.##.#. ####.... .######. .#####.. .######.
  ######## ..####.. .#.##.#. ######## ####.... .######. ..###..# ########
  .######. ..####.. ..####.. ######## #####..# .#.##.#. .#####.# .######.
  ###..### .##..##. ...##... ##.##.## .######. .######. .#####.# ........
  .#....#. ........ ........ #......# ..####.. ...##... .######. ........
  """

// Each of these has a byte for each row of each picture, and its leftmost pixel is the highest bit.
pub const character_rom: List<u8> = pack(glyph_sheet)
pub const shapes: List<u8> = pack(shape_sheet)

fn pack(sheet: Str) -> List<u8> {
  var packed = List<u8>()
  for strip in sheet.split_text("\n\n") {
    rows = strip.lines().map(line => line.words().map(word => pack_row(word)))
    for picture in 0..rows[0].size {
      for row in rows { packed.push(row[picture]) }
    }
  }

  packed
}

fn pack_row(pixels: Str) -> u8 {
  var row = u8(0)
  for x, pixel in pixels.bytes {
    if pixel == '#' { row |= 0x80 >> x }
  }

  row
}

pub fn glyph(name: u8) -> u8 {
  u8(glyph_names.find(name) else panic("no glyph has that name"))
}
