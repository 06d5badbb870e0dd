// A font for printable ASCII and the section sign. Each glyph is five by seven square tiles.

pub const width = 5
pub const height = 7

// The tiles, a row at a time from the top left, starting at the lowest bit.
pub type Glyph { tiles: u64 }

// The sheet has bands of 16 glyphs in ASCII order, each under a caption line, and ends with §.
const sheet: [u8] = embed "font.txt"
const glyphs: List<Glyph> = read_sheet()

fn read_sheet() -> List<Glyph> {
  lines = sheet.split('\n').list()
  List.filled_by(96, index => {
    (top, left) = (index / 16 * (height + 1) + 1, index % 16 * (width + 1))
    var tiles = u64(0)
    for at in 0..width * height {
      if lines[top + at / width][left + at % width] == '#' { tiles |= u64(1) << at }
    }

    Glyph { tiles }
  })
}

pub fn glyph(c: Char) -> Glyph? {
  match c {
    ' '..='~' => glyphs[Int(c) - 32]
    '§' => glyphs[95]
    else => none
  }
}

pub fn Glyph.has_tile(self, x: Int, y: Int) -> Bool {
  0 <= x < width and 0 <= y < height and (@tiles >> (y * width + x)) & 1 == 1
}

test "no two characters look the same" {
  expect Set.of(glyphs.map(shape => shape.tiles)).size == 96
}
