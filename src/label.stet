// Lays out a reason code inside its bar. Nothing here can see a scan.
import ./bitmap { Run, Side }
import ./boxes { Code }
import ./font { Glyph }
import ./geometry { Bar, Rect }

// At 300 dpi this gives letters of about 13 points, which is enough for a bar over a whole page.
pub const largest_tile_size = 8

// In the font's tiles. A label has one tile of black between its letters, and all around them.
const advance = font.width + 1
const label_height = font.height + 2

pub fn label_width(code: Code) -> Int { advance * code.char_count() + 1 }

// `area` is the part of the bar that the code takes, and `tile_size` is the side of a tile in
// pixels.
pub type Label { pub readonly area: Bar, pub readonly tile_size: Int, glyphs: List<Glyph> }

// Centers the code in the bar, as large as it fits. Returns none if it doesn't.
pub fn Label.of(bar: Bar, code: Code) -> Label? {
  claim if result is some(label) {
    label.area.frame == bar.frame and bar.cells.union(label.area.cells) == bar.cells
  }

  cells = bar.cells
  tile_size =
    min(min(cells.width() / label_width(code), cells.height() / label_height), largest_tile_size)
  if tile_size < 1 { return none }

  (width, height) = (tile_size * label_width(code), tile_size * label_height)
  left = cells.left + (cells.width() - width) / 2
  top = cells.top + (cells.height() - height) / 2
  area = Bar { ..bar, cells: Rect { left, top, right: left + width, bottom: top + height } }
  glyphs =
    code.char_list().map(c => font.glyph(c) else panic("a Code has only the font's characters"))
  Label { area, tile_size, glyphs }
}

// Enlarges a bar's cells, if they're too small to hold the code with tiles of this size.
pub fn with_room(cells: Rect, code: Code, tile_size: Int) -> Rect {
  missing_height = max(tile_size * label_height - cells.height(), 0)
  Rect {
    left: cells.left,
    top: cells.top - missing_height / 2,
    right: max(cells.right, cells.left + tile_size * label_width(code)),
    bottom: cells.bottom + (missing_height + 1) / 2,
  }
}

// Takes a pixel that the label's area covers.
pub fn Label.is_white(self, x: Int, y: Int) -> Bool {
  column = (@area.frame.column(x, y) - @area.cells.left) / @tile_size - 1
  row = (@area.frame.row(x, y) - @area.cells.top) / @tile_size - 1
  column >= 0 and @glyphs[column / advance].has_tile(column % advance, row)
}

// Returns the code's white pixels on a page of this size, each as a run.
pub fn white_pixels(bar: Bar, code: Code, width: Side, height: Side) -> List<Run> {
  claim is_inside(result, bar, width, height)

  label = Label.of(bar, code) else return []
  var pixels = List<Run>()
  for run in label.area.runs(width, height) {
    for x in run.from..run.to {
      invariant is_inside(pixels, bar, width, height)

      if label.is_white(x, run.y) { pixels.push(Run { y: run.y, from: x, to: x + 1 }) }
    }
  }

  pixels
}

pub spec fn is_inside(runs: [Run], bar: Bar, width: Int, height: Int) -> Bool {
  every x in 0..width, y in 0..height {
    if bitmap.in_runs(runs, x, y) { bar.covers(x, y) }
  }
}
