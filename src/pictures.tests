// Small pictures for tests.
import random
import ./bitmap { Bitmap, Run }
import ./geometry { Bar, Degrees, Frame, Rect }

// Wide enough for a row to take three strips.
pub type SmallSide = Int where 1 <= it <= 150

pub fn blacken(edit picture: Bitmap, x: Int, y: Int) {
  if 0 <= x < picture.width and 0 <= y < picture.height {
    picture.paint(Run { y, from: x, to: x + 1 }, true)
  }
}

// Reads rows in which # is black.
pub fn drawn(rows: [Str]) -> Bitmap {
  var picture = Bitmap(rows[0].size, rows.size)
  for y, row in rows {
    for x, byte in row.bytes {
      if byte == '#' { blacken(edit picture, x, y) }
    }
  }

  picture
}

pub fn noise(width: Int, height: Int, seed: u16, percent_black: Int = 50) -> Bitmap {
  var picture = Bitmap(width, height), rng = random.new(seed)
  for y in 0..height {
    for x in 0..width {
      if rng.below(100) < percent_black { blacken(edit picture, x, y) }
    }
  }

  picture
}

pub fn every_pixel(picture: Bitmap, holds: fn(Int, Int) -> Bool) -> Bool {
  for y in 0..picture.height {
    for x in 0..picture.width {
      if not holds(x, y) { return false }
    }
  }

  true
}

// A box that's near a page of 150 by 100 pixels, and may hang off it.
pub data SmallBox {
  x: SmallPosition,
  y: SmallPosition,
  width: SmallSide,
  height: SmallHeight,
  angle: Angle,
}

pub type SmallPosition = Int where -10 <= it <= 110
pub type SmallHeight = Int where 1 <= it <= 40

// Generated decimals are nearly all tiny, so these give both square and odd angles.
pub type Angle = eighths(i8) | odd(i16)

pub fn Angle.degrees(self) -> Degrees {
  match self {
    :eighths(count) => Degrees.units(Int(count) % 8 * 45_000_000)
    :odd(count) => Degrees.units(Int(count) * 1_370_003 % 360_000_000)
  }
}

pub fn SmallBox.bar(self) -> Bar { bar_at(@x, @y, @width, @height, @angle.degrees()) }

pub fn bar_at(x: Int, y: Int, width: Int, height: Int, angle: Degrees = 0) -> Bar {
  Bar { frame: Frame(x, y, angle), cells: Rect { left: 0, top: 0, right: width, bottom: height } }
}

pub fn paint_bar(edit picture: Bitmap, bar: Bar) {
  picture.paint_all(bar.runs(picture.width, picture.height), true)
}

// Draws in black, with a bar as the pen.
pub fn stroke(edit picture: Bitmap, x: Int, y: Int, width: Int, height: Int, angle: Degrees = 0) {
  paint_bar(edit picture, bar_at(x, y, width, height, angle))
}

// A black rectangle, as (x, y, width, height).
pub type Patch = (Int, Int, Int, Int)

// Returns a white page with these patches on it.
pub fn page_of(width: Int, height: Int, patches: [Patch]) -> Bitmap {
  var page = Bitmap(width, height)
  for (x, y, across, down) in patches { stroke(edit page, x, y, across, down) }
  page
}

// A letter like an o.
pub fn ring(left: Int, top: Int, width: Int, height: Int, thickness: Int) -> List<Patch> {
  [
    (left, top, width, thickness),
    (left, top + height - thickness, width, thickness),
    (left, top, thickness, height),
    (left + width - thickness, top, thickness, height),
  ]
}

pub fn small_letter(left: Int, top: Int) -> List<Patch> { ring(left, top, 6, 8, 1) }
pub fn large_letter(left: Int, top: Int) -> List<Patch> { ring(left, top, 12, 18, 2) }

pub fn line_of_letters(lefts: [Int]) -> List<Patch> {
  lefts.flat_map(left => small_letter(left, 10))
}

// The plain version of a mark, found a pixel at a time on the whole page.
fn mark_at(page: Bitmap, start: (Int, Int), edit seen: Set<(Int, Int)>) -> List<(Int, Int)> {
  var mark = List<(Int, Int)>(), waiting: List<(Int, Int)> = [start]
  while waiting.pop() is some((x, y)) {
    if not page.is_black(x, y) or seen.has((x, y)) { continue }
    seen.add((x, y))
    mark.push((x, y))
    for dy in -1..=1 {
      for dx in -1..=1 { waiting.push((x + dx, y + dy)) }
    }
  }

  mark
}

pub fn touched_marks(page: Bitmap, box: Bar) -> List<List<(Int, Int)>> {
  var found = List<List<(Int, Int)>>(), seen = Set<(Int, Int)>()
  for y in 0..page.height {
    for x in 0..page.width {
      if page.is_black(x, y) and box.covers(x, y) { found.push(mark_at(page, (x, y), edit seen)) }
    }
  }

  found.filter(mark => not mark.is_empty())
}

pub fn fits_in(mark: [(Int, Int)], size: Int) -> Bool {
  (xs, ys) = (mark.map(pixel => pixel.0).sorted(), mark.map(pixel => pixel.1).sorted())
  xs[mark.size - 1] - xs[0] < size and ys[mark.size - 1] - ys[0] < size
}

// The plain version of `--dots`. Returns the cells of a word and of each dot in its reach.
pub fn with_dots(page: Bitmap, word: Bar, letter: Int) -> Rect {
  var cells = word.cells
  for mark in touched_marks(page, word.grown(letter / 8)) {
    if not fits_in(mark, letter / 4) { continue }
    for (x, y) in mark {
      (column, row) = (word.frame.column(x, y), word.frame.row(x, y))
      cells = cells.union(Rect { left: column, top: row, right: column + 1, bottom: row + 1 })
    }
  }

  cells
}

// At about 40%, random specks start to join into marks that span the page.
pub type Density = Int where 5 <= it <= 45
pub type SmallLetter = Int where 4 <= it <= 30
