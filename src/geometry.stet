// Slanted rectangles on a page. Once an angle has become a pair of integers all of the arithmetic
// is exact, so every part of the program agrees on which pixels a bar has.
part proofs/geometry

import ./bitmap { Run, Side }

// Clockwise, as the page is seen.
pub type Degrees = Decimal(6) where -360 <= it <= 360

// A box may hang off its page, by as much as the largest page.
pub type Position = Int where -bitmap.max_side <= it <= bitmap.max_side

// A sine or a cosine of 1 is stored as this.
const scale = 1 << 19

// Pixels are measured at their centers, so distances are in halves, and this is one whole pixel.
const unit = 2 * scale

type Scaled = Int where -scale <= it <= scale

// The left and top edges belong to a rectangle, and the right and bottom ones don't.
pub data Rect { left: Int, top: Int, right: Int, bottom: Int }

pub fn Rect.width(self) -> Int { @right - @left }
pub fn Rect.height(self) -> Int { @bottom - @top }

pub fn Rect.has(self, x: Int, y: Int) -> Bool { @left <= x < @right and @top <= y < @bottom }

pub spec fn Rect.holds(self, other: Rect) -> Bool {
  @left <= other.left and @top <= other.top and other.right <= @right and other.bottom <= @bottom
}

pub fn Rect.grown(self, by: Int) -> Rect {
  Rect { left: @left - by, top: @top - by, right: @right + by, bottom: @bottom + by }
}

// Returns the smallest rectangle that holds both.
pub fn Rect.union(self, other: Rect) -> Rect {
  Rect {
    left: min(@left, other.left),
    top: min(@top, other.top),
    right: max(@right, other.right),
    bottom: max(@bottom, other.bottom),
  }
}

// If they don't meet, the result's width or height isn't positive.
pub fn Rect.intersection(self, other: Rect) -> Rect {
  Rect {
    left: max(@left, other.left),
    top: max(@top, other.top),
    right: min(@right, other.right),
    bottom: min(@bottom, other.bottom),
  }
}

// A grid of pixel-sized cells that's turned about a point of the page. Its columns count along a
// line of text, and its rows count down.
pub type Frame { pub readonly x: Position, pub readonly y: Position, cos: Scaled, sin: Scaled }
  where cos * cos + sin * sin >= scale * scale / 2

pub fn Frame.new(x: Position, y: Position, angle: Degrees) -> Frame {
  radians = (F64(angle.units) / 1e6).to_radians()
  Frame { x, y, cos: scaled(radians.cos()), sin: scaled(radians.sin()) }
}

fn scaled(ratio: F64) -> Scaled {
  (ratio * F64(scale)).round().to_int(-scale, scale) else panic("a sine is between -1 and 1")
}

fn Frame.along(self, x: Int, y: Int) -> Int {
  (2 * (x - @x) + 1) * @cos + (2 * (y - @y) + 1) * @sin
}

fn Frame.down(self, x: Int, y: Int) -> Int { (2 * (y - @y) + 1) * @cos - (2 * (x - @x) + 1) * @sin }

// These give the cell that has the center of the page's pixel (x, y).
pub fn Frame.column(self, x: Int, y: Int) -> Int { @along(x, y).floor_div(unit) }
pub fn Frame.row(self, x: Int, y: Int) -> Int { @down(x, y).floor_div(unit) }

// Returns the smallest rectangle of cells that has all of a run. A run is straight, so its ends
// decide.
pub fn Frame.cells_of(self, run: Run) -> Rect {
  claim every x in run.from..run.to { result.has(@column(x, run.y), @row(x, run.y)) }

  (first_column, last_column) = (@column(run.from, run.y), @column(run.to - 1, run.y))
  (first_row, last_row) = (@row(run.from, run.y), @row(run.to - 1, run.y))
  Rect {
    left: min(first_column, last_column),
    top: min(first_row, last_row),
    right: max(first_column, last_column) + 1,
    bottom: max(first_row, last_row) + 1,
  }
}

// Returns the smallest rectangle of cells that has all of one or more runs.
pub fn Frame.cells_around(self, runs: [Run]) -> Rect {
  claim every x in 0..bitmap.max_side, y in 0..bitmap.max_side {
    if bitmap.in_runs(runs, x, y) { result.has(@column(x, y), @row(x, y)) }
  }

  claim every other: Rect {
    if every run in runs { other.holds(@cells_of(run)) } { other.holds(result) }
  }

  var cells = @cells_of(runs[0])
  for at, run in runs {
    invariant every x in 0..bitmap.max_side, y in 0..bitmap.max_side {
      if bitmap.in_runs(runs[..at], x, y) { cells.has(@column(x, y), @row(x, y)) }
    }

    cells = cells.union(@cells_of(run))
  }

  cells
}

// Returns the corner of a page pixel that's at or just before a corner of a cell.
fn Frame.to_page(self, column: Int, row: Int) -> (Int, Int) {
  claim result.0 == @x + corner(column, row, @cos, -@sin)
  claim result.1 == @y + corner(column, row, @sin, @cos)

  norm = @cos * @cos + @sin * @sin
  x = ((column * @cos - row * @sin) * scale).floor_div(norm)
  y = ((column * @sin + row * @cos) * scale).floor_div(norm)
  (@x + x, @y + y)
}

// A rectangle of a frame's cells. It covers the pixels whose centers are inside it.
pub data Bar { frame: Frame, cells: Rect }

pub fn Bar.covers(self, x: Int, y: Int) -> Bool {
  @cells.has(@frame.column(x, y), @frame.row(x, y))
}

// Whether a pixel is in the bar, or within `margin` of it along the bar's own sides.
pub spec fn Bar.is_near(self, x: Int, y: Int, margin: Int) -> Bool {
  @cells.left - margin <= @frame.column(x, y) < @cells.right + margin
    and @cells.top - margin <= @frame.row(x, y) < @cells.bottom + margin
}

pub fn Bar.grown(self, by: Int) -> Bar { Bar { ..self, cells: @cells.grown(by) } }

// Returns the same bar on a crop of the page that starts at (left, top).
pub fn Bar.on_crop(self, left: Int, top: Int) -> Bar {
  Bar { ..self, frame: Frame { ..@frame, x: @frame.x - left, y: @frame.y - top } }
}

// Returns an upright rectangle of the page's pixels, which has all that the bar covers.
pub fn Bar.bounds(self) -> Rect {
  (x1, y1) = @frame.to_page(@cells.left, @cells.top)
  (x2, y2) = @frame.to_page(@cells.right, @cells.top)
  (x3, y3) = @frame.to_page(@cells.right, @cells.bottom)
  (x4, y4) = @frame.to_page(@cells.left, @cells.bottom)
  Rect {
    left: min(min(x1, x2), min(x3, x4)),
    top: min(min(y1, y2), min(y3, y4)),
    right: max(max(x1, x2), max(x3, x4)) + 1,
    bottom: max(max(y1, y2), max(y3, y4)) + 1,
  }
}

// Whether the bar is clear of the edges of a page of this size.
pub fn Bar.is_within(self, width: Side, height: Side) -> Bool {
  bounds = @bounds()
  0 <= bounds.left and 0 <= bounds.top and bounds.right <= width and bounds.bottom <= height
}

// Cuts off the cells that hang past the page. The bar has to cover some of the page, and the result
// covers the same pixels there.
pub fn Bar.trimmed(self, width: Side, height: Side) -> Bar {
  claim result.frame == @frame and @cells.holds(result.cells)
  claim every x in 0..width, y in 0..height { result.covers(x, y) == @covers(x, y) }

  if @is_within(width, height) { return self }
  runs = @runs(width, height)
  prove every run in runs { @cells.holds(@frame.cells_of(run)) } by {
    prove bitmap.in_runs(runs, run.from, run.y) and bitmap.in_runs(runs, run.to - 1, run.y)
  }

  cells = @frame.cells_around(runs)

  // This only makes the proof quicker.
  prove every x in 0..width, y in 0..height {
    if @covers(x, y) { cells.has(@frame.column(x, y), @frame.row(x, y)) }
  }

  Bar { ..self, cells }
}

// Returns the pixels that the bar covers on a page of this size, from the top down.
pub fn Bar.runs(self, width: Side, height: Side) -> List<Run> {
  claim every run in result { 0 <= run.y < height and 0 <= run.from < run.to <= width }
  claim every x in 0..width, y in 0..height { bitmap.in_runs(result, x, y) == @covers(x, y) }

  bounds = @bounds()
  prove every x in 0..width, y in 0..height {
    if @covers(x, y) { bounds.top <= y < bounds.bottom }
  } by {
    inside_bounds(self, x, y)
  }

  var runs = List<Run>()
  for y in max(bounds.top, 0)..min(bounds.bottom, height) {
    invariant every x in 0..width, row in 0..height {
      bitmap.in_runs(runs, x, row) == (row < y and @covers(x, row))
    }

    run = @run_in_row(y, width)
    if run.from < run.to { runs.push(run) }
  }

  runs
}

// The run is empty if the bar misses the row.
fn Bar.run_in_row(self, y: Int, width: Side) -> Run {
  claim result.y == y and 0 <= result.from and result.to <= width
  claim every x in 0..width { (result.from <= x < result.to) == @covers(x, y) }

  Rect { left, top, right, bottom } = @cells
  whole = Run { y, from: 0, to: width }
  between_ends = narrowed(whole, @frame.along(0, y), 2 * @frame.cos, left * unit, right * unit)
  narrowed(between_ends, @frame.down(0, y), -2 * @frame.sin, top * unit, bottom * unit)
}

// Keeps the part of a run in which `low <= start + step * x < high`.
fn narrowed(run: Run, start: Int, step: Int, low: Int, high: Int) -> Run {
  claim result.y == run.y and run.from <= result.from and result.to <= run.to
  claim every x: Int {
    (result.from <= x < result.to) == (run.from <= x < run.to and low <= start + step * x < high)
  }

  if step == 0 {
    return if low <= start < high { run } else { Run { ..run, from: max(run.from, run.to) } }
  }

  (from, to) = if step > 0 {
    ((low - start - 1).floor_div(step) + 1, (high - start - 1).floor_div(step) + 1)
  } else {
    ((start - high).floor_div(-step) + 1, (start - low).floor_div(-step) + 1)
  }

  Run { y: run.y, from: max(run.from, from), to: min(run.to, to) }
}
