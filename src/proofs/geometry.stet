// Shows that a bar's bounds leave out none of its pixels.
part of geometry

spec fn corner(column: Int, row: Int, a: Int, b: Int) -> Int {
  ((column * a + row * b) * scale).floor_div(max(a * a + b * b, 1))
}

// Whether an offset along one of the page's axes is between the extremes of the cells' corners.
spec fn is_between_corners(offset: Int, cells: Rect, a: Int, b: Int) -> Bool {
  (low_column, high_column) = if a >= 0 {
    (cells.left, cells.right)
  } else {
    (cells.right, cells.left)
  }

  (low_row, high_row) = if b >= 0 { (cells.top, cells.bottom) } else { (cells.bottom, cells.top) }
  corner(low_column, low_row, a, b) <= offset <= corner(high_column, high_row, a, b)
}

proof fn between_corners(offset: Int, along: Int, down: Int, cells: Rect, a: Int, b: Int) {
  require a * a + b * b > 0, (2 * offset + 1) * (a * a + b * b) == along * a + down * b
  require cells.left * unit <= along <= cells.right * unit
  require cells.top * unit <= down <= cells.bottom * unit
  claim is_between_corners(offset, cells, a, b)

  (low_column, high_column) = if a >= 0 {
    (cells.left, cells.right)
  } else {
    (cells.right, cells.left)
  }

  (low_row, high_row) = if b >= 0 { (cells.top, cells.bottom) } else { (cells.bottom, cells.top) }
  prove low_column * a * unit <= along * a <= high_column * a * unit
  prove low_row * b * unit <= down * b <= high_row * b * unit
}

// Turning a pixel into a frame and back gives the same pixel, so it's between its cells' corners.
proof fn turned_back(cos: Int, sin: Int, dx: Int, dy: Int, cells: Rect) {
  require cos * cos + sin * sin > 0
  claim if cells.left * unit <= (2 * dx + 1) * cos + (2 * dy + 1) * sin < cells.right * unit
      and cells.top * unit <= (2 * dy + 1) * cos - (2 * dx + 1) * sin < cells.bottom * unit {
    is_between_corners(dx, cells, cos, -sin) and is_between_corners(dy, cells, sin, cos)
  }

  along = (2 * dx + 1) * cos + (2 * dy + 1) * sin
  down = (2 * dy + 1) * cos - (2 * dx + 1) * sin
  if cells.left * unit <= along < cells.right * unit
      and cells.top * unit <= down < cells.bottom * unit {
    between_corners(dx, along, down, cells, cos, -sin)
    between_corners(dy, along, down, cells, sin, cos)
  }
}

pub proof fn inside_bounds(bar: Bar, x: Position, y: Position) {
  claim if bar.covers(x, y) { bar.bounds().has(x, y) }

  turned_back(bar.frame.cos, bar.frame.sin, x - bar.frame.x, y - bar.frame.y, bar.cells)
}

pub spec fn is_same_shape(bar: Bar, other: Bar) -> Bool {
  bar.cells == other.cells and bar.frame.cos == other.frame.cos and bar.frame.sin == other.frame.sin
}

// A bar that's moved covers the pixels that move with it.
pub proof fn moves_along(bar: Bar, moved: Bar, x: Position, y: Position) {
  require is_same_shape(bar, moved)

  spec moved_x = x - (bar.frame.x - moved.frame.x)
  spec moved_y = y - (bar.frame.y - moved.frame.y)
  claim bar.covers(x, y) == moved.covers(moved_x, moved_y)
}
