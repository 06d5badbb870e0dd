// Finds the straight lines in some ink.
part of rules

// Returns the ink that isn't part of a rule. A rule spans at least `length` rows or columns.
fn remove(ink: Bitmap, length: Int) -> Bitmap {
  require length >= 2

  var rest = copy ink
  rest.erase(steep_rules(ink, length))
  rest.erase(steep_rules(ink.transposed(), length).transposed())
  rest
}

// Returns a mask over the rules that are within 45 degrees of upright.
//
// A line of `length` rows has to cross one of every `length` rows, so lines are only started from
// those. Each try follows 64 parallel lines at once, and most end within a few rows.
fn steep_rules(ink: Bitmap, length: Int) -> Bitmap {
  // With a pixel of slack on each side, one of these slopes stays inside any straight line.
  slack = widened(ink)
  slopes = List.filled_by(length + 1, step => (2 * step - length) * slope_unit / length)

  var lines = Bitmap(ink.width, ink.height)
  var above = List<u64>(), below = List<u64>()
  for y in length - 1..ink.height by length {
    for x in 0..ink.width by 64 {
      if slack.strip_at(x, y) == 0 { continue }
      for slope in slopes {
        (up, down) = (Ray { x, y, slope, direction: -1 }, Ray { x, y, slope, direction: 1 })
        up.trace(slack, length, edit above)
        down.trace(slack, length, edit below)
        up.mark(above, below, length, edit lines)
        down.mark(below, above, length, edit lines)
      }
    }
  }

  widened(lines)
}

// A slope is the columns that a line moves in this many rows.
const slope_unit = 1 << 16

// 64 parallel lines that start side by side at (x, y), and go up or down.
data Ray { x: Int, y: Int, slope: Int, direction: Int }

fn Ray.at(self, step: Int) -> (Int, Int) {
  rows = step * @direction
  (@x + (rows * @slope + slope_unit / 2).floor_div(slope_unit), @y + rows)
}

// Lists, for each step, the lines that have been in ink all the way to it.
fn Ray.trace(self, ink: Bitmap, length: Int, edit in_ink: List<u64>) {
  in_ink.clear()
  var lines = u64.max_value()
  for step in 0..length {
    (x, y) = @at(step)
    lines &= ink.strip_at(x, y)
    if lines == 0 { return }
    in_ink.push(lines)
  }
}

// Draws this ray's part of each line that spans `length` rows, counting the opposite ray's part.
fn Ray.mark(self, in_ink: [u64], opposite: [u64], length: Int, edit lines: Bitmap) {
  if in_ink.size + opposite.size <= length { return }

  var long_enough = u64(0)
  for step in reverse 0..in_ink.size {
    if opposite.get(length - 1 - step) is some(rest) { long_enough |= in_ink[step] & rest }
    (x, y) = @at(step)
    lines.add_strip(x, y, long_enough)
  }
}

// Spreads the black by a pixel to the left and right.
fn widened(picture: Bitmap) -> Bitmap {
  var wide = copy picture
  for y in 0..picture.height {
    for x in 0..picture.width by 64 {
      sides = picture.strip_at(x - 1, y) | picture.strip_at(x + 1, y)
      if sides != 0 { wide.add_strip(x, y, sides) }
    }
  }

  wide
}
