// Finds table rules: ink that runs straight for a long way, at any angle.
//
// A rule is found by its shape and not by its mark's size, because a letter that touches a rule is
// part of the same mark, and still has to be covered.
import ./bitmap { Bitmap }

// How far from a rule's straight core its ragged edge may be. Ink that close counts as the rule's.
pub const fringe = 2

// Returns the ink that isn't part of a rule. A rule spans at least `length` rows or columns.
pub fn remove(ink: Bitmap, length: Int) -> Bitmap {
  require length >= 2

  var rest = copy ink
  rest.erase(steep_rules(ink, length))
  rest.erase(steep_rules(ink.transposed(), length).transposed())
  rest
}

// Returns a mask over the rules that are within 45 degrees of upright.
//
// A line of `length` rows has to cross one of every `length` rows, so lines are only started from
// those. Each try follows 64 parallel lines at once, and most end within a few rows.
fn steep_rules(ink: Bitmap, length: Int) -> Bitmap {
  // With a pixel of slack on each side, one of these slopes stays inside any straight line.
  slack = widened(ink)
  slopes = List.filled_by(length + 1, step => (2 * step - length) * slope_unit / length)

  var lines = Bitmap(ink.width, ink.height)
  var above = List<u64>(), below = List<u64>()
  for y in length - 1..ink.height by length {
    for x in 0..ink.width by 64 {
      if slack.strip_at(x, y) == 0 { continue }
      for slope in slopes {
        (up, down) = (Ray { x, y, slope, direction: -1 }, Ray { x, y, slope, direction: 1 })
        up.trace(slack, length, edit above)
        down.trace(slack, length, edit below)
        up.mark(above, below, length, edit lines)
        down.mark(below, above, length, edit lines)
      }
    }
  }

  widened(lines)
}

// A slope is the columns that a line moves in this many rows.
const slope_unit = 1 << 16

// 64 parallel lines that start side by side at (x, y), and go up or down.
data Ray { x: Int, y: Int, slope: Int, direction: Int }

fn Ray.at(self, step: Int) -> (Int, Int) {
  rows = step * @direction
  (@x + (rows * @slope + slope_unit / 2).floor_div(slope_unit), @y + rows)
}

// Lists, for each step, the lines that have been in ink all the way to it.
fn Ray.trace(self, ink: Bitmap, length: Int, edit in_ink: List<u64>) {
  in_ink.clear()
  var lines = u64.max_value()
  for step in 0..length {
    (x, y) = @at(step)
    lines &= ink.strip_at(x, y)
    if lines == 0 { return }
    in_ink.push(lines)
  }
}

// Draws this ray's part of each line that spans `length` rows, counting the opposite ray's part.
fn Ray.mark(self, in_ink: [u64], opposite: [u64], length: Int, edit lines: Bitmap) {
  if in_ink.size + opposite.size <= length { return }

  var long_enough = u64(0)
  for step in reverse 0..in_ink.size {
    if opposite.get(length - 1 - step) is some(rest) { long_enough |= in_ink[step] & rest }
    (x, y) = @at(step)
    lines.add_strip(x, y, long_enough)
  }
}

// Spreads the black by a pixel to the left and right.
fn widened(picture: Bitmap) -> Bitmap {
  var wide = copy picture
  for y in 0..picture.height {
    for x in 0..picture.width by 64 {
      sides = picture.strip_at(x - 1, y) | picture.strip_at(x + 1, y)
      if sides != 0 { wide.add_strip(x, y, sides) }
    }
  }

  wide
}

// Whether a pixel is in the fringe of a rule, given the ink that `remove` took. That can leave some
// of a slanted rule's fringe behind, since the lines that it tries only come near the rule's slope.
//
// So this measures from the rule's own edge. A bump hides that, so it's taken to run straight
// between the edge on both sides, as far as `span` pixels away.
pub fn is_in_fringe(ruled: Bitmap, x: Int, y: Int, span: Int) -> Bool {
  [(0, 1), (0, -1), (1, 0), (-1, 0)].any(((dx, dy)) => {
    if steps_to_ink(ruled, x, y, dx, dy, fringe) is none { return false }
    for aside in 1..=span {
      (aside_x, aside_y) = (aside * dy, aside * dx)
      one = steps_to_ink(ruled, x + aside_x, y + aside_y, dx, dy, 3 * fringe) else break
      other = steps_to_ink(ruled, x - aside_x, y - aside_y, dx, dy, 3 * fringe) else break

      // Further on, a slanted rule has passed the pixel.
      if min(one, other) == 0 { break }
      if (one + other) / 2 > fringe { return false }
    }

    true
  })
}

// Returns how many steps of (dx, dy) lead from a pixel to ink, or none if it's over `limit`.
fn steps_to_ink(ink: Bitmap, x: Int, y: Int, dx: Int, dy: Int, limit: Int) -> Int? {
  for steps in 0..=limit {
    if ink.is_black(x + steps * dx, y + steps * dy) { return steps }
  }

  none
}

// Whether the ink has a black square of this side anywhere, which no thinner line does.
pub fn has_solid_square(ink: Bitmap, side: Int) -> Bool {
  for y in 0..=ink.height - side {
    for x in 0..ink.width by 64 {
      if square_corners(ink, x, y, side) != 0 { return true }
    }
  }

  false
}

// Whether the ink has a square of this side whose gaps are all narrow, as shading does.
pub fn has_shaded_square(ink: Bitmap, side: Int, widest_gap: Int) -> Bool {
  // Spreading the ink fills its gaps, and makes a line thicker by just as much as the square grows.
  has_solid_square(thickened(ink, widest_gap), side + widest_gap)
}

// Makes the black this many pixels wider and taller, by spreading it about equally on each side.
fn thickened(picture: Bitmap, by: Int) -> Bitmap {
  (before, after) = (by / 2, by - by / 2)
  var thick = Bitmap(picture.width, picture.height)
  for y in 0..picture.height {
    for x in 0..picture.width by 64 {
      var wide = u64(0)
      for dx in -before..=after { wide |= picture.strip_at(x - dx, y) }
      if wide == 0 { continue }
      for near_y in max(y - before, 0)..min(y + after + 1, picture.height) {
        thick.add_strip(x, near_y, wide)
      }
    }
  }

  thick
}

// Returns which of the 64 pixels from (x, y) are the top left corner of a black square.
fn square_corners(ink: Bitmap, x: Int, y: Int, side: Int) -> u64 {
  // The far corner rules out most places at once.
  var corners = ink.strip_at(x, y) & ink.strip_at(x + side - 1, y + side - 1)
  for dy in 0..side {
    for dx in 0..side {
      if corners == 0 { return 0 }
      corners &= ink.strip_at(x + dx, y + dy)
    }
  }

  corners
}
