// Solid black and dense shading are full of straight lines, so they pass for rules. Letters can be
// lost in them, so they're reported.
part of rules

// Whether some of what's under a bar is too thick to be a table's rule.
pub fn Rules.has_solid_black(take self, bar: Bar) -> Bool {
  crop.keep_only(edit @ink, bar)
  has_solid_square(@ink, thickest(@letter))
}

// Whether the rules near a box lie so close together that letters could be lost among them. The
// lines of hatching aren't joined, so this looks at those that the box doesn't touch too.
pub fn is_shaded(take ink: Bitmap, box: Bar, letter: LetterSize) -> Bool {
  (side, widest_gap) = (thickest(letter), max(letter / 8, 2 * fringe))

  // If the box touches only the first line, the square's far side may be in a gap.
  var large = Bitmap(ink.width, ink.height)
  touched = box.grown(side + widest_gap).runs(ink.width, ink.height)
  var search = Search(ink, touched)
  while search.next() {
    if not marks.is_no_larger_than(search.mark, letter) { large.paint_all(search.mark, true) }
  }

  // Finding rules is slow, and most boxes can do without it.
  var near = copy large
  crop.keep_only(edit near, box.grown(letter))
  if not has_shaded_square(near, side, widest_gap) { return false }

  near.erase(remove(large, shortest(letter)))
  has_shaded_square(near, side, widest_gap)
}

// Whether the ink has a black square of this side anywhere, which no thinner line does.
fn has_solid_square(ink: Bitmap, side: Int) -> Bool {
  for y in 0..=ink.height - side {
    for x in 0..ink.width by 64 {
      if square_corners(ink, x, y, side) != 0 { return true }
    }
  }

  false
}

// Whether the ink has a square of this side whose gaps are all narrow, as shading does.
fn has_shaded_square(ink: Bitmap, side: Int, widest_gap: Int) -> Bool {
  // Spreading the ink fills its gaps, and makes a line thicker by just as much as the square grows.
  has_solid_square(thickened(ink, widest_gap), side + widest_gap)
}

// Makes the black this many pixels wider and taller, by spreading it about equally on each side.
fn thickened(picture: Bitmap, by: Int) -> Bitmap {
  (before, after) = (by / 2, by - by / 2)
  var thick = Bitmap(picture.width, picture.height)
  for y in 0..picture.height {
    for x in 0..picture.width by 64 {
      var wide = u64(0)
      for dx in -before..=after { wide |= picture.strip_at(x - dx, y) }
      if wide == 0 { continue }
      for near_y in max(y - before, 0)..min(y + after + 1, picture.height) {
        thick.add_strip(x, near_y, wide)
      }
    }
  }

  thick
}

// Returns which of the 64 pixels from (x, y) are the top left corner of a black square.
fn square_corners(ink: Bitmap, x: Int, y: Int, side: Int) -> u64 {
  // The far corner rules out most places at once.
  var corners = ink.strip_at(x, y) & ink.strip_at(x + side - 1, y + side - 1)
  for dy in 0..side {
    for dx in 0..side {
      if corners == 0 { return 0 }
      corners &= ink.strip_at(x + dx, y + dy)
    }
  }

  corners
}
