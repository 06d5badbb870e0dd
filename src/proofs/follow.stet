// Shows that following the ink covers each letter-sized mark that a box touches, and each dot in
// reach.
part of follow

// Whether these cells, in the box's frame, have each small mark that a search has found so far.
spec fn has_covered(search: Search, box: Bar, size: Int, cells: Rect) -> Bool {
  every mark in search.found {
    if marks.fits_in(mark, size) { is_covered(mark, search.scan, Bar { ..box, cells }) }
  }
}

// So once it has found them all, they have each small mark that the box touches.
proof fn covers_all(search: Search, scan: Bitmap, box: Bar, size: Int, cells: Rect) {
  require search.scan == scan, search.has_found_all(), has_covered(search, box, size, cells)
  require every x in 0..scan.width, y in 0..scan.height {
    bitmap.in_runs(search.touched, x, y) == box.covers(x, y)
  }

  claim covers_small_marks(Bar { ..box, cells }, scan, box, size)
}

// Each small mark that the box touches on the page is one that it touches on the crop.
proof fn back_on_page(page: Bitmap, box: Bar, ink: Bitmap, local: Bar, size: Int, cells: Rect) {
  require crop.is_around(page, box, ink, local, size)
  require covers_small_marks(Bar { ..local, cells }, ink, local, size)
  claim covers_small_marks(Bar { ..box, cells }, page, box, size)

  (left, top) = (box.frame.x - local.frame.x, box.frame.y - local.frame.y)
  prove every mark: List<Run> {
    if is_small_and_touched(mark, page, box, size) { is_covered(mark, page, Bar { ..box, cells }) }
  } by {
    moved = marks.moved(mark, left, top)
    prove every x in 0..page.width, y in 0..page.height {
      if bitmap.in_runs(mark, x, y) and box.covers(x, y) {
        marks.is_moved(moved, ink, mark, page, left, top)
          and is_small_and_touched(moved, ink, local, size)
      }
    } by {
      marks.on_crop(mark, page, ink, left, top, size, x, y)
      geometry.moves_along(box, local, x, y)
      prove bitmap.in_runs(moved, x - left, y - top)
    }

    covered_on_page(mark, page, Bar { ..box, cells }, moved, ink, Bar { ..local, cells })
  }
}

proof fn covered_on_page(
  mark: [Run],
  page: Bitmap,
  bar: Bar,
  moved: [Run],
  ink: Bitmap,
  local: Bar,
) {
  spec left = bar.frame.x - local.frame.x
  spec top = bar.frame.y - local.frame.y

  require marks.is_moved(moved, ink, mark, page, left, top), geometry.is_same_shape(bar, local)
  require is_covered(moved, ink, local)

  claim is_covered(mark, page, bar)
}

// To the reach, the dots are what letters are to a box, at a quarter of the size.
proof fn dots_are_small_marks(page: Bitmap, word: Bar, reach: Bar, letter: LetterSize) {
  require every x in 0..page.width, y in 0..page.height {
    reach.covers(x, y) == word.is_near(x, y, letter / 8)
  }

  claim every mark: List<Run> {
    is_dot_in_reach(mark, page, word, letter) == is_small_and_touched(mark, page, reach, letter / 4)
  }
}

// A bar that has all of another's pixels covers the letters that it does.
pub proof fn keeps_letters(bar: Bar, larger: Bar, page: Bitmap, box: Bar, letter: Int) {
  require every x in 0..page.width, y in 0..page.height {
    if bar.covers(x, y) { larger.covers(x, y) }
  }

  claim if covers_letters(bar, page, box, letter) { covers_letters(larger, page, box, letter) }
}

// And the dots.
pub proof fn keeps_dots(bar: Bar, larger: Bar, page: Bitmap, word: Bar, letter: Int) {
  require every x in 0..page.width, y in 0..page.height {
    if bar.covers(x, y) { larger.covers(x, y) }
  }

  claim if covers_dots(bar, page, word, letter) { covers_dots(larger, page, word, letter) }
}

// Whether these cells are within every rectangle that holds `start` and the marks to be covered.
spec fn is_needed(cells: Rect, start: Rect, scan: Bitmap, box: Bar, size: Int) -> Bool {
  every other: Rect {
    if other.holds(start) and covers_small_marks(Bar { ..box, cells: other }, scan, box, size) {
      other.holds(cells)
    }
  }
}

// A rectangle that covers a mark has both ends of each of its runs.
proof fn needs_its_runs(mark: [Run], scan: Bitmap, box: Bar, size: Int) {
  require is_small_and_touched(mark, scan, box, size)
  claim every run in mark {
    0 <= run.y < scan.height and 0 <= run.from < run.to <= scan.width
  }

  claim every other: Rect {
    if covers_small_marks(Bar { ..box, cells: other }, scan, box, size) {
      every run in mark { other.holds(box.frame.cells_of(run)) }
    }
  }

  prove every run in mark {
    scan.pixel(run.from, run.y)
      and scan.pixel(run.to - 1, run.y)
      and bitmap.in_runs(mark, run.from, run.y)
      and bitmap.in_runs(mark, run.to - 1, run.y)
  }
}

proof fn needed_on_page(
  page: Bitmap,
  box: Bar,
  ink: Bitmap,
  local: Bar,
  size: Int,
  start: Rect,
  cells: Rect,
) {
  require crop.is_around(page, box, ink, local, size + 1), is_needed(cells, start, ink, local, size)
  claim is_needed(cells, start, page, box, size)

  prove every other: Rect {
    if covers_small_marks(Bar { ..box, cells: other }, page, box, size) {
      covers_small_marks(Bar { ..local, cells: other }, ink, local, size)
    }
  } by {
    onto_copy(page, box, ink, local, size, other)
  }
}

// With a pixel to spare, each small mark that the box touches on the crop is whole on the page.
proof fn onto_copy(page: Bitmap, box: Bar, ink: Bitmap, local: Bar, size: Int, cells: Rect) {
  require crop.is_around(page, box, ink, local, size + 1)
  require covers_small_marks(Bar { ..box, cells }, page, box, size)
  claim covers_small_marks(Bar { ..local, cells }, ink, local, size)

  (left, top) = (box.frame.x - local.frame.x, box.frame.y - local.frame.y)
  prove every there: List<Run> {
    if is_small_and_touched(there, ink, local, size) {
      is_covered(there, ink, Bar { ..local, cells })
    }
  } by {
    mark = marks.moved(there, -left, -top)
    prove every x in 0..ink.width, y in 0..ink.height {
      if bitmap.in_runs(there, x, y) and local.covers(x, y) {
        marks.is_shifted(there, ink, mark, left, top)
          and is_small_and_touched(mark, page, box, size)
      }
    } by {
      marks.off_crop(there, ink, page, left, top, size, x, y)
      prove bitmap.in_runs(mark, left + x, top + y)
    }

    covered_on_copy(there, ink, Bar { ..local, cells }, mark, page, Bar { ..box, cells })
  }
}

proof fn covered_on_copy(
  there: [Run],
  ink: Bitmap,
  local: Bar,
  mark: [Run],
  page: Bitmap,
  bar: Bar,
) {
  spec left = bar.frame.x - local.frame.x
  spec top = bar.frame.y - local.frame.y

  require marks.is_crop(ink, page, left, top), marks.is_shifted(there, ink, mark, left, top)
  require geometry.is_same_shape(bar, local), is_covered(mark, page, bar)

  claim is_covered(there, ink, local)

  prove every x in 0..ink.width, y in 0..ink.height {
    if bitmap.in_runs(there, x, y) { local.covers(x, y) }
  } by {
    prove bitmap.in_runs(mark, left + x, top + y)
  }
}

// A speck that the box touches on the page is one on the crop too.
proof fn specks_on_copy(page: Bitmap, box: Bar, ink: Bitmap, local: Bar, letter: LetterSize) {
  require crop.is_around(page, box, ink, local, letter)
  claim if touches_only_specks(box, page, letter) { touches_only_specks(local, ink, letter) }

  (left, top) = (box.frame.x - local.frame.x, box.frame.y - local.frame.y)
  prove every x in 0..ink.width, y in 0..ink.height {
    if touches_only_specks(box, page, letter) and local.covers(x, y) and ink.pixel(x, y) {
      is_in_speck(x, y, ink, letter)
    }
  } by {
    speck_on_copy(page, ink, left, top, letter, x, y)
  }
}

proof fn speck_on_copy(
  page: Bitmap,
  ink: Bitmap,
  left: Int,
  top: Int,
  letter: LetterSize,
  x: Int,
  y: Int,
) {
  require marks.is_crop(ink, page, left, top), 0 <= x < ink.width, 0 <= y < ink.height
  require marks.has_room(ink, page, left, top, letter, left + x, top + y)
  require is_in_speck(left + x, top + y, page, letter)
  claim is_in_speck(x, y, ink, letter)

  prove every mark: List<Run> {
    if is_speck(mark, page, letter) and bitmap.in_runs(mark, left + x, top + y) {
      is_in_speck(x, y, ink, letter)
    }
  } by {
    marks.on_crop(mark, page, ink, left, top, sizes.largest_speck(letter), left + x, top + y)
  }
}

proof fn finds_a_speck(found: [Run], scan: Bitmap, box: Bar, letter: LetterSize) {
  require marks.is_mark(found, scan)
  require any x in 0..scan.width, y in 0..scan.height {
    bitmap.in_runs(found, x, y) and box.covers(x, y)
  }

  claim if touches_only_specks(box, scan, letter) {
    marks.fits_in(found, sizes.largest_speck(letter))
  }

  prove every x in 0..scan.width, y in 0..scan.height {
    if bitmap.in_runs(found, x, y) and is_in_speck(x, y, scan, letter) {
      marks.fits_in(found, sizes.largest_speck(letter))
    }
  } by {
    prove every mark: List<Run> {
      if is_speck(mark, scan, letter) and bitmap.in_runs(mark, x, y) {
        marks.fits_in(found, sizes.largest_speck(letter))
      }
    } by {
      marks.spreads(found, mark, scan, x, y)
      marks.part_fits(found, mark, scan, sizes.largest_speck(letter))
    }
  }
}
