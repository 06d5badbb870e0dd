// Shows that following the ink covers each letter-sized mark that a box touches.
part of follow

spec fn is_white(runs: [Run], ink: Bitmap) -> Bool {
  every x in 0..ink.width, y in 0..ink.height {
    if bitmap.in_runs(runs, x, y) { not ink.pixel(x, y) }
  }
}

// Whether each letter that the box touches is either covered already, or still whole in the ink.
spec fn is_on_course(scan: Bitmap, ink: Bitmap, box: Bar, letter: Int, cells: Rect) -> Bool {
  marks.is_part_of(ink, scan) and cells.holds(box.cells) and every mark: List<Run> {
    if is_touched_letter(mark, scan, box, letter) {
      marks.is_mark(mark, ink) or is_covered(mark, scan, Bar { ..box, cells })
    }
  }
}

proof fn stays_on_course(
  scan: Bitmap,
  before: Bitmap,
  after: Bitmap,
  lifted: [Run],
  box: Bar,
  letter: Int,
  cells_before: Rect,
  cells: Rect,
) {
  require is_on_course(scan, before, box, letter, cells_before), cells.holds(cells_before)
  require marks.is_mark(lifted, before), marks.is_erased(lifted, before, after)
  require not marks.fits_in(lifted, letter) or is_covered(lifted, scan, Bar { ..box, cells })
  claim is_on_course(scan, after, box, letter, cells)

  prove every mark: List<Run> {
    if marks.is_mark(mark, before) and marks.fits_in(mark, letter) {
      marks.is_mark(mark, after) or is_covered(mark, scan, Bar { ..box, cells })
    }
  } by {
    marks.all_or_none(mark, lifted, before, after)
    if marks.is_within(lifted, mark) { marks.part_fits(lifted, mark, before, letter) }
  }
}

proof fn none_is_left(
  scan: Bitmap,
  ink: Bitmap,
  touched: [Run],
  box: Bar,
  letter: Int,
  cells: Rect,
) {
  require is_on_course(scan, ink, box, letter, cells), is_white(touched, ink)
  require every x in 0..scan.width, y in 0..scan.height {
    bitmap.in_runs(touched, x, y) == box.covers(x, y)
  }

  claim every mark: List<Run> {
    if is_touched_letter(mark, scan, box, letter) { is_covered(mark, scan, Bar { ..box, cells }) }
  }
}
