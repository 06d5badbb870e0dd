// Shows that the flood fill finds one whole mark.
part of marks

spec fn is_part_of(ink: Bitmap, more: Bitmap) -> Bool {
  ink.width == more.width
    and ink.height == more.height
    and every x in 0..ink.width, y in 0..ink.height {
      if ink.pixel(x, y) { more.pixel(x, y) }
    }
}

spec fn is_clear_beside(run: Run, y: Int, ink: Bitmap) -> Bool {
  every x in run.from - 1..run.to + 1 { not ink.pixel(x, y) }
}

// Whether the runs are joined, and were taken whole from the scan to leave this ink.
spec fn is_lifted(runs: [Run], scan: Bitmap, ink: Bitmap) -> Bool {
  is_black(runs, scan)
    and is_joined(runs)
    and is_erased(runs, scan, ink)
    and every run in runs { is_clear_beside(run, run.y, ink) }
}

proof fn one_more_run(
  runs: [Run],
  at: Int,
  next: Run,
  scan: Bitmap,
  before: Bitmap,
  after: Bitmap,
) {
  require is_lifted(runs, scan, before), is_lifted([next], before, after)
  require 0 <= at < runs.size, meet(next, runs[at])
  claim is_lifted(runs + [next], scan, after) and is_part_of(after, before)
}

proof fn nothing_is_left(runs: [Run], scan: Bitmap, ink: Bitmap) {
  require is_lifted(runs, scan, ink)
  require every run in runs {
    is_clear_beside(run, run.y - 1, ink) and is_clear_beside(run, run.y + 1, ink)
  }

  claim is_whole(runs, scan)
}
