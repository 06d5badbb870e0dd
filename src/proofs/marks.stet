// Shows that the flood fill finds one whole mark, and what that means for other marks and on a
// crop.
part of marks

spec fn is_part_of(ink: Bitmap, more: Bitmap) -> Bool {
  ink.width == more.width
    and ink.height == more.height
    and every x in 0..ink.width, y in 0..ink.height {
      if ink.pixel(x, y) { more.pixel(x, y) }
    }
}

// Whether `rest` is a part of these runs, and has all of the ink that's left in them.
spec fn has_come_to(rest: Run, runs: [Run], ink: Bitmap) -> Bool {
  every x in 0..ink.width, y in 0..ink.height {
    if ink.pixel(x, y) { bitmap.in_runs(runs, x, y) == rest.has(x, y) }
  }
}

spec fn is_clear_beside(run: Run, y: Int, ink: Bitmap) -> Bool {
  every x in run.from - 1..run.to + 1 { not ink.pixel(x, y) }
}

// Whether the runs are joined, and were taken whole from the scan to leave this ink.
spec fn is_lifted(runs: [Run], scan: Bitmap, ink: Bitmap) -> Bool {
  is_black(runs, scan)
    and is_joined(runs)
    and is_erased(runs, scan, ink)
    and every run in runs { is_clear_beside(run, run.y, ink) }
}

proof fn one_more_run(
  runs: [Run],
  at: Int,
  next: Run,
  scan: Bitmap,
  before: Bitmap,
  after: Bitmap,
) {
  require is_lifted(runs, scan, before), is_lifted([next], before, after)
  require 0 <= at < runs.size, meet(next, runs[at])
  claim is_lifted(runs + [next], scan, after) and is_part_of(after, before)
}

proof fn nothing_is_left(runs: [Run], scan: Bitmap, ink: Bitmap) {
  require is_lifted(runs, scan, ink)
  require every run in runs {
    is_clear_beside(run, run.y - 1, ink) and is_clear_beside(run, run.y + 1, ink)
  }

  claim is_whole(runs, scan)
}

// Two marks that share a pixel are the same mark. So lifting one takes all of another, or none.
proof fn all_or_none(mark: [Run], lifted: [Run], before: Bitmap, after: Bitmap) {
  require is_mark(mark, before), is_mark(lifted, before), is_erased(lifted, before, after)
  claim is_mark(mark, after) or (is_within(mark, lifted) and is_within(lifted, mark))

  if mark.first_where(run => has_some_of(lifted, run)) is some(run) {
    prove every x in run.from..run.to {
      if bitmap.in_runs(lifted, x, run.y) { is_within(mark, lifted) and is_within(lifted, mark) }
    } by {
      // Each mark has all of the other.
      spreads(mark, lifted, before, x, run.y)
      spreads(lifted, mark, before, x, run.y)
    }
  }
}

spec fn is_within(runs: [Run], others: [Run]) -> Bool {
  every run in runs { has_all_of(others, run) }
}

spec fn has_all_of(runs: [Run], run: Run) -> Bool {
  every x in run.from..run.to { bitmap.in_runs(runs, x, run.y) }
}

spec fn has_some_of(runs: [Run], run: Run) -> Bool {
  any x in run.from..run.to { bitmap.in_runs(runs, x, run.y) }
}

// What's whole and has one pixel of a black run has the rest, a pixel at a time.
proof fn spreads_along(whole: [Run], ink: Bitmap, run: Run, x: Int, other_x: Int) {
  require is_whole(whole, ink), is_black([run], ink)
  require run.from <= x < run.to, run.from <= other_x < run.to, bitmap.in_runs(whole, x, run.y)
  decreases (other_x - x).abs()
  claim bitmap.in_runs(whole, other_x, run.y)

  if x != other_x {
    next = if x < other_x { x + 1 } else { x - 1 }
    spreads_along(whole, ink, run, next, other_x)
  }
}

proof fn spreads_across(whole: [Run], ink: Bitmap, run: Run, other: Run) {
  require is_whole(whole, ink), is_black([run], ink), is_black([other], ink), meet(run, other)
  require has_all_of(whole, run)
  claim has_all_of(whole, other)

  other_x = min(max(run.from, other.from), other.to - 1)
  x = min(max(other_x, run.from), run.to - 1)
  prove bitmap.in_runs(whole, x, run.y) and ink.pixel(other_x, other.y)
  prove every each_x in other.from..other.to { bitmap.in_runs(whole, each_x, other.y) } by {
    spreads_along(whole, ink, other, other_x, each_x)
  }
}

proof fn like_the_first(joined: [Run], whole: [Run], ink: Bitmap, at: Int) {
  require is_black(joined, ink), is_joined(joined), is_whole(whole, ink), 0 <= at < joined.size
  decreases at
  claim has_all_of(whole, joined[at]) == has_all_of(whole, joined[0])

  prove every earlier in 0..at {
    if meet(joined[at], joined[earlier]) {
      has_all_of(whole, joined[at]) == has_all_of(whole, joined[0])
    }
  } by {
    like_the_first(joined, whole, ink, earlier)

    // It spreads in both directions.
    if has_all_of(whole, joined[at]) { spreads_across(whole, ink, joined[at], joined[earlier]) }
    if has_all_of(whole, joined[earlier]) {
      spreads_across(whole, ink, joined[earlier], joined[at])
    }
  }
}

// A mark that shares a pixel with another is within it.
pub proof fn spreads(mark: [Run], other: [Run], ink: Bitmap, x: Int, y: Int) {
  require is_mark(mark, ink), is_mark(other, ink)
  require bitmap.in_runs(mark, x, y), bitmap.in_runs(other, x, y)
  claim is_within(mark, other)

  prove every at in 0..mark.size { has_all_of(other, mark[at]) == has_all_of(other, mark[0]) } by {
    like_the_first(mark, other, ink, at)
  }

  if mark.first_where(run => run.has(x, y)) is some(run) {
    prove every each_x in run.from..run.to { bitmap.in_runs(other, each_x, y) } by {
      spreads_along(other, ink, run, x, each_x)
    }
  }
}

pub proof fn part_fits(part: [Run], mark: [Run], ink: Bitmap, size: Int) {
  require is_black(part, ink), is_within(part, mark), fits_in(mark, size)
  claim fits_in(part, size)
}

pub spec fn is_crop(part: Bitmap, page: Bitmap, left: Int, top: Int) -> Bool {
  0 <= left
    and left + part.width <= page.width
    and 0 <= top
    and top + part.height <= page.height
    and every x in 0..part.width, y in 0..part.height {
      part.pixel(x, y) == page.pixel(left + x, top + y)
    }
}

// The runs on a crop that starts at (left, top).
pub spec fn moved(runs: [Run], left: Int, top: Int) -> [Run] {
  runs.map(run => Run {
    y: on_page(run.y - top),
    from: on_page(run.from - left),
    to: on_page(run.to - left),
  })
}

// A proof's numbers have no limit, and a Run's do.
spec fn on_page(position: Int) -> Int { max(0, min(position, bitmap.max_side)) }

// Whether a crop has all of the page that's within `size` of the pixel (x, y).
pub spec fn has_room(
  part: Bitmap,
  page: Bitmap,
  left: Int,
  top: Int,
  size: Int,
  x: Int,
  y: Int,
) -> Bool {
  left <= max(x - size, 0)
    and min(x + size, page.width) <= left + part.width
    and top <= max(y - size, 0)
    and min(y + size, page.height) <= top + part.height
}

// Whether each pixel of a mark on the page is on the crop too, in the runs `there`.
pub spec fn is_moved(
  there: [Run],
  part: Bitmap,
  mark: [Run],
  page: Bitmap,
  left: Int,
  top: Int,
) -> Bool {
  every x in 0..page.width, y in 0..page.height {
    if bitmap.in_runs(mark, x, y) {
      0 <= x - left < part.width
        and 0 <= y - top < part.height
        and bitmap.in_runs(there, x - left, y - top)
    }
  }
}

// A small mark is a mark on a crop too, if that has room around one of its pixels.
pub proof fn on_crop(
  mark: [Run],
  page: Bitmap,
  part: Bitmap,
  left: Int,
  top: Int,
  size: Int,
  at_x: Int,
  at_y: Int,
) {
  require is_mark(mark, page), fits_in(mark, size), bitmap.in_runs(mark, at_x, at_y)
  require is_crop(part, page, left, top), has_room(part, page, left, top, size, at_x, at_y)

  spec there = moved(mark, left, top)
  claim is_mark(there, part)
    and fits_in(there, size)
    and is_moved(there, part, mark, page, left, top)
    and is_shifted(there, part, mark, left, top)

  stays_near(mark, page, size, at_x, at_y)
  prove is_shifted(there, part, mark, left, top)
  prove every x in 0..part.width, y in 0..part.height {
    bitmap.in_runs(there, x, y) == bitmap.in_runs(mark, left + x, top + y)
  }

  prove is_whole(there, part)
}

proof fn stays_near(mark: [Run], page: Bitmap, size: Int, x: Int, y: Int) {
  require is_black(mark, page), fits_in(mark, size), bitmap.in_runs(mark, x, y)
  claim every run in mark {
    max(x - size, 0) <= run.from
      and run.to <= min(x + size, page.width)
      and max(y - size, 0) <= run.y < min(y + size, page.height)
  }
}

// Whether `there` is on a crop that starts at (left, top), and has the mark's runs, in order.
pub spec fn is_shifted(there: [Run], part: Bitmap, mark: [Run], left: Int, top: Int) -> Bool {
  there.size == mark.size and every at in 0..mark.size {
    there[at].y == mark[at].y - top
      and there[at].from == mark[at].from - left
      and there[at].to == mark[at].to - left
      and 0 <= there[at].y < part.height
      and 0 <= there[at].from
      and there[at].to <= part.width
  }
}

proof fn same_when_shifted(
  there: [Run],
  part: Bitmap,
  mark: [Run],
  left: Int,
  top: Int,
  size: Int,
) {
  require is_shifted(there, part, mark, left, top)
  claim fits_in(there, size) == fits_in(mark, size)
  claim every x in 0..part.width, y in 0..part.height {
    bitmap.in_runs(there, x, y) == bitmap.in_runs(mark, left + x, top + y)
  }
}

// A small mark on a crop is whole on the page too, if the crop has a pixel to spare around it.
pub proof fn off_crop(
  there: [Run],
  part: Bitmap,
  page: Bitmap,
  left: Int,
  top: Int,
  size: Int,
  at_x: Int,
  at_y: Int,
) {
  require is_mark(there, part), fits_in(there, size), bitmap.in_runs(there, at_x, at_y)
  require is_crop(part, page, left, top),
    has_room(part, page, left, top, size + 1, left + at_x, top + at_y)

  spec mark = moved(there, -left, -top)
  claim is_mark(mark, page) and is_shifted(there, part, mark, left, top)

  stays_near(there, part, size, at_x, at_y)
  same_when_shifted(there, part, mark, left, top, size)
  prove every at in 0..mark.size, x in mark[at].from..mark[at].to { page.pixel(x, mark[at].y) }

  prove every run in mark, x in run.from - 1..run.to + 1, y in run.y - 1..run.y + 2 {
    if page.pixel(x, y) { bitmap.in_runs(mark, x, y) }
  } by {
    prove 0 <= x - left < part.width and 0 <= y - top < part.height
  }
}

// Whether the ink has each of the scan's marks either whole or not at all.
spec fn has_whole_marks_of(ink: Bitmap, scan: Bitmap) -> Bool {
  is_part_of(ink, scan) and every x in 0..ink.width, y in 0..ink.height {
    every near_x in x - 1..x + 2, near_y in y - 1..y + 2 {
      if ink.pixel(x, y) and scan.pixel(near_x, near_y) { ink.pixel(near_x, near_y) }
    }
  }
}

// So a mark that's lifted after others is still one of the scan's.
proof fn lifts_whole(lifted: [Run], scan: Bitmap, before: Bitmap, after: Bitmap) {
  require has_whole_marks_of(before, scan),
    is_mark(lifted, before),
    is_erased(lifted, before, after)
  claim is_mark(lifted, scan) and has_whole_marks_of(after, scan)

  prove every run in lifted, x in run.from - 1..run.to + 1, y in run.y - 1..run.y + 2 {
    if scan.pixel(x, y) { before.pixel(x, y) }
  } by {
    prove before.pixel(min(max(x, run.from), run.to - 1), run.y)
  }
}

// Whether each of the scan's marks is either one of these, or still whole in the ink.
spec fn has_lost_only(lifted: [List<Run>], ink: Bitmap, scan: Bitmap) -> Bool {
  every mark: List<Run> {
    if is_mark(mark, scan) { is_mark(mark, ink) or is_among(mark, lifted, scan) }
  }
}

// Lifting a mark leaves every other one whole.
proof fn lifts_no_other(lifted: [Run], before: Bitmap, after: Bitmap) {
  require is_mark(lifted, before), is_erased(lifted, before, after)
  claim every mark: List<Run> {
    if is_mark(mark, before) { is_mark(mark, after) or is_same(mark, lifted, before) }
  } by {
    all_or_none(mark, lifted, before, after)
    if is_within(mark, lifted) and is_within(lifted, mark) {
      prove every size: Int { fits_in(mark, size) == fits_in(lifted, size) } by {
        // Each is within the other, so it fits wherever the other does.
        if fits_in(mark, size) { part_fits(lifted, mark, before, size) }
        if fits_in(lifted, size) { part_fits(mark, lifted, before, size) }  // And the reverse.
      }
    }
  }
}
