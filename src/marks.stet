// A mark is a set of black pixels that are joined by their sides or corners. It's kept as its runs.
part proofs/marks

import ./bitmap { Bitmap, Run }
import ./geometry { Rect }

// Whether the runs are one whole mark of this ink. They can be in any order in which each meets an
// earlier one.
pub spec fn is_mark(runs: [Run], ink: Bitmap) -> Bool {
  runs.size > 0 and is_black(runs, ink) and is_joined(runs) and is_whole(runs, ink)
}

spec fn is_black(runs: [Run], ink: Bitmap) -> Bool {
  every run in runs {
    run.from < run.to and every x in run.from..run.to { ink.pixel(x, run.y) }
  }
}

spec fn is_joined(runs: [Run]) -> Bool {
  every at in 1..runs.size {
    any earlier in 0..at { meet(runs[at], runs[earlier]) }
  }
}

spec fn meet(run: Run, other: Run) -> Bool {
  -1 <= run.y - other.y <= 1 and run.from <= other.to and other.from <= run.to
}

// No other black pixel is beside the runs, or at one of their corners.
spec fn is_whole(runs: [Run], ink: Bitmap) -> Bool {
  every run in runs {
    every x in run.from - 1..run.to + 1, y in run.y - 1..run.y + 2 {
      if ink.pixel(x, y) { bitmap.in_runs(runs, x, y) }
    }
  }
}

// Whether a mark takes at most this many columns, and as many rows.
pub spec fn fits_in(mark: [Run], size: Int) -> Bool {
  every run in mark, other in mark { run.to - other.from <= size and run.y - other.y < size }
}

// Whether `after` is `before` with these runs made white.
spec fn is_erased(runs: [Run], before: Bitmap, after: Bitmap) -> Bool {
  after.width == before.width
    and after.height == before.height
    and every x in 0..before.width, y in 0..before.height {
      after.pixel(x, y) == (before.pixel(x, y) and not bitmap.in_runs(runs, x, y))
    }
}

// Whether two marks of this ink are one, though their runs may be in another order.
pub spec fn is_same(mark: [Run], other: [Run], ink: Bitmap) -> Bool {
  (every size: Int { fits_in(mark, size) == fits_in(other, size) })
    and every x in 0..ink.width, y in 0..ink.height {
      bitmap.in_runs(mark, x, y) == bitmap.in_runs(other, x, y)
    }
}

spec fn is_among(mark: [Run], others: [List<Run>], ink: Bitmap) -> Bool {
  any other in others { is_same(mark, other, ink) }
}

// Finds the marks that have a pixel in some runs, one at a time. It erases each from its ink, so
// none is found twice.
pub type Search {
  pub readonly scan: ProofOnly<Bitmap>,  // the ink as it was at the start
  pub readonly found: ProofOnly<List<List<Run>>> = proof_only([]),
  pub readonly ink: Bitmap,
  pub readonly touched: List<Run>,
  pub readonly mark: List<Run> = [],  // the latest that was found
  started: Size = 0,                  // how many of the runs it has come to
  rest: Run = no_run,                 // what's left to search of the latest run
}
  claim has_whole_marks_of(@ink, @scan) and has_lost_only(@found, @ink, @scan)
  claim @started <= @touched.size and has_come_to(@rest, @touched[..@started], @ink)

const no_run = Run { y: 0, from: 0, to: 0 }

pub fn Search.new(take ink: Bitmap, take touched: List<Run>) -> Search {
  claim result.scan == old ink and result.touched == old touched and result.found.is_empty()

  Search { scan: proof_only(ink), ink, touched }
}

// Goes on to search other runs, in the ink that's left.
pub fn Search.turn_to(edit self, take touched: List<Run>) {
  (@touched, @started, @rest) = (touched, 0, no_run)
}

pub spec fn Search.is_looking_for(self, mark: [Run]) -> Bool {
  is_mark(mark, @scan) and any x in 0..@ink.width, y in 0..@ink.height {
    bitmap.in_runs(mark, x, y) and bitmap.in_runs(@touched, x, y)
  }
}

pub spec fn Search.has_found_all(self) -> Bool {
  every mark: List<Run> {
    if @is_looking_for(mark) { is_among(mark, @found, @scan) }
  }
}

// Puts the next mark in `mark`. Returns false if there are no more.
pub fn Search.next(edit self) -> Bool {
  claim @scan == old @scan and @touched == old @touched
  claim if result {
    @is_looking_for(@mark) and @found == old @found + [@mark]
  } else {
    @has_found_all() and @found == old @found
  }

  while not lift_next(edit @ink, edit @rest, edit @mark) {
    invariant @ink == old @ink
    invariant @started <= @touched.size and has_come_to(@rest, @touched[..@started], @ink)

    @rest = @touched.get(@started) else return false
    @started += 1
  }

  proof lifts_whole(@mark, @scan, old @ink, @ink)
  proof lifts_no_other(@mark, old @ink, @ink)
  @found = proof_only(@found + [@mark])
  true
}

// Moves the start of `rest` to its first black pixel, erases the mark there and puts it in `mark`.
// Returns false if the rest is white.
fn lift_next(edit ink: Bitmap, edit rest: Run, edit mark: List<Run>) -> Bool {
  claim rest.y == old rest.y and rest.to == old rest.to
  claim every x in old rest.from..rest.from { not ink.pixel(x, rest.y) }
  claim if result {
    is_mark(mark, old ink)
      and is_erased(mark, old ink, ink)
      and old rest.from <= rest.from < rest.to
      and bitmap.in_runs(mark, rest.from, rest.y)
  } else {
    rest.from == rest.to and ink == old ink
  }

  rest.from = ink.find(rest, true)
  if rest.from == rest.to { return false }
  lift_one(edit ink, rest.from, rest.y, edit mark)
  true
}

// The list of runs is also the queue of those whose neighbors haven't been searched.
fn lift_one(edit ink: Bitmap, x: Int, y: Int, edit mark: List<Run>) {
  claim is_mark(mark, old ink) and bitmap.in_runs(mark, x, y)
  claim is_erased(mark, old ink, ink)

  spec scan = ink
  mark.clear()
  mark.push(lift_run(edit ink, x, y))
  var searched = 0
  while searched < mark.size {
    // The runs are joined and erased, and no ink is left beside those that have been searched.
    invariant is_lifted(mark, scan, ink)
    invariant every at in 0..searched { is_clear_beside(mark[at], mark[at].y - 1, ink) }
    invariant every at in 0..searched { is_clear_beside(mark[at], mark[at].y + 1, ink) }

    lift_beside(edit ink, searched, -1, edit mark, proof_only(scan))
    lift_beside(edit ink, searched, 1, edit mark, proof_only(scan))
    searched += 1
  }

  proof nothing_is_left(mark, scan, ink)
}

// Adds the runs that meet one of the mark's, in the row above it or below it.
fn lift_beside(edit ink: Bitmap, at: Int, dy: Int, edit mark: List<Run>, scan: ProofOnly<Bitmap>) {
  proved require 0 <= at < mark.size and -1 <= dy <= 1 and is_lifted(mark, scan, ink)
  claim is_lifted(mark, scan, ink) and (old mark).is_prefix_of(mark)
  claim is_clear_beside(mark[at], mark[at].y + dy, ink) and is_part_of(ink, old ink)

  run = mark[at]
  y = run.y + dy
  if not (0 <= y < ink.height) { return }

  var beside = Run { y, from: max(run.from - 1, 0), to: min(run.to + 1, ink.width) }
  loop {
    invariant max(run.from - 1, 0) <= beside.from <= beside.to
    invariant every x in run.from - 1..beside.from { not ink.pixel(x, y) }

    beside.from = ink.find(beside, true)
    if beside.from == beside.to { return }
    spec before = ink
    next = lift_run(edit ink, beside.from, y)
    proof one_more_run(mark, at, next, scan, before, ink)
    mark.push(next)
  }
}

fn lift_run(edit ink: Bitmap, x: Int, y: Int) -> Run {
  claim result.has(x, y) and is_lifted([result], old ink, ink)

  run = ink.run_through(x, y)
  ink.paint(run, false)
  run
}

pub fn is_no_larger_than(mark: [Run], size: Int) -> Bool {
  claim result == fits_in(mark, size)

  rect = bounds(mark)
  rect.width() <= size and rect.height() <= size
}

// Returns the smallest upright rectangle around a mark.
pub fn bounds(mark: [Run]) -> Rect {
  claim every run in mark { result.holds(bounds_of_run(run)) }
  claim any run in mark { run.from == result.left }
  claim any run in mark { run.to == result.right }
  claim any run in mark { run.y == result.top }
  claim any run in mark { run.y + 1 == result.bottom }

  var rect = bounds_of_run(mark[0])
  for run in mark { rect = rect.union(bounds_of_run(run)) }
  rect
}

fn bounds_of_run(run: Run) -> Rect {
  Rect { left: run.from, top: run.y, right: run.to, bottom: run.y + 1 }
}
