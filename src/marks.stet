// A mark is a set of black pixels that are joined by their sides or corners. It's kept as its runs.
import ./bitmap { Bitmap, Run }
import ./geometry { Rect }

// Erases each mark that has a pixel in `touched`, and passes it to `visit`.
pub fn lift(edit ink: Bitmap, touched: [Run], visit: fn([Run])) {
  var mark = List<Run>()
  for run in touched {
    var x = ink.find(run, true)
    while x < run.to {
      lift_one(edit ink, x, run.y, edit mark)
      visit(mark)
      x = ink.find(Run { ..run, from: x }, true)
    }
  }
}

// The list of runs is also the queue of those whose neighbors haven't been searched.
fn lift_one(edit ink: Bitmap, x: Int, y: Int, edit mark: List<Run>) {
  mark.clear()
  mark.push(lift_run(edit ink, x, y))
  var searched = 0
  while searched < mark.size {
    run = mark[searched]
    searched += 1
    for next_y in [run.y - 1, run.y + 1] {
      if not (0 <= next_y < ink.height) { continue }
      var beside = Run { y: next_y, from: max(run.from - 1, 0), to: min(run.to + 1, ink.width) }
      loop {
        beside.from = ink.find(beside, true)
        if beside.from == beside.to { break }
        mark.push(lift_run(edit ink, beside.from, next_y))
      }
    }
  }
}

fn lift_run(edit ink: Bitmap, x: Int, y: Int) -> Run {
  run = ink.run_through(x, y)
  ink.paint(run, false)
  run
}

// Returns the smallest upright rectangle around a mark.
pub fn bounds(mark: [Run]) -> Rect {
  var rect = bounds_of_run(mark[0])
  for run in mark { rect = rect.union(bounds_of_run(run)) }
  rect
}

fn bounds_of_run(run: Run) -> Rect {
  Rect { left: run.from, top: run.y, right: run.to, bottom: run.y + 1 }
}
