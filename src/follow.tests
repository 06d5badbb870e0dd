import ./pictures { SmallBox, bar_at, noise, stroke }

// The plain version of a mark, found a pixel at a time on the whole page.
fn mark_at(page: Bitmap, start: (Int, Int), edit seen: Set<(Int, Int)>) -> List<(Int, Int)> {
  var mark = List<(Int, Int)>(), waiting: List<(Int, Int)> = [start]
  while waiting.pop() is some((x, y)) {
    if not page.is_black(x, y) or seen.has((x, y)) { continue }
    seen.add((x, y))
    mark.push((x, y))
    for dy in -1..=1 {
      for dx in -1..=1 { waiting.push((x + dx, y + dy)) }
    }
  }

  mark
}

fn touched_marks(page: Bitmap, box: Bar) -> List<List<(Int, Int)>> {
  var found = List<List<(Int, Int)>>(), seen = Set<(Int, Int)>()
  for y in 0..page.height {
    for x in 0..page.width {
      if page.is_black(x, y) and box.covers(x, y) { found.push(mark_at(page, (x, y), edit seen)) }
    }
  }

  found.filter(mark => not mark.is_empty())
}

fn fits_in(mark: [(Int, Int)], size: Int) -> Bool {
  (xs, ys) = (mark.map(pixel => pixel.0).sorted(), mark.map(pixel => pixel.1).sorted())
  xs[mark.size - 1] - xs[0] < size and ys[mark.size - 1] - ys[0] < size
}

// At about 40%, random specks start to join into marks that span the page.
type Density = Int where 5 <= it <= 45
type SmallLetter = Int where 4 <= it <= 30

test "letter-sized marks are covered whole, by a bar that's no larger than they need" (
  drawn: SmallBox,
  letter: SmallLetter,
  density: Density,
  seed: u16,
) {
  (page, box) = (noise(150, 100, seed, density), drawn.bar())
  if box.runs(150, 100).is_empty() { return }

  found = follow(page, box, letter)
  touched = touched_marks(page, box)
  var needed = box.cells
  for mark in touched.filter(each_mark => fits_in(each_mark, letter)) {
    for (x, y) in mark {
      expect Bar { ..box, cells: found.cells }.covers(x, y)
      (column, row) = (box.frame.column(x, y), box.frame.row(x, y))
      needed = needed.union(Rect { left: column, top: row, right: column + 1, bottom: row + 1 })
    }
  }

  expect found.has_ink == not touched.is_empty()
  expect found.cells.union(box.cells) == found.cells
  if touched.all(mark => fits_in(mark, letter)) {
    expect found == Findings { cells: needed, has_ink: found.has_ink }
  }
}

test "a mark that only the enlarged bar touches isn't followed" {
  var page = Bitmap(400, 300)
  stroke(edit page, 210, 90, 3, 20)
  stroke(edit page, 230, 75, 3, 20)
  expect follow(page, bar_at(200, 100, 60, 20), 20).cells
    == Rect { left: 0, top: -10, right: 60, bottom: 20 }
}

// Draws letters that have run together, as a zigzag 16 pixels tall.
fn scribble(edit page: Bitmap, from: Int, to: Int, top: Int) {
  for x in from..to { stroke(edit page, x, top + (x % 28 - 14).abs(), 1, 2) }
}

test "letters that have run together are covered, and reported if they go on too far" {
  var page = Bitmap(400, 300)
  scribble(edit page, 100, 200, 95)
  expect follow(page, bar_at(105, 100, 90, 20), 20)
    == Findings { cells: Rect { left: -5, top: -5, right: 95, bottom: 20 }, has_ink: true }

  cut = follow(page, bar_at(105, 100, 40, 20), 20)
  expect cut.runs_on and cut.cells == Rect { left: -5, top: -5, right: 60, bottom: 20 }
}
