// Burns blackouts into a page. No other code changes a page.
import ./bitmap { Bitmap, Side }
import ./boxes { Code }
import ./geometry { Bar }
import ./label { Label }

pub data Blackout { bar: Bar, code: Code }

// The codes go on last, so that a bar can't hide part of another's code and leave a different one.
pub fn burn(edit page: Bitmap, blackouts: [Blackout]) {
  claim page.width == old page.width and page.height == old page.height

  // Pixels outside the blackouts never change.
  claim every x in 0..page.width, y in 0..page.height {
    if not is_covered(blackouts, x, y) { page.pixel(x, y) == (old page).pixel(x, y) }
  }

  // Under a blackout, a pixel is black unless it's part of a code, whatever the scan had there.
  claim every x in 0..page.width, y in 0..page.height {
    if is_covered(blackouts, x, y) {
      page.pixel(x, y) == not is_in_code(blackouts, x, y, page.width, page.height)
    }
  }

  (width, height) = (page.width, page.height)
  for at, blackout in blackouts {
    invariant every x in 0..width, y in 0..height {
      page.pixel(x, y) == (is_covered(blackouts[..at], x, y) or (old page).pixel(x, y))
    }

    page.paint_all(blackout.bar.runs(width, height), true)
  }

  for at, blackout in blackouts {
    invariant every x in 0..width, y in 0..height {
      page.pixel(x, y)
        == if is_covered(blackouts, x, y) {
          not is_in_code(blackouts[..at], x, y, width, height)
        } else {
          (old page).pixel(x, y)
        }
    }

    page.paint_all(label.white_pixels(blackout.bar, blackout.code, width, height), false)
  }
}

pub spec fn is_covered(blackouts: [Blackout], x: Int, y: Int) -> Bool {
  any blackout in blackouts { blackout.bar.covers(x, y) }
}

pub spec fn is_in_code(blackouts: [Blackout], x: Int, y: Int, width: Side, height: Side) -> Bool {
  any blackout in blackouts {
    bitmap.in_runs(label.white_pixels(blackout.bar, blackout.code, width, height), x, y)
  }
}

// Whether a burned page has the whole code, in tiles of at least this size, with no other code
// printed over it.
pub fn Blackout.is_legible(self, page: Bitmap, smallest_tile_size: Int) -> Bool {
  printed = Label.of(@bar, @code) else return false
  if printed.tile_size < smallest_tile_size { return false }
  if not printed.area.grown(-1).is_within(page.width, page.height) { return false }

  for run in printed.area.runs(page.width, page.height) {
    for x in run.from..run.to {
      if page.is_black(x, run.y) == printed.is_white(x, run.y) { return false }
    }
  }

  true
}
