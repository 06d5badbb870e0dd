// Burns blackouts into a page. No other code changes a page.
import ./bitmap { Bitmap }
import ./boxes { Code }
import ./geometry { Bar }
import ./label { Label }

pub data Blackout { bar: Bar, code: Code }

// The codes go on last, so that a bar can't hide part of another's code and leave a different one.
pub fn burn(edit page: Bitmap, blackouts: [Blackout]) {
  for blackout in blackouts {
    for run in blackout.bar.runs(page.width, page.height) { page.paint(run, true) }
  }

  for blackout in blackouts {
    for pixel in label.white_pixels(blackout.bar, blackout.code, page.width, page.height) {
      page.paint(pixel, false)
    }
  }
}

// Whether a burned page has the whole code, with no other code printed over it.
pub fn Blackout.is_legible(self, page: Bitmap) -> Bool {
  printed = Label.of(@bar, @code) else return false
  if not printed.area.grown(-1).is_within(page.width, page.height) { return false }

  for run in printed.area.runs(page.width, page.height) {
    for x in run.from..run.to {
      if page.is_black(x, run.y) == printed.is_white(x, run.y) { return false }
    }
  }

  true
}
