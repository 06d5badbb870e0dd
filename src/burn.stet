// Burns blackouts into a page. No other code changes a page.
import ./bitmap { Bitmap }
import ./boxes { Code }
import ./geometry { Bar }

pub data Blackout { bar: Bar, code: Code }

pub fn burn(edit page: Bitmap, blackouts: [Blackout]) {
  for blackout in blackouts {
    for run in blackout.bar.runs(page.width, page.height) { page.paint(run, true) }
  }
}
