import ./geometry { Rect }
import ./pictures { bar_at, stroke }

const small_print = Style { letter_size: 20 }

fn box_of(bar: Bar, code: Str = "B6") -> DrawnBox {
  DrawnBox { line: 2, page: 1, bar, angle: 0, code }
}

test "one box's bar doesn't change what another finds" {
  var page = Bitmap(400, 200)
  stroke(edit page, 110, 95, 3, 12)
  redactions = redact(
    edit page,
    [box_of(bar_at(0, 80, 400, 18)), box_of(bar_at(100, 100, 50, 20))],
    small_print,
  )
  expect redactions[1].blackout.bar.cells == Rect { left: 0, top: -5, right: 50, bottom: 20 }
}

test "a box that's tiny, or hangs off the page, still shows its code" {
  var page = Bitmap(400, 200)
  bar = each(bar_at(100, 100, 1, 1), bar_at(-900, -50, 1000, 80), bar_at(0, 0, 400, 200))
  redactions = redact(edit page, [box_of(bar, "(b)(7)(C)")], small_print)
  expect redactions[0].blackout.is_legible(page)
}
