import ./geometry { Rect }
import ./pictures { Angle, SmallBox, bar_at, every_pixel, noise, stroke }

const small_print = Style { letter_size: 20 }

fn box_of(bar: Bar, code: Str = "B6") -> DrawnBox {
  DrawnBox { line: 2, page: 1, bar, angle: 0, code }
}

test "one box's bar doesn't change what another finds" {
  var page = Bitmap(400, 200)
  stroke(edit page, 110, 95, 3, 12)
  redactions = redact(
    edit page,
    [box_of(bar_at(0, 80, 400, 18)), box_of(bar_at(100, 100, 50, 20))],
    small_print,
  )
  expect redactions[1].blackout.bar.cells == Rect { left: 0, top: -5, right: 50, bottom: 20 }
}

test "a box that's tiny, or hangs off the page, still shows its code" {
  var page = Bitmap(400, 200)
  bar = each(bar_at(100, 100, 1, 1), bar_at(-900, -50, 1000, 80), bar_at(0, 0, 400, 200))
  redactions = redact(edit page, [box_of(bar, "(b)(7)(C)")], small_print)
  expect redactions[0].blackout.is_legible(page)
}

test "with rounding, a short word and a longer one leave the same page" {
  length = each(8, 41, 100)
  var page = Bitmap(400, 200), expected = Bitmap(400, 200)
  for x in 0..length - 2 by 5 { stroke(edit page, 100 + x, 104, 3, 12) }
  _ = redact(edit page, [box_of(bar_at(100, 100, length, 20))], Style {
    ..small_print,
    length_step: 100,
  })

  burn.burn(edit expected, [Blackout { bar: bar_at(100, 100, 100, 20), code: "B6" }])
  expect page == expected
}

type WordLength = Int where 12 <= it <= 450
type SmallMargin = Int where 0 <= it <= 12

// Burns a word, whose box starts where `place` does and clips its letters at both ends, above and
// below. Returns the page and the bar.
fn burn_word(place: Bar, length: Int, style: Style) -> (Bitmap, Bar) {
  var page = Bitmap(700, 500)
  for left in letter_starts(length) {
    letter = Bar { ..place, cells: Rect { left, top: -9, right: left + 6, bottom: 37 } }
    page.paint_all(letter.runs(700, 500), true)
  }

  box = Bar { ..place, cells: Rect { left: 0, top: 0, right: length - 6, bottom: 25 } }
  bar = redact(edit page, [box_of(box, "(b)(6)")], style)[0].blackout.bar
  (page, bar)
}

fn letter_starts(length: Int) -> List<Int> {
  List.filled_by((length - 12) / 20 + 1, at => 20 * at - 3) + [length - 9]
}

test "slanted, clipped words that round alike leave the same page, and others don't" (
  angle: Angle,
  length: WordLength,
  margin: SmallMargin,
) {
  // At most angles, the longer bars run off the page.
  place = bar_at(350, 250, 1, 1, angle.degrees())
  style = Style { letter_size: 64, margin, length_step: 150 }
  longest = (length + 2 * margin).round_up(150) - 2 * margin
  (page, bar) = burn_word(place, length, style)
  expect (page, bar) == burn_word(place, longest, style)
  if longest == 150 - 2 * margin {
    expect bar.cells.left == -3 - margin and bar.cells.width() == 150
    expect burn_word(place, longest + 2, style).1.cells.right > bar.cells.right
  }
}

test "a margin covers the dot of an i, which isn't joined to its stem" {
  var page = Bitmap(400, 200)
  stroke(edit page, 110, 98, 3, 12)
  stroke(edit page, 110, 93, 3, 3)
  redactions =
    redact(edit page, [box_of(bar_at(100, 100, 50, 20))], Style { ..small_print, margin: 5 })
  expect redactions[0].blackout.bar.cells == Rect { left: -5, top: -7, right: 55, bottom: 25 }
}

test "the largest style doesn't overflow" {
  side = bitmap.max_side
  style = Style { letter_size: 4096, margin: side, length_step: side - 1 }
  var page = Bitmap(90, 90)
  redactions =
    redact(edit page, [box_of(bar_at(-70_000, -70_000, side, side, 5), "W".repeat(200))], style)
  expect pictures.every_pixel(page, (x, y) => redactions[0].blackout.bar.covers(x, y))
}

test "the clerk is asked to check what the program can't be sure of" {
  var page = Bitmap(400, 200)
  stroke(edit page, 0, 50, 400, 2)
  stroke(edit page, 110, 35, 3, 15)
  for x in 0..400 { stroke(edit page, x, 100 + (x % 28 - 14).abs(), 1, 2) }
  bars = [
    bar_at(100, 30, 50, 30),
    bar_at(200, 30, 50, 30),
    bar_at(100, 95, 50, 30),
    bar_at(395, 150, 50, 30),
  ]
  redactions = redact(edit page, bars.map(bar => box_of(bar)), small_print)
  expect redactions.map(redaction => redaction.notes) == [
    [:joined_to_rule, :rule_left_out],
    [:rule_left_out],
    [:runs_on, :over_ink],
    [:code_unreadable, :no_ink],
  ]
  expect redactions.map(redaction => redaction.needs_check()) == [true, false, true, true]
}

test "a box on a letter that's so large that it passes for a rule needs checking" {
  var page = Bitmap(400, 200)
  stroke(edit page, 110, 50, 12, 80)
  redactions = redact(edit page, [box_of(bar_at(100, 100, 50, 40))], small_print)
  expect redactions[0].notes == [:solid_black, :rule_left_out] and redactions[0].needs_check()
}

test "whatever the style, a blackout covers all that following the ink asked for" (
  drawn: SmallBox,
  margin: u8,
  step: u8,
  seed: u16,
) {
  (scan, box) = (noise(150, 100, seed, percent_black: 30), drawn.bar())
  if box.runs(150, 100).is_empty() { return }

  var page = copy scan
  style = Style { ..small_print, margin: margin % 4, length_step: Int(step) + 1 }
  bar = redact(edit page, [box_of(box)], style)[0].blackout.bar
  needed = Bar { ..box, cells: follow.follow(scan, box, style.letter_size).cells }
  expect every_pixel(
    page,
    (x, y) => bar.covers(x, y) or not (box.covers(x, y) or needed.covers(x, y)),
  )
}

test "a letter that a box clips in a shaded cell needs checking" {
  var page = Bitmap(500, 300)
  for y in 100..190 {
    for x in y % 2..500 by 2 { pictures.blacken(edit page, x, y) }
  }

  stroke(edit page, 210, 125, 5, 36)
  redactions = redact(edit page, [box_of(bar_at(200, 140, 80, 25))], Style { letter_size: 64 })
  expect redactions[0].needs_check()
}
