import ./pictures { Angle, blacken, every_pixel, noise, stroke }

type Thickness = Int where 1 <= it <= 6
type Offset = Int where 0 <= it < 64

test "a rule is removed whole, at any angle" (angle: Angle, thickness: Thickness, offset: Offset) {
  var ink = Bitmap(300, 300)
  stroke(edit ink, 120 + offset, 120 + offset, 100, thickness, angle.degrees())
  expect remove(ink, 40) == Bitmap(300, 300)
}

test "a line is a rule from just the given length" (offset: Offset, is_upright: Bool) {
  size = each(39, 40)
  var ink = Bitmap(120, 120)
  if is_upright {
    stroke(edit ink, 60, offset, 2, size)
  } else {
    stroke(edit ink, offset, 60, size, 2)
  }

  expect remove(ink, 40) == if size == 40 { Bitmap(120, 120) } else { copy ink }
}

test "a rule's ragged edge goes with it, and the stroke that stands on it stays" (seed: u16) {
  var ink = Bitmap(150, 60)
  specks = noise(150, 2 + 2 * fringe, seed, percent_black: 20)
  for y in 0..specks.height {
    for x in 0..150 {
      if specks.is_black(x, y) { blacken(edit ink, x, 40 - fringe + y) }
    }
  }

  stroke(edit ink, 0, 40, 150, 2)
  stroke(edit ink, 70, 20, 3, 20)
  rest = remove(ink, 40)
  expect every_pixel(rest, (x, y) => {
    is_stroke = 70 <= x < 73 and 20 <= y < 40
    if rest.is_black(x, y) { is_stroke } else { not is_stroke or y >= 36 }
  })
}
