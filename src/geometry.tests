import ./bitmap { Bitmap }
import ./pictures { SmallBox, SmallSide, bar_at, drawn, every_pixel, paint_bar }

fn picture_of(bar: Bar, width: Side, height: Side) -> Bitmap {
  var picture = Bitmap(width, height)
  paint_bar(edit picture, bar)
  picture
}

test "a box turns clockwise about its top left corner" {
  expect picture_of(bar_at(1, 1, 3, 1), 5, 3) == drawn([".....", ".###.", "....."])
  expect picture_of(bar_at(2, 0, 3, 1, 90), 3, 4) == drawn([".#.", ".#.", ".#.", "..."])
  expect picture_of(bar_at(4, 2, 3, 1, 180), 5, 3) == drawn([".....", ".###.", "....."])
}

test "a bar's runs are just the pixels that it covers" (box: SmallBox) {
  bar = box.bar()
  picture = picture_of(bar, 150, 100)
  expect every_pixel(picture, (x, y) => picture.is_black(x, y) == bar.covers(x, y))
}

test "a bar agrees with trigonometry, except on its very edge" (box: SmallBox) {
  bar = box.bar()
  radians = (F64(box.angle.degrees().units) / 1e6).to_radians()
  (cos, sin) = (radians.cos(), radians.sin())
  expect every_pixel(Bitmap(150, 100), (x, y) => {
    (dx, dy) = (F64(x - box.x) + 0.5, F64(y - box.y) + 0.5)
    (along, down) = (dx * cos + dy * sin, dy * cos - dx * sin)
    depth = min(min(along, F64(box.width) - along), min(down, F64(box.height) - down))
    depth.abs() < 0.001 or bar.covers(x, y) == (depth > 0.0)
  })
}

test "a run's cells have all of its pixels" (box: SmallBox, y: SmallSide, length: SmallSide) {
  frame = box.bar().frame
  bar = Bar { frame, cells: frame.cells_of(Run { y, from: 7, to: 7 + length }) }
  for x in 7..7 + length { expect bar.covers(x, y) }
}

test "the largest bars don't overflow" {
  side = bitmap.max_side
  bar = bar_at(each(-side, side), each(-side, side), side, side, each(0, 45, -135)).grown(4 * side)
  expect bar.runs(side, side).size == side
}

test "a trimmed bar covers the same pixels of the page" (box: SmallBox) {
  runs = box.bar().runs(150, 100)
  if not runs.is_empty() { expect box.bar().trimmed(150, 100).runs(150, 100) == runs }
}
