import ./pictures { SmallBox, bar_at }

test "a code's pixels are inside its bar" (box: SmallBox) {
  bar = box.bar()
  for pixel in white_pixels(bar, "§7(C)", 150, 100) { expect bar.covers(pixel.from, pixel.y) }
}

test "a bar that's given room holds its code" (box: SmallBox) {
  (bar, tile_size) = (box.bar(), each(1, 2, 3))
  cells = with_room(bar.cells, "(b)(6)", tile_size)
  expect cells.union(bar.cells) == cells
  expect Label.of(Bar { ..bar, cells }, "(b)(6)") is some(label) and label.tile_size >= tile_size
}

test "a bar that has room isn't enlarged" {
  cells = bar_at(0, 0, 26, 18).cells
  expect with_room(cells, "B6", 2) == cells
}
