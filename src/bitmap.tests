import ./pictures { SmallSide, drawn, every_pixel, noise }

test "paint changes its run and nothing else" (
  a: SmallSide,
  b: SmallSide,
  is_black: Bool,
  seed: u16,
) {
  before = noise(150, 3, seed)
  run = Run { y: 1, from: min(a, b) - 1, to: max(a, b) }
  var after = copy before
  after.paint(run, is_black)
  expect every_pixel(after, (x, y) => {
    is_in_run = y == 1 and run.from <= x < run.to
    after.is_black(x, y) == if is_in_run { is_black } else { before.is_black(x, y) }
  })
}

test "everything beyond the edges is white" {
  expect not drawn(["#"]).is_black(each(-1, 1, 64), 0)
  expect not drawn(["#"]).is_black(0, each(-1, 1))
}

test "the bits that pad a row are dropped" {
  var packed = List<u8>()
  Bitmap.unpack(3, 1, [0b101_11111]).pack_row(0, edit packed)
  expect packed == [0b101_00000]
}

test "a crop has just the pixels of its part" (width: SmallSide, seed: u16) {
  whole = noise(220, 5, seed)
  part = whole.crop(64, 1, width, 3)
  var expected = Bitmap(width, 3)
  for y in 0..3 {
    for x in 0..width {
      if whole.is_black(64 + x, 1 + y) { pictures.blacken(edit expected, x, y) }
    }
  }

  expect part == expected
}

test "runs are found across the ends of strips" (a: SmallSide, b: SmallSide) {
  run = Run { y: 0, from: min(a, b) - 1, to: max(a, b) }
  var picture = Bitmap(150, 1)
  picture.paint(run, true)
  expect picture.find(Run { y: 0, from: 0, to: 150 }, true) == run.from
  expect picture.find(Run { y: 0, from: run.to, to: 150 }, true) == 150
  for x in run.from..run.to { expect picture.run_through(x, 0) == run }
}

test "a strip can be read and added anywhere" (x: i8, seed: u16) {
  source = noise(100, 1, seed)
  var target = Bitmap(90, 1), expected = Bitmap(90, 1)
  target.add_strip(x, 0, source.strip_at(x, 0))
  for at in Int(x)..Int(x) + 64 {
    if source.is_black(at, 0) { pictures.blacken(edit expected, at, 0) }
  }

  expect target == expected
}

test "transposing swaps x and y" (width: SmallSide, height: SmallSide, seed: u16) {
  picture = noise(width, height, seed)
  swapped = picture.transposed()
  expect every_pixel(picture, (x, y) => picture.is_black(x, y) == swapped.is_black(y, x))
  expect swapped.transposed() == picture
}
