import ./pictures { SmallBox, every_pixel, noise }

test "under the bars two scans come out the same, and elsewhere as they were" (
  drawn: List<SmallBox>,
  seed: u16,
) {
  blackouts = drawn.first_items(4).map(box => Blackout { bar: box.bar(), code: "B6" })
  scan = noise(150, 100, seed)
  var page = copy scan, blank = Bitmap(150, 100)
  burn(edit page, blackouts)
  burn(edit blank, blackouts)
  expect every_pixel(page, (x, y) => {
    is_covered = blackouts.any(blackout => blackout.bar.covers(x, y))
    page.is_black(x, y) == if is_covered { blank.is_black(x, y) } else { scan.is_black(x, y) }
  })
}
