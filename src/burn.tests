import ./pictures { SmallBox, bar_at, every_pixel, noise }

test "under the bars two scans come out the same, and elsewhere as they were" (
  drawn: List<SmallBox>,
  seed: u16,
) {
  blackouts = drawn.first_items(4).map(box => Blackout { bar: box.bar(), code: "B6" })
  scan = noise(150, 100, seed)
  var page = copy scan, blank = Bitmap(150, 100)
  burn(edit page, blackouts)
  burn(edit blank, blackouts)
  expect every_pixel(page, (x, y) => {
    is_covered = blackouts.any(blackout => blackout.bar.covers(x, y))
    page.is_black(x, y) == if is_covered { blank.is_black(x, y) } else { scan.is_black(x, y) }
  })
}

fn burned(blackouts: [Blackout], width: Int, height: Int) -> Bitmap {
  var page = Bitmap(width, height)
  burn(edit page, blackouts)
  page
}

test "a code is printed in white, in the middle of its bar" {
  expect burned([Blackout { bar: bar_at(1, 0, 15, 9), code: "B6" }], 17, 9) == pictures.drawn([
    ".###############.",
    ".##....####..###.",
    ".##.###.##.#####.",
    ".##.###.#.######.",
    ".##....##....###.",
    ".##.###.#.###.##.",
    ".##.###.#.###.##.",
    ".##....###...###.",
    ".###############.",
  ])
}

test "a code turns with its bar" {
  level = burned([Blackout { bar: bar_at(0, 0, 40, 20), code: "B6" }], 40, 20)
  turned = burned([Blackout { bar: bar_at(20, 0, 40, 20, 90), code: "B6" }], 20, 40)
  expect every_pixel(level, (x, y) => level.is_black(x, y) == turned.is_black(19 - y, x))
}

test "a code survives another bar, but not another code or the page's edge" {
  first = Blackout { bar: bar_at(10, 10, 40, 20), code: "B6" }
  beside = Blackout { bar: bar_at(30, 10, 100, 20), code: "B7" }
  on_top = Blackout { bar: bar_at(14, 10, 40, 20), code: "B7" }
  expect first.is_legible(burned([first, beside], 150, 40), smallest_tile_size: 2)
  expect not first.is_legible(burned([first, on_top], 150, 40), smallest_tile_size: 2)
  expect not first.is_legible(burned([first], 35, 40), smallest_tile_size: 2)
}
