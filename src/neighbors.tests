import ./geometry { Degrees, Frame }
import ./pictures { blacken }

test "a mark that a word covers only the tip of is measured whole, and so are the boxes on it" {
  (letter, angle) = (each(18, 64, 128), each(Degrees.units(0), 45))
  (dx, dy) = each((1, 0), (-1, 0), (0, 1), (0, -1), (1, 1), (-1, -1))

  // At this place, a crop that's a pixel too narrow on the left isn't rounded out to a whole strip.
  middle = 191 + letter
  frame = Frame(middle - 9, middle + 5, angle)
  word = Bar { frame, cells: frame.cells_of(Run { y: middle, from: middle, to: middle + 1 }) }
  for length in [letter / 4, letter / 4 + 1, letter, letter + 1, 3 * letter] {
    var page = Bitmap(2 * middle, 2 * middle)
    for step in 0..length { blacken(edit page, middle + dx * step, middle + dy * step) }
    expect is_under(word, page, boxed_pixels(page, []), letter)
      == (length == letter / 4 + 1 or length == letter)

    far_end = pictures.bar_at(middle + dx * (length - 1), middle + dy * (length - 1), 1, 1)
    box = DrawnBox { line: 2, page: 1, bar: far_end, angle: 0, code: "A" }
    expect not is_under(word, page, boxed_pixels(page, [box]), letter)
  }
}
