import ./pdf_reader
import ./pictures { SmallSide, noise }

type SomePages = List<(SmallSide, SmallSide, u16)> where 1 <= it.size <= 12

// The plain version, which splits by trial. It stops at a page that doesn't fit by itself.
fn split_by_trial(pages: [Bitmap], max_bytes: Int) -> List<List<Bitmap>> {
  var parts = List<List<Bitmap>>(), first = 0
  while first < pages.size {
    var end = pages.size
    while end > first and pdf.file_of(pages[first..end], 300).size > max_bytes { end -= 1 }
    if end == first { break }
    parts.push(copy pages[first..end])
    first = end
  }

  parts
}

test "the parts are those that splitting by trial gives" (drawn: SomePages, count: u8, off: u8) {
  pages = drawn.map(((width, height, seed)) => noise(width, height, seed))

  // The limit is within a byte of what some of the pages take.
  max_bytes = pdf.file_of(pages[..count % pages.size + 1], 300).size + Int(off) % 3 - 1
  var part = Part.first(300, max_bytes), files = List<List<u8>>(), places = List<Place>()
  for page in pages {
    full = part.add(page) catch _ { break }
    if full is some(finished) { files.push(finished.file()) }
    places.push(part.last_place())
  }

  if not places.is_empty() { files.push(part.file()) }
  expected = split_by_trial(pages, max_bytes)
  expect files.map(file => pdf_reader.pages_of(file).map(page => page.pixels)) == expected
  expect files.all(file => file.size <= max_bytes)
  for at, place in places {
    expect expected[place.part - 1][place.page_in_part - 1] == pages[at]
  }
}

expect Part.first(300, none).max_bytes == pdf.max_size
expect Part.first(300, Int.max_value()).max_bytes == pdf.max_size
expect pdf.max_size == 10_000_000_000
