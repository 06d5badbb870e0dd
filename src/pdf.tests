import ./pdf_reader
import ./pictures { SmallSide, noise }

type FewPages = List<(SmallSide, SmallSide, u16)> where 1 <= it.size <= 5

pub fn file_of(pages: [Bitmap], dpi: Dpi) -> List<u8> {
  var document = Document(dpi)
  for page in pages { document.add(Image.of(page)) }
  document.encode()
}

test "the pages read back in order, with their pixels and sizes" (drawn: FewPages, dpi: Dpi) {
  pages = drawn.map(((width, height, seed)) => noise(width, height, seed, Int(seed) % 101))
  read = pdf_reader.pages_of(file_of(pages, dpi))
  expect read.map(page => page.pixels) == pages
  for page in read {
    expect (page.width - F64(page.pixels.width) * 72.0 / F64(dpi)).abs() < 0.01
    expect (page.height - F64(page.pixels.height) * 72.0 / F64(dpi)).abs() < 0.01
  }
}

// On the way, the count, the objects' numbers and the table's position all gain digits.
test "a file's size is known to the byte before each page is added" {
  var document = Document(73)
  for count in 1..=340 {
    image = Image.of(noise(count, 3, u16(count)))
    expected = document.size_with(image)
    document.add(image)
    expect document.encode().size == expected
  }
}

expect points(2550, 300) == "612" and points(3300, 300) == "792"
expect points(1, 2400) == "0.03" and points(64, 73) == "63.1232" and points(10_000, 50) == "14400"

test "noise takes at most 1% and 1,000 bytes more than as a PBM" {
  (width, height) = each((1, 1), (1, 30_000), (30_000, 1), (1001, 777))
  page = noise(width, height, 1)
  size = pbm.encode(page).size
  expect file_of([page], 2399).size <= size + size / 100 + 1000
}
