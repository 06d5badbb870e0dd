// Writes pages as a PDF (ISO 32000-1) that holds their pixels and nothing else. Object 1 is the
// catalog and 2 the list of pages. Then each page has three: itself, its drawing and its image.
import gzip
import ./bitmap { Bitmap, Side }
import ./pbm

// A scan's resolution, in pixels to the inch.
pub type Dpi = Int where 50 <= it <= 2400

// A page's rows at eight pixels to a byte, as a zlib stream.
pub data Image { width: Side, height: Side, stream: List<u8> }

pub fn Image.of(page: Bitmap) -> Image {
  rows = pbm.encode(page).last_items(bitmap.packed_row_size(page.width) * page.height)
  Image { width: page.width, height: page.height, stream: gzip.compress(rows, :zlib) }
}

// The bytes above 127 tell other programs that the file isn't text.
const header: List<u8> = concat(["%PDF-1.4\n%", [0xe2, 0xe3, 0xcf, 0xd3], "\n"])

pub fn encode(images: [Image], dpi: Dpi) -> List<u8> {
  var file = copy header, entries = ""
  entries.add(table_entry(file.size))
  file.extend("1 0 obj\n<< /Type /Catalog /Pages 2 0 R >>\nendobj\n")
  entries.add(table_entry(file.size))
  file.extend("2 0 obj\n<< /Type /Pages /Count {images.size} /Kids [\n")
  for index in 0..images.size { file.extend("{first_object(index)} 0 R\n") }
  file.extend("] >>\nendobj\n")

  for index, image in images {
    entries.add(table_entry(file.size))
    file.extend(page_object(first_object(index), image, dpi))
    entries.add(table_entry(file.size))
    file.extend(drawing_object(first_object(index) + 1, image, dpi))
    entries.add(table_entry(file.size))
    file.extend(image_start(first_object(index) + 2, image))
    file.extend(image.stream)
    file.extend(stream_end)
  }

  (count, table_at) = (first_object(images.size), file.size)
  file.extend("xref\n0 {count}\n0000000000 65535 f \n")
  file.extend(entries)
  file.extend("trailer\n<< /Size {count} /Root 1 0 R >>\nstartxref\n{table_at}\n%%EOF\n")
  file
}

// The number of a page's first object. Pages count from 0 here.
fn first_object(index: Int) -> Int { 3 + 3 * index }

fn table_entry(position: Int) -> Text { "{position.zero_pad(10)} 00000 n \n" }

fn page_object(number: Int, image: Image, dpi: Dpi) -> Text {
  """
    {number} 0 obj
    << /Type /Page /Parent 2 0 R /MediaBox [0 0 {points(image.width, dpi)} {points(image.height, dpi)}]
    /Contents {number + 1} 0 R /Resources << /XObject << /Im {number + 2} 0 R >> >> >>
    endobj

    """
}

// An image is drawn in a square of side 1, so this stretches that over the page.
fn drawing_object(number: Int, image: Image, dpi: Dpi) -> Text {
  drawing = "q {points(image.width, dpi)} 0 0 {points(image.height, dpi)} 0 0 cm /Im Do Q"
  "{number} 0 obj\n<< /Length {drawing.size} >>\nstream\n{drawing}{stream_end}"
}

// A set bit is black in our rows, and would be white without the Decode.
fn image_start(number: Int, image: Image) -> Text {
  """
    {number} 0 obj
    << /Type /XObject /Subtype /Image /Width {image.width} /Height {image.height} /BitsPerComponent 1
    /ColorSpace /DeviceGray /Decode [1 0] /Filter /FlateDecode /Length {image.stream.size} >>
    stream

    """
}

const stream_end = "\nendstream\nendobj\n"

type Points = Decimal(4)

// This rounds down, or a reader that drew the page at its own resolution could add a row or a
// column.
fn points(pixels: Side, dpi: Dpi) -> Text {
  Points.units(pixels * 72 * 10_000 / dpi).text().without_trailing_zeros()
}
