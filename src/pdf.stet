// Writes pages as a PDF (ISO 32000-1) that holds their pixels and nothing else. Object 1 is the
// catalog and 2 the list of pages. Then each page has three: itself, its drawing and its image.
import gzip
import ./bitmap { Bitmap, Side }
import ./pbm

// A scan's resolution, in pixels to the inch.
pub type Dpi = Int where 50 <= it <= 2400

// A page's rows at eight pixels to a byte, as a zlib stream.
pub data Image { width: Side, height: Side, stream: List<u8> }

pub fn Image.of(page: Bitmap) -> Image {
  // Nothing is lost.
  claim result.width == page.width and result.height == page.height
  claim page.is_packed_as(gzip.decompress(result.stream, format: :zlib))

  rows = pbm.encode(page).last_items(bitmap.packed_row_size(page.width) * page.height)
  Image { width: page.width, height: page.height, stream: gzip.compress(rows, :zlib) }
}

// The table of objects has ten digits for a position.
pub const max_size = 10_000_000_000

// It knows its file's size as it grows, so that trying one more page doesn't mean writing them all.
pub type Document {
  pub readonly dpi: Dpi,
  pub readonly images: List<Image> = [],
  page_bytes: Int = 0,
}
  claim @page_bytes == bytes_for_pages(@images, @dpi)

spec fn bytes_for_pages(images: [Image], dpi: Dpi) -> Int {
  last = images.last() else return 0
  bytes_for_pages(images[..images.size - 1], dpi) + bytes_for_page(images.size - 1, last, dpi)
}

pub fn Document.new(dpi: Dpi) -> Document { Document { dpi } }

pub fn Document.add(edit self, take image: Image) {
  claim @images == old @images + [old image] and @dpi == old @dpi
  claim @size() == (old self).size_with(old image)

  @page_bytes += bytes_for_page(@images.size, image, @dpi)
  @images.push(image)
}

// The size of its file.
pub spec fn Document.size(self) -> Int { file_size(@images.size, @page_bytes) }

// The size that the file would have with one more page.
pub fn Document.size_with(self, image: Image) -> Int {
  file_size(@images.size + 1, @page_bytes + bytes_for_page(@images.size, image, @dpi))
}

// What a page adds before the table of objects. Pages count from 0 here.
fn bytes_for_page(index: Int, image: Image, dpi: Dpi) -> Int {
  number = first_object(index)
  page_object(number, image, dpi).size
    + drawing_object(number + 1, image, dpi).size
    + image_start(number + 2, image).size
    + image.stream.size
    + stream_end.size
    + reference(number).size
}

fn file_size(page_count: Int, page_bytes: Int) -> Int {
  object_count = first_object(page_count)
  table_at = header.size + catalog.size + page_bytes + list_start(page_count).size + list_end.size
  table_at
    + table_start(object_count).size
    + table_entry_size * (object_count - 1)
    + trailer(object_count, table_at).size
}

pub fn Document.encode(self) -> List<u8> {
  claim if @size() <= max_size { result.size == @size() }

  var file = copy header, references = ""
  var positions: List<Int> = [file.size, 0]  // The list of pages is written after them.
  file.extend(catalog)
  for index, image in @images {
    invariant file.size + references.size
      == header.size + catalog.size + bytes_for_pages(@images[..index], @dpi)
    invariant positions.size == 2 + 3 * index
      and every position in positions { 0 <= position <= file.size }

    number = first_object(index)
    references.add(reference(number))
    positions.push(file.size)
    file.extend(page_object(number, image, @dpi))
    positions.push(file.size)
    file.extend(drawing_object(number + 1, image, @dpi))
    positions.push(file.size)
    file.extend(image_start(number + 2, image))
    file.extend(image.stream)
    file.extend(stream_end)
  }

  positions[1] = file.size
  file.extend(list_start(@images.size))
  file.extend(references)
  file.extend(list_end)

  (object_count, table_at) = (first_object(@images.size), file.size)
  file.extend(table_start(object_count))
  for at, position in positions {
    invariant if table_at < max_size {
      file.size == table_at + table_start(object_count).size + table_entry_size * at
    }

    file.extend(table_entry(position))
  }

  file.extend(trailer(object_count, table_at))
  file
}

fn first_object(page_index: Int) -> Int { 3 + 3 * page_index }

// The bytes above 127 tell other programs that the file isn't text.
const header: List<u8> = concat(["%PDF-1.4\n%", [0xe2, 0xe3, 0xcf, 0xd3], "\n"])
const catalog = "1 0 obj\n<< /Type /Catalog /Pages 2 0 R >>\nendobj\n"

fn list_start(page_count: Int) -> Text { "2 0 obj\n<< /Type /Pages /Count {page_count} /Kids [\n" }
fn reference(number: Int) -> Text { "{number} 0 R\n" }
const list_end = "] >>\nendobj\n"

// The table's first entry is for object 0, which never exists.
fn table_start(object_count: Int) -> Text { "xref\n0 {object_count}\n0000000000 65535 f \n" }
fn table_entry(position: Int) -> Text { "{position.zero_pad(10)} 00000 n \n" }
const table_entry_size = 20

fn trailer(object_count: Int, table_at: Int) -> Text {
  "trailer\n<< /Size {object_count} /Root 1 0 R >>\nstartxref\n{table_at}\n%%EOF\n"
}

fn page_object(number: Int, image: Image, dpi: Dpi) -> Text {
  """
    {number} 0 obj
    << /Type /Page /Parent 2 0 R /MediaBox [0 0 {points(image.width, dpi)} {points(image.height, dpi)}]
    /Contents {number + 1} 0 R /Resources << /XObject << /Im {number + 2} 0 R >> >> >>
    endobj

    """
}

// An image is drawn in a square of side 1, so this stretches that over the page.
fn drawing_object(number: Int, image: Image, dpi: Dpi) -> Text {
  drawing = "q {points(image.width, dpi)} 0 0 {points(image.height, dpi)} 0 0 cm /Im Do Q"
  "{number} 0 obj\n<< /Length {drawing.size} >>\nstream\n{drawing}{stream_end}"
}

// A set bit is black in our rows, and would be white without the Decode.
fn image_start(number: Int, image: Image) -> Text {
  """
    {number} 0 obj
    << /Type /XObject /Subtype /Image /Width {image.width} /Height {image.height} /BitsPerComponent 1
    /ColorSpace /DeviceGray /Decode [1 0] /Filter /FlateDecode /Length {image.stream.size} >>
    stream

    """
}

const stream_end = "\nendstream\nendobj\n"

type Points = Decimal(4)

// This rounds down, or a reader that drew the page at its own resolution could add a row or a
// column.
fn points(pixels: Side, dpi: Dpi) -> Text {
  Points.units(pixels * 72 * 10_000 / dpi).text().without_trailing_zeros()
}
