// Reads back a PDF for tests, from its end and through its table of objects, as a viewer does.
import gzip
import ./bitmap { Bitmap }

// The sides are in points.
pub data Page { width: F64, height: F64, pixels: Bitmap }

// The words after a key, without brackets.
fn after(object: [u8], key: Str) -> List<Text> {
  rest = object.cut_bytes(key).1 else panic("there's no {key}")
  words = rest.first_items(200).utf8_lossy().replace("[", " ").replace("]", " ")
  words.words().map(word => Text(word))
}

fn number_after(object: [u8], key: Str) -> Int {
  after(object, key)[0].to_int() else panic("{key} isn't a number")
}

fn stream_of(object: [u8]) -> [u8] {
  rest = object.cut_bytes(">>\nstream\n").1 else panic("there's no stream")
  length = number_after(object, "/Length ")
  expect rest[length..].starts_with("\nendstream\nendobj\n")
  rest[..length]
}

// Returns the file from the start of this object on.
fn object_at(file: [u8], table: [u8], number: Int) -> [u8] {
  position = table[20 * number..20 * number + 10].parse_digits(10) else panic("a bad position")
  expect file[position..].starts_with("{number} 0 obj\n")
  file[position..]
}

fn read_page(file: [u8], table: [u8], number: Int) -> Page {
  page = object_at(file, table, number)
  [left, bottom, width, height, ..] = after(page, "/MediaBox") else panic("a bad MediaBox")
  expect left == "0" and bottom == "0"
  expect stream_of(object_at(file, table, number_after(page, "/Contents")))
    == "q {width} 0 0 {height} 0 0 cm /Im Do Q".bytes

  image = object_at(file, table, number_after(page, "/Im "))
  expect after(image, "/Decode ")[..2] == ["1", "0"]
  rows = gzip.decompress(stream_of(image), format: :zlib) catch _ { panic("a bad image") }
  Page {
    width: width.to_float() else panic("a bad width"),
    height: height.to_float() else panic("a bad height"),
    pixels: Bitmap.unpack(number_after(image, "/Width"), number_after(image, "/Height"), rows),
  }
}

pub fn pages_of(file: [u8]) -> List<Page> {
  expect file.starts_with("%PDF-1.4\n") and file.ends_with("\n%%EOF\n")
  section = file[number_after(file.last_items(30), "startxref")..]
  table = section.strip_prefix("xref\n0 {number_after(section, "/Size")}\n") else panic("no table")
  catalog = object_at(file, table, number_after(section, "/Root"))
  list = object_at(file, table, number_after(catalog, "/Pages"))
  kids = (list.cut('[').1 else panic("there are no Kids")).cut(']').0.words().list()
  expect kids.size == 3 * number_after(list, "/Count")
  kids.chunks(3).map(kid => read_page(file, table, kid[0].to_int() else panic("a bad kid")))
}
