// Reads and writes PBM, Netpbm's one-bit format. A page is "P4", its width and its height, and then
// rows of eight pixels to a byte. After "P1" the pixels are the digits 0 and 1 instead. A file may
// hold several pages, one after another.
import ./bitmap { Bitmap, Run, Side }

pub table Damage | message: Str {
  not_pbm        | "it isn't a one-bit PBM page, which starts with P4 or P1"
  bad_size       | "its width and height must be from 1 to 100,000 pixels"
  bad_pixel      | "it has a pixel that isn't 0 or 1"
  cut_short      | "it's cut short"
}

pub const whitespace = ascii_set(" \t\n\r\u{b}\u{c}")
const digits = ascii_set("0123456789")
const line_ends = ascii_set("\n\r")

// Reads the page at the start of the input, and returns it with the number of bytes that it took.
// If more input could complete the page, the failure is `cut_short`.
pub fn decode(input: [u8]) -> (Bitmap, Size) fails Damage {
  // A P4 page has the pixels of the last bytes that it took.
  claim if succeeds and input[1] == '4' {
    (page, end) = result
    page.is_packed_as(input[end - bitmap.packed_row_size(page.width) * page.height..end])
  }

  [letter, kind, ..] = input else fail Damage.cut_short
  if letter != 'P' or kind is not '1' | '4' { fail Damage.not_pbm }

  var at: Size = 2
  width = read_side(input, edit at)
  height = read_side(input, edit at)

  // One byte of whitespace ends the header, and a comment may come before it.
  at = skip_comment(input, at)
  separator = input.get(at) else fail Damage.cut_short
  if not whitespace.has(separator) { fail Damage.bad_size }
  at += 1

  if kind == '1' {
    page = read_digits(input, edit at, width, height)
    return (page, at)
  }

  end = at + bitmap.packed_row_size(width) * height
  packed = input.slice(at, end) else fail Damage.cut_short
  (Bitmap.unpack(width, height, packed), end)
}

// Whether a file is the page's size and its pixels, and nothing more.
pub spec fn shows(file: [u8], page: Bitmap) -> Bool {
  header = "P4\n{page.width} {page.height}\n".bytes
  header.is_prefix_of(file) and page.is_packed_as(file[header.size..])
}

// Writes nothing but the size and the pixels, so a scan's comments never reach the output.
pub fn encode(page: Bitmap) -> List<u8> {
  claim shows(result, page)

  var output = concat(["P4\n{page.width} {page.height}\n"])
  output.reserve(bitmap.packed_row_size(page.width) * page.height + 8)
  spec header = output
  spec row_size = bitmap.packed_row_size(page.width)
  for y in 0..page.height {
    invariant header.is_prefix_of(output) and output.size == header.size + y * row_size
    invariant every x in 0..page.width, row in 0..y {
      page.pixel(x, row) == bitmap.packed_pixel(output, header.size + row * row_size, x)
    }

    page.pack_row(y, edit output)
  }

  output
}

// If a comment starts at `at`, returns where its line ends.
fn skip_comment(input: [u8], at: Size) -> Size {
  if input.get(at) != '#' { return at }
  at + (input[at..].find_in(line_ends) else input.size - at)
}

// Moves to the next byte that's neither whitespace nor in a comment.
fn skip_to_token(input: [u8], edit at: Size) {
  loop {
    at = skip_comment(input, at)
    byte = input.get(at) else fail Damage.cut_short
    if not whitespace.has(byte) { return }
    at += 1
  }
}

fn read_side(input: [u8], edit at: Size) -> Side {
  skip_to_token(input, edit at)
  start = at
  at = input.skip(at, digits)
  if at == input.size { fail Damage.cut_short }
  number = input[start..at].parse_digits(10) else fail Damage.bad_size
  Side.of(number) else fail Damage.bad_size
}

fn read_digits(input: [u8], edit at: Size, width: Side, height: Side) -> Bitmap {
  // A header alone mustn't be able to claim a page's worth of memory.
  if input.size - at < width * height { fail Damage.cut_short }

  var page = Bitmap(width, height)
  for y in 0..height {
    for x in 0..width {
      skip_to_token(input, edit at)
      match input[at] {
        '0' => {}
        '1' => page.paint(Run { y, from: x, to: x + 1 }, true)
        else => fail Damage.bad_pixel
      }

      at += 1
    }
  }

  page
}
