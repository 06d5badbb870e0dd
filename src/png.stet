// Writes a page as a PNG, since a browser can't show a PBM on the review sheet.
import crc
import cursor/low_bits
import ./bitmap { Bitmap }

pub fn encode(page: Bitmap) -> List<u8> {
  var header = List<u8>()
  header.put_be32(u32(page.width))
  header.put_be32(u32(page.height))
  header.extend([1, 3, 0, 0, 0])  // One bit a pixel, which picks a color from the palette.

  var rows = List<u8>()
  rows.reserve((bitmap.packed_row_size(page.width) + 1) * page.height + 8)
  for y in 0..page.height {
    rows.push(0)  // The row has no filter.
    page.pack_row(y, edit rows)
  }

  var output = concat([[0x89], "PNG\r\n\u{1a}\n"])
  add_chunk(edit output, "IHDR", header)
  add_chunk(edit output, "PLTE", [255, 255, 255, 0, 0, 0])
  add_chunk(edit output, "IDAT", compress(rows))
  add_chunk(edit output, "IEND", [])
  output
}

fn add_chunk(edit output: List<u8>, kind: Str, contents: [u8]) {
  output.put_be32(u32(contents.size))
  output.extend(kind)
  output.extend(contents)
  output.put_be32(crc.crc32(crc.crc32(0, kind), contents))
}

// Bits that are ready to be written, lowest first.
data Bits { value: Int, count: Int }

const shortest_repeat = 3
const longest_repeat = 258
const symbols: List<Bits> = List.filled_by(286, symbol => fixed_code(symbol))
const repeats: List<Bits> = List.filled_by(256, extra => repeat_code(shortest_repeat + extra))

// Returns a zlib stream of one block with DEFLATE's fixed codes. A scan is mostly runs of white, so
// the only matches that it looks for are repeats of one byte.
fn compress(bytes: [u8]) -> List<u8> {
  var writer = low_bits.Writer.append_to([0x78, 0x01]), at = 0
  writer.put(0b011, 3)
  while at < bytes.size {
    byte = bytes[at]
    writer.put(symbols[byte].value, symbols[byte].count)
    at += 1

    length = count_leading(bytes[at..min(at + longest_repeat, bytes.size)], byte)
    if length >= shortest_repeat {
      repeat = repeats[length - shortest_repeat]
      writer.put(repeat.value, repeat.count)
      at += length
    }
  }

  writer.put(symbols[256].value, symbols[256].count)
  var output = writer.finish()
  output.put_be32(adler32(bytes))
  output
}

fn count_leading(bytes: [u8], byte: u8) -> Int {
  eight = u64(byte) * 0x0101_0101_0101_0101
  var count = 0
  while count + 8 <= bytes.size {
    difference = bytes.load_le64(count) ^ eight
    if difference != 0 { return count + difference.trailing_zeros() / 8 }
    count += 8
  }

  while count < bytes.size and bytes[count] == byte { count += 1 }
  count
}

// RFC 1951, section 3.2.6. Huffman codes are sent highest bit first, so they're reversed.
fn fixed_code(symbol: Int) -> Bits {
  (code, count) = match symbol {
    0..=143 => (0x30 + symbol, 8)
    144..=255 => (0x190 + symbol - 144, 9)
    256..=279 => (symbol - 256, 7)
    else => (0xc0 + symbol - 280, 8)
  }

  Bits { value: Int(u16(code).reverse_bits() >> (16 - count)), count }
}

// RFC 1951, section 3.2.5: the length's symbol, its extra bits, and five zeros for a distance of 1.
fn repeat_code(length: Int) -> Bits {
  if length == longest_repeat { return Bits { ..fixed_code(285), count: 8 + 5 } }

  excess = length - shortest_repeat
  extra_count = max(u64(excess).bit_width() - 3, 0)
  symbol = fixed_code(257 + 4 * extra_count + (excess >> extra_count))
  extra = excess % (1 << extra_count)
  Bits { value: symbol.value | (extra << symbol.count), count: symbol.count + extra_count + 5 }
}

fn adler32(bytes: [u8]) -> u32 {
  var low = 1, high = 0
  for chunk in bytes.chunks(1 << 16) {
    for byte in chunk {
      low += byte
      high += low
    }

    (low, high) = (low % 65_521, high % 65_521)
  }

  u32((high << 16) | low)
}

expect adler32("Wikipedia") == 0x11e6_0398
