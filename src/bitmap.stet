// One-bit pictures. A strip is 64 pixels of a row, packed into one number.
part proofs/bitmap

// Bounding a page's sides keeps the geometry of slanted bars exact in 64 bits.
pub const max_side = 100_000

pub type Side = Int where 1 <= it <= max_side

// The pixels of row `y` from column `from` up to, but not including, column `to`.
pub data Run { y: Int, from: Int, to: Int }

pub spec fn Run.has(self, x: Int, y: Int) -> Bool { y == @y and @from <= x < @to }

pub spec fn in_runs(runs: [Run], x: Int, y: Int) -> Bool {
  claim result == any run in runs { run.has(x, y) }

  last = runs.last() else return false
  last.has(x, y) or in_runs(runs[..runs.size - 1], x, y)
}

// A set bit is black. A strip's highest bit is its leftmost pixel, as in PBM and PNG. Each row
// starts a new strip, and the bits past its end are always clear.
pub type Bitmap { pub readonly width: Side, pub readonly height: Side, strips: List<u64> }

const all_black = u64.max_value()

pub fn Bitmap.new(width: Side, height: Side) -> Bitmap {
  Bitmap { width, height, strips: List.filled(width.ceil_div(64) * height, u64(0)) }
}

fn Bitmap.stride(self) -> Int { (@width + 63) / 64 }

fn Bitmap.row(self, y: Int) -> [u64] { @strips[y * @stride()..(y + 1) * @stride()] }

// Everything beyond the edges is white.
pub fn Bitmap.is_black(self, x: Int, y: Int) -> Bool {
  claim result == @pixel(x, y)

  0 <= x < @width and 0 <= y < @height and has_pixel(@strips[y * @stride() + x / 64], x % 64)
}

// The same, for claims.
pub spec fn Bitmap.pixel(self, x: Int, y: Int) -> Bool {
  0 <= x < @width
    and 0 <= y < @height
    and has_pixel(@strips.get(y * @stride() + x / 64) else 0, x % 64)
}

fn has_pixel(strip: u64, at: Int) -> Bool { (strip >> (63 - at)) & 1 == 1 }

pub fn Bitmap.is_blank(self) -> Bool { @strips.all(strip => strip == 0) }

// Makes a run black or white.
pub fn Bitmap.paint(edit self, run: Run, is_black: Bool) {
  require 0 <= run.y < @height, 0 <= run.from < run.to <= @width
  claim @width == old @width and @height == old @height
  claim every x in 0..@width, y in 0..@height {
    @pixel(x, y) == if run.has(x, y) { is_black } else { (old self).pixel(x, y) }
  }

  start = run.y * @stride()
  for index in run.from / 64..(run.to + 63) / 64 {
    invariant index == run.from / 64 or start + index <= @strips.size

    edit strip = @strips[start + index]
    strip = painted(strip, max(run.from - 64 * index, 0), min(run.to - 64 * index, 64), is_black)
  }
}

pub fn Bitmap.paint_all(edit self, runs: [Run], is_black: Bool) {
  claim @width == old @width and @height == old @height
  claim every x in 0..@width, y in 0..@height {
    @pixel(x, y) == if in_runs(runs, x, y) { is_black } else { (old self).pixel(x, y) }
  }

  for run in runs { @paint(run, is_black) }
}

fn painted(strip: u64, from: Int, to: Int, is_black: Bool) -> u64 {
  require 0 <= from < to <= 64
  claim every at in 0..64 {
    has_pixel(result, at) == if from <= at < to { is_black } else { has_pixel(strip, at) }
  } by bits

  mask = (all_black >> from) & (all_black <<% (64 - to))
  if is_black { strip | mask } else { strip & ~mask }
}

// Returns how many bytes a row takes at eight pixels to a byte.
pub fn packed_row_size(width: Side) -> Size { (width + 7) / 8 }

// Whether these bytes are the picture's rows, at eight pixels to a byte.
pub spec fn Bitmap.is_packed_as(self, packed: [u8]) -> Bool {
  row_size = (@width + 7) / 8
  packed.size == row_size * @height and every x in 0..@width, y in 0..@height {
    @pixel(x, y) == packed_pixel(packed, y * row_size, x)
  }
}

// A pixel of the row that starts at this byte. A byte's highest bit is its leftmost pixel.
pub spec fn packed_pixel(packed: [u8], start: Int, x: Int) -> Bool {
  x >= 0 and has_bit(packed.get(start + x / 8) else 0, x % 8)
}

spec fn has_bit(byte: u8, at: Int) -> Bool { 0 <= at < 8 and (byte >> (7 - at)) & 1 == 1 }

// Reads rows of eight pixels to a byte. The bits that pad each row are dropped, since they could
// carry data that no viewer shows.
pub fn Bitmap.unpack(width: Side, height: Side, packed: [u8]) -> Bitmap {
  require packed.size == packed_row_size(width) * height
  claim result.width == width and result.height == height and result.is_packed_as(packed)

  var bitmap = Bitmap(width, height)
  (stride, row_size) = (bitmap.stride(), packed_row_size(width))
  for y in 0..height {
    invariant every x in 0..width, row in 0..y {
      bitmap.pixel(x, row) == packed_pixel(packed, row * row_size, x)
    }

    bytes = packed[y * row_size..(y + 1) * row_size]
    unpack_row(bytes, width, edit bitmap.strips[y * stride..(y + 1) * stride])
  }

  bitmap
}

fn unpack_row(bytes: [u8], width: Side, edit row: [u64]) {
  proved require bytes.size == (width + 7) / 8 and row.size == (width + 63) / 64
  claim every x in 0..width { has_pixel(row[x / 64], x % 64) == packed_pixel(bytes, 0, x) }

  last = row.size - 1
  for index in 0..last {
    invariant every x in 0..64 * index {
      has_pixel(row[x / 64], x % 64) == packed_pixel(bytes, 0, x)
    }

    row[index] = bytes.load_be64(8 * index)
    proof same_pixels(bytes, 8 * index, row[index])
  }

  var tail = u64(0)
  for at, byte in bytes[8 * last..] {
    invariant every x in 0..64 {
      has_pixel(tail, x) == (x < 8 * at and packed_pixel(bytes, 8 * last, x))
    }

    proof adds_byte(tail, byte, at)
    tail |= u64(byte) << (56 - 8 * at)
  }

  proof keeps_start(tail, 64 * row.size - width)
  row[last] = tail & (all_black <<% (64 * row.size - width))
}

// Appends a row at eight pixels to a byte.
pub fn Bitmap.pack_row(self, y: Int, edit output: List<u8>) {
  require 0 <= y < @height
  claim output.size == old output.size + packed_row_size(@width)
    and (old output).is_prefix_of(output)
  claim every x in 0..@width { packed_pixel(output, old output.size, x) == @pixel(x, y) }

  start = output.size
  output.grow_by(8 * @stride(), 0)
  for index, strip in @row(y) {
    invariant every x in 0..min(64 * index, @width) {
      packed_pixel(output, start, x) == @pixel(x, y)
    }

    output.store_be64(start + 8 * index, strip)
    proof same_pixels(output, start + 8 * index, strip)
  }

  output.truncate(start + packed_row_size(@width))
}

// Returns the column at which the strip that has column `x` starts.
pub fn strip_start(x: Size) -> Size { x - x % 64 }

// Copies a part of the picture. Its left edge has to start a strip, so that no bits need shifting.
pub fn Bitmap.crop(self, left: Size, top: Size, width: Side, height: Side) -> Bitmap {
  require left % 64 == 0, left + width <= @width, top + height <= @height
  claim result.width == width and result.height == height
  claim every x in 0..width, y in 0..height { result.pixel(x, y) == @pixel(left + x, top + y) }

  stride = width.ceil_div(64)
  var strips = List<u64>()
  strips.reserve(stride * height)
  for y in top..top + height {
    invariant strips.size == (y - top) * stride
    invariant every row in 0..y - top, x in 0..width {
      has_pixel(strips.get(row * stride + x / 64) else 0, x % 64) == @pixel(left + x, top + row)
    }

    strips.extend(@row(y)[left / 64..left / 64 + stride])
    strips[strips.size - 1] &= all_black <<% (64 * stride - width)
  }

  Bitmap { width, height, strips }
}

// Returns the column of a run's first pixel that has this color, or the run's end if none has.
pub fn Bitmap.find(self, run: Run, is_black: Bool) -> Int {
  require 0 <= run.y < @height, 0 <= run.from, run.to <= @width
  claim min(run.from, run.to) <= result <= run.to
  claim result == run.to or @pixel(result, run.y) == is_black
  claim every x in run.from..result { @pixel(x, run.y) != is_black }

  row = @row(run.y)
  flip = if is_black { u64(0) } else { all_black }
  var x = run.from
  while x < run.to {
    invariant run.from <= x
    invariant every passed in run.from..min(x, run.to) { @pixel(passed, run.y) != is_black }

    ahead = (row[x / 64] ^ flip) <<% (x % 64)
    proof first_ahead(row[x / 64], is_black, x % 64)
    if ahead != 0 { return min(x + ahead.leading_zeros(), run.to) }
    x += 64 - x % 64
  }

  run.to
}

// Returns the whole run of black that has the black pixel (x, y).
pub fn Bitmap.run_through(self, x: Int, y: Int) -> Run {
  require @is_black(x, y)
  claim result.y == y and 0 <= result.from <= x < result.to <= @width
  claim every inside in result.from..result.to { @pixel(inside, y) }
  claim not @pixel(result.from - 1, y) and not @pixel(result.to, y)

  row = @row(y)
  to = @find(Run { y, from: x, to: @width }, false)
  var last = x
  while last >= 0 {
    invariant -1 <= last <= x and every passed in last + 1..x + 1 { @pixel(passed, y) }

    proof first_behind(row[last / 64], last % 64)
    white_behind = ~row[last / 64] >> (63 - last % 64)
    if white_behind != 0 {
      return Run { y, from: last + 1 - white_behind.trailing_zeros(), to }
    }

    last -= last % 64 + 1
  }

  Run { y, from: 0, to }
}

// Returns the 64 pixels that start at (x, y), with white for those that are off the picture.
pub inline fn Bitmap.strip_at(self, x: Int, y: Int) -> u64 {
  if not (0 <= y < @height) { return 0 }
  (row, index, shift) = (@row(y), x >> 6, x & 63)
  ((row.get(index) else 0) <<% shift) | ((row.get(index + 1) else 0) >> 1 >> (63 - shift))
}

// Blackens those of the 64 pixels from (x, y) that are set in `strip`, and are within its sides.
pub inline fn Bitmap.add_strip(edit self, x: Int, y: Int, strip: u64) {
  require 0 <= y < @height

  (stride, index, shift) = (@stride(), x >> 6, x & 63)
  edit row = @strips[y * stride..(y + 1) * stride]
  if 0 <= index < stride { row[index] |= strip >> shift }
  if 0 <= index + 1 < stride { row[index + 1] |= strip <<% 1 <<% (63 - shift) }
  row[stride - 1] &= all_black <<% (64 * stride - @width)
}

// Whitens every pixel that's black in `other`.
pub fn Bitmap.erase(edit self, other: Bitmap) {
  require other.width == @width, other.height == @height

  for index, strip in other.strips { @strips[index] &= ~strip }
}

// Returns the picture with its rows and columns swapped.
pub fn Bitmap.transposed(self) -> Bitmap {
  var swapped = Bitmap(@height, @width)
  for top in 0..@height by 64 {
    for left in 0..@width by 64 {
      var block = [u64(0); 64]
      for y in 0..min(64, @height - top) { block[y] = @row(top + y)[left / 64] }
      if block.all(strip => strip == 0) { continue }
      transpose(edit block)
      for x in 0..min(64, @width - left) {
        swapped.strips[(left + x) * swapped.stride() + top / 64] = block[x]
      }
    }
  }

  swapped
}

// Swaps the block's top right and bottom left quarters, then those of each quarter, and so on.
fn transpose(edit block: [u64; 64]) {
  var size = 32, right_halves = u64(0xffff_ffff)
  while size > 0 {
    for first in 0..64 by 2 * size {
      for y in first..first + size {
        difference = (block[y] ^ (block[y + size] >> size)) & right_halves
        block[y] ^= difference
        block[y + size] ^= difference << size
      }
    }

    size /= 2
    right_halves ^= right_halves <<% size
  }
}
