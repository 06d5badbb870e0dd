// Shows which pixels the tricks with whole strips find.
part of bitmap

proof fn first_ahead(strip: u64, is_black: Bool, from: Int) {
  require 0 <= from < 64

  spec ahead = (strip ^ if is_black { u64(0) } else { all_black }) <<% from
  claim ahead == 0 or from + ahead.leading_zeros() < 64 by bits
  claim every at in 0..64 {
    if from <= at and (ahead == 0 or at <= from + ahead.leading_zeros()) {
      (has_pixel(strip, at) == is_black) == (ahead != 0 and at == from + ahead.leading_zeros())
    }
  } by bits
}

proof fn first_behind(strip: u64, last: Int) {
  require 0 <= last < 64

  spec behind = ~strip >> (63 - last)
  claim behind == 0 or behind.trailing_zeros() <= last by bits
  claim every at in 0..64 {
    if at <= last and (behind == 0 or at >= last - behind.trailing_zeros()) {
      has_pixel(strip, at) == (behind == 0 or at != last - behind.trailing_zeros())
    }
  } by bits
}

proof fn keeps_start(strip: u64, padding: Int) {
  require 0 <= padding < 64
  claim every at in 0..64 {
    has_pixel(strip & (all_black <<% padding), at) == (at < 64 - padding and has_pixel(strip, at))
  } by bits
}

// Eight bytes have the same pixels as the strip that they spell.
proof fn same_pixels(bytes: [u8], start: Int, strip: u64) {
  require 0 <= start, start + 8 <= bytes.size, bytes.load_be64(start) == strip
  claim every at in 0..64 { packed_pixel(bytes, start, at) == has_pixel(strip, at) }
}

proof fn adds_byte(strip: u64, byte: u8, index: Int) {
  require 0 <= index < 8
  claim every at in 0..64 {
    has_pixel(strip | (u64(byte) <<% (56 - 8 * index)), at)
      == (has_pixel(strip, at) or (at / 8 == index and has_bit(byte, at % 8)))
  } by bits
}
