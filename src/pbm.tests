import ./pictures { SmallSide, drawn, noise }

test "both kinds of page, worked by hand" {
  page = drawn(["#........#", ".##......."])
  packed = concat(["P4\n10 2\n", [0x80, 0x40, 0x60, 0x00]])
  expect encode(page) == packed
  expect decode(packed) == (page, 12)
  expect decode("P1 # a scan\n10 2# size\n1 0 0 0 0 0 0 0 0 1\n0110000000").0 == page
}

test "a packed row may start with a byte that looks like whitespace or a comment" {
  expect decode("P4 8 2\n\n#").0 == drawn(["....#.#.", "..#...##"])
}

test "decoding undoes encoding, whatever follows" (width: SmallSide, seed: u16, rest: List<u8>) {
  page = noise(width, 3, seed)
  encoded = encode(page)
  expect decode(encoded + rest) == (page, encoded.size)
}

test "a page that's cut short anywhere says so" {
  whole = each("P4 #c\n12 2\nabcd", "P1\n2 2\n1 0\n0 1")
  for size in 0..whole.size { expect decode(whole.bytes[..size]) fails :cut_short }
  expect decode(each("P4 100000 100000 a", "P1 100000 100000 0")) fails :cut_short
}

test "other damage" {
  expect decode(each("P5 1 1 255 a", "%PDF-1.4")) fails :not_pbm
  expect decode(each("P4 0 1 a", "P4 -1 1 a", "P4 1 100001 a", "P4 1 1a")) fails :bad_size
  expect decode("P4 99999999999999999999999 1 a") fails :bad_size
  expect decode("P1 2 1 12") fails :bad_pixel
}
