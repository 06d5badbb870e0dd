// Reads a scan a page at a time, so that a long one doesn't have to fit in memory.
import io
import ./bitmap { Bitmap }
import ./pbm

// Reads the next page, and the whitespace after it.
pub fn read_page(edit input: io.Reader) -> Bitmap {
  var wanted = 1 << 16
  loop {
    available = input.fill(wanted)
    (page, size) = pbm.decode(input.buffered()) catch damage {
      if damage is not :cut_short or available < wanted { fail damage }
      wanted = 2 * available
      continue
    }

    input.skip(size)
    while input.fill(1) > 0 and pbm.whitespace.has(input.buffered()[0]) { input.skip(1) }
    return page
  }
}

pub fn is_at_end(edit input: io.Reader) -> Bool { input.fill(1) == 0 }
