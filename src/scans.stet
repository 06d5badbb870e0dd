// Reads a scan a page at a time, so that a long one doesn't have to fit in memory.
import cli
import io
import ./bitmap { Bitmap }
import ./pbm
import ./refusal { Refusal }

// Passes each page of the scans to `handle` with its number, and returns how many there were.
pub fn each_page<E>(files: [cli.File], handle: fn(Int, edit Bitmap) fails E) -> Int {
  var count = 0
  for file in files {
    invariant read_page.calls.size == count

    var input = io.reader(file.path())
    loop {
      invariant read_page.calls.size == count

      count += 1
      var page = read_page(edit input) catch pbm.Damage(damage) {
        fail Refusal { message: "{file.path().text()}: page {count}: {damage.message}" }
      }

      handle(count, edit page)
      if is_at_end(edit input) { break }
    }
  }

  count
}

// Reads the next page, and the whitespace after it.
pub fn read_page(edit input: io.Reader) -> Bitmap {
  var wanted = 1 << 16
  loop {
    available = input.fill(wanted)
    (page, size) = pbm.decode(input.buffered()) catch damage {
      if damage is not :cut_short or available < wanted { fail damage }
      wanted = 2 * available
      continue
    }

    input.skip(size)
    while input.fill(1) > 0 and pbm.whitespace.has(input.buffered()[0]) { input.skip(1) }
    return page
  }
}

fn is_at_end(edit input: io.Reader) -> Bool { input.fill(1) == 0 }
