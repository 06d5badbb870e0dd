// A neighbor is a letter that no box on its page touches, so it's probably public. Following ink
// can enlarge a bar over one.
part proofs/neighbors

import ./bitmap { Bitmap, Run }
import ./boxes { DrawnBox }
import ./crop
import ./geometry { Bar }
import ./marks { Search }
import ./sizes { LetterSize }

// Whether a word covers at least one pixel of a neighbor. `boxed` is black where the boxes are.
pub spec fn covers_one(word: Bar, page: Bitmap, boxed: Bitmap, letter: Int) -> Bool {
  any mark: List<Run> { is_covered_neighbor(mark, word, page, boxed, letter) }
}

spec fn is_covered_neighbor(
  mark: [Run],
  word: Bar,
  page: Bitmap,
  boxed: Bitmap,
  letter: Int,
) -> Bool {
  marks.is_mark(mark, page)
    and counts_as_neighbor(mark, boxed, letter)
    and any x in 0..page.width, y in 0..page.height {
      bitmap.in_runs(mark, x, y) and word.covers(x, y)
    }
}

// Dots and specks don't count.
spec fn counts_as_neighbor(mark: [Run], boxed: Bitmap, letter: Int) -> Bool {
  marks.fits_in(mark, letter)
    and not marks.fits_in(mark, letter / 4)
    and every x in 0..boxed.width, y in 0..boxed.height {
      not (bitmap.in_runs(mark, x, y) and boxed.pixel(x, y))
    }
}

// Returns a picture of the page's size that's black wherever there's a box.
pub fn boxed_pixels(page: Bitmap, drawn: [DrawnBox]) -> Bitmap {
  claim result.width == page.width and result.height == page.height
  claim every x in 0..page.width, y in 0..page.height {
    result.pixel(x, y) == any box in drawn { box.bar.covers(x, y) }
  }

  var boxed = Bitmap(page.width, page.height)
  for at, box in drawn {
    invariant every x in 0..page.width, y in 0..page.height {
      boxed.pixel(x, y) == any earlier in drawn[..at] { earlier.bar.covers(x, y) }
    }

    boxed.paint_all(box.bar.runs(page.width, page.height), true)
  }

  boxed
}

// Whether a word covers some of a neighbor. The word has to cover some of the page.
pub fn is_under(word: Bar, page: Bitmap, boxed: Bitmap, letter: LetterSize) -> Bool {
  require boxed.width == page.width, boxed.height == page.height
  claim result == covers_one(word, page, boxed, letter)

  // Any mark that this crop cuts short is still too large for a letter.
  (ink, local) = crop.around(page, word, letter + 1)
  (boxed_here, _) = crop.around(boxed, word, letter + 1)
  proof same_on_crop(word, page, boxed, local, ink, boxed_here, letter)
  is_under_on_copy(local, ink, boxed_here, letter)
}

fn is_under_on_copy(word: Bar, take ink: Bitmap, boxed: Bitmap, letter: LetterSize) -> Bool {
  require boxed.width == ink.width, boxed.height == ink.height
  claim result == covers_one(word, old ink, boxed, letter)

  spec scan = ink
  covered = word.runs(ink.width, ink.height)
  var search = Search(ink, covered)
  while search.next() {
    invariant every mark in search.found { not counts_as_neighbor(mark, boxed, letter) }

    if is_neighbor(search.mark, boxed, letter) { return true }
  }

  proof none_is_left(search, scan, word, boxed, letter)
  false
}

fn is_neighbor(mark: [Run], boxed: Bitmap, letter: LetterSize) -> Bool {
  claim result == counts_as_neighbor(mark, boxed, letter)

  bounds = marks.bounds(mark)
  sizes.largest_dot(letter) < max(bounds.width(), bounds.height()) <= letter
    and mark.all(run => boxed.find(run, true) == run.to)
}
