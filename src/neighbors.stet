// A neighbor is a letter that no box on its page touches, so it's probably public. Following ink
// can enlarge a bar over one.
import ./bitmap { Bitmap, Run }
import ./follow { LetterSize }
import ./geometry { Bar, Rect }
import ./marks

// Returns a picture of the page's size that's black wherever there's a box.
pub fn boxed_pixels(page: Bitmap, boxes: [Bar]) -> Bitmap {
  var boxed = Bitmap(page.width, page.height)
  for box in boxes { boxed.paint_all(box.runs(page.width, page.height), true) }
  boxed
}

// Whether a word covers some of a neighbor. The word has to cover some of the page.
pub fn is_under(word: Bar, page: Bitmap, boxed: Bitmap, letter: LetterSize) -> Bool {
  // Any mark that this crop cuts short is still too large for a letter.
  whole = Rect { left: 0, top: 0, right: page.width, bottom: page.height }
  area = word.bounds().grown(letter + 1).intersection(whole)
  left = area.left - area.left % 64
  var ink = page.crop(left, area.top, area.right - left, area.height())
  boxed_here = boxed.crop(left, area.top, ink.width, ink.height)

  var is_found = false
  marks.lift(edit ink, word.on_crop(left, area.top).runs(ink.width, ink.height), mark => {
    if is_neighbor(mark, boxed_here, letter) { is_found = true }
  })

  is_found
}

// Dots and specks don't count.
fn is_neighbor(mark: [Run], boxed: Bitmap, letter: LetterSize) -> Bool {
  bounds = marks.bounds(mark)
  letter / 4 < max(bounds.width(), bounds.height()) <= letter
    and mark.all(run => boxed.find(run, true) == run.to)
}
