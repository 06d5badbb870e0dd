// Follows ink across a box's edge, to find how large its blackout has to be.
import ./bitmap { Bitmap, Run }
import ./geometry { Bar, Rect }
import ./marks

// The most pixels that a letter takes, both across the page and down it.
pub type LetterSize = Int where 4 <= it <= 4096

// What was found at a box.
pub data Findings {
  cells: Rect,  // the cells to black out, in the box's frame
  has_ink: Bool = false,
  runs_on: Bool = false,  // ink that the box touches goes on past those cells
}

// Only the box's own ink is followed. If the enlarged bar's were too, it could spread through a
// whole page of closely set lines.
pub fn follow(page: Bitmap, box: Bar, letter: LetterSize) -> Findings {
  // The crop goes well past the box, so a mark that it cuts short is still too large for a letter.
  var (ink, local) = surroundings(page, box, letter + 2)
  var found = Findings { cells: box.cells }
  reach = box.cells.grown(letter)
  marks.lift(edit ink, local.runs(ink.width, ink.height), mark => {
    found.has_ink = true
    cells = cells_of(mark, local)
    if is_letter_sized(mark, letter) {
      found.cells = found.cells.union(cells)
    } else {
      found.cells = found.cells.union(cells.intersection(reach))
      if cells.union(reach) != reach { found.runs_on = true }
    }
  })

  found
}

// Copies the part of the page that's within `margin` of the box, and returns the box's place on it.
// The box has to be on the page.
fn surroundings(page: Bitmap, box: Bar, margin: Int) -> (Bitmap, Bar) {
  whole = Rect { left: 0, top: 0, right: page.width, bottom: page.height }
  area = box.bounds().grown(margin).intersection(whole)
  left = area.left - area.left % 64
  (page.crop(left, area.top, area.right - left, area.height()), box.on_crop(left, area.top))
}

fn is_letter_sized(mark: [Run], letter: LetterSize) -> Bool {
  bounds = marks.bounds(mark)
  bounds.width() <= letter and bounds.height() <= letter
}

fn cells_of(mark: [Run], box: Bar) -> Rect {
  var cells = box.frame.cells_of(mark[0])
  for run in mark { cells = cells.union(box.frame.cells_of(run)) }
  cells
}
