// Follows ink across a box's edge, to find how large its blackout has to be.
part proofs/follow

import ./bitmap { Bitmap, Run }
import ./crop
import ./geometry { Bar, Rect }
import ./marks { Search }
import ./pieces
import ./rules
import ./sizes { LetterSize }

// The most that a box's ink amounts to.
pub type Contact =
  | nothing
  | specks_or_rules  // These include a rule's ragged edge.
  | letter           // This includes larger ink that isn't a rule.

// What was found at a box.
pub data Findings {
  cells: Rect,  // the cells to black out, in the box's frame
  contact: Contact = :nothing,
  meets_rule: Bool = false,  // its ink includes a rule, which was left out
  meets_solid: Bool = false,  // some of what was left out is too thick to be a table's rule
  meets_shading: Bool = false,  // or it's among other lines, with only narrow gaps between them
  is_joined_to_rule: Bool = false,  // ink in or near the box had to be told apart from a rule
  runs_on: Bool = false,  // ink that the box touches goes on past those cells, and isn't a rule
}

// Whether a bar covers the whole of each letter-sized mark that a box touches.
pub spec fn covers_letters(bar: Bar, page: Bitmap, box: Bar, letter: Int) -> Bool {
  covers_small_marks(bar, page, box, letter)
}

// The same for marks of up to any size, such as a dot's.
spec fn covers_small_marks(bar: Bar, page: Bitmap, box: Bar, size: Int) -> Bool {
  every mark: List<Run> {
    if is_small_and_touched(mark, page, box, size) { is_covered(mark, page, bar) }
  }
}

// Whether a mark is at most this size, and the box covers at least one of its pixels.
spec fn is_small_and_touched(mark: [Run], page: Bitmap, box: Bar, size: Int) -> Bool {
  marks.is_mark(mark, page)
    and marks.fits_in(mark, size)
    and any x in 0..page.width, y in 0..page.height {
      bitmap.in_runs(mark, x, y) and box.covers(x, y)
    }
}

spec fn is_covered(mark: [Run], page: Bitmap, bar: Bar) -> Bool {
  every x in 0..page.width, y in 0..page.height {
    if bitmap.in_runs(mark, x, y) { bar.covers(x, y) }
  }
}

// Whether any ink that a box touches is in specks.
pub spec fn touches_only_specks(box: Bar, page: Bitmap, letter: Int) -> Bool {
  every x in 0..page.width, y in 0..page.height {
    if box.covers(x, y) and page.pixel(x, y) { is_in_speck(x, y, page, letter) }
  }
}

spec fn is_in_speck(x: Int, y: Int, page: Bitmap, letter: Int) -> Bool {
  any mark: List<Run> { is_speck(mark, page, letter) and bitmap.in_runs(mark, x, y) }
}

// Its size is the largest whole number that's under an eighth of the letter size.
spec fn is_speck(mark: [Run], page: Bitmap, letter: Int) -> Bool {
  marks.is_mark(mark, page) and marks.fits_in(mark, letter.ceil_div(8) - 1)
}

// Whether a bar covers the whole of each dot that's in reach of a word.
pub spec fn covers_dots(bar: Bar, page: Bitmap, word: Bar, letter: Int) -> Bool {
  every mark: List<Run> {
    if is_dot_in_reach(mark, page, word, letter) { is_covered(mark, page, bar) }
  }
}

spec fn is_dot_in_reach(mark: [Run], page: Bitmap, word: Bar, letter: Int) -> Bool {
  marks.is_mark(mark, page)
    and marks.fits_in(mark, letter / 4)
    and any x in 0..page.width, y in 0..page.height {
      bitmap.in_runs(mark, x, y) and word.is_near(x, y, letter / 8)
    }
}

// Whether these cells are within every rectangle that holds a word and the dots in its reach.
pub spec fn is_just_for_dots(cells: Rect, page: Bitmap, word: Bar, letter: Int) -> Bool {
  every other: Rect {
    if other.holds(word.cells) and covers_dots(Bar { ..word, cells: other }, page, word, letter) {
      other.holds(cells)
    }
  }
}

// Only the box's own ink is followed. If the enlarged bar's were too, it could spread through a
// whole page of closely set lines.
pub fn follow(page: Bitmap, box: Bar, letter: LetterSize) -> Findings {
  claim result.cells.holds(box.cells)
  claim covers_letters(Bar { ..box, cells: result.cells }, page, box, letter)
  claim if touches_only_specks(box, page, letter) { result.contact != :letter }

  (ink, local) = surroundings(page, box, letter)
  proof specks_on_copy(page, box, ink, local, letter)
  var found = follow_on_copy(ink, local, letter)
  proof back_on_page(page, box, ink, local, letter, found.cells)
  found.meets_shading =
    found.meets_rule and not found.meets_solid and rules.is_shaded(ink, local, letter)
  found
}

fn follow_on_copy(take ink: Bitmap, box: Bar, letter: LetterSize) -> Findings {
  claim result.cells.holds(box.cells)
  claim covers_letters(Bar { ..box, cells: result.cells }, old ink, box, letter)
  claim if touches_only_specks(box, old ink, letter) { result.contact != :letter }

  spec scan = ink
  var found = Findings { cells: box.cells }
  var large = Bitmap(ink.width, ink.height), has_large = false
  touched = box.runs(ink.width, ink.height)
  var search = Search(ink, touched)
  while search.next() {
    invariant has_covered(search, box, letter, found.cells) and found.cells.holds(box.cells)
    invariant if touches_only_specks(box, scan, letter) {
      found.contact != :letter and not has_large
    }

    mark = search.mark
    proof finds_a_speck(mark, scan, box, letter)
    if found.contact == :nothing { found.contact = :specks_or_rules }
    if marks.is_no_larger_than(mark, letter) {
      found.cells = found.cells.union(box.frame.cells_around(mark))
      if not marks.is_no_larger_than(mark, sizes.largest_speck(letter)) { found.contact = :letter }
    } else {
      has_large = true
      large.paint_all(mark, true)
    }
  }

  proof covers_all(search, scan, box, letter, found.cells)
  if has_large { found.follow_large(large, box, letter) }
  found
}

// Returns a word's cells, enlarged over each dot in reach. The reach is measured once, so a dot
// brings no others into it.
pub fn follow_dots(page: Bitmap, word: Bar, letter: LetterSize) -> Rect {
  claim result.holds(word.cells)
  claim covers_dots(Bar { ..word, cells: result }, page, word, letter)

  // Nothing else enlarges it: not a rule, a public letter or a dot that's near only another dot.
  claim is_just_for_dots(result, page, word, letter)

  (reach, dot_size) = (word.grown(sizes.dot_reach(letter)), sizes.largest_dot(letter))
  (ink, local) = surroundings(page, reach, letter)
  spec scan = ink
  cells = follow_dots_on_copy(ink, local, dot_size, word.cells)
  proof back_on_page(page, reach, scan, local, dot_size, cells)
  proof dots_are_small_marks(page, word, reach, letter)
  proof needed_on_page(page, reach, scan, local, dot_size, word.cells, cells)
  cells
}

fn follow_dots_on_copy(take ink: Bitmap, reach: Bar, dot_size: Int, word: Rect) -> Rect {
  claim result.holds(word)
  claim covers_small_marks(Bar { ..reach, cells: result }, old ink, reach, dot_size)
  claim is_needed(result, word, old ink, reach, dot_size)

  spec scan = ink
  touched = reach.runs(ink.width, ink.height)
  var cells = word, search = Search(ink, touched)
  while search.next() {
    invariant has_covered(search, reach, dot_size, cells) and cells.holds(word)
    invariant is_needed(cells, word, scan, reach, dot_size)

    if marks.is_no_larger_than(search.mark, dot_size) {
      prove is_small_and_touched(search.mark, scan, reach, dot_size)
      proof needs_its_runs(search.mark, scan, reach, dot_size)
      cells = cells.union(reach.frame.cells_around(search.mark))
    }
  }

  proof covers_all(search, scan, reach, dot_size, cells)
  cells
}

// Follows the marks that are too large for letters, apart from their rules. The bar grows by at
// most a letter's size.
fn Findings.follow_large(edit self, take large: Bitmap, box: Bar, letter: LetterSize) {
  claim @cells.holds(old @cells)

  reach = box.grown(letter)
  (ruled, rest) = rules.separate(large, letter)
  followed = pieces.follow(rest, ruled, box, reach)
  if not followed.is_only_bumps {
    @contact = :letter
    @cells = @cells.union(followed.cells.intersection(reach.cells))
    @runs_on = followed.cells.union(reach.cells) != reach.cells
  }

  @is_joined_to_rule = followed.is_joined_to_rule
  @meets_rule = not ruled.is_empty()
  @meets_solid = ruled.has_solid_black(reach)
}

// Copies the part of the page around a box that's on it, and returns the box's place on the copy.
// That goes a rule's length past all that can be covered, so no letter or rule that matters is
// mistaken for something else by being cut short.
fn surroundings(page: Bitmap, box: Bar, letter: LetterSize) -> (Bitmap, Bar) {
  claim crop.is_around(page, box, result.0, result.1, letter)

  (ink, reach) = crop.around(page, box.grown(letter + 2), rules.shortest(letter))
  (ink, Bar { ..reach, cells: box.cells })
}
