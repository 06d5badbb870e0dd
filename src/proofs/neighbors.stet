// Shows that the search under a word finds a neighbor just when there is one.
part of neighbors

proof fn none_is_left(search: Search, scan: Bitmap, word: Bar, boxed: Bitmap, letter: Int) {
  require search.scan == scan, boxed.width == scan.width, boxed.height == scan.height
  require search.has_found_all()
  require every mark in search.found { not counts_as_neighbor(mark, boxed, letter) }
  require every x in 0..scan.width, y in 0..scan.height {
    bitmap.in_runs(search.touched, x, y) == word.covers(x, y)
  }

  claim not covers_one(word, scan, boxed, letter)

  prove every mark: List<Run> { not is_covered_neighbor(mark, word, scan, boxed, letter) } by {
    prove if is_covered_neighbor(mark, word, scan, boxed, letter) { search.is_looking_for(mark) }
    prove every other in search.found {
      if marks.is_same(mark, other, scan) { not counts_as_neighbor(mark, boxed, letter) }
    }
  }
}

// A box touches every mark that it covers some of, so a word that's just its box has no neighbor.
pub proof fn none_in_box(box: Bar, page: Bitmap, boxed: Bitmap, letter: Int) {
  require boxed.width == page.width, boxed.height == page.height
  require every x in 0..page.width, y in 0..page.height {
    if box.covers(x, y) { boxed.pixel(x, y) }
  }

  claim not covers_one(box, page, boxed, letter)
}

// A word has the same neighbors under it on a crop, if that goes past it by more than a letter.
proof fn same_on_crop(
  word: Bar,
  page: Bitmap,
  boxed: Bitmap,
  local: Bar,
  ink: Bitmap,
  boxed_here: Bitmap,
  letter: LetterSize,
) {
  spec left = word.frame.x - local.frame.x
  spec top = word.frame.y - local.frame.y

  require geometry.is_same_shape(word, local)
  require marks.is_crop(ink, page, left, top), marks.is_crop(boxed_here, boxed, left, top)
  require boxed_here.width == ink.width, boxed_here.height == ink.height
  require every x in 0..page.width, y in 0..page.height {
    if word.covers(x, y) { marks.has_room(ink, page, left, top, letter + 1, x, y) }
  }

  claim covers_one(word, page, boxed, letter) == covers_one(local, ink, boxed_here, letter)

  prove every mark: List<Run> {
    if is_covered_neighbor(mark, word, page, boxed, letter) {
      covers_one(local, ink, boxed_here, letter)
    }
  } by {
    there = marks.moved(mark, left, top)
    prove every x in 0..page.width, y in 0..page.height {
      if bitmap.in_runs(mark, x, y) and word.covers(x, y) {
        is_covered_neighbor(there, local, ink, boxed_here, letter)
      }
    } by {
      prove marks.has_room(ink, page, left, top, letter + 1, x, y)
      prove marks.has_room(ink, page, left, top, letter, x, y)
      marks.on_crop(mark, page, ink, left, top, letter, x, y)
      counts_alike(mark, boxed, there, boxed_here, left, top, letter)
      geometry.moves_along(word, local, x, y)
      prove bitmap.in_runs(there, x - left, y - top)
    }
  }

  prove every there: List<Run> {
    if is_covered_neighbor(there, local, ink, boxed_here, letter) {
      covers_one(word, page, boxed, letter)
    }
  } by {
    mark = marks.moved(there, -left, -top)
    prove every x in 0..ink.width, y in 0..ink.height {
      if bitmap.in_runs(there, x, y) and local.covers(x, y) {
        is_covered_neighbor(mark, word, page, boxed, letter)
      }
    } by {
      geometry.moves_along(word, local, left + x, top + y)
      marks.off_crop(there, ink, page, left, top, letter, x, y)
      counts_alike(mark, boxed, there, boxed_here, left, top, letter)
      prove bitmap.in_runs(mark, left + x, top + y)
    }
  }
}

proof fn counts_alike(
  mark: [Run],
  boxed: Bitmap,
  there: [Run],
  boxed_here: Bitmap,
  left: Int,
  top: Int,
  letter: Int,
) {
  require marks.is_shifted(there, boxed_here, mark, left, top),
    marks.is_crop(boxed_here, boxed, left, top)
  claim counts_as_neighbor(mark, boxed, letter) == counts_as_neighbor(there, boxed_here, letter)
}
