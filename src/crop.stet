// Copies the part of a page that's around a bar. A search erases what it finds, so it needs a copy,
// and one of the whole page would be slow.
import ./bitmap { Bitmap }
import ./geometry { Bar, Rect }
import ./marks

// Whether `ink` is a crop that has all of the page within `room` of the bar, and `local` is the
// bar's place on it.
pub spec fn is_around(page: Bitmap, bar: Bar, ink: Bitmap, local: Bar, room: Int) -> Bool {
  (left, top) = (bar.frame.x - local.frame.x, bar.frame.y - local.frame.y)
  marks.is_crop(ink, page, left, top)
    and geometry.is_same_shape(bar, local)
    and every x in 0..page.width, y in 0..page.height {
      if bar.covers(x, y) { marks.has_room(ink, page, left, top, room, x, y) }
    }
}

// Returns the copy, and the bar's place on it. The bar has to cover some of the page.
pub fn around(page: Bitmap, bar: Bar, room: Size) -> (Bitmap, Bar) {
  claim is_around(page, bar, result.0, result.1, room)

  whole = Rect { left: 0, top: 0, right: page.width, bottom: page.height }
  area = bar.bounds().grown(room).intersection(whole)
  left = bitmap.strip_start(area.left)
  prove every x in 0..page.width, y in 0..page.height {
    if bar.covers(x, y) { bar.bounds().has(x, y) }
  } by {
    geometry.inside_bounds(bar, x, y)
  }

  (page.crop(left, area.top, area.right - left, area.height()), bar.on_crop(left, area.top))
}

// Whitens all of the ink that the bar doesn't cover.
pub fn keep_only(edit ink: Bitmap, bar: Bar) {
  var outside = copy ink
  outside.paint_all(bar.runs(ink.width, ink.height), false)
  ink.erase(outside)
}
