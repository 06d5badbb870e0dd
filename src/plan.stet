// Decides on each box's blackout.
import ./bitmap { Bitmap, Side }
import ./boxes { Code, DrawnBox }
import ./burn { Blackout }
import ./follow { Findings }
import ./geometry { Bar, Rect }
import ./label
import ./neighbors
import ./sizes { LetterSize }

pub type Margin = Int where 0 <= it <= bitmap.max_side

pub data Style {
  letter_size: LetterSize,
  follows_dots: Bool = false,
  margin: Margin = 0,
  length_step: Side = 1,
}

// The letter size stands in for the scan's resolution, so that codes stay large enough to read.
fn Style.smallest_tile_size(self) -> Int { (@letter_size / 32).clamp(1, label.largest_tile_size) }

// What the review sheet can say about a blackout.
pub table Note    | needs_check: Bool | message: Str {
  runs_on         | true              | "Ink that the box touches goes on past the bar."
  joined_to_rule  | true              | "Letters touch a rule here, so look for parts of them along it."
  solid_black     | true              | "Solid black wasn't followed. It may be large or white lettering."
  shading         | true              | "Shading wasn't followed, so look for parts of letters in it."
  no_ink          | true              | "The box touches no ink, so it may be in the wrong place."
  no_letter       | true              | "The box touches only specks or rules, so it may be misplaced."
  code_unreadable | true              | "The code is cut or shrunk by the page's edge, or overlaps another."
  covers_neighbor | true              | "Enlarged over a letter that no box touches, so public text may be hidden."
  over_ink        | false             | "Enlarged over ink that the box clipped."
  rule_left_out   | false             | "A rule wasn't followed."
  room_for_code   | false             | "Enlarged to hold the code."
}

pub data Redaction { box: DrawnBox, blackout: Blackout, notes: List<Note> }

pub fn Redaction.needs_check(self) -> Bool { @notes.any(note => note.needs_check) }

spec fn Redaction.may_be_misplaced(self) -> Bool { @notes.has(:no_ink) or @notes.has(:no_letter) }

// What a box is owed: a blackout with its own code and slant. That covers each letter-sized mark
// that the box touches, and all of the box and its margin that's on the page.
pub spec fn Redaction.is_for(self, box: DrawnBox, scan: Bitmap, style: Style) -> Bool {
  bar = @blackout.bar
  @box == box
    and @blackout.code == box.code
    and bar.frame == box.bar.frame
    and follow.covers_letters(bar, scan, box.bar, style.letter_size)
    and every x in 0..scan.width, y in 0..scan.height {
      if box.bar.is_near(x, y, style.margin) { bar.covers(x, y) }
    }
}

// Whether the blackout covers each dot that's in reach of its box and the letters that it clips.
spec fn Redaction.covers_dots(self, scan: Bitmap, style: Style) -> Bool {
  follow.covers_dots(@blackout.bar, scan, letters_at(scan, @box, style), style.letter_size)
}

// Only the far end moves. A bar that was centered on its word would give away where the word's
// middle is, and so its length, to anyone who can tell where it starts.
fn rounded(cells: Rect, step: Side) -> Rect {
  claim result.left == cells.left and result.top == cells.top and result.bottom == cells.bottom
  claim result.width() % step == 0 and cells.width() <= result.width() < cells.width() + step
  claim result.width() == cells.width().ceil_div(step) * step

  Rect { ..cells, right: cells.left + cells.width().round_up(step) }
}

// Returns the cells of a word's bar, before the page's edges cut it.
fn Style.cells_for(self, word: Rect, code: Code) -> Rect {
  claim result.holds(word.grown(@margin))
  claim result.left == word.left - @margin and result.right == result.left + @length_for(word, code)

  rounded(label.with_room(word.grown(@margin), code, @smallest_tile_size()), @length_step)
}

// The first multiple of the step that holds the code, and the word with both its margins.
spec fn Style.length_for(self, word: Rect, code: Code) -> Int {
  steps_for_code = (@smallest_tile_size() * label.label_width(code)).ceil_div(@length_step)
  max(@steps_for(word), steps_for_code) * @length_step
}

// Whether, all along a word's line, the blackout runs from the word's margin for a round length.
pub spec fn Redaction.is_rounded(self, word: Rect, scan: Bitmap, style: Style) -> Bool {
  Blackout { bar, code } = @blackout
  start = word.left - style.margin
  end = start + style.length_for(word, code)
  every x in 0..scan.width, y in 0..scan.height {
    if word.top <= bar.frame.row(x, y) < word.bottom {
      bar.covers(x, y) == (start <= bar.frame.column(x, y) < end)
    }
  }
}

// Returns a word's cells, given those of its box and the letters that it clips.
fn Style.word_around(self, letters: Bar, scan: Bitmap) -> Rect {
  claim if @follows_dots {
    follow.is_just_for_dots(result, scan, letters, @letter_size)
  } else {
    result == letters.cells
  }

  if @follows_dots { follow.follow_dots(scan, letters, @letter_size) } else { letters.cells }
}

// A box, enlarged over the letters that it clips.
fn letters_at(scan: Bitmap, box: DrawnBox, style: Style) -> Bar {
  Bar { ..box.bar, cells: follow.follow(scan, box.bar, style.letter_size).cells }
}

// The cells of a box and all of the ink that's followed.
fn word_at(scan: Bitmap, box: DrawnBox, style: Style) -> Rect {
  style.word_around(letters_at(scan, box, style), scan)
}

// A box's blackout, which no other box has a say in.
spec fn blackout_for(scan: Bitmap, box: DrawnBox, style: Style) -> Blackout {
  whole = Bar { ..box.bar, cells: style.cells_for(word_at(scan, box, style), box.code) }
  Blackout { bar: whole.trimmed(scan.width, scan.height), code: box.code }
}

// Two words of the same height, that start at the same place and round to the same length, get the
// very same blackout. That holds on any two scans, and where the page's edge cuts the bar.
pub proof fn length_is_hidden(
  scan: Bitmap,
  box: DrawnBox,
  other_scan: Bitmap,
  other_box: DrawnBox,
  style: Style,
) {
  require scan.width == other_scan.width, scan.height == other_scan.height
  require box.bar.frame == other_box.bar.frame, box.code == other_box.code
  claim if word_at(scan, box, style) returns word
      and word_at(other_scan, other_box, style) returns other_word
      and look_alike(word, other_word, style)
      and blackout_for(scan, box, style) returns one
      and blackout_for(other_scan, other_box, style) returns other {
    one == other
  }
}

spec fn look_alike(word: Rect, other: Rect, style: Style) -> Bool {
  (word.left, word.top, word.bottom) == (other.left, other.top, other.bottom)
    and style.steps_for(word) == style.steps_for(other)
}

spec fn Style.steps_for(self, word: Rect) -> Int {
  (word.right - word.left + 2 * @margin).ceil_div(@length_step)
}

spec fn is_over_neighbor(scan: Bitmap, boxed: Bitmap, box: DrawnBox, style: Style) -> Bool {
  word = Bar { ..box.bar, cells: word_at(scan, box, style) }
  neighbors.covers_one(word, scan, boxed, style.letter_size)
}

// The box has to cover some of the page. `boxed` is black wherever the page has a box.
fn plan(scan: Bitmap, boxed: Bitmap, box: DrawnBox, style: Style) -> Redaction {
  proved require boxed.width == scan.width and boxed.height == scan.height
  proved require every x in 0..scan.width, y in 0..scan.height {
    if box.bar.covers(x, y) { boxed.pixel(x, y) }
  }

  claim result.is_for(box, scan, style)
  claim if style.follows_dots { result.covers_dots(scan, style) }
  claim result.is_rounded(word_at(scan, box, style), scan, style)
  claim result.blackout == blackout_for(scan, box, style)
  claim result.notes.has(:covers_neighbor) == is_over_neighbor(scan, boxed, box, style)
  claim if follow.touches_only_specks(box.bar, scan, style.letter_size) {
    result.may_be_misplaced()
  }

  findings = follow.follow(scan, box.bar, style.letter_size)
  letters = Bar { ..box.bar, cells: findings.cells }
  word = Bar { ..box.bar, cells: style.word_around(letters, scan) }
  whole = Bar { ..box.bar, cells: style.cells_for(word.cells, box.code) }
  bar = whole.trimmed(scan.width, scan.height)

  // So the bar covers the letters and dots that the word does.
  prove every x in 0..scan.width, y in 0..scan.height {
    if word.covers(x, y) { bar.covers(x, y) }
  }

  proof follow.keeps_letters(letters, bar, scan, box.bar, style.letter_size)
  proof follow.keeps_dots(word, bar, scan, letters, style.letter_size)

  proof neighbors.none_in_box(box.bar, scan, boxed, style.letter_size)
  is_on_neighbor =
    word.cells != box.bar.cells and neighbors.is_under(word, scan, boxed, style.letter_size)
  notes = style.notes_on(box, findings, word.cells, is_on_neighbor)
  Redaction { box, blackout: Blackout { bar, code: box.code }, notes }
}

fn Style.notes_on(
  self,
  box: DrawnBox,
  findings: Findings,
  word: Rect,
  is_on_neighbor: Bool,
) -> List<Note> {
  claim result.has(:covers_neighbor) == is_on_neighbor
  claim if findings.contact != :letter { result.has(:no_ink) or result.has(:no_letter) }

  var notes = List<Note>()
  if findings.runs_on { notes.push(:runs_on) }
  if findings.is_joined_to_rule { notes.push(:joined_to_rule) }
  if findings.meets_solid { notes.push(:solid_black) }
  if findings.meets_shading { notes.push(:shading) }
  match findings.contact {
    :nothing => notes.push(:no_ink)
    :specks_or_rules => notes.push(:no_letter)
    :letter => {}
  }

  if is_on_neighbor { notes.push(:covers_neighbor) }
  if word != box.bar.cells { notes.push(:over_ink) }
  if findings.meets_rule { notes.push(:rule_left_out) }
  padded = word.grown(@margin)
  if label.with_room(padded, box.code, @smallest_tile_size()) != padded {
    notes.push(:room_for_code)
  }

  notes
}

// Whether `page` is the scan with these boxes burned in, and `redactions` says how. Each box has
// one of them, in order.
pub spec fn is_redacted(
  scan: Bitmap,
  drawn: [DrawnBox],
  style: Style,
  page: Bitmap,
  redactions: [Redaction],
) -> Bool {
  blackouts = blackouts_of(redactions)
  page.width == scan.width
    and page.height == scan.height
    and redactions.size == drawn.size
    and (every at, box in drawn { redactions[at].is_for(box, scan, style) })
    and every x in 0..scan.width, y in 0..scan.height {
      page.pixel(x, y)
        == if burn.is_covered(blackouts, x, y) {
          not burn.is_in_code(blackouts, x, y, scan.width, scan.height)
        } else {
          scan.pixel(x, y)
        }
    }
}

// Every box is planned before any is burned, since a bar would join the letters around it into one
// large mark.
pub fn redact(edit page: Bitmap, drawn: [DrawnBox], style: Style) -> List<Redaction> {
  claim is_redacted(old page, drawn, style, page, result)

  // With `--dots`, every dot in reach is covered whole.
  claim if style.follows_dots {
    every redaction in result { redaction.covers_dots(old page, style) }
  }

  // Each blackout has a round length, and depends on no other box.
  claim every at, box in drawn {
    result[at].is_rounded(word_at(old page, box, style), old page, style)
      and result[at].blackout == blackout_for(old page, box, style)
  }

  // A blackout has `covers_neighbor` exactly when its word covers some of a neighbor.
  claim every at, box in drawn {
    result[at].notes.has(:covers_neighbor)
      == is_over_neighbor(old page, neighbors.boxed_pixels(old page, drawn), box, style)
  }

  claim every redaction in result {
    if redaction.notes.has(:covers_neighbor) { redaction.needs_check() }
  }

  // A box that touches nothing but specks needs checking.
  claim every at, box in drawn {
    if follow.touches_only_specks(box.bar, old page, style.letter_size) {
      result[at].may_be_misplaced() and result[at].needs_check()
    }
  }

  // Pixels outside the blackouts that it reports never change.
  claim every x in 0..page.width, y in 0..page.height {
    page.pixel(x, y) == (old page).pixel(x, y)
      or any redaction in result { redaction.blackout.bar.covers(x, y) }
  }

  // Nothing of the scan is left under a blackout that it reports.
  claim every x in 0..page.width, y in 0..page.height {
    if burn.is_covered(blackouts_of(result), x, y) {
      page.pixel(x, y) == not burn.is_in_code(blackouts_of(result), x, y, page.width, page.height)
    }
  }

  boxed = neighbors.boxed_pixels(page, drawn)
  redactions = drawn.map(box => plan(page, boxed, box, style))
  burn.burn(edit page, redactions.map(redaction => redaction.blackout))
  redactions.map(redaction => with_code_checked(redaction, page, style))
}

spec fn blackouts_of(redactions: [Redaction]) -> [Blackout] {
  redactions.map(redaction => redaction.blackout)
}

fn with_code_checked(take redaction: Redaction, page: Bitmap, style: Style) -> Redaction {
  claim result.box == old redaction.box and result.blackout == old redaction.blackout
  claim result.notes.has(:covers_neighbor) == (old redaction.notes).has(:covers_neighbor)
  claim result.may_be_misplaced() == (old redaction).may_be_misplaced()

  if not redaction.blackout.is_legible(page, style.smallest_tile_size()) {
    redaction.notes.insert(0, :code_unreadable)
  }

  redaction
}
