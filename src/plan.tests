import random
import ./bitmap { Run }
import ./font
import ./geometry { Degrees, Frame, Rect }
import ./pictures {
  Angle, Density, SmallBox, SmallLetter, bar_at, every_pixel, noise, paint_bar, stroke,
}

const small_print = Style { letter_size: 20 }

fn box_of(bar: Bar, code: Str = "B6") -> DrawnBox {
  DrawnBox { line: 2, page: 1, bar, angle: 0, code }
}

// Whether a blackout would need checking even if its box touched some other letter too.
fn needs_check_anyway(redaction: Redaction) -> Bool {
  redaction.notes.any(note => note.needs_check and note != :no_letter)
}

test "one box's bar doesn't change what another finds" {
  var page = Bitmap(400, 200)
  stroke(edit page, 110, 95, 3, 12)
  redactions = redact(
    edit page,
    [box_of(bar_at(0, 80, 400, 18)), box_of(bar_at(100, 100, 50, 20))],
    small_print,
  )
  expect redactions[1].blackout.bar.cells == Rect { left: 0, top: -5, right: 50, bottom: 20 }
}

test "a box that's tiny, or hangs off the page, still shows its code" {
  var page = Bitmap(400, 200)
  bar = each(bar_at(100, 100, 1, 1), bar_at(-900, -50, 1000, 80), bar_at(0, 0, 400, 200))
  redactions = redact(edit page, [box_of(bar, "(b)(7)(C)")], small_print)
  expect redactions[0].blackout.is_legible(page, smallest_tile_size: 1)
}

test "with rounding, a short word and a longer one leave the same page" {
  length = each(8, 41, 100)
  var page = Bitmap(400, 200), expected = Bitmap(400, 200)
  for x in 0..length - 2 by 5 { stroke(edit page, 100 + x, 104, 3, 12) }
  _ = redact(edit page, [box_of(bar_at(100, 100, length, 20))], Style {
    ..small_print,
    length_step: 100,
  })

  burn.burn(edit expected, [Blackout { bar: bar_at(100, 100, 100, 20), code: "B6" }])
  expect page == expected
}

type WordLength = Int where 12 <= it <= 450
type SmallMargin = Int where 0 <= it <= 12

// Burns a word, whose box starts where `place` does and clips its letters at both ends, above and
// below. Returns the page and the bar.
fn burn_word(place: Bar, length: Int, style: Style) -> (Bitmap, Bar) {
  var page = Bitmap(700, 500)
  for left in letter_starts(length) {
    letter = Bar { ..place, cells: Rect { left, top: -9, right: left + 6, bottom: 37 } }
    paint_bar(edit page, letter)
  }

  box = Bar { ..place, cells: Rect { left: 0, top: 0, right: length - 6, bottom: 25 } }
  bar = redact(edit page, [box_of(box, "(b)(6)")], style)[0].blackout.bar
  (page, bar)
}

fn letter_starts(length: Int) -> List<Int> {
  List.filled_by((length - 12) / 20 + 1, at => 20 * at - 3) + [length - 9]
}

test "slanted, clipped words that round alike leave the same page, and others don't" (
  angle: Angle,
  length: WordLength,
  margin: SmallMargin,
) {
  // At most angles, the longer bars run off the page.
  place = bar_at(350, 250, 1, 1, angle.degrees())
  style = Style { letter_size: 64, margin, length_step: 150 }
  longest = (length + 2 * margin).round_up(150) - 2 * margin
  (page, bar) = burn_word(place, length, style)
  expect (page, bar) == burn_word(place, longest, style)
  if longest == 150 - 2 * margin {
    expect bar.cells.left == -3 - margin and bar.cells.width() == 150
    expect burn_word(place, longest + 2, style).1.cells.right > bar.cells.right
  }
}

test "a margin covers the dot of an i, which isn't joined to its stem" {
  var page = Bitmap(400, 200)
  stroke(edit page, 110, 98, 3, 12)
  stroke(edit page, 110, 93, 3, 3)
  redactions =
    redact(edit page, [box_of(bar_at(100, 100, 50, 20))], Style { ..small_print, margin: 5 })
  expect redactions[0].blackout.bar.cells == Rect { left: -5, top: -7, right: 55, bottom: 25 }
}

test "the largest style doesn't overflow" {
  side = bitmap.max_side
  follows_dots = each(false, true)
  style = Style { letter_size: 4096, follows_dots, margin: side, length_step: side - 1 }
  var page = Bitmap(90, 90)
  redactions =
    redact(edit page, [box_of(bar_at(-70_000, -70_000, side, side, 5), "W".repeat(200))], style)
  expect pictures.every_pixel(page, (x, y) => redactions[0].blackout.bar.covers(x, y))
}

test "the clerk is asked to check what the program can't be sure of" {
  var page = Bitmap(400, 200)
  stroke(edit page, 0, 50, 400, 2)
  stroke(edit page, 110, 35, 3, 15)
  stroke(edit page, 210, 32, 3, 12)
  for x in 0..400 { stroke(edit page, x, 100 + (x % 28 - 14).abs(), 1, 2) }
  bars = [
    bar_at(100, 30, 50, 30),
    bar_at(200, 30, 50, 30),
    bar_at(100, 95, 50, 30),
    bar_at(395, 150, 50, 30),
    bar_at(300, 30, 50, 30),
  ]
  redactions = redact(edit page, bars.map(bar => box_of(bar)), small_print)
  expect redactions.map(redaction => redaction.notes) == [
    [:joined_to_rule, :rule_left_out],
    [:rule_left_out],
    [:runs_on, :over_ink],
    [:code_unreadable, :no_ink],
    [:no_letter, :rule_left_out],
  ]
  expect redactions.map(redaction => redaction.needs_check()) == [true, false, true, true, true]
}

test "a box on a letter that's so large that it passes for a rule needs checking" {
  var page = Bitmap(400, 200)
  stroke(edit page, 110, 50, 12, 80)
  redactions = redact(edit page, [box_of(bar_at(100, 100, 50, 40))], small_print)
  expect redactions[0].notes == [:solid_black, :no_letter, :rule_left_out]
  expect needs_check_anyway(redactions[0])
}

test "whatever the style, a blackout covers all that following the ink asked for" (
  drawn: SmallBox,
  margin: u8,
  step: u8,
  seed: u16,
) {
  (scan, box) = (noise(150, 100, seed, percent_black: 30), drawn.bar())
  if box.runs(150, 100).is_empty() { return }

  var page = copy scan
  style = Style { ..small_print, margin: margin % 4, length_step: Int(step) + 1 }
  bar = redact(edit page, [box_of(box)], style)[0].blackout.bar
  needed = Bar { ..box, cells: follow.follow(scan, box, style.letter_size).cells }
  expect every_pixel(
    page,
    (x, y) => bar.covers(x, y) or not (box.covers(x, y) or needed.covers(x, y)),
  )
}

test "a letter that a box clips in a shaded cell needs checking" {
  var page = Bitmap(500, 300)
  for y in 100..190 {
    for x in y % 2..500 by 2 { pictures.blacken(edit page, x, y) }
  }

  stroke(edit page, 210, 125, 5, 36)
  redactions = redact(edit page, [box_of(bar_at(200, 140, 80, 25))], Style { letter_size: 64 })
  expect needs_check_anyway(redactions[0])
}

// A capital or a digit, in tiles of `weight` pixels at 300 dpi.
data BlockLetter { at: LetterIndex, weight: Weight }

const capitals = "ABCDEFGHIJKLMNOPQRSTUVWXYZ0123456789"
type LetterIndex = Int where 0 <= it < 36
type Weight = Int where 2 <= it <= 7

// Returns the letter's pixels, from the frame's corner. Its tiles overlap, since those that only
// met at their corners would come apart at a slant.
fn BlockLetter.ink(self, frame: Frame, letter_size: Int, page: Bitmap) -> List<Run> {
  glyph = font.glyph(Char(capitals[@at])) else panic("the font has capitals and digits")
  tile = @weight * letter_size / 64
  var strokes = List<Bar>()
  for y in 0..font.height {
    for x in 0..font.width {
      cells = Rect { left: x * tile, top: y * tile, right: (x + 1) * tile, bottom: (y + 1) * tile }
      if glyph.has_tile(x, y) { strokes.push(Bar { frame, cells }.grown(1)) }
    }
  }

  strokes.flat_map(bar => bar.runs(page.width, page.height))
}

// The ways in which a scanner turns gray into black and white.
type Shading = checks(side: Pitch) | hatching(gap: Pitch, slant: Slant) | speckle(Percent, u16)
type Pitch = Int where 1 <= it <= 8
type Slant = level | upright | diagonal
type Percent = Int where 0 <= it <= 100

fn Shading.band(self, width: Int, height: Int, top: Int, bottom: Int, scale: Int) -> Bitmap {
  var page = Bitmap(width, height)
  var rng = random.new(if self is :speckle(_, seed) { seed } else { 0 })
  for y in top..bottom {
    for x in 0..width {
      (column, row) = (x / scale, y / scale)
      is_black = match self {
        :checks(side) => (column / side + row / side) % 2 == 0
        :hatching(gap, :level) => row % (gap + 1) == 0
        :hatching(gap, :upright) => column % (gap + 1) == 0
        :hatching(gap, :diagonal) => (column + row) % (gap + 1) == 0
        :speckle(percent, _) => rng.below(100) < percent
      }

      if is_black { pictures.blacken(edit page, x, y) }
    }
  }

  page
}

test "on any shading, a clipped letter is covered or the clerk is asked to check it" (
  shading: Shading,
  letter: BlockLetter,
  is_fine: Bool,
) {
  (size, scale) = if is_fine { (128, 2) } else { (64, 1) }
  var page = shading.band(5 * size, 4 * size, size, 3 * size + 9, scale)
  frame = Frame(2 * size, 3 * size / 2, 1)
  ink = letter.ink(frame, size, page)
  page.paint_all(ink, true)

  // The box misses the letter's top two rows of tiles.
  tile = letter.weight * scale
  box = Bar { frame, cells: Rect { left: -9, top: 2 * tile, right: size, bottom: 8 * tile } }
  redaction = redact(edit page, [box_of(box)], Style { letter_size: size })[0]
  bar = redaction.blackout.bar
  expect needs_check_anyway(redaction)
    or ink.all(run => bar.covers(run.from, run.y) and bar.covers(run.to - 1, run.y))
}

test "an L whose stem lies along a rule needs checking, if a box misses its foot" {
  var page = Bitmap(500, 400)
  stroke(edit page, 200, 0, 3, 400)
  stroke(edit page, 201, 180, 4, 36)
  stroke(edit page, 201, 212, 24, 4)
  redactions = redact(edit page, [box_of(bar_at(198, 184, 40, 24))], Style { letter_size: 64 })
  expect needs_check_anyway(redactions[0])
}

// A rule through a letter, or just beside it. It passes a point that's some percent of the way
// across the letter and down it.
data RuleByLetter { across: Percent, down: Percent, angle: Angle, thickness: RuleThickness }
type RuleThickness = Int where 1 <= it <= 6

test "however a rule meets a clipped letter, it's covered or the clerk is asked to check it" (
  rule: RuleByLetter,
  letter: BlockLetter,
  is_fine: Bool,
) {
  (size, scale) = if is_fine { (128, 2) } else { (64, 1) }
  (corner, tile) = (4 * size, letter.weight * scale)
  var page = Bitmap(9 * size, 9 * size)
  ink = letter.ink(Frame(corner, corner, 0), size, page)
  page.paint_all(ink, true)

  x = corner + rule.across * font.width * tile / 100
  y = corner + rule.down * font.height * tile / 100
  cells = Rect { left: -page.width, top: 0, right: page.width, bottom: rule.thickness * scale }
  line = Bar { frame: Frame(x, y, rule.angle.degrees()), cells }
  paint_bar(edit page, line)

  // The box has only the rule and what lies along it, and ink that near can't be told from the
  // rule.
  box = Bar { ..line, cells: Rect { ..cells, left: -2 * tile, right: 2 * tile } }
  if every run in ink, at in run.from..run.to { not box.covers(at, run.y) } { return }
  redaction = redact(edit page, [box_of(box)], Style { letter_size: size })[0]

  // Ink that's right beside a rule can't be told from it.
  (bar, beside_rule) = (redaction.blackout.bar, line.grown(size / 6))
  expect needs_check_anyway(redaction) or every run in ink, at in run.from..run.to {
    bar.covers(at, run.y) or beside_rule.covers(at, run.y)
  }
}

test "a code that the page's edge shrinks to a speck needs checking" {
  var page = Bitmap(400, 200)
  stroke(edit page, 350, 100, 3, 20)
  box = box_of(bar_at(340, 95, 50, 30), "(b)(6)")
  expect redact(edit page, [box], Style { letter_size: 64 })[0].notes.has(:code_unreadable)
}

test "a code is as tall as its resolution needs, or the clerk is asked to check it" (
  drawn: SmallBox,
  is_fine: Bool,
) {
  (size, shortest) = if is_fine { (128, 28) } else { (64, 14) }
  var page = Bitmap(150, 100)
  if drawn.bar().runs(150, 100).is_empty() { return }

  redaction = redact(edit page, [box_of(drawn.bar(), "HH")], Style { letter_size: size })[0]
  if redaction.notes.has(:code_unreadable) { return }

  // The page was blank, so what's white in the bar is the code. A slant may cost it a row or two.
  bar = redaction.blackout.bar
  var rows = Set<Int>()
  for run in bar.runs(150, 100) {
    for x in run.from..run.to {
      if not page.is_black(x, run.y) { rows.add(bar.frame.row(x, run.y)) }
    }
  }

  expect rows.size >= shortest - 2
}

// Sets close lines of letters, short and tall and with tails, and underlines some with a broken
// rule. Returns the letters, none of which touches other ink.
fn set_lines(edit page: Bitmap, frame: Frame, edit rng: random.Rng) -> List<Bar> {
  var letters = List<Bar>()
  for base in -50..=50 by 25 {
    for left in -60..60 by 10 {
      (top, bottom) = (base - 8 - 4 * rng.below(2), base + 5 * rng.below(2))
      letters.push(Bar { frame, cells: Rect { left, top, right: left + 3 + rng.below(5), bottom } })
    }

    if rng.below(2) == 0 { continue }
    length = 6 + rng.below(30)
    for left in -60..60 by length + 3 {
      cells = Rect { left, top: base + 8, right: left + length, bottom: base + 10 }
      paint_bar(edit page, Bar { frame, cells })
    }
  }

  for letter in letters { paint_bar(edit page, letter) }
  letters
}

fn share_a_pixel(bar: Bar, other: Bar, page: Bitmap) -> Bool {
  any run in bar.runs(page.width, page.height), x in run.from..run.to { other.covers(x, run.y) }
}

test "following ink never hides a public letter without a request to check" (
  angle: Angle,
  seed: u16,
) {
  var page = Bitmap(300, 300), rng = random.new(seed)
  frame = Frame(150, 150, angle.degrees())
  letters = set_lines(edit page, frame, edit rng)

  // The boxes are careless, but have room for their codes.
  drawn = List.filled_by(1 + rng.below(3), _ => {
    (left, top) = (rng.below(80) - 60, rng.below(100) - 60)
    cells = Rect { left, top, right: left + 16 + rng.below(30), bottom: top + 9 + rng.below(9) }
    box_of(Bar { frame, cells }, "A")
  })

  public = letters.filter(letter => not drawn.any(box => share_a_pixel(letter, box.bar, page)))
  for redaction in redact(edit page, drawn, small_print) {
    expect needs_check_anyway(redaction)
      or not public.any(letter => share_a_pixel(letter, redaction.blackout.bar, page))
  }
}

// The plain version of the rule on neighbors, a pixel at a time on the whole page.
fn has_neighbor_in(word: Bar, scan: Bitmap, drawn: [DrawnBox], letter: Int) -> Bool {
  pictures.touched_marks(scan, word).any(mark => {
    pictures.fits_in(mark, letter)
      and not pictures.fits_in(mark, letter / 4)
      and not mark.any(((x, y)) => drawn.any(box => box.bar.covers(x, y)))
  })
}

fn plain_word(scan: Bitmap, box: Bar, style: Style) -> Bar {
  letters = Bar { ..box, cells: follow.follow(scan, box, style.letter_size).cells }
  if not style.follows_dots { return letters }
  Bar { ..box, cells: pictures.with_dots(scan, letters, style.letter_size) }
}

fn expect_plain_neighbors(scan: Bitmap, bars: [Bar], style: Style) {
  drawn =
    bars.filter(bar => not bar.runs(scan.width, scan.height).is_empty()).map(bar => box_of(bar))
  var page = copy scan
  for redaction in redact(edit page, drawn, style) {
    word = plain_word(scan, redaction.box.bar, style)
    is_owed = has_neighbor_in(word, scan, drawn, style.letter_size)
    expect redaction.notes.count(note => note == :covers_neighbor) == if is_owed { 1 } else { 0 }
    if redaction.notes.find(:covers_neighbor) is some(at) {
      expect redaction.notes[at + 1] == :over_ink and redaction.needs_check()
    }
  }
}

test "whatever the style, a blackout has covers_neighbor just when its word covers a neighbor" (
  drawn: List<SmallBox>,
  letter: SmallLetter,
  density: Density,
  margin: SmallMargin,
  step: u8,
  seed: u16,
) {
  bars = drawn.first_items(5).map(box => box.bar())
  for follows_dots in [false, true] {
    style = Style { letter_size: letter, follows_dots, margin, length_step: Int(step) + 1 }
    expect_plain_neighbors(noise(150, 100, seed, density), bars, style)
  }
}

const with_dots = Style { letter_size: 64, follows_dots: true }

test "a dot is followed even if another box touches it, or its own touches no ink" {
  var page = Bitmap(400, 200)
  stroke(edit page, 110, 90, 4, 4)
  drawn = [box_of(bar_at(100, 100, 50, 20)), box_of(bar_at(100, 72, 50, 20))]
  redactions = redact(edit page, drawn, with_dots)
  expect redactions[0].blackout.bar.cells == Rect { left: 0, top: -10, right: 50, bottom: 20 }
  expect redactions.map(redaction => redaction.notes)
    == [[:no_ink, :over_ink], [:no_letter, :over_ink]]
}

test "a bar that grows over a dot needs checking only if that takes it over a neighbor" {
  (tail_end, is_covered) = each((90, false), (91, true))
  var page = Bitmap(400, 200)
  stroke(edit page, 110, 102, 4, 16)
  stroke(edit page, 110, 90, 4, 4)
  stroke(edit page, 130, tail_end - 30, 4, 30)
  redaction = redact(edit page, [box_of(bar_at(100, 100, 50, 20))], with_dots)[0]
  expect redaction.notes.has(:covers_neighbor) == is_covered
  expect redaction.needs_check() == is_covered
}

// These say what following the ink left in doubt.
const doubts: List<Note> = [:runs_on, :joined_to_rule, :solid_black, :shading, :no_ink, :no_letter]

test "dots enlarge the word before the rest of the style does, and raise no doubts" (
  drawn: SmallBox,
  letter: SmallLetter,
  density: Density,
  margin: SmallMargin,
  step: u8,
  seed: u16,
) {
  (scan, box) = (noise(150, 100, seed, density), box_of(drawn.bar()))
  if box.bar.runs(150, 100).is_empty() { return }

  var page = copy scan, other_page = copy scan
  style = Style { letter_size: letter, follows_dots: true, margin, length_step: Int(step) + 1 }
  redaction = redact(edit page, [box], style)[0]
  word = plain_word(scan, box.bar, style)
  expect redaction.blackout.bar
    == Bar { ..word, cells: style.cells_for(word.cells, box.code) }.trimmed(150, 100)
  expect redaction.notes.has(:over_ink) == (word != box.bar)

  without = redact(edit other_page, [box], Style { ..style, follows_dots: false })[0]
  expect doubts.all(note => redaction.notes.has(note) == without.notes.has(note))
}

type AnyLetter = Int where 9 <= it <= 140

fn has_ink_in(bar: Bar, page: Bitmap) -> Bool {
  bar.runs(page.width, page.height).any(run => page.find(run, true) < run.to)
}

// Draws all that a misplaced box may meet: rules at any angle, specks, and letters that it misses.
fn surround(edit page: Bitmap, box: Bar, letter: Int, edit rng: random.Rng) {
  for _ in 0..rng.below(3) {
    frame = Frame(
      2 * letter + rng.below(2 * letter),
      2 * letter + rng.below(2 * letter),
      Degrees.units(rng.below(360_000_000)),
    )
    cells = Rect { left: -page.width, top: 0, right: page.width, bottom: 2 + rng.below(letter / 8) }
    paint_bar(edit page, Bar { frame, cells })
  }

  for _ in 0..rng.below(20) {
    public = bar_at(rng.below(page.width), rng.below(page.height), 1 + letter / 8, letter / 2)
    if not share_a_pixel(public, box, page) { paint_bar(edit page, public) }
  }

  largest = (letter - 1) / 8
  for _ in 0..rng.below(100) {
    (x, y) = (rng.below(page.width), rng.below(page.height))
    speck = bar_at(x, y, 1 + rng.below(largest), 1 + rng.below(largest))
    if not has_ink_in(speck.grown(1), page) { paint_bar(edit page, speck) }
  }
}

test "a box that touches only specks and rules always needs checking" (
  letter: AnyLetter,
  angle: Angle,
  follows_dots: Bool,
  seed: u16,
) {
  var page = Bitmap(6 * letter + 60, 6 * letter + 60), rng = random.new(seed)
  box = bar_at(3 * letter, 3 * letter, 20 + rng.below(2 * letter), 10 + letter, angle.degrees())
  surround(edit page, box, letter, edit rng)
  note: Note = if has_ink_in(box, page) { :no_letter } else { :no_ink }
  redaction = redact(edit page, [box_of(box, "A")], Style { letter_size: letter, follows_dots })[0]
  expect redaction.needs_check()
  expect redaction.notes.filter(each_note => each_note is :no_ink | :no_letter) == [note]
}
