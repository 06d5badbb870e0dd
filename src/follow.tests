import random
import ./geometry { Degrees, Frame }
import ./pictures {
  Angle, Density, SmallBox, SmallLetter, bar_at, blacken, fits_in, noise, paint_bar, stroke,
  touched_marks,
}

test "letter-sized marks are covered whole, by a bar that's no larger than they need" (
  drawn: SmallBox,
  letter: SmallLetter,
  density: Density,
  seed: u16,
) {
  expect_plain_findings(noise(150, 100, seed, density), drawn.bar(), letter)
}

fn expect_plain_findings(page: Bitmap, box: Bar, letter: LetterSize) {
  if box.runs(page.width, page.height).is_empty() { return }

  found = follow(page, box, letter)
  touched = touched_marks(page, box)
  var needed = box.cells
  for mark in touched.filter(each_mark => fits_in(each_mark, letter)) {
    for (x, y) in mark {
      expect Bar { ..box, cells: found.cells }.covers(x, y)
      (column, row) = (box.frame.column(x, y), box.frame.row(x, y))
      needed = needed.union(Rect { left: column, top: row, right: column + 1, bottom: row + 1 })
    }
  }

  expect (found.contact == :nothing) == touched.is_empty()
  expect found.cells.union(box.cells) == found.cells
  has_letter = touched.any(mark => fits_in(mark, letter) and not is_plain_speck(mark, letter))
  if has_letter { expect found.contact == :letter }
  if touched.all(mark => fits_in(mark, letter)) {
    expect found == Findings { cells: needed, contact: found.contact }
    expect (found.contact == :letter) == has_letter
  }
}

fn is_plain_speck(mark: [(Int, Int)], letter: Int) -> Bool {
  any size in 1..letter { 8 * size < letter and fits_in(mark, size) }
}

test "a speck is under an eighth of the letter size, both across and down" {
  (letter, largest) = each((8, 0), (9, 1), (43, 5), (64, 7), (65, 8), (128, 15))
  (dx, dy) = each((1, 0), (0, 1), (1, 1))
  for length in 1..=largest + 1 {
    // The box touches only the mark's first pixel.
    var page = Bitmap(100, 100)
    for step in 0..length { blacken(edit page, 50 + dx * step, 50 + dy * step) }
    expect follow(page, bar_at(41, 41, 10, 10), letter).contact
      == if length > largest { :letter } else { :specks_or_rules }
  }
}

// Draws a crooked line that wanders until it takes just this many columns and rows.
fn scrawl(edit page: Bitmap, left: Int, top: Int, width: Int, height: Int, edit rng: random.Rng) {
  var x = rng.below(width), y = rng.below(height)
  ends = [
    (0, rng.below(height)),
    (rng.below(width), 0),
    (width - 1, rng.below(height)),
    (rng.below(width), height - 1),
  ]
  for (end_x, end_y) in ends {
    while (x, y) != (end_x, end_y) {
      x += (end_x - x).sign() * rng.below(2)
      y += (end_y - y).sign() * rng.below(2)
      blacken(edit page, left + x, top + y)
    }
  }
}

test "at 300 and 600 dpi, marks up to the letter size are covered whole" (
  drawn: SmallBox,
  is_fine: Bool,
  has_oversized: Bool,
  seed: u16,
) {
  // The page is larger than the part of it that's copied, and marks run off all of its edges.
  letter = if is_fine { 128 } else { 64 }
  var page = Bitmap(11 * letter + 7, 9 * letter), rng = random.new(seed)
  sizes = [letter, letter, letter - 1, letter / 2, if has_oversized { letter + 1 } else { 3 }]
  for top in -letter / 2..page.height by letter + 2 {
    for left in -letter / 2..page.width by letter + 2 {
      scrawl(edit page, left, top, sizes[rng.below(5)], sizes[rng.below(5)], edit rng)
    }
  }

  (x, y) = (rng.below(page.width), rng.below(page.height))
  box = bar_at(x, y, drawn.width * letter / 32, drawn.height * letter / 32, drawn.angle.degrees())
  expect_plain_findings(page, box, letter)
}

test "a mark of just the letter size is covered when a box touches only its corner" {
  (letter, angle) = (each(64, 128), each(Degrees.units(0), 2, 45, -90))
  (dx, dy) = (each(-1, 1), each(-1, 1))
  middle = 4 * letter + 30
  var page = Bitmap(2 * middle, 2 * middle)
  for step in 0..letter { blacken(edit page, middle + dx * step, middle + dy * step) }

  frame = Frame(middle - 9, middle + 5, angle)
  box = Bar { frame, cells: frame.cells_of(Run { y: middle, from: middle, to: middle + 1 }) }
  found = follow(page, box, letter)
  expect Bar { frame, cells: found.cells }.covers(
    middle + dx * (letter - 1),
    middle + dy * (letter - 1),
  )
  expect found == Findings { cells: found.cells, contact: :letter }
}

test "a mark that only the enlarged bar touches isn't followed" {
  var page = Bitmap(400, 300)
  stroke(edit page, 210, 90, 3, 20)
  stroke(edit page, 230, 75, 3, 20)
  expect follow(page, bar_at(200, 100, 60, 20), 20).cells
    == Rect { left: 0, top: -10, right: 60, bottom: 20 }
}

// Draws letters that have run together, as a zigzag 16 pixels tall.
fn scribble(edit page: Bitmap, from: Int, to: Int, top: Int) {
  for x in from..to { stroke(edit page, x, top + (x % 28 - 14).abs(), 1, 2) }
}

test "letters that have run together are covered, and reported if they go on too far" {
  var page = Bitmap(400, 300)
  scribble(edit page, 100, 200, 95)
  cells = Rect { left: -5, top: -5, right: 95, bottom: 20 }
  expect follow(page, bar_at(105, 100, 90, 20), 20) == Findings { cells, contact: :letter }

  cut = follow(page, bar_at(105, 100, 40, 20), 20)
  expect cut.runs_on and cut.cells == Rect { left: -5, top: -5, right: 60, bottom: 20 }
}

type Thickness = Int where 1 <= it <= 8

// Draws a rule that passes through (x, y), and goes `half` pixels each way.
fn draw_rule(edit page: Bitmap, x: Int, y: Int, half: Int, thickness: Int, angle: Degrees) {
  cells = Rect { left: -half, top: 0, right: half, bottom: thickness }
  paint_bar(edit page, Bar { frame: Frame(x, y, angle), cells })
}

test "a table's rules don't enlarge a box, however they cross it" (
  drawn: SmallBox,
  angle: Angle,
  thickness: Thickness,
) {
  box = bar_at(100 + drawn.x, 100 + drawn.y, drawn.width, drawn.height, drawn.angle.degrees())
  var page = Bitmap(320, 320)
  for at in 30..320 by 75 {
    draw_rule(edit page, 160, at, 500, thickness, Degrees.units(angle.degrees().units % 20_000_000))
    draw_rule(edit page, at, 160, 500, thickness, 90)
  }

  found = follow(page, box, 12)
  expect found.cells == box.cells and not found.runs_on and found.contact != :letter
  expect follow_dots(page, box, 12) == box.cells
}

test "a rule that ends just past the box doesn't enlarge it" (angle: Angle, thickness: Thickness) {
  var page = Bitmap(200, 200)
  draw_rule(edit page, 100, 100, 35, thickness, angle.degrees())
  box = bar_at(75, 75, 50, 50)
  expect follow(page, box, 20)
    == Findings { cells: box.cells, contact: :specks_or_rules, meets_rule: true }
}

test "solid black doesn't enlarge a box, and is reported" {
  box = bar_at(75, 75, 50, 20, 4)
  found = follow(noise(200, 200, 0, percent_black: 100), box, 20)
  expect found.cells == box.cells and found.meets_solid
}

// Whether a box that reaches this many pixels into a band of hairlines is reported as on shading.
fn is_reported_as_shading(letter: LetterSize, gap: Int, depth: Int, is_upright: Bool) -> Bool {
  var page = Bitmap(3 * letter, 4 * letter)
  for y in letter..3 * letter by gap + 1 { stroke(edit page, 0, y, page.width, 1) }
  if is_upright {
    follow(page.transposed(), bar_at(letter - 1, letter, 1 + depth, letter), letter).meets_shading
  } else {
    follow(page, bar_at(letter, letter - 1, letter, 1 + depth), letter).meets_shading
  }
}

test "at every letter size, shading's gaps are up to an eighth of it" {
  (letter, is_upright) = (each(8..=140), each(false, true))
  expect is_reported_as_shading(letter, letter / 8, letter, is_upright)

  // In small print, the fringes of two lines meet across a wider gap.
  too_wide = max(letter / 8, 2 * rules.fringe) + 1
  expect not is_reported_as_shading(letter, too_wide, letter, is_upright)
}

// These go up to 2400 dpi.
type ShadedLetter = Int where 8 <= it <= 512

test "a box that touches shading is reported, however little of it that is" (
  letter: ShadedLetter,
  narrower_by: u8,
  depth: u8,
  is_upright: Bool,
) {
  gap = letter / 8 - Int(narrower_by) % (letter / 8)
  expect is_reported_as_shading(letter, gap, 1 + Int(depth) % letter, is_upright)
}

test "letters that stand on a rule or cross it are covered, but not their neighbors" {
  angle: Degrees = each(0, 1.5, -4, 30, 90)
  box = bar_at(200, 200, 60, 12, angle)
  rule = Bar { ..box, cells: Rect { left: -150, top: 16, right: 150, bottom: 19 } }
  ascender = Bar { ..box, cells: Rect { left: 10, top: -7, right: 13, bottom: 16 } }
  descender = Bar { ..box, cells: Rect { left: 50, top: 2, right: 53, bottom: 28 } }
  neighbor = Bar { ..box, cells: Rect { left: 62, top: -12, right: 65, bottom: 16 } }
  var page = Bitmap(400, 400)
  for bar in [rule, ascender, descender, neighbor] { paint_bar(edit page, bar) }

  cells = Rect { left: 0, top: -7, right: 60, bottom: 28 }
  expect follow(page, box, 32)
    == Findings { cells, contact: :letter, meets_rule: true, is_joined_to_rule: true }
}

// A rule as a scanner leaves it. Its core is unbroken, and bows by `bow` pixels over the width of a
// page. Each edge has clumps of ink that stick out by as much as `raggedness`.
data ScannedRule {
  angle: Angle,
  thickness: Thickness,
  bow: Bow,
  raggedness: Raggedness,
  clump: Clump,
  seed: u16,
}

type Bow = Int where -40 <= it <= 40
type Raggedness = Int where 0 <= it <= 2
type Clump = Int where 1 <= it <= 8

fn ScannedRule.drift(self, slope: F64, distance: Int) -> Int {
  drift = slope * F64(distance) + F64(@bow) * (F64(distance) / 1200.0).powi(2)
  drift.floor().to_int() else panic("a rule is near its page")
}

// Draws the rule right across a square page, `offset` pixels from its middle.
fn ScannedRule.draw(self, edit page: Bitmap, offset: Int = 0, is_turned: Bool = false) {
  radians = (F64(@angle.degrees().units) / 1e6).to_radians()
  is_steep = radians.sin().abs() > radians.cos().abs()
  slope = if is_steep { radians.cos() / radians.sin() } else { radians.sin() / radians.cos() }
  var rng = random.new(@seed), above = 0, below = 0
  middle = page.width / 2
  for along in 0..page.width {
    if rng.below(@clump) == 0 { above = rng.below(@raggedness + 1) }
    if rng.below(@clump) == 0 { below = rng.below(@raggedness + 1) }

    // Where a bow takes the rule past 45 degrees, the core has to reach its next step.
    (core, next) = (@drift(slope, along - middle), @drift(slope, along + 1 - middle))
    for depth in min(core, next + 1) - above..max(core + @thickness, next) + below {
      across = middle + offset + depth
      (x, y) = if is_steep { (across, along) } else { (along, across) }
      if is_turned { blacken(edit page, page.width - 1 - y, x) } else { blacken(edit page, x, y) }
    }
  }
}

// Boxes near the middle of a page, whose edges cut a level rule there at every depth.
fn boxes_across(middle: Int, letter: Int) -> List<Bar> {
  List.filled_by(8, at => {
    top = middle - if at % 2 == 0 { letter / 2 } else { 0 }
    bar_at(
      middle - letter * at / 3,
      top + at - 3,
      3 * letter,
      letter / 2,
      Degrees.units(at * 400_000),
    )
  })
}

fn expect_no_growth(page: Bitmap, letter: LetterSize) {
  found = boxes_across(page.width / 2, letter).map(box => (box, follow(page, box, letter)))
  expect found.any(((_, findings)) => findings.meets_rule)
  for (box, findings) in found {
    expect findings.cells == box.cells and not findings.runs_on and findings.contact != :letter
    expect follow_dots(page, box, letter) == box.cells
  }
}

test "a ragged, bowed rule doesn't enlarge a box at 300 or 600 dpi" (
  rule: ScannedRule,
  is_fine: Bool,
) {
  letter = if is_fine { 128 } else { 64 }
  var page = Bitmap(12 * letter, 12 * letter)
  rule.draw(edit page)
  expect_no_growth(page, letter)
}

// A clump of ink on a rule, which sticks out on both sides by as much as a ragged edge may.
data Bump { x: BumpPlace, width: Clump, above: BumpDepth, below: BumpDepth }

type BumpPlace = Int where 340 <= it <= 470
type BumpDepth = Int where 0 <= it <= 4
type WordLength = Int where 0 <= it <= 250

test "a rule's bumps enlarge a bar only beside oversized ink, and then it has to be checked" (
  bumps: List<Bump>,
  thickness: Thickness,
  length: WordLength,
  has_letter_on_rule: Bool,
) {
  var smooth = Bitmap(768, 768)
  stroke(edit smooth, 0, 384 - thickness, 768, thickness)
  scribble(edit smooth, 320, 320 + length, 400)
  if has_letter_on_rule { stroke(edit smooth, 298, 384, 5, 40) }

  var bumpy = copy smooth
  for bump in bumps.first_items(6) {
    top = 384 - thickness - bump.above
    stroke(edit bumpy, bump.x, top, bump.width, bump.above + thickness + bump.below)
  }

  box = bar_at(300, 384, 150, 36)
  found = follow(bumpy, box, 64)
  if found.cells != follow(smooth, box, 64).cells {
    expect (length > 64 or has_letter_on_rule) and found.is_joined_to_rule
  }
}

// Draws a straight rule with one bump on either side of it. Returns the page, and a box that has
// all of the bump but its tip. The slope is in thousandths.
fn bumpy_rule(letter: LetterSize, slope: Int, height: Int, edit rng: random.Rng) -> (Bitmap, Bar) {
  (side, thickness, is_below) = (5 * letter, 1 + rng.below(8), rng.below(2) == 0)
  (start, width) = (2 * letter + rng.below(letter), 1 + rng.below(8))
  var page = Bitmap(side, side), tips = List<Int>()
  for x in 0..side {
    edge = side / 2 + ((x - side / 2) * slope).floor_div(1000)
    stroke(edit page, x, edge, 1, thickness)
    if start <= x < start + width {
      stroke(edit page, x, if is_below { edge + thickness } else { edge - height }, 1, height)
      tips.push(if is_below { edge + thickness + height - 1 } else { edge - height })
    }
  }

  tips.sort()
  (left, top) = (start - 12, if is_below { tips[width - 1] - 30 } else { tips[0] + 1 })
  if rng.below(2) == 0 { return (page.transposed(), bar_at(top, left, 30, 30)) }
  (page, bar_at(left, top, 30, 30))
}

// Up to 45 degrees either way, but most often just askew.
fn any_slope(edit rng: random.Rng) -> Int {
  steepest = [30, 150, 1000][rng.below(3)]
  rng.below(2 * steepest + 1) - steepest
}

// Some letter sizes, each with the tallest bump that's part of a ragged edge.
const tallest_bumps: List<(LetterSize, Int)> = [(20, 2), (32, 3), (63, 3), (64, 4), (128, 4)]

test "at any slant and letter size, a bump of a ragged edge doesn't enlarge a box" (seed: u16) {
  var rng = random.new(seed)
  for (letter, tallest) in tallest_bumps {
    (page, box) = bumpy_rule(letter, any_slope(edit rng), tallest, edit rng)
    found = follow(page, box, letter)
    expect found.cells == box.cells and found.contact != :letter
  }
}

test "on a level rule, a stroke that's a pixel too tall for a ragged edge is covered" {
  (letter, tallest) = each((32, 3), (64, 4), (128, 4))
  var page = Bitmap(600, 200)
  stroke(edit page, 0, 100, 600, 3)
  stroke(edit page, 290, 99 - tallest, 3, tallest + 1)
  expect follow(page, bar_at(280, 100 - tallest, 30, 30), letter).cells.top == -1
}

test "a short stroke near a box on a slanted rule has to be checked, though it's like a bump" {
  var page = Bitmap(180, 110)
  for x in 0..180 { stroke(edit page, x, 60 + x / 10, 1, 3) }
  stroke(edit page, 70, 62, 2, 5)
  expect follow(page, bar_at(80, 60, 60, 30), 64).is_joined_to_rule
}

test "oversized ink that's beside a rule, and not joined to it, isn't its ragged edge" {
  var page = Bitmap(600, 200)
  stroke(edit page, 0, 100, 600, 3)
  stroke(edit page, 250, 96, 70, 1)
  expect follow(page, bar_at(280, 90, 60, 30), 64).cells.left == -30
}

test "a clipped stroke that's too tall for a ragged edge is covered, and has to be checked" (
  seed: u16,
) {
  var rng = random.new(seed)
  for (letter, tallest) in tallest_bumps {
    // A rule's lines can run on into a stroke's foot. On a steep slant, its tip is also nearer to
    // the rule than the stroke is tall.
    slope = any_slope(edit rng)
    height = tallest + if slope.abs() <= 150 { 4 } else { 8 }
    (page, box) = bumpy_rule(letter, slope, height, edit rng)
    found = follow(page, box, letter)
    expect found.cells != box.cells and found.is_joined_to_rule
  }
}

// Generated rules are seldom this bad, and it's these that left bits of their edges behind.
test "a table of the thinnest and most ragged rules doesn't enlarge a box" {
  (turn, clump) = (each(0, 1, 2, 11, 25, 33), each(1, 3, 8))
  rule = ScannedRule {
    angle: :odd(i16(turn)),
    thickness: 1,
    bow: 40,
    raggedness: 2,
    clump,
    seed: 1,
  }

  var page = Bitmap(768, 768)
  for offset in [-90, 0, 70] {
    rule.draw(edit page, offset)
    rule.draw(edit page, offset, is_turned: true)
  }

  expect_no_growth(page, 64)
}

test "a letter that crosses a ragged, bowed rule is covered, and has to be checked" (
  drawn: ScannedRule,
  tail: Tail,
) {
  var page = Bitmap(768, 768)
  ScannedRule { ..drawn, angle: :odd(0) }.draw(edit page)
  stroke(edit page, 400, 344, 5, 40 + drawn.thickness + tail)

  box = bar_at(340, 355, 120, 20)
  found = follow(page, box, 64)
  expect found.is_joined_to_rule
  expect found.cells.top == -11 and found.cells.left == 0 and found.cells.right == 120
  expect found.cells.bottom >= 29 + drawn.thickness + tail
}

type Tail = Int where 0 <= it <= 14

test "a bump on a rule has to be checked, and is followed only if it's the tip of a letter" {
  (top, covered_from) = each((386, 0), (350, -38))
  var page = Bitmap(768, 768)
  stroke(edit page, 0, 384, 768, 3)
  stroke(edit page, 438, top, 5, 391 - top)
  found = follow(page, bar_at(340, 388, 100, 30), 64)
  expect found.is_joined_to_rule and found.cells.top == covered_from
  expect (found.cells.right == 100) == (covered_from == 0)
  expect (found.contact == :letter) == (covered_from != 0)
}

test "in small print, letters that barely stick out of a rule are still followed" {
  var page = Bitmap(300, 200)
  stroke(edit page, 0, 100, 300, 1)
  stroke(edit page, 120, 97, 2, 7)
  expect follow(page, bar_at(100, 97, 50, 4), 20).cells.bottom == 7
}

test "a stem that looks like a bump on a rule is covered with the rest of its letter" {
  // The rule runs down the stem of an L, and cuts it off from its foot.
  var page = Bitmap(768, 768)
  stroke(edit page, 384, 0, 3, 768)
  stroke(edit page, 387, 360, 4, 14)
  stroke(edit page, 387, 374, 2, 18)
  stroke(edit page, 387, 392, 20, 4)
  found = follow(page, bar_at(386, 368, 30, 30), 64)
  expect found.is_joined_to_rule and found.cells.top <= -8
}

test "a word grows over the dots in reach, and no further" (
  drawn: SmallBox,
  letter: SmallLetter,
  density: Density,
  seed: u16,
) {
  (page, word) = (noise(150, 100, seed, density), drawn.bar())
  if word.runs(page.width, page.height).is_empty() { return }

  expect follow_dots(page, word, letter) == pictures.with_dots(page, word, letter)
}

test "a dot takes up to a quarter of a letter, and its nearest pixel has to be within an eighth" {
  (letter, largest, farthest) = each((8, 2, 1), (23, 5, 2), (64, 16, 8), (71, 17, 8), (128, 32, 16))
  (dx, dy) = each((1, 0), (-1, 0), (0, 1), (0, -1), (1, 1), (-1, -1), (1, -1))
  middle = 4 * letter
  word = bar_at(middle, middle, 1, 1)
  for distance in [farthest, farthest + 1] {
    for length in [1, largest, largest + 1, 3 * letter] {
      var page = Bitmap(2 * middle, 2 * middle)
      for step in distance..distance + length {
        blacken(edit page, middle + dx * step, middle + dy * step)
      }

      end = if distance == farthest and length <= largest { distance + length - 1 } else { 0 }
      far_end = Rect { left: dx * end, top: dy * end, right: dx * end + 1, bottom: dy * end + 1 }
      expect follow_dots(page, word, letter) == word.cells.union(far_end)
    }
  }
}

test "a dotted line enlarges a word by just the dots in reach" {
  var page = Bitmap(600, 200)
  for x in 0..600 by 6 { stroke(edit page, x, 110, 3, 3) }
  expect follow_dots(page, bar_at(200, 100, 100, 30), 64)
    == Rect { left: -8, top: 0, right: 109, bottom: 30 }
}
