// All that's known of table rules: how to find one, where its edge is, how a stroke crosses it, and
// what else passes for one. A rule is ink that runs straight for a long way, at any angle.
//
// A rule is found by its shape and not by its mark's size, because a letter that touches a rule is
// part of the same mark, and still has to be covered.
part rules/lines, rules/shading

import ./bitmap { Bitmap, Run }
import ./crop
import ./geometry { Bar }
import ./marks { Search }
import ./sizes { LetterSize }

// The fewest rows or columns that a rule spans.
pub fn shortest(letter: LetterSize) -> Int { 2 * letter }

// How far from a rule's straight core ink may be, and still count as the rule's.
pub const fringe = 2

// How far a bump of a ragged edge may stick out past the fringe. In small print, even a pixel could
// be much of a letter.
fn bump_depth(letter: LetterSize) -> Int { min(letter / 32, fringe) }

// The thickest that a table's rule is, with its fringes. A stroke is followed through that much.
fn thickest(letter: LetterSize) -> Int { letter / 5 + 2 * fringe + 2 }

// The rules that were found in some ink, with their fringes.
pub type Rules { ink: Bitmap, letter: LetterSize }

// Returns the rules in some ink, and the rest of it. A mark of that rest is called a piece.
pub fn separate(take ink: Bitmap, letter: LetterSize) -> (Rules, Bitmap) {
  rest = remove(ink, shortest(letter))
  ink.erase(rest)
  (Rules { ink, letter }, rest)
}

pub fn Rules.is_empty(self) -> Bool { @ink.is_blank() }

pub fn Rules.is_joined_to(self, piece: [Run]) -> Bool {
  piece.any(run => any x in run.from..run.to { @is_within(1, x, run.y) })
}

// Whether a piece that a box touches may be only a bump, and so shouldn't enlarge the bar. This can
// afford to take a short stroke for one, since the clerk is asked to check it anyway.
pub fn Rules.is_too_slight_to_follow(self, piece: [Run]) -> Bool {
  depth = bump_depth(@letter)
  piece.all(run => every x in run.from..run.to {
    @is_within(depth, x, run.y) or @is_near_fringe(depth, x, run.y)
  })
}

// Whether a piece near a box is surely only a bump, so that the clerk needn't look at it. A mistake
// here would go unseen, so this is stricter, and misses some bumps on a slanted rule.
pub fn Rules.is_too_slight_to_check(self, piece: [Run]) -> Bool {
  depth = bump_depth(@letter)
  piece.all(run => every x in run.from..run.to { @is_within(depth, x, run.y) })
}

// Whether any of the rules' ink is within this distance of a pixel, both across and down.
fn Rules.is_within(self, distance: Int, x: Int, y: Int) -> Bool {
  for near_y in y - distance..=y + distance {
    if @ink.strip_at(x - distance, near_y).leading_zeros() <= 2 * distance { return true }
  }

  false
}

// The same for the fringe that `remove` left behind. It can miss some of a slanted rule's, since
// the lines that it tries only come near the rule's slope.
fn Rules.is_near_fringe(self, distance: Int, x: Int, y: Int) -> Bool {
  any near_x in x - distance..=x + distance, near_y in y - distance..=y + distance {
    @is_in_fringe(near_x, near_y)
  }
}

// How far from a pixel a rule's edge is looked for. The pixel may be one fringe from the foot of a
// bump, that foot may be another above the edge beside it, and a third allows for the rule's slant.
const farthest_edge = 3 * fringe

// This measures from the rule's own edge. A bump hides that, so it's taken to run straight between
// the edge on both sides, as far as half a letter away.
fn Rules.is_in_fringe(self, x: Int, y: Int) -> Bool {
  [(0, 1), (0, -1), (1, 0), (-1, 0)].any(((dx, dy)) => {
    if @steps_from(x, y, dx, dy, fringe) is none { return false }
    for aside in 1..=@letter / 2 {
      (aside_x, aside_y) = (aside * dy, aside * dx)
      one = @steps_from(x + aside_x, y + aside_y, dx, dy, farthest_edge) else break
      other = @steps_from(x - aside_x, y - aside_y, dx, dy, farthest_edge) else break

      // Further on, a slanted rule has passed the pixel.
      if min(one, other) == 0 { break }
      if (one + other) / 2 > fringe { return false }
    }

    true
  })
}

// Returns how many steps of (dx, dy) lead from a pixel to a rule, or none if it's over `limit`.
fn Rules.steps_from(self, x: Int, y: Int, dx: Int, dy: Int, limit: Int) -> Int? {
  for steps in 0..=limit {
    if @ink.is_black(x + steps * dx, y + steps * dy) { return steps }
  }

  none
}

// Follows each way that leads from a piece into a rule. `visit` is given the stroke's last pixel in
// the rule, and the next one.
pub fn Rules.each_crossing(self, piece: [Run], visit: fn(Run, Run)) {
  for run in piece {
    for dy in -1..=1 {
      for dx in -1..=1 {
        for x in run.from..run.to {
          if not @ink.is_black(x + dx, run.y + dy) { continue }
          stroke = Stroke { x, y: run.y, dx, dy }
          steps = @steps_through(stroke)
          visit(stroke.pixel(steps), stroke.pixel(steps + 1))
        }
      }
    }
  }
}

// A pixel of a piece, and the step that leads from it into a rule.
data Stroke { x: Int, y: Int, dx: Int, dy: Int }

fn Stroke.pixel(self, steps: Int) -> Run {
  x = @x + steps * @dx
  Run { y: @y + steps * @dy, from: x, to: x + 1 }
}

// A stroke goes straight, so it can come out on the far side, as the tail of a g does, but can't
// reach the next letter on its own side. If it doesn't come out, it's taken to end in the fringe.
fn Rules.steps_through(self, stroke: Stroke) -> Int {
  for steps in 1..=thickest(@letter) {
    next = stroke.pixel(steps + 1)
    if not @ink.is_black(next.from, next.y) { return steps }
  }

  fringe
}
