// Follows ink that's too large for a letter. Without its rules it falls into pieces, such as
// letters that stood on a line.
import ./bitmap { Bitmap, Run }
import ./crop
import ./geometry { Bar, Rect }
import ./marks { Search }
import ./rules { Rules }

pub data Followed {
  cells: Rect,  // the box and the pieces that it leads to, which may go a little past the reach
  is_only_bumps: Bool = true,  // all of those pieces may be the rules' ragged edges
  is_joined_to_rule: Bool = false,  // a piece in or near the box had to be told apart from a rule
}

// Follows the pieces that a box touches. `reach` is as far as its bar may grow.
pub fn follow(take pieces: Bitmap, ruled: Rules, box: Bar, reach: Bar) -> Followed {
  // The pieces are kept a little past the reach, to see whether they go on.
  crop.keep_only(edit pieces, reach.grown(2))

  touched = box.runs(pieces.width, pieces.height)
  var search = Search(pieces, touched)
  var followed = follow_through_rules(edit search, ruled, box)
  if not followed.is_joined_to_rule {
    followed.is_joined_to_rule = has_letter_on_rule(edit search, ruled, reach)
  }

  followed
}

// Takes in each piece that the search finds, and then those that their strokes lead to.
fn follow_through_rules(edit search: Search, ruled: Rules, box: Bar) -> Followed {
  var followed = Followed { cells: box.cells }
  loop {
    var beyond_rules = List<Run>()
    while search.next() {
      followed.add(search.mark, ruled, box, beyond => {
        if search.ink.is_black(beyond.from, beyond.y) { beyond_rules.push(beyond) }
      })
    }

    if beyond_rules.is_empty() { return followed }
    search.turn_to(beyond_rules)
  }
}

// Takes in a piece and its strokes through the rules. Passes on each pixel where one comes out.
fn Followed.add(edit self, piece: [Run], ruled: Rules, box: Bar, comes_out: fn(Run)) {
  @cells = @cells.union(box.frame.cells_around(piece))
  var is_joined = false
  ruled.each_crossing(piece, (last, beyond) => {
    is_joined = true
    @cells = @cells.union(box.frame.cells_of(last))
    comes_out(beyond)
  })

  // Only a piece that's joined to a rule can be a bump, so any that's left uncovered is checked.
  @is_only_bumps = @is_only_bumps and is_joined and ruled.is_too_slight_to_follow(piece)
  if is_joined { @is_joined_to_rule = true }
}

// The box may have touched only a stroke that lies along a rule, and was taken for part of it. The
// rest of that letter can't be told from a neighbor on the same rule, so it's left to the clerk.
fn has_letter_on_rule(edit search: Search, ruled: Rules, reach: Bar) -> Bool {
  search.turn_to(reach.runs(search.ink.width, search.ink.height))
  while search.next() {
    piece = search.mark
    if not ruled.is_too_slight_to_check(piece) and ruled.is_joined_to(piece) { return true }
  }

  false
}
