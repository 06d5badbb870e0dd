// Decides on each box's blackout.
import ./bitmap { Bitmap, Side }
import ./boxes { DrawnBox }
import ./burn { Blackout }
import ./follow { LetterSize }
import ./geometry { Bar, Rect }
import ./label

pub type Margin = Int where 0 <= it <= bitmap.max_side

pub data Style { letter_size: LetterSize, margin: Margin = 0, length_step: Side = 1 }

// The letter size stands in for the scan's resolution, so that codes stay large enough to read.
fn Style.smallest_dot(self) -> Int { (@letter_size / 32).clamp(1, label.largest_dot) }

// What the review sheet can say about a blackout.
pub table Note    | needs_check: Bool | message: Str {
  runs_on         | true              | "Ink that the box touches goes on past the bar."
  joined_to_rule  | true              | "Letters touch a rule here, so look for parts of them along it."
  solid_black     | true              | "Solid black wasn't followed. It may be large or white lettering."
  no_ink          | true              | "The box touches no ink, so it may be in the wrong place."
  code_unreadable | true              | "The code is cut off by the page's edge, or overlaps another."
  over_ink        | false             | "Enlarged over ink that the box clipped."
  rule_left_out   | false             | "A rule wasn't followed."
  room_for_code   | false             | "Enlarged to hold the code."
}

pub data Redaction { box: DrawnBox, blackout: Blackout, notes: List<Note> }

pub fn Redaction.needs_check(self) -> Bool { @notes.any(note => note.needs_check) }

// What a box is owed: a blackout with its own code and slant, which covers all of the box and its
// margin that's on the page.
pub spec fn Redaction.is_for(self, box: DrawnBox, scan: Bitmap, style: Style) -> Bool {
  bar = @blackout.bar
  @box == box
    and @blackout.code == box.code
    and bar.frame == box.bar.frame
    and every x in 0..scan.width, y in 0..scan.height {
      if box.bar.is_near(x, y, style.margin) { bar.covers(x, y) }
    }
}

// Only the far end moves. A bar that was centered on its word would give away where the word's
// middle is, and so its length, to anyone who can tell where it starts.
fn rounded(cells: Rect, step: Side) -> Rect {
  claim result.left == cells.left and result.top == cells.top and result.bottom == cells.bottom
  claim result.width() % step == 0 and cells.width() <= result.width() < cells.width() + step

  Rect { ..cells, right: cells.left + cells.width().round_up(step) }
}

// The box has to cover some of the page.
fn plan(scan: Bitmap, box: DrawnBox, style: Style) -> Redaction {
  claim result.is_for(box, scan, style)

  findings = follow.follow(scan, box.bar, style.letter_size)
  padded = findings.cells.grown(style.margin)
  roomy = label.with_room(padded, box.code, style.smallest_dot())
  bar = Bar { ..box.bar, cells: rounded(roomy, style.length_step) }.trimmed(scan.width, scan.height)

  var notes = List<Note>()
  if findings.runs_on { notes.push(:runs_on) }
  if findings.is_joined_to_rule { notes.push(:joined_to_rule) }
  if findings.meets_solid { notes.push(:solid_black) }
  if not findings.has_ink { notes.push(:no_ink) }
  if findings.cells != box.bar.cells { notes.push(:over_ink) }
  if findings.meets_rule { notes.push(:rule_left_out) }
  if roomy != padded { notes.push(:room_for_code) }
  Redaction { box, blackout: Blackout { bar, code: box.code }, notes }
}

// Every box is planned before any is burned, since a bar would join the letters around it into one
// large mark.
pub fn redact(edit page: Bitmap, drawn: [DrawnBox], style: Style) -> List<Redaction> {
  // Each box gets one blackout, in order.
  claim result.size == drawn.size
  claim every at, box in drawn { result[at].is_for(box, old page, style) }

  // Pixels outside the blackouts that it reports never change.
  claim every x in 0..page.width, y in 0..page.height {
    page.pixel(x, y) == (old page).pixel(x, y)
      or any redaction in result { redaction.blackout.bar.covers(x, y) }
  }

  // Nothing of the scan is left under a blackout that it reports.
  claim every x in 0..page.width, y in 0..page.height {
    if burn.is_covered(blackouts_of(result), x, y) {
      page.pixel(x, y) == not burn.is_in_code(blackouts_of(result), x, y, page.width, page.height)
    }
  }

  redactions = drawn.map(box => plan(page, box, style))
  burn.burn(edit page, redactions.map(redaction => redaction.blackout))
  redactions.map(redaction => with_code_checked(redaction, page))
}

spec fn blackouts_of(redactions: [Redaction]) -> [Blackout] {
  redactions.map(redaction => redaction.blackout)
}

fn with_code_checked(take redaction: Redaction, page: Bitmap) -> Redaction {
  claim result.box == old redaction.box and result.blackout == old redaction.blackout

  if not redaction.blackout.is_legible(page) { redaction.notes.insert(0, :code_unreadable) }
  redaction
}
