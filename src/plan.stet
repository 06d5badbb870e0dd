// Decides on each box's blackout.
import ./bitmap { Bitmap, Side }
import ./boxes { Code, DrawnBox }
import ./burn { Blackout }
import ./follow { Findings, LetterSize }
import ./geometry { Bar, Rect }
import ./label

pub type Margin = Int where 0 <= it <= bitmap.max_side

pub data Style { letter_size: LetterSize, margin: Margin = 0, length_step: Side = 1 }

// The letter size stands in for the scan's resolution, so that codes stay large enough to read.
fn Style.smallest_dot(self) -> Int { (@letter_size / 32).clamp(1, label.largest_dot) }

pub data Redaction { box: DrawnBox, findings: Findings, blackout: Blackout }

// Returns the cells of a bar that hides `ink`. Rounding comes last, so that nothing undoes it.
fn shaped(ink: Rect, code: Code, style: Style) -> Rect {
  roomy = label.with_room(ink.grown(style.margin), code, style.smallest_dot())

  // Only the far end moves. A bar that was centered on its word would give away where the word's
  // middle is, and so its length, to anyone who can tell where it starts.
  Rect { ..roomy, right: roomy.left + roomy.width().round_up(style.length_step) }
}

// The box has to cover some of the page.
fn plan(scan: Bitmap, box: DrawnBox, style: Style) -> Redaction {
  findings = follow.follow(scan, box.bar, style.letter_size)
  cells = shaped(findings.cells, box.code, style)
  bar = Bar { ..box.bar, cells }.trimmed(scan.width, scan.height)
  Redaction { box, findings, blackout: Blackout { bar, code: box.code } }
}

// Every box is planned before any is burned, since a bar would join the letters around it into one
// large mark.
pub fn redact(edit page: Bitmap, drawn: [DrawnBox], style: Style) -> List<Redaction> {
  redactions = drawn.map(box => plan(page, box, style))
  burn.burn(edit page, redactions.map(redaction => redaction.blackout))
  redactions
}
