// Decides on each box's blackout.
import ./bitmap { Bitmap }
import ./boxes { DrawnBox }
import ./burn { Blackout }
import ./follow { Findings, LetterSize }
import ./geometry { Bar }
import ./label

pub data Style { letter_size: LetterSize }

// The letter size stands in for the scan's resolution, so that codes stay large enough to read.
fn Style.smallest_dot(self) -> Int { (@letter_size / 32).clamp(1, label.largest_dot) }

pub data Redaction { box: DrawnBox, findings: Findings, blackout: Blackout }

// The box has to cover some of the page.
fn plan(scan: Bitmap, box: DrawnBox, style: Style) -> Redaction {
  findings = follow.follow(scan, box.bar, style.letter_size)
  cells = label.with_room(findings.cells, box.code, style.smallest_dot())
  bar = Bar { ..box.bar, cells }.trimmed(scan.width, scan.height)
  Redaction { box, findings, blackout: Blackout { bar, code: box.code } }
}

// Every box is planned before any is burned, since a bar would join the letters around it into one
// large mark.
pub fn redact(edit page: Bitmap, drawn: [DrawnBox], style: Style) -> List<Redaction> {
  redactions = drawn.map(box => plan(page, box, style))
  burn.burn(edit page, redactions.map(redaction => redaction.blackout))
  redactions
}
