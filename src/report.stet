// Reports what was burned. A report has positions and codes, and nothing of what was hidden.
import csv
import ./bitmap { Side }
import ./plan { Redaction }

pub data PageReport { number: Int, width: Side, height: Side, redactions: List<Redaction> }

// The name of a page's files, without the extension.
pub fn file_stem(page_number: Int) -> Text { page_number.zero_pad(4) }

pub fn count_to_check(pages: [PageReport]) -> Int {
  pages.sum(page => page.redactions.count(redaction => redaction.needs_check()))
}

pub fn summary(pages: [PageReport]) -> Text {
  page_count = pages.size.with_noun("page", "pages")
  blackout_count = pages.sum(page => page.redactions.size).with_noun("blackout", "blackouts")
  "{page_count}, {blackout_count}, {count_to_check(pages).with_commas()} to check"
}

// Lists the blackouts as CSV. A bar's edges are measured from its box's corner and along its box's
// sides, which gives them exactly.
pub fn table_of(pages: [PageReport]) -> Text {
  var rows = csv.Writer.for_people(',', line_ending: :lf)
  for heading in "page line code x y angle left top right bottom check notes".words() {
    rows.write_cell(heading)
  }

  for page in pages {
    for redaction in page.redactions {
      (frame, cells) = (redaction.blackout.bar.frame, redaction.blackout.bar.cells)
      rows.write_row([
        "{page.number}",
        "{redaction.box.line}",
        redaction.blackout.code,
        "{frame.x}",
        "{frame.y}",
        redaction.box.angle.text().without_trailing_zeros(),
        "{cells.left}",
        "{cells.top}",
        "{cells.right}",
        "{cells.bottom}",
        if redaction.needs_check() { "yes" } else { "no" },
        redaction.notes.map(note => note.name).join(" "),
      ])
    }
  }

  rows.take_text()
}
