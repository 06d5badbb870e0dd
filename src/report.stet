// Reports what was burned. A report has positions and codes, and nothing of what was hidden.
import csv
import ./bitmap { Side }
import ./file_names
import ./filing { Place }
import ./plan { Redaction }

pub data PageReport {
  number: Int,
  width: Side,
  height: Side,
  redactions: List<Redaction>,
  place: Place?,  // This is none if there's no filing.
}

pub fn count_to_check(pages: [PageReport]) -> Int {
  pages.sum(page => page.redactions.count(redaction => redaction.needs_check()))
}

pub fn summary(pages: [PageReport]) -> Text {
  page_count = pages.size.with_noun("page", "pages")
  blackout_count = pages.sum(page => page.redactions.size).with_noun("blackout", "blackouts")
  "{page_count}, {blackout_count}, {count_to_check(pages).with_commas()} to check"
}

// Says which pages each part has. There are no lines if there's no filing.
pub fn part_lines(pages: [PageReport]) -> List<Text> {
  var lines = List<Text>()
  for together in pages.chunks_by(page => page.place?.part) {
    place = together[0].place else continue
    (first, last) = (together[0].number, together[together.size - 1].number)
    range = if first == last { "page {first}" } else { "pages {first} to {last}" }
    lines.push("{file_names.part(place.part)}: {range}")
  }

  lines
}

// Lists the blackouts as CSV. A bar's edges are measured from its box's corner and along its box's
// sides, which gives them exactly.
pub fn table_of(pages: [PageReport]) -> Text {
  // Each blackout gets a row, and there are no others.
  claim every page in pages, redaction in page.redactions {
    any csv.Writer.write_row(_, row) returned _ { describes(row, page.number, redaction) }
  }

  claim if succeeds {
    csv.Writer.write_row.calls.size == pages.sum(page => page.redactions.size)
  }

  var rows = csv.Writer.for_people(',', line_ending: :lf)
  for heading in "page line code x y angle left top right bottom check notes".words() {
    rows.write_cell(heading)
  }

  for at, page in pages {
    // Without these, the claims are proved only by a long search.
    invariant csv.Writer.write_row.calls.size == pages[..at].sum(done => done.redactions.size)
    invariant every done in pages[..at], redaction in done.redactions {
      any csv.Writer.write_row(_, row) returned _ { describes(row, done.number, redaction) }
    }

    for index, redaction in page.redactions {
      invariant every listed in page.redactions[..index] {
        any csv.Writer.write_row(_, row) returned _ { describes(row, page.number, listed) }
      }

      rows.write_row(row_of(page.number, redaction))
    }
  }

  rows.take_text()
}

fn row_of(page_number: Int, redaction: Redaction) -> List<Text> {
  claim describes(result, page_number, redaction)

  (frame, cells) = (redaction.blackout.bar.frame, redaction.blackout.bar.cells)
  [
    "{page_number}",
    "{redaction.box.line}",
    redaction.blackout.code,
    "{frame.x}",
    "{frame.y}",
    redaction.box.angle.text().without_trailing_zeros(),
    "{cells.left}",
    "{cells.top}",
    "{cells.right}",
    "{cells.bottom}",
    if redaction.needs_check() { "yes" } else { "no" },
    redaction.notes.map(note => note.name).join(" "),
  ]
}

// Whether a row reads back as this blackout's page, code, corner and edges.
spec fn describes(row: [Text], page_number: Int, redaction: Redaction) -> Bool {
  bar = redaction.blackout.bar
  row.size == 12
    and parsed_int(row[0]) == page_number
    and row[2] == redaction.blackout.code
    and parsed_int(row[3]) == bar.frame.x
    and parsed_int(row[4]) == bar.frame.y
    and parsed_int(row[6]) == bar.cells.left
    and parsed_int(row[7]) == bar.cells.top
    and parsed_int(row[8]) == bar.cells.right
    and parsed_int(row[9]) == bar.cells.bottom
}
