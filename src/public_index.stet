// filing/index.csv, which tells the public what was withheld.
import csv
import ./boxes { Code }
import ./filing { Place }
import ./report { PageReport }

// All that the index may tell of a page. The codes are sorted, so the boxes' order isn't in it.
data Withheld { page: Int, place: Place?, codes: List<Code> }

fn withheld_on(page: PageReport) -> Withheld {
  Withheld { page: page.number, place: page.place, codes: codes_on(page).sorted() }
}

fn codes_on(page: PageReport) -> List<Code> {
  page.redactions.map(redaction => redaction.blackout.code)
}

pub fn render(pages: [PageReport]) -> Text { table_of(pages.map(page => withheld_on(page))) }

// Nothing else about the boxes reaches the index, not even their order.
pub proof fn tells_only_counts(pages: [PageReport], others: [PageReport]) {
  require pages.size == others.size
  require every at, page in pages {
    page.number == others[at].number
      and page.place == others[at].place
      and is_permutation(codes_on(page), codes_on(others[at]))
  }

  claim render(pages) == render(others)
}

fn table_of(pages: [Withheld]) -> Text {
  var rows = csv.Writer.for_people(',', line_ending: :lf)
  rows.write_row(["page", "part", "page_in_part", "code", "blackouts"])
  for Withheld { page, place, codes } in pages {
    Place { part, page_in_part } = place else panic("every page of a filing has a place")
    for same in codes.chunks_by(code => code[..]) {
      rows.write_row(["{page}", "{part}", "{page_in_part}", same[0], "{same.size}"])
    }
  }

  rows.take_text()
}
