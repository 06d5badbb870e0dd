// Goes through the scans a page at a time: burns each page's boxes into it, saves it and files it.
import cli
import file_trees { TreeWriter }
import ./bitmap { Bitmap }
import ./boxes { DrawnBox }
import ./filing { Part }
import ./output
import ./pdf
import ./plan { Style }
import ./refusal { Refusal }
import ./report { PageReport }
import ./scans

// `open_part` is the part that's being filled, or none if there's no filing.
fn write_page(
  edit folder: TreeWriter,
  number: Int,
  edit page: Bitmap,
  drawn: [DrawnBox],
  style: Style,
  edit open_part: Part?,
) -> PageReport {
  // The page is burned just as its report says, and it's only the burned page that's saved.
  claim if succeeds {
    result.number == number
      and result.width == page.width
      and result.height == page.height
      and plan.is_redacted(old page, drawn, style, page, result.redactions)
      and output.save_page called
  }

  // So the report's bars have the lengths that `redact` claims.
  claim if succeeds {
    any plan.redact(_, _, its_style) returned redactions {
      its_style == style and redactions == result.redactions
    }
  }

  claim every output.save_page(_, saved_number, saved, _) returned _ {
    saved_number == number and saved == page
  }

  // With a filing, the burned page is filed once too.
  claim if succeeds {
    if old open_part is some(before) {
      output.file_page.calls.size == 1
        and open_part is some(after)
        and after.is_like(before)
        and after.document.images.last() == pdf.Image.of(page)
        and result.place == after.last_place()
        and after.last_place().follows(before.last_place())
    } else {
      output.file_page never called and open_part is none and result.place is none
    }
  }

  claim before output.file_page(_, part, _, _) { old open_part == part }
  claim never uses output.save except [output.save_page, output.file_page]

  if drawn.first_where(box => box.bar.runs(page.width, page.height).is_empty()) is some(box) {
    fail box_refusal(box, "is outside page {number}, which is {page.width} by {page.height} pixels")
  }

  redactions = plan.redact(edit page, drawn, style)
  output.save_page(edit folder, number, page, has_picture: not drawn.is_empty())
  place = if edit open_part is some(part) {
    output.file_page(edit folder, edit part, number, page)
  } else {
    none
  }

  PageReport { number, width: page.width, height: page.height, redactions, place }
}

pub fn write_pages(
  edit folder: TreeWriter,
  files: [cli.File],
  drawn: [DrawnBox],
  style: Style,
  edit open_part: Part?,
) -> List<PageReport> {
  proved require not drawn.is_empty()

  // No box is skipped: each is burned into the page that it names.
  claim if succeeds {
    every box in drawn { box.page <= result.size and lists(result[box.page - 1], box) }
  }

  // Nor is a page, whether or not it has boxes.
  claim if succeeds { result.size == scans.read_page.calls.size }
  claim if succeeds {
    every page in result {
      any write_page returned written { written == page }
    }
  }

  // With a filing, each page comes right after the one before it.
  claim if succeeds { have_filed(result, old open_part, open_part) }
  claim never uses output.save except [write_page]

  // Each page is burned as it was read, with its own boxes.
  claim before write_page(_, number, scan, its_boxes, its_style, _) {
    last scans.read_page returned read
      and read == scan
      and scans.read_page.calls.size == number
      and its_style == style
      and every box in its_boxes { box.page == number and drawn.has(box) }
  }

  by_page = drawn.group_by(box => box.page)
  var pages = List<PageReport>()
  page_count = scans.each_page(files, (number, edit page) => {
    invariant number == pages.size + 1
    invariant every box in drawn { box.page > pages.size or lists(pages[box.page - 1], box) }
    invariant have_filed(pages, old open_part, open_part)

    its_boxes = by_page.get(number) else []
    pages.push(write_page(edit folder, number, edit page, its_boxes, style, edit open_part))
  })

  if drawn.first_where(box => box.page > page_count) is some(box) {
    fail box_refusal(box, "is for page {box.page}, but the last page is {page_count}")
  }

  pages
}

spec fn lists(page: PageReport, box: DrawnBox) -> Bool {
  page.number == box.page and any redaction in page.redactions { redaction.box == box }
}

// Whether these pages took the filing from one open part to the other, with no gap between them.
pub spec fn have_filed(pages: [PageReport], before: Part?, after: Part?) -> Bool {
  first = before else return after is none and every page in pages { page.place is none }
  part = after else return false
  latest = pages.last() else return part == first
  part.is_like(first)
    and not part.document.images.is_empty()
    and latest.place == part.last_place()
    and every at, page in pages {
      previous = if at == 0 { first.last_place() } else { pages[at - 1].place }
      page.place is some(place) and previous is some(earlier) and place.follows(earlier)
    }
}

fn box_refusal(box: DrawnBox, problem: Str) -> Refusal {
  Refusal { message: "the box on line {box.line} {problem}" }
}
