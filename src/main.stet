// redact --boxes FILE --out FOLDER SCAN...
import cli
import error
import file_trees { TreeWriter }
import io
import system
import ./bitmap { Bitmap }
import ./boxes { DrawnBox }
import ./file_names
import ./filing { Part, Place }
import ./options { Options, print_help }
import ./pbm
import ./pdf
import ./plan { Style }
import ./png
import ./public_index
import ./report { PageReport }
import ./scans
import ./sheet

// Nothing is written but the folder, and nothing gets into that but what the claims below describe.
claim never uses files except [files.read, file_trees.save_tree_with, TreeWriter.add_folder, save]
claim never uses TreeWriter.add_file except [save]
claim never uses save except [run]

// Why nothing was written.
type Refusal { message: Text }

fn read_boxes(file: Path) -> List<DrawnBox> {
  claim if succeeds { last boxes.parse returned parsed and parsed == result }
  claim if succeeds { not result.is_empty() }

  text = io.read_text(file)
  drawn = boxes.parse(text) catch e { fail Refusal { message: "{file.text()}: {e}" } }
  if drawn.is_empty() {
    fail Refusal { message: "{file.text()}: there are no boxes" }
  }

  drawn
}

// Passes each page of the scans to `handle` with its number, and returns how many there were.
fn each_page<E>(files: [cli.File], handle: fn(Int, edit Bitmap) fails E) -> Int {
  var count = 0
  for file in files {
    invariant scans.read_page.calls.size == count

    var input = io.reader(file.path())
    loop {
      invariant scans.read_page.calls.size == count

      count += 1
      var page = scans.read_page(edit input) catch pbm.Damage(damage) {
        fail Refusal { message: "{file.path().text()}: page {count}: {damage.message}" }
      }

      handle(count, edit page)
      if scans.is_at_end(edit input) { break }
    }
  }

  count
}

fn box_refusal(box: DrawnBox, problem: Str) -> Refusal {
  Refusal { message: "the box on line {box.line} {problem}" }
}

// Every file is written here.
fn save(edit folder: TreeWriter, name: Str, contents: [u8]) {
  folder.add_file(name, fill: add => add(contents))
}

fn save_page(edit folder: TreeWriter, number: Int, page: Bitmap, has_picture: Bool) {
  // It saves this page's pixels under its number, and nothing else but a picture of them.
  claim if succeeds {
    any save(_, name, file) returned _ { name == file_names.page(number) and pbm.shows(file, page) }
  }

  claim before save(_, name, file) {
    (name == file_names.page(number) and pbm.shows(file, page))
      or (name == file_names.picture(number) and file == png.encode(page))
  }

  save(edit folder, file_names.page(number), pbm.encode(page))
  if has_picture {
    save(edit folder, file_names.picture(number), png.encode(page))
  }
}

fn save_part(edit folder: TreeWriter, part: Part) {
  proved require not part.document.images.is_empty()
  claim if succeeds { save.calls.size == 1 }
  claim before save(_, name, file) {
    name == file_names.part(part.number) and file == part.file() and file.size <= part.max_bytes
  }

  save(edit folder, file_names.part(part.number), part.file())
}

fn file_page(edit folder: TreeWriter, edit part: Part, number: Int, page: Bitmap) -> Place {
  claim part.is_like(old part)

  // The page is filed once, at the place that's returned.
  claim if succeeds {
    result == part.last_place()
      and result.follows((old part).last_place())
      and part.document.images.last() == pdf.Image.of(page)
  }

  // A part is saved just when the next one starts.
  claim if succeeds { save_part.calls.size == part.number - old part.number }
  claim before save_part(_, saved) { saved == old part }
  claim never uses save except [save_part]

  full = part.add(page) catch misfit { fail Refusal { message: "page {number} {misfit}" } }
  if full is some(finished) { save_part(edit folder, finished) }
  part.last_place()
}

// `open_part` is the part that's being filled, or none if there's no filing.
fn write_page(
  edit folder: TreeWriter,
  number: Int,
  edit page: Bitmap,
  drawn: [DrawnBox],
  style: Style,
  edit open_part: Part?,
) -> PageReport {
  // The page is burned just as its report says, and it's only the burned page that's saved.
  claim if succeeds {
    result.number == number
      and result.width == page.width
      and result.height == page.height
      and plan.is_redacted(old page, drawn, style, page, result.redactions)
      and save_page called
  }

  // So the report's bars have the lengths that `redact` claims.
  claim if succeeds {
    any plan.redact(_, _, its_style) returned redactions {
      its_style == style and redactions == result.redactions
    }
  }

  claim every save_page(_, saved_number, saved, _) returned _ {
    saved_number == number and saved == page
  }

  // With a filing, the burned page is filed once too.
  claim if succeeds {
    if old open_part is some(before) {
      file_page.calls.size == 1
        and open_part is some(after)
        and after.is_like(before)
        and after.document.images.last() == pdf.Image.of(page)
        and result.place == after.last_place()
        and after.last_place().follows(before.last_place())
    } else {
      file_page never called and open_part is none and result.place is none
    }
  }

  claim before file_page(_, part, _, _) { old open_part == part }
  claim never uses save except [save_page, file_page]

  if drawn.first_where(box => box.bar.runs(page.width, page.height).is_empty()) is some(box) {
    fail box_refusal(box, "is outside page {number}, which is {page.width} by {page.height} pixels")
  }

  redactions = plan.redact(edit page, drawn, style)
  save_page(edit folder, number, page, has_picture: not drawn.is_empty())
  place = if edit open_part is some(part) {
    file_page(edit folder, edit part, number, page)
  } else {
    none
  }

  PageReport { number, width: page.width, height: page.height, redactions, place }
}

fn write_pages(
  edit folder: TreeWriter,
  files: [cli.File],
  drawn: [DrawnBox],
  style: Style,
  edit open_part: Part?,
) -> List<PageReport> {
  proved require not drawn.is_empty()

  // No box is skipped: each is burned into the page that it names.
  claim if succeeds {
    every box in drawn { box.page <= result.size and lists(result[box.page - 1], box) }
  }

  // Nor is a page, whether or not it has boxes.
  claim if succeeds { result.size == scans.read_page.calls.size }
  claim if succeeds {
    every page in result {
      any write_page returned written { written == page }
    }
  }

  // With a filing, each page comes right after the one before it.
  claim if succeeds { have_filed(result, old open_part, open_part) }
  claim never uses save except [write_page]

  // Each page is burned as it was read, with its own boxes.
  claim before write_page(_, number, scan, its_boxes, its_style, _) {
    last scans.read_page returned read
      and read == scan
      and scans.read_page.calls.size == number
      and its_style == style
      and every box in its_boxes { box.page == number and drawn.has(box) }
  }

  by_page = drawn.group_by(box => box.page)
  var pages = List<PageReport>()
  page_count = each_page(files, (number, edit page) => {
    invariant number == pages.size + 1
    invariant every box in drawn { box.page > pages.size or lists(pages[box.page - 1], box) }
    invariant have_filed(pages, old open_part, open_part)

    its_boxes = by_page.get(number) else []
    pages.push(write_page(edit folder, number, edit page, its_boxes, style, edit open_part))
  })

  if drawn.first_where(box => box.page > page_count) is some(box) {
    fail box_refusal(box, "is for page {box.page}, but the last page is {page_count}")
  }

  pages
}

spec fn lists(page: PageReport, box: DrawnBox) -> Bool {
  page.number == box.page and any redaction in page.redactions { redaction.box == box }
}

// Whether these pages took the filing from one open part to the other, with no gap between them.
spec fn have_filed(pages: [PageReport], before: Part?, after: Part?) -> Bool {
  first = before else return after is none and every page in pages { page.place is none }
  part = after else return false
  latest = pages.last() else return part == first
  part.is_like(first)
    and not part.document.images.is_empty()
    and latest.place == part.last_place()
    and every at, page in pages {
      previous = if at == 0 { first.last_place() } else { pages[at - 1].place }
      page.place is some(place) and previous is some(earlier) and place.follows(earlier)
    }
}

fn write_reports(edit folder: TreeWriter, pages: [PageReport]) {
  claim if succeeds {
    any save(_, name, file) returned _ {
      name == "blackouts.csv" and file == report.table_of(pages).bytes
    }
  }

  claim if succeeds {
    any save(_, name, file) returned _ {
      name == "review.html" and file == sheet.render(pages).text().bytes
    }
  }

  claim save.calls.size <= 2

  save(edit folder, file_names.blackouts, report.table_of(pages))
  save(edit folder, file_names.sheet, sheet.render(pages).text())
}

fn finish_filing(edit folder: TreeWriter, last_part: Part, pages: [PageReport]) {
  proved require not last_part.document.images.is_empty()
  claim if succeeds {
    any save_part(_, saved) returned _ { saved == last_part }
  }

  claim if succeeds {
    any save(_, name, file) returned _ {
      name == "filing/index.csv" and file == public_index.render(pages).bytes
    }
  }

  claim save_part.calls.size <= 1 and save.calls.size <= 2

  save_part(edit folder, last_part)
  save(edit folder, file_names.index, public_index.render(pages))
}

// The folder appears whole or not at all, so a run that stops can't leave pages that look finished.
fn run(options: Options) -> List<PageReport> {
  // It burns the boxes that it read, in the style that was asked for.
  claim before write_pages(_, _, to_burn, style, _) {
    last read_boxes returned listed
      and listed == to_burn
      and style.letter_size == options.chosen_letter_size()
      and style.follows_dots == options.dots
      and style.margin == options.margin
      and style.length_step == options.round
  }

  claim if succeeds {
    write_reports called and last write_pages returned written and written == result
  }

  // There's a filing just when it's asked for, with the resolution and the limit that were given.
  claim before write_pages(_, _, _, _, first_part) {
    if options.pdf {
      first_part == Part.first(options.dpi, options.max_bytes)
    } else {
      first_part is none
    }
  }

  claim if succeeds { (finish_filing called) == options.pdf }
  claim before finish_filing(_, last_part, indexed) {
    last write_pages returned written
      and written == indexed
      and have_filed(written, Part.first(options.dpi, options.max_bytes), last_part)
  }

  claim never uses save except [write_pages, write_reports, finish_filing]
  claim before write_reports(_, reported) {
    last write_pages returned written and written == reported
  }

  drawn = read_boxes(options.boxes[0].path())
  tree = system.TreeOptions { max_total_bytes: Size.largest(), mode: 0o666 }
  var pages = List<PageReport>()
  file_trees.save_tree_with(options.out.path(), tree, (edit folder) => {
    folder.add_folder(file_names.pages_folder)
    folder.add_folder(file_names.review_folder)
    if options.pdf { folder.add_folder(file_names.filing_folder) }
    var open_part = if options.pdf { Part.first(options.dpi, options.max_bytes) } else { none }
    pages = write_pages(edit folder, options.scans, drawn, options.style(), edit open_part)
    write_reports(edit folder, pages)
    if open_part is some(last_part) { finish_filing(edit folder, last_part, pages) }
  })

  pages
}

fn main() -> u8 {
  options = cli.read<Options>("redact", prints_help: false) catch e {
    if e.reason is not :help { return cli.report(e) }
    print_help(e.help)
    return 0
  }

  pages = run(options) catch e {
    message = match e {
      Refusal(refusal) => refusal.message
      io.Error(failure) => failure.unquoted()
      error.Error(failure) => failure.operator_message()
    }

    return io.report(2, "redact: {system.unquoted_line(message)}")
  }

  Console.print(report.summary(pages))
  for line in report.part_lines(pages) { Console.print(line) }
  if report.count_to_check(pages) > 0 { 1 } else { 0 }
}
