// redact --boxes FILE --out FOLDER SCAN...
import cli
import error
import file_trees { TreeWriter }
import io
import system
import ./bitmap { Bitmap, Side }
import ./boxes { DrawnBox }
import ./follow { LetterSize }
import ./pbm
import ./plan { Margin, Style }
import ./png
import ./report { PageReport }
import ./scans
import ./sheet

// Burns blackouts into scanned one-bit pages. Pages count from 1, through all of the PBM scans.
// Exits with 1 if some blackouts need checking, and with 2 if nothing was written.
data Options {
  scans: Scans,
  boxes: cli.File,  // a CSV file with the columns page, x, y, width, height, angle and code
  out: cli.File,  // the folder to make, which mustn't exist yet
  letter_size: LetterSize = 64,  // the most pixels that a letter takes, across or down
  margin: Margin = 0,  // pixels to add on every side of each bar
  round: Side = 1,  // lengthen each bar to a multiple of this many pixels
}

type Scans = List<cli.File> where it.size > 0

Options is cli.Cli {
  scans as "SCAN", boxes as "-b --boxes FILE", out as "-o --out FOLDER"
}

// Why nothing was written.
type Refusal { message: Text }

fn read_boxes(file: Path) -> List<DrawnBox> {
  text = io.read_text(file)
  drawn = boxes.parse(text) catch e { fail Refusal { message: "{file.text()}: {e}" } }
  if drawn.is_empty() {
    fail Refusal { message: "{file.text()}: there are no boxes" }
  }

  drawn
}

// Passes each page of the scans to `handle` with its number, and returns how many there were.
fn each_page<E>(files: [cli.File], handle: fn(Int, edit Bitmap) fails E) -> Int {
  var count = 0
  for file in files {
    var input = io.reader(file.path())
    loop {
      count += 1
      var page = scans.read_page(edit input) catch pbm.Damage(damage) {
        fail Refusal { message: "{file.path().text()}: page {count}: {damage.message}" }
      }

      handle(count, edit page)
      if scans.is_at_end(edit input) { break }
    }
  }

  count
}

fn box_refusal(box: DrawnBox, problem: Str) -> Refusal {
  Refusal { message: "the box on line {box.line} {problem}" }
}

fn write_page(
  edit folder: TreeWriter,
  number: Int,
  edit page: Bitmap,
  drawn: [DrawnBox],
  style: Style,
) -> PageReport {
  if drawn.first_where(box => box.bar.runs(page.width, page.height).is_empty()) is some(box) {
    fail box_refusal(box, "is outside page {number}, which is {page.width} by {page.height} pixels")
  }

  redactions = plan.redact(edit page, drawn, style)
  stem = report.file_stem(number)
  folder.add_file("pages/{stem}.pbm", fill: add => add(pbm.encode(page)))
  if not drawn.is_empty() {
    folder.add_file("review/{stem}.png", fill: add => add(png.encode(page)))
  }

  PageReport { number, width: page.width, height: page.height, redactions }
}

// The folder appears whole or not at all, so a run that stops can't leave pages that look finished.
fn run(options: Options) -> List<PageReport> {
  drawn = read_boxes(options.boxes.path())
  by_page = drawn.group_by(box => box.page)
  style = Style {
    letter_size: options.letter_size,
    margin: options.margin,
    length_step: options.round,
  }

  tree = system.TreeOptions { max_total_bytes: Size.largest(), mode: 0o666 }
  var pages = List<PageReport>()
  file_trees.save_tree_with(options.out.path(), tree, (edit folder) => {
    folder.add_folder("pages")
    folder.add_folder("review")
    page_count = each_page(options.scans, (number, edit page) => {
      pages.push(write_page(edit folder, number, edit page, by_page.get(number) else [], style))
    })

    if drawn.first_where(box => box.page > page_count) is some(box) {
      fail box_refusal(box, "is for page {box.page}, but the last page is {page_count}")
    }

    folder.add_file("blackouts.csv", fill: add => add(report.table_of(pages)))
    folder.add_file("review.html", fill: add => add(sheet.render(pages).text()))
  })

  pages
}

fn main() -> u8 {
  options = cli.read<Options>("redact") catch e { return cli.report(e) }
  pages = run(options) catch e {
    message = match e {
      Refusal(refusal) => refusal.message
      io.Error(failure) => failure.unquoted()
      error.Error(failure) => failure.operator_message()
    }

    return io.report(2, "redact: {system.unquoted_line(message)}")
  }

  Console.print(report.summary(pages))
  if report.count_to_check(pages) > 0 { 1 } else { 0 }
}
