// redact --boxes FILE --out FOLDER SCAN...
import cli
import error
import file_trees { TreeWriter }
import io
import system
import ./boxes { DrawnBox }
import ./docket
import ./file_names
import ./filing { Part }
import ./options { Options, print_help }
import ./output
import ./refusal { Refusal }
import ./report { PageReport }

// Nothing is written but the folder, and nothing gets into that but what the claims on `run`, and
// on the functions that they name, describe.
claim never uses files except [
  files.read,
  file_trees.save_tree_with,
  TreeWriter.add_folder,
  output.save,
]

claim never uses TreeWriter.add_file except [output.save]
claim never uses output.save except [run]

fn read_boxes(file: Path) -> List<DrawnBox> {
  claim if succeeds { last boxes.parse returned parsed and parsed == result }
  claim if succeeds { not result.is_empty() }

  text = io.read_text(file)
  drawn = boxes.parse(text) catch e { fail Refusal { message: "{file.text()}: {e}" } }
  if drawn.is_empty() {
    fail Refusal { message: "{file.text()}: there are no boxes" }
  }

  drawn
}

// The folder appears whole or not at all, so a run that stops can't leave pages that look finished.
fn run(options: Options) -> List<PageReport> {
  // It burns the boxes that it read, in the style that was asked for.
  claim before docket.write_pages(_, _, to_burn, style, _) {
    last read_boxes returned listed
      and listed == to_burn
      and style.letter_size == options.chosen_letter_size()
      and style.follows_dots == options.dots
      and style.margin == options.margin
      and style.length_step == options.round
  }

  claim if succeeds {
    output.write_reports called and last docket.write_pages returned written and written == result
  }

  // There's a filing just when it's asked for, with the resolution and the limit that were given.
  claim before docket.write_pages(_, _, _, _, first_part) {
    if options.pdf {
      first_part == Part.first(options.dpi, options.max_bytes)
    } else {
      first_part is none
    }
  }

  claim if succeeds { (output.finish_filing called) == options.pdf }
  claim before output.finish_filing(_, last_part, indexed) {
    last docket.write_pages returned written
      and written == indexed
      and docket.have_filed(written, Part.first(options.dpi, options.max_bytes), last_part)
  }

  claim never uses output.save except [
    docket.write_pages,
    output.write_reports,
    output.finish_filing,
  ]
  claim before output.write_reports(_, reported) {
    last docket.write_pages returned written and written == reported
  }

  drawn = read_boxes(options.boxes[0].path())
  tree = system.TreeOptions { max_total_bytes: Size.largest(), mode: 0o666 }
  var pages = List<PageReport>()
  file_trees.save_tree_with(options.out.path(), tree, (edit folder) => {
    folder.add_folder(file_names.pages_folder)
    folder.add_folder(file_names.review_folder)
    if options.pdf { folder.add_folder(file_names.filing_folder) }
    var open_part = if options.pdf { Part.first(options.dpi, options.max_bytes) } else { none }
    pages = docket.write_pages(edit folder, options.scans, drawn, options.style(), edit open_part)
    output.write_reports(edit folder, pages)
    if open_part is some(last_part) { output.finish_filing(edit folder, last_part, pages) }
  })

  pages
}

fn main() -> u8 {
  options = cli.read<Options>("redact", prints_help: false) catch e {
    if e.reason is not :help { return cli.report(e) }
    print_help(e.help)
    return 0
  }

  pages = run(options) catch e {
    message = match e {
      Refusal(refusal) => refusal.message
      io.Error(failure) => failure.unquoted()
      error.Error(failure) => failure.operator_message()
    }

    return io.report(2, "redact: {system.unquoted_line(message)}")
  }

  Console.print(report.summary(pages))
  for line in report.part_lines(pages) { Console.print(line) }
  if report.count_to_check(pages) > 0 { 1 } else { 0 }
}
