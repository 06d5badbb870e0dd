// blackouts.csv and the review sheet.
import csv
import server/scenarios { read_file_bytes, run_command, write_file }
import ../burn
import ../main { finished, with_inputs }
import ../pbm
import ../pictures { SmallBox, page_of }
import ../png
import ./samples { scan_page, three_pages }
import ./written { Reported, reported_rows, written_page, written_text }

test "each blackout is reported, and one that needs checking sets the exit code" with scenarios {
  with_inputs(three_pages(), "3,150,20,10,30,-2.5,\"=1, 2\"\n3,20,20,50,30,0,B6", command => {
    write_file("b.pbm", pbm.encode(page_of(300, 100, [(18, 12, 4, 30)])))
    expect run_command(command) == finished("3 pages, 2 blackouts, 1 to check")
    expected = """
      page,line,code,x,y,angle,left,top,right,bottom,check,notes
      3,2,"'=1, 2",150,20,-2.5,0,0,62,30,yes,no_ink room_for_code
      3,3,B6,20,20,0,-2,-8,50,30,no,over_ink
      """
    written = written_text("blackouts.csv")
    expect csv.rows(written, ',') == csv.rows(expected, ',')
    review = written_text("review.html")
    expect review.contains("Pages to check: <a href='#page-3'>3</a>")
    expect review.contains("Check: The box touches no ink")
  })
}

// How the sheet should begin this row's outlines.
fn Reported.outline(self) -> Text {
  class = if @check == "yes" { "check" } else { "fine" }
  """
    <g transform="translate({@x} {@y}) rotate({@angle})"> <title>Line {@line}</title>
    <rect class="{class}" x="{@left}" y="{@top}" width="{@right - @left}" height="{@bottom - @top}"/>
    """
}

fn on_one_line(text: Str) -> Text { text.words().list().join(" ") }

type FewBoxes = List<(SmallBox, u8)> where it.size <= 6

test "the reports give just the bars that are in the written pages" (
  drawn_boxes: FewBoxes,
  margin: u8,
  step: u8,
) with scenarios {
  // A box that's wholly off its page is refused, which another test covers.
  on_page = drawn_boxes.filter(((box, _)) => not box.bar().runs(300, 100).is_empty())
  var rows = "2,20,20,200,40,-0.000001,C2\n"
  for at, (box, page) in on_page {
    rows.add(
      "{page % 3 + 1},{box.x},{box.y},{box.width},{box.height},{box.angle.degrees()},C{at + 3}\n"
    )
  }

  with_inputs(three_pages(), rows, command => {
    result = run_command("{command} --margin {margin % 8} --round {Int(step) + 1}")
    reported = reported_rows()
    expect result.exit_code == if reported.any(row => row.check == "yes") { 1 } else { 0 }
    expect reported.map(row => row.line).sorted() == List.filled_by(on_page.size + 1, at => at + 2)
    expect reported.all(row => row.code == "C{row.line}")

    review = on_one_line(written_text("review.html"))
    for number in 1..=3 {
      its_rows = reported.filter(row => row.page == number)
      var expected = scan_page(u16(number))
      burn.burn(edit expected, its_rows.map(row => row.blackout()))
      expect written_page(number) == expected

      section =
        (review.cut_text("<section id=\"page-{number}\">").1 else "").cut_text("</section>").0
      expect section.count("<g ") == its_rows.size
      for row in its_rows { expect section.contains(on_one_line(row.outline())) }
      if not its_rows.is_empty() {
        expect section.contains("<img src=\"review/000{number}.png\"")
        expect section.contains("<svg viewBox=\"0 0 300 100\">")
        expect read_file_bytes("out/review/000{number}.png") == png.encode(expected)
      }
    }
  })
}
