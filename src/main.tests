// These tests run the real main on a simulated machine.
import csv
import random
import server/scenarios {
  CommandResult, check_all_or_nothing, check_concurrent, read_file, read_file_bytes, run_command,
  write_file,
}
import ./burn
import ./geometry { Bar, Degrees, Frame, Rect }
import ./pdf_reader
import ./pictures {
  Patch, SmallBox, large_letter, line_of_letters, noise, page_of, ring, small_letter, stroke,
}

const heading = "page,x,y,width,height,angle,code\n"

// Runs a scene on a machine that has these scans, as a.pbm, b.pbm and so on, and these rows in
// boxes.csv. The scene is given the command that burns them into out/.
fn with_inputs(scans: [List<Bitmap>], rows: Str, scene: fn(Str)) {
  scenarios.run(main, autostart: false, () => {
    var command = "--boxes boxes.csv --out out"
    for at, pages in scans {
      name = "{Char(u8('a' + at))}.pbm"
      write_file(name, pages.flat_map(page => pbm.encode(page)))
      command.add(" {name}")
    }

    write_file("boxes.csv", "{heading}{rows}")
    scene(command)
  })
}

// How a run ends if it prints this summary, and these lines about its parts.
fn finished(summary: Str, part_lines: Str = "") -> CommandResult {
  exit_code = if summary.ends_with(" 0 to check") { 0 } else { 1 }
  CommandResult { exit_code, stdout: "{summary}\n{part_lines}" }
}

// A page of specks, with one letter for a box to touch.
fn scan_page(number: u16) -> Bitmap {
  var page = noise(300, 100, number, percent_black: 5)
  for (x, y, width, height) in large_letter(100, 32) { stroke(edit page, x, y, width, height) }
  page
}

fn three_pages() -> List<List<Bitmap>> { [[scan_page(1), scan_page(2)], [scan_page(3)]] }

fn written_bytes(name: Str) -> List<u8> {
  read_file_bytes("out/{name}") else panic("{name} was written")
}

fn written_text(name: Str) -> Text { read_file("out/{name}") else panic("{name} was written") }

fn written_page(number: Int) -> Bitmap { pbm.decode(written_bytes("pages/000{number}.pbm")).0 }

fn expect_refusal(result: CommandResult, message: Str) {
  expect result == CommandResult { exit_code: 2, stderr: "redact: {message}\n" }
  expect read_file_bytes("out/pages/0001.pbm") is none
  expect read_file_bytes("out/filing/0001.pdf") is none
}

test "pages count through the scans, and only those with boxes change" with scenarios {
  with_inputs(three_pages(), "2,20,20,200,40,3,B6", command => {
    write_file("a.pbm", concat([pbm.encode(scan_page(1)), "\n", pbm.encode(scan_page(2))]))
    expect run_command(command).exit_code == 0
    expect written_page(1) == scan_page(1) and written_page(3) == scan_page(3)
    expect every x in 0..20 { written_page(2).is_black(22 + x, 40) }
  })
}

test "a scan's comments and padding bits aren't written" with scenarios {
  with_inputs(three_pages(), "1,20,20,200,40,0,B6", command => {
    write_file("b.pbm", concat(["P4\n# Jane Roe\n3 1\n", [0b010_11111]]))
    expect run_command(command).exit_code == 0
    expect read_file_bytes("out/pages/0003.pbm") == concat(["P4\n3 1\n", [0b010_00000]])
  })
}

test "if a box can't be burned, no page is written" with scenarios {
  (rows, message) = each(
    ("", "boxes.csv: there are no boxes"),
    ("4,0,0,9,9,0,A", "the box on line 2 is for page 4, but the last page is 3"),
    ("3,300,0,9,9,0,A", "the box on line 2 is outside page 3, which is 300 by 100 pixels"),
  )
  with_inputs(three_pages(), rows, command => expect_refusal(run_command(command), message))
}

test "if a scan is damaged, no page is written" with scenarios {
  (scan, message) = each(
    ("", "page 3: it's cut short"),
    ("P4 8 2 a", "page 3: it's cut short"),
    ("P4 8 1 a more", "page 4: it isn't a one-bit PBM page, which starts with P4 or P1"),
  )
  with_inputs(three_pages(), "1,0,0,9,9,0,A", command => {
    write_file("b.pbm", scan)
    expect_refusal(run_command(command), "b.pbm: {message}")
  })
}

test "a folder that exists is left alone" with scenarios {
  with_inputs(three_pages(), "1,0,0,9,9,0,A", command => {
    write_file("out/notes", "mine")
    expect_refusal(run_command(command), "out: it already exists")
    expect read_file_bytes("out/notes") == "mine".bytes
  })
}

test "whatever fails, the folder is whole or missing" with scenarios {
  with_inputs(three_pages(), "2,20,20,200,40,3,B6", command => check_all_or_nothing(command))
}

test "two runs into one folder don't mix their pages" with scenarios {
  with_inputs(three_pages(), "1,20,20,200,40,3,B6", command => {
    check_concurrent(command, "-b boxes.csv -o out b.pbm", busy: ["busy"])
  })
}

test "the options set how far a bar grows" with scenarios {
  with_inputs(three_pages(), "3,20,20,50,30,0,B6", command => {
    var expected = Bitmap(300, 100)
    write_file("b.pbm", pbm.encode(Bitmap(300, 100)))
    _ = run_command("{command} --margin 2 --round 80 --letter-size 20")
    burn.burn(edit expected, [burn.Blackout { bar: pictures.bar_at(18, 18, 80, 34), code: "B6" }])
    expect written_page(3) == expected
  })
}

test "each blackout is reported, and one that needs checking sets the exit code" with scenarios {
  with_inputs(three_pages(), "3,150,20,10,30,-2.5,\"=1, 2\"\n3,20,20,50,30,0,B6", command => {
    write_file("b.pbm", pbm.encode(page_of(300, 100, [(18, 12, 4, 30)])))
    expect run_command(command) == finished("3 pages, 2 blackouts, 1 to check")
    expected = """
      page,line,code,x,y,angle,left,top,right,bottom,check,notes
      3,2,"'=1, 2",150,20,-2.5,0,0,62,30,yes,no_ink room_for_code
      3,3,B6,20,20,0,-2,-8,50,30,no,over_ink
      """
    written = written_text("blackouts.csv")
    expect csv.rows(written, ',') == csv.rows(expected, ',')
    review = written_text("review.html")
    expect review.contains("Pages to check: <a href='#page-3'>3</a>")
    expect review.contains("Check: The box touches no ink")
  })
}

// A row of blackouts.csv, as someone who checks a filing would read it.
data Reported {
  page: Int,
  line: Int,
  code: boxes.Code,
  x: geometry.Position,
  y: geometry.Position,
  angle: Degrees,
  left: Int,
  top: Int,
  right: Int,
  bottom: Int,
  check: Text,
  notes: Text,
}

Reported is csv.Csv

fn reported_rows() -> List<Reported> {
  written = written_text("blackouts.csv")
  var reader = csv.named_reader(written, ','), rows = List<Reported>()
  while reader.next() { rows.push(reader.decode<Reported>(csv.RecordOptions {})) }
  rows
}

fn reported_notes() -> List<Text> { reported_rows().map(row => row.notes) }

fn Reported.blackout(self) -> burn.Blackout {
  cells = Rect { left: @left, top: @top, right: @right, bottom: @bottom }
  burn.Blackout { bar: Bar { frame: Frame(@x, @y, @angle), cells }, code: @code }
}

// How the sheet should begin this row's outlines.
fn Reported.outline(self) -> Text {
  class = if @check == "yes" { "check" } else { "fine" }
  """
    <g transform="translate({@x} {@y}) rotate({@angle})"> <title>Line {@line}</title>
    <rect class="{class}" x="{@left}" y="{@top}" width="{@right - @left}" height="{@bottom - @top}"/>
    """
}

fn on_one_line(text: Str) -> Text { text.words().list().join(" ") }

type FewBoxes = List<(SmallBox, u8)> where it.size <= 6

test "the reports give just the bars that are in the written pages" (
  drawn_boxes: FewBoxes,
  margin: u8,
  step: u8,
) with scenarios {
  // A box that's wholly off its page is refused, which another test covers.
  on_page = drawn_boxes.filter(((box, _)) => not box.bar().runs(300, 100).is_empty())
  var rows = "2,20,20,200,40,-0.000001,C2\n"
  for at, (box, page) in on_page {
    rows.add(
      "{page % 3 + 1},{box.x},{box.y},{box.width},{box.height},{box.angle.degrees()},C{at + 3}\n"
    )
  }

  with_inputs(three_pages(), rows, command => {
    result = run_command("{command} --margin {margin % 8} --round {Int(step) + 1}")
    reported = reported_rows()
    expect result.exit_code == if reported.any(row => row.check == "yes") { 1 } else { 0 }
    expect reported.map(row => row.line).sorted() == List.filled_by(on_page.size + 1, at => at + 2)
    expect reported.all(row => row.code == "C{row.line}")

    review = on_one_line(written_text("review.html"))
    for number in 1..=3 {
      its_rows = reported.filter(row => row.page == number)
      var expected = scan_page(u16(number))
      burn.burn(edit expected, its_rows.map(row => row.blackout()))
      expect written_page(number) == expected

      section =
        (review.cut_text("<section id=\"page-{number}\">").1 else "").cut_text("</section>").0
      expect section.count("<g ") == its_rows.size
      for row in its_rows { expect section.contains(on_one_line(row.outline())) }
      if not its_rows.is_empty() {
        expect section.contains("<img src=\"review/000{number}.png\"")
        expect section.contains("<svg viewBox=\"0 0 300 100\">")
        expect read_file_bytes("out/review/000{number}.png") == png.encode(expected)
      }
    }
  })
}

// The rule's pieces are 14 pixels long, so at letter size 16 they pass for letters.
const broken_rule: List<Patch> = List.filled_by(5, at => (15 * at, 20, 14, 1))

// A box on this letter follows the rule as far as column 43.
const letter_on_rule = line_of_letters([18]) + broken_rule

const over_neighbor = "covers_neighbor over_ink"

test "a bar that follows a broken rule over the next word needs checking" with scenarios {
  page = page_of(64, 32, letter_on_rule + line_of_letters([36]))
  with_inputs([[page]], "1,16,8,16,14,0,A", command => {
    expect run_command("{command} --letter-size 16") == finished("1 page, 1 blackout, 1 to check")
    expect reported_notes() == [over_neighbor]
    expect reported_rows()[0].blackout().bar.cells
      == Rect { left: -1, top: 0, right: 28, bottom: 14 }
    expect written_text("review.html")
      .contains("Check: Enlarged over a letter that no box touches, so public text may be hidden.")
  })
}

test "a bar that follows a tail into the line above needs checking" with scenarios {
  lines = [18, 26].flat_map(left => ring(left, 2, 6, 6, 1) + small_letter(left, 15))
  page = page_of(64, 32, lines + [(23, 8, 1, 5)])
  with_inputs([[page]], "1,16,12,18,12,0,A", command => {
    expect run_command("{command} --letter-size 16") == finished("1 page, 1 blackout, 1 to check")
    expect reported_notes() == [over_neighbor]
  })
}

test "a letter that another box touches is no neighbor, unless that box is on another page"
    with scenarios {
  page = page_of(64, 32, letter_on_rule + line_of_letters([36]))
  (first, second) = ("1,16,8,16,14,0,A", "40,9,16,10,0,B")
  (pages, rows, summary, notes) = each(
    (1, "{first}\n1,{second}", "1 page, 2 blackouts, 0 to check", "over_ink"),
    (1, "1,{second}\n{first}", "1 page, 2 blackouts, 0 to check", "over_ink"),
    (2, "{first}\n2,{second}", "2 pages, 2 blackouts, 1 to check", over_neighbor),
  )
  with_inputs([List.filled(pages, page)], rows, command => {
    expect run_command("{command} --letter-size 16") == finished(summary)
    expect reported_notes() == [notes, "over_ink"]
  })
}

test "a speck, a mark that's too large and a letter just past the word need no check"
    with scenarios {
  pages = [
    page_of(64, 32, letter_on_rule + [(36, 10, 4, 4)]),
    page_of(64, 32, letter_on_rule + [(43, 12, 17, 1)]),
    page_of(64, 32, letter_on_rule + line_of_letters([44])),
  ]
  rows = "1,16,8,16,14,0,A\n2,16,8,16,14,0,A\n3,16,8,16,14,0,A"
  with_inputs([pages], rows, command => {
    expect run_command("{command} --letter-size 16") == finished("3 pages, 3 blackouts, 0 to check")
    expect reported_notes() == List.filled(3, "over_ink")
  })
}

test "one pixel of the smallest neighbor or the largest needs checking" with scenarios {
  pages = [
    page_of(64, 32, letter_on_rule + [(43, 4, 1, 5)]),
    page_of(64, 32, letter_on_rule + [(43, 12, 16, 1)]),
  ]
  rows = "1,16,8,16,14,0,A\n2,16,8,16,14,0,A"
  with_inputs([pages], rows, command => {
    expect run_command("{command} --letter-size 16") == finished("2 pages, 2 blackouts, 2 to check")
    expect reported_notes() == [over_neighbor, over_neighbor]
  })
}

test "letters under only the margin, the room for the code or rounding need no check"
    with scenarios {
  page = page_of(64, 32, line_of_letters([8, 18, 34, 52]))
  with_inputs([[page]], "1,16,12,9,5,0,(b)(6)", command => {
    expect run_command("{command} --letter-size 16 --margin 3 --round 45")
      == finished("1 page, 1 blackout, 0 to check")
    expect reported_notes() == ["over_ink room_for_code"]
  })
}

test "a neighbor is found along a box that's turned" with scenarios {
  level = page_of(64, 32, letter_on_rule + line_of_letters([36]))
  var page = Bitmap(32, 64)
  for y in 0..32 {
    for x in 0..64 {
      if level.is_black(x, y) { pictures.blacken(edit page, 31 - y, x) }
    }
  }

  with_inputs([[page]], "1,24,16,16,14,90,A", command => {
    expect run_command("{command} --letter-size 16") == finished("1 page, 1 blackout, 1 to check")
    expect reported_notes() == [over_neighbor]
  })
}

// The mark is 16 pixels long, so it counts as a letter at size 16 and not at 15.
fn beside_long_mark() -> Bitmap { page_of(64, 32, letter_on_rule + [(43, 12, 16, 1)]) }

test "the resolution sets the letter size, unless that's given" with scenarios {
  (options, to_check) = each(
    ("--dpi 72", 0),  // This gives 15.36,
    ("--dpi 73", 1),  // and this 15.57.
    ("--dpi 73 --letter-size 64", 0),
    ("--letter-size 16 --dpi 2400", 1),
    ("", 0),
  )
  with_inputs([[beside_long_mark()]], "1,16,8,16,14,0,A", command => {
    expect run_command("{command} {options}") == finished("1 page, 1 blackout, {to_check} to check")
  })
}

test "a resolution is from 50 to 2400" with scenarios {
  with_inputs(three_pages(), "2,20,20,200,40,3,B6", command => {
    for dpi in [49, 2401] {
      expect_refusal(run_command("{command} --dpi {dpi}"), "--dpi must be 50 to 2400 (see --help)")
    }

    result = run_command("{command} --dpi {each(50, 2400)}")
    expect result.exit_code != 2 and result.stderr == ""
  })
}

fn part_file(number: Int) -> List<u8> { written_bytes("filing/000{number}.pdf") }

fn expect_part(number: Int, page_numbers: [Int]) {
  expect pdf_reader.pages_of(part_file(number)).map(page => page.pixels)
    == page_numbers.map(page_number => written_page(page_number))
}

const letter_box = "1,16,8,16,18,0,A"

fn two_letters() -> Bitmap { page_of(64, 32, line_of_letters([18, 50])) }

test "--pdf files the burned page" with scenarios {
  with_inputs([[two_letters()]], letter_box, command => {
    expect run_command("{command} --pdf")
      == finished("1 page, 1 blackout, 0 to check", "filing/0001.pdf: page 1\n")
    expect_part(1, [1])
    expect written_page(1) != two_letters()
  })
}

// The second page has no boxes, and the last box on the third touches no ink.
fn mixed_pages() -> List<Bitmap> {
  [two_letters(), Bitmap(8, 8), page_of(44, 52, small_letter(4, 6) + small_letter(4, 30))]
}

const mixed_boxes = "3,2,2,16,18,0,B\n3,2,26,16,18,0,A\n1,16,8,16,18,0,A\n3,24,2,16,18,0,A"

test "every page is filed, even if a blackout needs checking" with scenarios {
  with_inputs([mixed_pages()], mixed_boxes, command => {
    expect run_command("{command} --pdf")
      == finished("3 pages, 4 blackouts, 1 to check", "filing/0001.pdf: pages 1 to 3\n")
    expect_part(1, [1, 2, 3])
  })
}

test "a filed page's size comes from --dpi, whatever the letter size" with scenarios {
  (options, width, height) = each(("", 15.36, 7.68), ("--dpi 73", 63.1232, 31.5616))
  with_inputs([[beside_long_mark()]], "1,16,8,16,14,0,A", command => {
    expect run_command("{command} --pdf {options} --letter-size 64")
      == finished("1 page, 1 blackout, 0 to check", "filing/0001.pdf: page 1\n")
    page = pdf_reader.pages_of(part_file(1))[0]
    expect page.width == width and page.height == height
  })
}

test "a page over 200 inches is refused, but only with --pdf" with scenarios {
  (fitting, too_long) =
    each((Bitmap(10_000, 1), Bitmap(8, 10_001)), (Bitmap(8, 10_000), Bitmap(10_001, 1)))
  pages = [two_letters(), fitting, too_long, too_long]
  with_inputs([pages], letter_box, command => {
    expect_refusal(
      run_command("{command} --pdf --dpi 50"),
      "page 3 is over 200 inches across or down at 50 dpi, which PDF readers can't show",
    )
    expect run_command("{command} --dpi 50") == finished("4 pages, 1 blackout, 0 to check")
    expect read_file_bytes("out/filing/0001.pdf") is none
  })
}

// Its bytes are printable characters, so it compresses to about 7,000 of them.
fn printable_noise() -> Bitmap {
  var rng = random.new(1)
  Bitmap.unpack(512, 128, List.filled_by(8192, _ => u8('!' + rng.below(94))))
}

test "parts are filled in order, each with as many pages as fit" with scenarios {
  pages = List.filled(1, two_letters()) + List.filled(5, printable_noise())
  stdout = """
    6 pages, 1 blackout, 0 to check
    filing/0001.pdf: pages 1 to 3
    filing/0002.pdf: pages 4 to 5
    filing/0003.pdf: page 6

    """
  with_inputs([pages], letter_box, command => {
    expect run_command("{command} --pdf --max-bytes 20000") == CommandResult { stdout }
    expect_part(1, [1, 2, 3])
    expect_part(2, [4, 5])
    expect_part(3, [6])
    expect every number in 1..=3 { part_file(number).size <= 20_000 }
  })
}

// Files the pages with no limit, into a folder of their own.
fn size_as_one_part(command: Str) -> Int {
  _ = run_command("{command} --pdf --out whole")
  (read_file_bytes("whole/filing/0001.pdf") else panic("the part was written")).size
}

test "a part of exactly --max-bytes fits" with scenarios {
  with_inputs(three_pages(), "2,20,20,200,40,3,B6", command => {
    size = size_as_one_part(command)
    (max_bytes, parts) = each(
      (size, "filing/0001.pdf: pages 1 to 3\n"),
      (size - 1, "filing/0001.pdf: pages 1 to 2\nfiling/0002.pdf: page 3\n"),
    )
    expect run_command("{command} --pdf --max-bytes {max_bytes}")
      == finished("3 pages, 1 blackout, 0 to check", "{parts}")
  })
}

test "the first page that can't be filed is named, for either reason" with scenarios {
  (large, long) = (printable_noise(), Bitmap(8, 10_001))
  size = pdf.Document(50).size_with(pdf.Image.of(large))
  too_large = "needs a part of {size} bytes by itself, which is over --max-bytes"
  too_long = "is over 200 inches across or down at 50 dpi, which PDF readers can't show"
  (second, third, max_bytes, message) = each(
    (large, large, 5000, "page 2 {too_large}"),
    (large, long, size - 1, "page 2 {too_large}"),
    (large, long, size, "page 3 {too_long}"),
    (long, large, 5000, "page 2 {too_long}"),
  )
  with_inputs([[two_letters(), second, third]], letter_box, command => {
    expect_refusal(run_command("{command} --pdf --dpi 50 --max-bytes {max_bytes}"), message)
  })
}

test "--max-bytes is 1 or more, and needs --pdf" with scenarios {
  with_inputs([[two_letters()]], letter_box, command => {
    size = size_as_one_part(command)
    too_large = "page 1 needs a part of {size} bytes by itself, which is over --max-bytes"
    (options, message) = each(
      ("--max-bytes 20000", "--max-bytes needs --pdf (see --help)"),
      ("--pdf --max-bytes 0", "--max-bytes: must be 1 or more (see --help)"),
      ("--pdf --max-bytes 1", too_large),
    )
    expect_refusal(run_command("{command} {options}"), message)
  })
}

test "whatever fails, a folder with parts is whole or missing" with scenarios {
  set_time_limit(120s)
  with_inputs(
    three_pages(),
    "2,20,20,200,40,3,B6",
    command => check_all_or_nothing("{command} --pdf --max-bytes 5000"),
  )
}

const index_heading = "page,part,page_in_part,code,blackouts\n"

test "the index counts each code on each page, and says where that's filed" with scenarios {
  (options, rows) = each(
    ("--pdf", "1,1,1,A,1\n3,1,3,A,2\n3,1,3,B,1\n"),
    ("--pdf --max-bytes 1000", "1,1,1,A,1\n3,3,1,A,2\n3,3,1,B,1\n"),
  )
  with_inputs([mixed_pages()], mixed_boxes, command => {
    _ = run_command("{command} {options}")
    expect written_text("filing/index.csv") == "{index_heading}{rows}"
  })
}

test "the index is sorted by a code's own bytes, and writes it as blackouts.csv does"
    with scenarios {
  codes = ["§ 5", "a", "=1", "B", "10", "9", "(b)", "\"x, \"\"y\"\"\"", "A", "a"]
  with_inputs(three_pages(), codes.map(code => "2,20,20,200,40,0,{code}").join("\n"), command => {
    _ = run_command("{command} --pdf")
    listed = csv.rows(written_text("filing/index.csv"), ',')[1..]
    expect listed.map(row => "{row[3]}: {row[4]}").join("; ")
      == "(b): 1; 10: 1; 9: 1; '=1: 1; A: 1; B: 1; a: 2; x, \"y\": 1; § 5: 1"
    expect Set.of(listed.map(row => row[3])) == Set.of(reported_rows().map(row => Text(row.code)))
  })
}

// Two words of 40 by 20 pixels, each a frame around some noise.
fn two_words(seed: u16) -> Bitmap {
  var page = Bitmap(150, 60)
  for left in [10, 80] {
    stroke(edit page, left, 20, 40, 20)
    inside = noise(38, 18, seed +% u16(left))
    for y in 0..18 {
      for x in 0..38 {
        run = bitmap.Run { y: 21 + y, from: left + 1 + x, to: left + 2 + x }
        page.paint(run, inside.is_black(x, y))
      }
    }
  }

  page
}

test "the filing is the same whatever was hidden, and however the boxes were drawn" (
  seed: u16,
  other_seed: u16,
) with scenarios {
  pages: List<Bitmap> = [two_words(seed), two_letters()]
  with_inputs([pages], "1,10,20,40,20,0,B\n1,80,20,40,20,0,A", command => {
    _ = run_command("{command} --pdf --max-bytes 1100")

    // These boxes come in another order, and clip their words.
    write_file("roe.pbm", concat([pbm.encode(two_words(other_seed)), pbm.encode(two_letters())]))
    write_file("hasty.csv", "{heading}1,80,25,9,9,0,A\n1,10,30,20,3,0,B")
    _ = run_command("-b hasty.csv -o other --pdf --max-bytes 1100 roe.pbm")
    expect read_file("other/blackouts.csv") != read_file("out/blackouts.csv")
    for name in ["pages/0001.pbm", "filing/0001.pdf", "filing/0002.pdf", "filing/index.csv"] {
      expect read_file_bytes("other/{name}") == written_bytes(name)
    }
  })
}

test "--pdf adds to the sheet where each page is filed, and changes nothing else" with scenarios {
  with_inputs(three_pages(), "2,20,20,200,40,3,B6\n3,20,20,50,30,0,A", _ => {
    plain = run_command("-b boxes.csv -o plain b.pbm b.pbm a.pbm")
    filed = run_command("-b boxes.csv -o out --pdf --max-bytes 4000 b.pbm b.pbm a.pbm")
    parts = "filing/0001.pdf: pages 1 to 2\nfiling/0002.pdf: pages 3 to 4\n"
    expect filed == CommandResult { ..plain, stdout: plain.stdout + parts }
    for name in ["blackouts.csv", "pages/0002.pbm", "pages/0003.pbm", "review/0002.png"] {
      expect read_file_bytes("plain/{name}") == written_bytes(name)
    }

    var expected = read_file("plain/review.html") else panic("the sheet was written")
    expect not expected.contains("filing")
    for (before, added) in [
      ("words.</p>", "<strong>File only filing/</strong>, and nothing else from this folder."),
      ("<h2>Page 2</h2>", "In part 1, filing/0001.pdf, this is page 2."),
      ("<h2>Page 3</h2>", "In part 2, filing/0002.pdf, this is page 1."),
    ] {
      expected = expected.replace(before, "{before}\n<p>{added}</p>")
    }

    expect read_file("out/review.html") == expected
  })
}

const dotted_box = "40,40,20,20,0,A"
const letter_in_box = small_letter(46, 44)

test "a dot above a box is covered with --dots, and not without" with scenarios {
  (options, row, is_covered) = each(
    ("--dots", "1,2,A,40,40,0,0,-10,20,20,no,over_ink", true),
    ("", "1,2,A,40,40,0,0,0,20,20,no,", false),
  )
  with_inputs([[page_of(104, 96, letter_in_box + [(47, 30, 3, 3)])]], "1,{dotted_box}", command => {
    expect run_command("{command} {options}") == finished("1 page, 1 blackout, 0 to check")
    written = written_text("blackouts.csv")
    expect csv.rows(written, ',')[1..] == csv.rows(row, ',')
    expect written_page(1).is_black(41, 30) == is_covered
  })
}

test "--dots leaves a mark that's too far, too large, or near only another dot" with scenarios {
  pages = [
    page_of(104, 96, letter_in_box + [(47, 29, 3, 3)]),
    page_of(104, 96, letter_in_box + [(42, 34, 17, 2)]),
    page_of(104, 96, letter_in_box + [(47, 27, 3, 3), (47, 34, 3, 3)]),
    page_of(104, 96, letter_in_box + [(68, 50, 2, 2)]),
  ]
  rows = "1,{dotted_box}\n2,{dotted_box}\n3,{dotted_box}\n4,{dotted_box}"
  with_inputs([pages], rows, command => {
    expect run_command("{command} --dots") == finished("4 pages, 4 blackouts, 0 to check")
    for at, (x, y) in [(41, 39), (41, 39), (41, 33), (60, 41)] {
      expect not written_page(at + 1).is_black(x, y)
    }
  })
}

test "--dots covers the largest dot, and those by a corner, a clipped letter or a turned box"
    with scenarios {
  pages = [
    page_of(104, 96, letter_in_box + [(42, 34, 16, 2)]),
    page_of(104, 96, letter_in_box + [(67, 67, 4, 2)]),
    page_of(104, 96, letter_in_box + [(46, 21, 2, 2), (46, 30, 2, 14)]),
    page_of(104, 96, letter_in_box + [(50, 31, 2, 2)]),
  ]
  rows = "1,{dotted_box}\n2,{dotted_box}\n3,{dotted_box}\n4,60,40,20,20,90,A"
  with_inputs([pages], rows, command => {
    expect run_command("{command} --dots --margin 2 --round 16 --pdf")
      == finished("4 pages, 4 blackouts, 0 to check", "filing/0001.pdf: pages 1 to 4\n")
    for at, (x, y) in [(39, 32), (85, 70), (39, 19), (39, 76)] {
      expect written_page(at + 1).is_black(x, y)
    }
  })
}

// A page with two letters, which `first_box` and `second_box` cover.
fn two_names() -> Bitmap { page_of(80, 32, [(8, 6, 12, 18), (50, 6, 12, 18)]) }

const first_box = "1,4,4,20,22,0,A"
const second_box = "1,46,4,20,22,0,B"

test "a second --boxes is refused" with scenarios {
  with_inputs([[two_names()]], first_box, command => {
    write_file("more.csv", "{heading}{second_box}")
    expect_refusal(
      run_command("{command} -b more.csv --pdf"),
      "--boxes: may be given only once (see --help)",
    )
  })
}

table Spelling | before_file: Str {
  long         | "--boxes "
  long_joined  | "--boxes="
  short        | "-b "
  short_joined | "-b"
}

// One use of `--boxes`. Two of them may name the same file.
data GivenList { spelling: Spelling, is_second_file: Bool, is_after_scan: Bool }

test "every box on the command line is burned, or nothing is written" (lists: List<GivenList>)
    with scenarios {
  given = lists.first_items(3)
  var arguments = "--out out a.pbm"
  for list in given {
    option = "{list.spelling.before_file}{if list.is_second_file { "B" } else { "A" }}.csv"
    arguments = if list.is_after_scan { "{arguments} {option}" } else { "{option} {arguments}" }
  }

  with_inputs([[two_names()]], "", _ => {
    write_file("A.csv", "{heading}{first_box}")
    write_file("B.csv", "{heading}{second_box}")
    result = run_command(arguments)
    if read_file_bytes("out/pages/0001.pbm") is none {
      expect given.size != 1 and result.exit_code == 2 and result.stderr.contains("--boxes")
    } else {
      expect reported_rows().map(row => Text(row.code))
        == given.map(list => if list.is_second_file { Text("B") } else { "A" })
    }
  })
}

test "any other option may be repeated, and its last value counts" with scenarios {
  with_inputs([[two_names()]], first_box, command => {
    expect run_command("{command} --margin 3 --dots --margin 1 --dots").exit_code == 0
    expect reported_rows()[0].left == -1
  })
}

test "the help says that --boxes is required, and not that it can be repeated" with scenarios {
  with_inputs([], "", _ => {
    expect run_command("--help").stdout.contains("angle and code (required)\n")
  })
}

test "other columns are ignored, even if they have the same heading" with scenarios {
  table = "Note,page,x,y,width,height,angle,code,note,note\na,{first_box},b,c\nd,{second_box},,e\n"
  with_inputs([[two_names()]], "", command => {
    write_file("boxes.csv", table)
    expect run_command(command) == finished("1 page, 2 blackouts, 0 to check")
  })
}

test "one of the seven columns that's given twice is refused" with scenarios {
  with_inputs([[two_names()]], "", command => {
    write_file("boxes.csv", "page,x,y,width,height,angle,code,X\n{first_box},46\n")
    expect_refusal(run_command(command), "boxes.csv: two columns have the same name, on line 1")
  })
}

test "shading with 5-pixel gaps needs checking at 200 dpi" with scenarios {
  var page = page_of(130, 110, large_letter(50, 10))
  for y in 45..110 by 6 { stroke(edit page, 0, y, 130, 1) }
  with_inputs([[page, page.transposed()]], "1,44,6,30,60,0,A\n2,6,44,60,30,0,A", command => {
    expect run_command("{command} --dpi 200") == finished("2 pages, 2 blackouts, 2 to check")
    expect reported_rows().all(row => row.notes == "shading rule_left_out")
  })
}

test "a bump on a slanted rule doesn't enlarge a bar, which still needs checking" with scenarios {
  var page = page_of(180, 110, large_letter(110, 36))
  for x in 0..180 { stroke(edit page, x, 60 + x / 10, 1, 3) }
  stroke(edit page, 77, 63, 3, 4)
  with_inputs([[page]], "1,50,64,80,40,0,A", command => {
    expect run_command(command) == finished("1 page, 1 blackout, 1 to check")
    expect reported_rows()[0].top == 0

    // The bar is just the box, so the rows above it are as they were.
    burned = written_page(1)
    expect every x in 0..180, y in 0..64 { burned.is_black(x, y) == page.is_black(x, y) }
  })
}

const form_line = (0, 36, 140, 2)
const form_boxes = "1,40,6,40,34,0,A\n2,40,6,40,34,0,A\n3,40,6,40,34,0,A\n4,40,6,40,34,0,A"

test "a box that touches only specks and rules may be misplaced" with scenarios {
  options = each("", "--dots")
  pages = [
    page_of(140, 48, [(50, 20, 1, 1)]),
    page_of(140, 48, [(50, 14, 7, 7)]),
    page_of(140, 48, [form_line]),
    page_of(140, 48, large_letter(90, 8) + [(60, 12, 1, 1), (50, 20, 1, 1), form_line]),
  ]
  with_inputs([pages], form_boxes, command => {
    expect run_command("{command} {options}") == finished("4 pages, 4 blackouts, 4 to check")
    expect reported_notes()
      == ["no_letter", "no_letter", "no_letter rule_left_out", "no_letter rule_left_out"]
    review = written_text("review.html")
    expect review.count("Check: The box touches only specks or rules, so it may be misplaced.") == 4
  })
}

test "a box that touches a letter, or a mark just too large for a speck, passes" with scenarios {
  pages = [
    page_of(140, 48, [(50, 20, 8, 1)]),
    page_of(140, 48, [(50, 14, 1, 8)]),
    page_of(140, 48, large_letter(50, 8) + [form_line]),
    page_of(140, 48, large_letter(50, 8) + [(70, 20, 1, 1)]),
  ]
  with_inputs([pages], form_boxes, command => {
    expect run_command("{command} --dots") == finished("4 pages, 4 blackouts, 0 to check")
  })
}
