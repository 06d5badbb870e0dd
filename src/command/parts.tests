// What `--pdf` files: the parts and their index.
import csv
import random
import server/scenarios { CommandResult, read_file, read_file_bytes, run_command, write_file }
import ../bitmap { Bitmap }
import ../main { expect_refusal, finished, heading, with_inputs }
import ../pbm
import ../pdf
import ../pdf_reader
import ../pictures { line_of_letters, noise, page_of, small_letter, stroke }
import ./samples { beside_long_mark, three_pages }
import ./written { reported_rows, written_bytes, written_page, written_text }

fn part_file(number: Int) -> List<u8> { written_bytes("filing/000{number}.pdf") }

fn expect_part(number: Int, page_numbers: [Int]) {
  expect pdf_reader.pages_of(part_file(number)).map(page => page.pixels)
    == page_numbers.map(page_number => written_page(page_number))
}

fn two_letters() -> Bitmap { page_of(64, 32, line_of_letters([18, 50])) }

const letter_box = "1,16,8,16,18,0,A"

test "--pdf files the burned page" with scenarios {
  with_inputs([[two_letters()]], letter_box, command => {
    expect run_command("{command} --pdf")
      == finished("1 page, 1 blackout, 0 to check", "filing/0001.pdf: page 1\n")
    expect_part(1, [1])
    expect written_page(1) != two_letters()
  })
}

// The second page has no boxes, and the last box on the third touches no ink.
fn mixed_pages() -> List<Bitmap> {
  [two_letters(), Bitmap(8, 8), page_of(44, 52, small_letter(4, 6) + small_letter(4, 30))]
}

const mixed_boxes = "3,2,2,16,18,0,B\n3,2,26,16,18,0,A\n1,16,8,16,18,0,A\n3,24,2,16,18,0,A"

test "every page is filed, even if a blackout needs checking" with scenarios {
  with_inputs([mixed_pages()], mixed_boxes, command => {
    expect run_command("{command} --pdf")
      == finished("3 pages, 4 blackouts, 1 to check", "filing/0001.pdf: pages 1 to 3\n")
    expect_part(1, [1, 2, 3])
  })
}

test "a filed page's size comes from --dpi, whatever the letter size" with scenarios {
  (options, width, height) = each(("", 15.36, 7.68), ("--dpi 73", 63.1232, 31.5616))
  with_inputs([[beside_long_mark()]], "1,16,8,16,14,0,A", command => {
    expect run_command("{command} --pdf {options} --letter-size 64")
      == finished("1 page, 1 blackout, 0 to check", "filing/0001.pdf: page 1\n")
    page = pdf_reader.pages_of(part_file(1))[0]
    expect page.width == width and page.height == height
  })
}

test "a page over 200 inches is refused, but only with --pdf" with scenarios {
  (fitting, too_long) =
    each((Bitmap(10_000, 1), Bitmap(8, 10_001)), (Bitmap(8, 10_000), Bitmap(10_001, 1)))
  pages = [two_letters(), fitting, too_long, too_long]
  with_inputs([pages], letter_box, command => {
    expect_refusal(
      run_command("{command} --pdf --dpi 50"),
      "page 3 is over 200 inches across or down at 50 dpi, which PDF readers can't show",
    )
    expect run_command("{command} --dpi 50") == finished("4 pages, 1 blackout, 0 to check")
    expect read_file_bytes("out/filing/0001.pdf") is none
  })
}

// Its bytes are printable characters, so it compresses to about 7,000 of them.
fn printable_noise() -> Bitmap {
  var rng = random.new(1)
  Bitmap.unpack(512, 128, List.filled_by(8192, _ => u8('!' + rng.below(94))))
}

test "parts are filled in order, each with as many pages as fit" with scenarios {
  pages = List.filled(1, two_letters()) + List.filled(5, printable_noise())
  stdout = """
    6 pages, 1 blackout, 0 to check
    filing/0001.pdf: pages 1 to 3
    filing/0002.pdf: pages 4 to 5
    filing/0003.pdf: page 6

    """
  with_inputs([pages], letter_box, command => {
    expect run_command("{command} --pdf --max-bytes 20000") == CommandResult { stdout }
    expect_part(1, [1, 2, 3])
    expect_part(2, [4, 5])
    expect_part(3, [6])
    expect every number in 1..=3 { part_file(number).size <= 20_000 }
  })
}

// Files the pages with no limit, into a folder of their own.
fn size_as_one_part(command: Str) -> Int {
  _ = run_command("{command} --pdf --out whole")
  (read_file_bytes("whole/filing/0001.pdf") else panic("the part was written")).size
}

test "a part of exactly --max-bytes fits" with scenarios {
  with_inputs(three_pages(), "2,20,20,200,40,3,B6", command => {
    size = size_as_one_part(command)
    (max_bytes, parts) = each(
      (size, "filing/0001.pdf: pages 1 to 3\n"),
      (size - 1, "filing/0001.pdf: pages 1 to 2\nfiling/0002.pdf: page 3\n"),
    )
    expect run_command("{command} --pdf --max-bytes {max_bytes}")
      == finished("3 pages, 1 blackout, 0 to check", "{parts}")
  })
}

test "the first page that can't be filed is named, for either reason" with scenarios {
  (large, long) = (printable_noise(), Bitmap(8, 10_001))
  size = pdf.Document(50).size_with(pdf.Image.of(large))
  too_large = "needs a part of {size} bytes by itself, which is over --max-bytes"
  too_long = "is over 200 inches across or down at 50 dpi, which PDF readers can't show"
  (second, third, max_bytes, message) = each(
    (large, large, 5000, "page 2 {too_large}"),
    (large, long, size - 1, "page 2 {too_large}"),
    (large, long, size, "page 3 {too_long}"),
    (long, large, 5000, "page 2 {too_long}"),
  )
  with_inputs([[two_letters(), second, third]], letter_box, command => {
    expect_refusal(run_command("{command} --pdf --dpi 50 --max-bytes {max_bytes}"), message)
  })
}

test "--max-bytes is 1 or more, and needs --pdf" with scenarios {
  with_inputs([[two_letters()]], letter_box, command => {
    size = size_as_one_part(command)
    too_large = "page 1 needs a part of {size} bytes by itself, which is over --max-bytes"
    (options, message) = each(
      ("--max-bytes 20000", "--max-bytes needs --pdf (see --help)"),
      ("--pdf --max-bytes 0", "--max-bytes: must be 1 or more (see --help)"),
      ("--pdf --max-bytes 1", too_large),
    )
    expect_refusal(run_command("{command} {options}"), message)
  })
}

const index_heading = "page,part,page_in_part,code,blackouts\n"

test "the index counts each code on each page, and says where that's filed" with scenarios {
  (options, rows) = each(
    ("--pdf", "1,1,1,A,1\n3,1,3,A,2\n3,1,3,B,1\n"),
    ("--pdf --max-bytes 1000", "1,1,1,A,1\n3,3,1,A,2\n3,3,1,B,1\n"),
  )
  with_inputs([mixed_pages()], mixed_boxes, command => {
    _ = run_command("{command} {options}")
    expect written_text("filing/index.csv") == "{index_heading}{rows}"
  })
}

test "the index is sorted by a code's own bytes, and writes it as blackouts.csv does"
    with scenarios {
  codes = ["§ 5", "a", "=1", "B", "10", "9", "(b)", "\"x, \"\"y\"\"\"", "A", "a"]
  with_inputs(three_pages(), codes.map(code => "2,20,20,200,40,0,{code}").join("\n"), command => {
    _ = run_command("{command} --pdf")
    listed = csv.rows(written_text("filing/index.csv"), ',')[1..]
    expect listed.map(row => "{row[3]}: {row[4]}").join("; ")
      == "(b): 1; 10: 1; 9: 1; '=1: 1; A: 1; B: 1; a: 2; x, \"y\": 1; § 5: 1"
    expect Set.of(listed.map(row => row[3])) == Set.of(reported_rows().map(row => Text(row.code)))
  })
}

// Two words of 40 by 20 pixels, each a frame around some noise.
fn two_words(seed: u16) -> Bitmap {
  var page = Bitmap(150, 60)
  for left in [10, 80] {
    stroke(edit page, left, 20, 40, 20)
    inside = noise(38, 18, seed +% u16(left))
    for y in 0..18 {
      for x in 0..38 {
        run = bitmap.Run { y: 21 + y, from: left + 1 + x, to: left + 2 + x }
        page.paint(run, inside.is_black(x, y))
      }
    }
  }

  page
}

test "the filing is the same whatever was hidden, and however the boxes were drawn" (
  seed: u16,
  other_seed: u16,
) with scenarios {
  pages: List<Bitmap> = [two_words(seed), two_letters()]
  with_inputs([pages], "1,10,20,40,20,0,B\n1,80,20,40,20,0,A", command => {
    _ = run_command("{command} --pdf --max-bytes 1100")

    // These boxes come in another order, and clip their words.
    write_file("roe.pbm", concat([pbm.encode(two_words(other_seed)), pbm.encode(two_letters())]))
    write_file("hasty.csv", "{heading}1,80,25,9,9,0,A\n1,10,30,20,3,0,B")
    _ = run_command("-b hasty.csv -o other --pdf --max-bytes 1100 roe.pbm")
    expect read_file("other/blackouts.csv") != read_file("out/blackouts.csv")
    for name in ["pages/0001.pbm", "filing/0001.pdf", "filing/0002.pdf", "filing/index.csv"] {
      expect read_file_bytes("other/{name}") == written_bytes(name)
    }
  })
}

test "--pdf adds to the sheet where each page is filed, and changes nothing else" with scenarios {
  with_inputs(three_pages(), "2,20,20,200,40,3,B6\n3,20,20,50,30,0,A", _ => {
    plain = run_command("-b boxes.csv -o plain b.pbm b.pbm a.pbm")
    filed = run_command("-b boxes.csv -o out --pdf --max-bytes 4000 b.pbm b.pbm a.pbm")
    parts = "filing/0001.pdf: pages 1 to 2\nfiling/0002.pdf: pages 3 to 4\n"
    expect filed == CommandResult { ..plain, stdout: plain.stdout + parts }
    for name in ["blackouts.csv", "pages/0002.pbm", "pages/0003.pbm", "review/0002.png"] {
      expect read_file_bytes("plain/{name}") == written_bytes(name)
    }

    var expected = read_file("plain/review.html") else panic("the sheet was written")
    expect not expected.contains("filing")
    for (before, added) in [
      ("words.</p>", "<strong>File only filing/</strong>, and nothing else from this folder."),
      ("<h2>Page 2</h2>", "In part 1, filing/0001.pdf, this is page 2."),
      ("<h2>Page 3</h2>", "In part 2, filing/0002.pdf, this is page 1."),
    ] {
      expected = expected.replace(before, "{before}\n<p>{added}</p>")
    }

    expect read_file("out/review.html") == expected
  })
}
