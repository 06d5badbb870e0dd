// What `--dots` covers, and what it leaves.
import csv
import server/scenarios { run_command }
import ../main { finished, with_inputs }
import ../pictures { page_of, small_letter }
import ./written { written_page, written_text }

const dotted_box = "40,40,20,20,0,A"
const letter_in_box = small_letter(46, 44)

test "a dot above a box is covered with --dots, and not without" with scenarios {
  (options, row, is_covered) = each(
    ("--dots", "1,2,A,40,40,0,0,-10,20,20,no,over_ink", true),
    ("", "1,2,A,40,40,0,0,0,20,20,no,", false),
  )
  with_inputs([[page_of(104, 96, letter_in_box + [(47, 30, 3, 3)])]], "1,{dotted_box}", command => {
    expect run_command("{command} {options}") == finished("1 page, 1 blackout, 0 to check")
    written = written_text("blackouts.csv")
    expect csv.rows(written, ',')[1..] == csv.rows(row, ',')
    expect written_page(1).is_black(41, 30) == is_covered
  })
}

test "--dots leaves a mark that's too far, too large, or near only another dot" with scenarios {
  pages = [
    page_of(104, 96, letter_in_box + [(47, 29, 3, 3)]),
    page_of(104, 96, letter_in_box + [(42, 34, 17, 2)]),
    page_of(104, 96, letter_in_box + [(47, 27, 3, 3), (47, 34, 3, 3)]),
    page_of(104, 96, letter_in_box + [(68, 50, 2, 2)]),
  ]
  rows = "1,{dotted_box}\n2,{dotted_box}\n3,{dotted_box}\n4,{dotted_box}"
  with_inputs([pages], rows, command => {
    expect run_command("{command} --dots") == finished("4 pages, 4 blackouts, 0 to check")
    for at, (x, y) in [(41, 39), (41, 39), (41, 33), (60, 41)] {
      expect not written_page(at + 1).is_black(x, y)
    }
  })
}

test "--dots covers the largest dot, and those by a corner, a clipped letter or a turned box"
    with scenarios {
  pages = [
    page_of(104, 96, letter_in_box + [(42, 34, 16, 2)]),
    page_of(104, 96, letter_in_box + [(67, 67, 4, 2)]),
    page_of(104, 96, letter_in_box + [(46, 21, 2, 2), (46, 30, 2, 14)]),
    page_of(104, 96, letter_in_box + [(50, 31, 2, 2)]),
  ]
  rows = "1,{dotted_box}\n2,{dotted_box}\n3,{dotted_box}\n4,60,40,20,20,90,A"
  with_inputs([pages], rows, command => {
    expect run_command("{command} --dots --margin 2 --round 16 --pdf")
      == finished("4 pages, 4 blackouts, 0 to check", "filing/0001.pdf: pages 1 to 4\n")
    for at, (x, y) in [(39, 32), (85, 70), (39, 19), (39, 76)] {
      expect written_page(at + 1).is_black(x, y)
    }
  })
}
