// A bar that grows over a letter that no box touches needs checking.
import server/scenarios { run_command }
import ../bitmap { Bitmap }
import ../geometry { Rect }
import ../main { finished, with_inputs }
import ../pictures { line_of_letters, page_of, ring, small_letter }
import ./samples { letter_on_rule }
import ./written { reported_notes, reported_rows, written_text }

const over_neighbor = "covers_neighbor over_ink"

test "a bar that follows a broken rule over the next word needs checking" with scenarios {
  page = page_of(64, 32, letter_on_rule + line_of_letters([36]))
  with_inputs([[page]], "1,16,8,16,14,0,A", command => {
    expect run_command("{command} --letter-size 16") == finished("1 page, 1 blackout, 1 to check")
    expect reported_notes() == [over_neighbor]
    expect reported_rows()[0].blackout().bar.cells
      == Rect { left: -1, top: 0, right: 28, bottom: 14 }
    expect written_text("review.html")
      .contains("Check: Enlarged over a letter that no box touches, so public text may be hidden.")
  })
}

test "a bar that follows a tail into the line above needs checking" with scenarios {
  lines = [18, 26].flat_map(left => ring(left, 2, 6, 6, 1) + small_letter(left, 15))
  page = page_of(64, 32, lines + [(23, 8, 1, 5)])
  with_inputs([[page]], "1,16,12,18,12,0,A", command => {
    expect run_command("{command} --letter-size 16") == finished("1 page, 1 blackout, 1 to check")
    expect reported_notes() == [over_neighbor]
  })
}

test "a letter that another box touches is no neighbor, unless that box is on another page"
    with scenarios {
  page = page_of(64, 32, letter_on_rule + line_of_letters([36]))
  (first, second) = ("1,16,8,16,14,0,A", "40,9,16,10,0,B")
  (pages, rows, summary, notes) = each(
    (1, "{first}\n1,{second}", "1 page, 2 blackouts, 0 to check", "over_ink"),
    (1, "1,{second}\n{first}", "1 page, 2 blackouts, 0 to check", "over_ink"),
    (2, "{first}\n2,{second}", "2 pages, 2 blackouts, 1 to check", over_neighbor),
  )
  with_inputs([List.filled(pages, page)], rows, command => {
    expect run_command("{command} --letter-size 16") == finished(summary)
    expect reported_notes() == [notes, "over_ink"]
  })
}

test "a speck, a mark that's too large and a letter just past the word need no check"
    with scenarios {
  pages = [
    page_of(64, 32, letter_on_rule + [(36, 10, 4, 4)]),
    page_of(64, 32, letter_on_rule + [(43, 12, 17, 1)]),
    page_of(64, 32, letter_on_rule + line_of_letters([44])),
  ]
  rows = "1,16,8,16,14,0,A\n2,16,8,16,14,0,A\n3,16,8,16,14,0,A"
  with_inputs([pages], rows, command => {
    expect run_command("{command} --letter-size 16") == finished("3 pages, 3 blackouts, 0 to check")
    expect reported_notes() == List.filled(3, "over_ink")
  })
}

test "one pixel of the smallest neighbor or the largest needs checking" with scenarios {
  pages = [
    page_of(64, 32, letter_on_rule + [(43, 4, 1, 5)]),
    page_of(64, 32, letter_on_rule + [(43, 12, 16, 1)]),
  ]
  rows = "1,16,8,16,14,0,A\n2,16,8,16,14,0,A"
  with_inputs([pages], rows, command => {
    expect run_command("{command} --letter-size 16") == finished("2 pages, 2 blackouts, 2 to check")
    expect reported_notes() == [over_neighbor, over_neighbor]
  })
}

test "letters under only the margin, the room for the code or rounding need no check"
    with scenarios {
  page = page_of(64, 32, line_of_letters([8, 18, 34, 52]))
  with_inputs([[page]], "1,16,12,9,5,0,(b)(6)", command => {
    expect run_command("{command} --letter-size 16 --margin 3 --round 45")
      == finished("1 page, 1 blackout, 0 to check")
    expect reported_notes() == ["over_ink room_for_code"]
  })
}

test "a neighbor is found along a box that's turned" with scenarios {
  level = page_of(64, 32, letter_on_rule + line_of_letters([36]))
  var page = Bitmap(32, 64)
  for y in 0..32 {
    for x in 0..64 {
      if level.is_black(x, y) { pictures.blacken(edit page, 31 - y, x) }
    }
  }

  with_inputs([[page]], "1,24,16,16,14,90,A", command => {
    expect run_command("{command} --letter-size 16") == finished("1 page, 1 blackout, 1 to check")
    expect reported_notes() == [over_neighbor]
  })
}
