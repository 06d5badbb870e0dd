// Boxes on ink that isn't followed, or that may be in the wrong place.
import server/scenarios { run_command }
import ../main { finished, with_inputs }
import ../pictures { large_letter, page_of, ring, stroke }
import ./written { reported_notes, reported_rows, written_page, written_text }

test "ink that goes on, a letter on a rule, solid black and a cut code each need checking"
    with scenarios {
  pages = [
    page_of(100, 44, List.filled_by(100, x => (x, 8 + (x % 28 - 14).abs(), 1, 2))),
    page_of(100, 44, ring(24, 10, 8, 12, 2) + [(0, 22, 100, 2)]),
    page_of(100, 44, ring(24, 8, 8, 8, 2) + [(0, 20, 100, 24)]),
    page_of(100, 44, ring(90, 10, 8, 12, 2)),
  ]
  rows = "1,20,6,20,20,0,A\n2,20,14,20,12,0,A\n3,20,6,20,20,0,A\n4,88,8,11,16,0,(b)(6)"
  with_inputs([pages], rows, command => {
    expect run_command("{command} --letter-size 16") == finished("4 pages, 4 blackouts, 4 to check")
    expect reported_notes() == [
      "runs_on over_ink",
      "joined_to_rule over_ink rule_left_out",
      "solid_black rule_left_out",
      "code_unreadable room_for_code",
    ]
  })
}

test "shading with 5-pixel gaps needs checking at 200 dpi" with scenarios {
  var page = page_of(130, 110, large_letter(50, 10))
  for y in 45..110 by 6 { stroke(edit page, 0, y, 130, 1) }
  with_inputs([[page, page.transposed()]], "1,44,6,30,60,0,A\n2,6,44,60,30,0,A", command => {
    expect run_command("{command} --dpi 200") == finished("2 pages, 2 blackouts, 2 to check")
    expect reported_rows().all(row => row.notes == "shading rule_left_out")
  })
}

test "a bump on a slanted rule doesn't enlarge a bar, which still needs checking" with scenarios {
  var page = page_of(180, 110, large_letter(110, 36))
  for x in 0..180 { stroke(edit page, x, 60 + x / 10, 1, 3) }
  stroke(edit page, 77, 63, 3, 4)
  with_inputs([[page]], "1,50,64,80,40,0,A", command => {
    expect run_command(command) == finished("1 page, 1 blackout, 1 to check")
    expect reported_rows()[0].top == 0

    // The bar is just the box, so the rows above it are as they were.
    burned = written_page(1)
    expect every x in 0..180, y in 0..64 { burned.is_black(x, y) == page.is_black(x, y) }
  })
}

const form_line = (0, 36, 140, 2)
const form_boxes = "1,40,6,40,34,0,A\n2,40,6,40,34,0,A\n3,40,6,40,34,0,A\n4,40,6,40,34,0,A"

test "a box that touches only specks and rules may be misplaced" with scenarios {
  options = each("", "--dots")
  pages = [
    page_of(140, 48, [(50, 20, 1, 1)]),
    page_of(140, 48, [(50, 14, 7, 7)]),
    page_of(140, 48, [form_line]),
    page_of(140, 48, large_letter(90, 8) + [(60, 12, 1, 1), (50, 20, 1, 1), form_line]),
  ]
  with_inputs([pages], form_boxes, command => {
    expect run_command("{command} {options}") == finished("4 pages, 4 blackouts, 4 to check")
    expect reported_notes()
      == ["no_letter", "no_letter", "no_letter rule_left_out", "no_letter rule_left_out"]
    review = written_text("review.html")
    expect review.count("Check: The box touches only specks or rules, so it may be misplaced.") == 4
  })
}

test "a box that touches a letter, or a mark just too large for a speck, passes" with scenarios {
  pages = [
    page_of(140, 48, [(50, 20, 8, 1)]),
    page_of(140, 48, [(50, 14, 1, 8)]),
    page_of(140, 48, large_letter(50, 8) + [form_line]),
    page_of(140, 48, large_letter(50, 8) + [(70, 20, 1, 1)]),
  ]
  with_inputs([pages], form_boxes, command => {
    expect run_command("{command} --dots") == finished("4 pages, 4 blackouts, 0 to check")
  })
}
