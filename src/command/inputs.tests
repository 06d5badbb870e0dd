// Reading the scans and the boxes.
import server/scenarios { read_file_bytes, run_command, write_file }
import ../bitmap { Bitmap }
import ../main { expect_refusal, finished, heading, with_inputs }
import ../pbm
import ../pictures { large_letter, page_of }
import ./samples { first_box, scan_page, second_box, three_pages, two_names }
import ./written { written_page }

test "pages count through the scans, and only those with boxes change" with scenarios {
  with_inputs(three_pages(), "2,20,20,200,40,3,B6", command => {
    write_file("a.pbm", concat([pbm.encode(scan_page(1)), "\n", pbm.encode(scan_page(2))]))
    expect run_command(command).exit_code == 0
    expect written_page(1) == scan_page(1) and written_page(3) == scan_page(3)
    expect every x in 0..20 { written_page(2).is_black(22 + x, 40) }
  })
}

test "a scan's comments and padding bits aren't written" with scenarios {
  with_inputs(three_pages(), "1,20,20,200,40,0,B6", command => {
    write_file("b.pbm", concat(["P4\n# Jane Roe\n3 1\n", [0b010_11111]]))
    expect run_command(command).exit_code == 0
    expect read_file_bytes("out/pages/0003.pbm") == concat(["P4\n3 1\n", [0b010_00000]])
  })
}

test "if a scan is damaged, no page is written" with scenarios {
  (scan, message) = each(
    ("", "page 3: it's cut short"),
    ("P4 8 2 a", "page 3: it's cut short"),
    ("P4 8 1 a more", "page 4: it isn't a one-bit PBM page, which starts with P4 or P1"),
  )
  with_inputs(three_pages(), "1,0,0,9,9,0,A", command => {
    write_file("b.pbm", scan)
    expect_refusal(run_command(command), "b.pbm: {message}")
  })
}

test "if a box can't be burned, no page is written" with scenarios {
  (rows, message) = each(
    ("", "boxes.csv: there are no boxes"),
    ("4,0,0,9,9,0,A", "the box on line 2 is for page 4, but the last page is 3"),
    ("3,300,0,9,9,0,A", "the box on line 2 is outside page 3, which is 300 by 100 pixels"),
  )
  with_inputs(three_pages(), rows, command => expect_refusal(run_command(command), message))
}

test "other columns are ignored, even if they have the same heading" with scenarios {
  table = "Note,page,x,y,width,height,angle,code,note,note\na,{first_box},b,c\nd,{second_box},,e\n"
  with_inputs([[two_names()]], "", command => {
    write_file("boxes.csv", table)
    expect run_command(command) == finished("1 page, 2 blackouts, 0 to check")
  })
}

test "one of the seven columns that's given twice is refused" with scenarios {
  with_inputs([[two_names()]], "", command => {
    write_file("boxes.csv", "page,x,y,width,height,angle,code,X\n{first_box},46\n")
    expect_refusal(run_command(command), "boxes.csv: two columns have the same name, on line 1")
  })
}

fn one_letter() -> Bitmap { page_of(100, 80, large_letter(44, 30)) }

test "boxes are read as a spreadsheet saves them, with a remark of two lines" with scenarios {
  columns = "\u{feff}Code, Why ,Angle,Height,Width,Y,X,Page"
  row = "\"§ 5\",\"Roe, Jane,\r\na minor\",30,24,44,16,40,1"
  with_inputs([[one_letter()]], "", command => {
    write_file("boxes.csv", "{columns}\r\n\r\n{row}\r\n")
    expect run_command("{command} --pdf --max-bytes 1 --max-bytes 5000")
      == finished("1 page, 1 blackout, 0 to check", "filing/0001.pdf: page 1\n")
  })
}

test "one good box isn't burned if what comes after it is refused" with scenarios {
  box = "40,26,20,26,0,A"
  with_inputs([[one_letter()]], "1,{box}\n2,{box}\n", command => {
    expect_refusal(run_command(command), "the box on line 3 is for page 2, but the last page is 1")

    write_file("boxes.csv", "{heading.trim()},why\n1,{box},a name\n1,{box},\"\n1,{box},\"\n")
    expect_refusal(
      run_command(command),
      "boxes.csv: a quote on line 3 isn't closed until a later line, and may have swallowed a box",
    )

    write_file("boxes.csv", "{heading}1,{box}\n")
    write_file("cut.pbm", "P1\n8 2\n00000000\n0000")
    expect_refusal(run_command("{command} cut.pbm"), "cut.pbm: page 2: it's cut short")
  })
}
