// The command line.
import server/scenarios { CommandResult, read_file_bytes, run_command, write_file }
import ../bitmap { Bitmap }
import ../burn
import ../main { expect_refusal, finished, heading, with_inputs }
import ../pbm
import ../pictures { large_letter, page_of }
import ./samples { beside_long_mark, first_box, second_box, three_pages, two_names }
import ./written { reported_rows, written_page }

test "the options set how far a bar grows" with scenarios {
  with_inputs(three_pages(), "3,20,20,50,30,0,B6", command => {
    var expected = Bitmap(300, 100)
    write_file("b.pbm", pbm.encode(Bitmap(300, 100)))
    _ = run_command("{command} --margin 2 --round 80 --letter-size 20")
    burn.burn(edit expected, [burn.Blackout { bar: pictures.bar_at(18, 18, 80, 34), code: "B6" }])
    expect written_page(3) == expected
  })
}

test "--round hides a short word's length, and a clipped letter can take a bar to the next step"
    with scenarios {
  words: List<List<Int>> = [[22], [22, 38, 52], [22, 38, 55]]
  pages = words.map(lefts => page_of(140, 48, lefts.flat_map(left => large_letter(left, 14))))
  with_inputs([pages], "1,20,18,16,16,0,A\n2,20,18,40,16,0,A\n3,20,18,40,16,0,A", command => {
    expect run_command("{command} --round 50 --margin 2")
      == finished("3 pages, 3 blackouts, 0 to check")
    expect reported_rows().map(row => row.right) == [48, 48, 98]
    expect written_page(1) == written_page(2)

    // The burned pages can be the scans of a second run. Its last two boxes are just past a bar.
    rows = "1,67,12,1,1,0,B\n2,67,35,1,1,0,B\n3,117,12,1,1,0,B\n4,68,20,1,1,0,B\n5,68,20,1,1,0,B"
    write_file("more.csv", "{heading}{rows}")
    scans = [1, 2, 3, 1, 2].map(number => "out/pages/000{number}.pbm").join(" ")
    expect run_command("--boxes more.csv --out again --letter-size 128 {scans}")
      == finished("5 pages, 5 blackouts, 2 to check")

    expect run_command(command)
      == CommandResult { exit_code: 2, stderr: "redact: out: it already exists\n" }
  })
}

test "the resolution sets the letter size, unless that's given" with scenarios {
  (options, to_check) = each(
    ("--dpi 72", 0),  // This gives 15.36,
    ("--dpi 73", 1),  // and this 15.57.
    ("--dpi 73 --letter-size 64", 0),
    ("--letter-size 16 --dpi 2400", 1),
    ("", 0),
  )
  with_inputs([[beside_long_mark()]], "1,16,8,16,14,0,A", command => {
    expect run_command("{command} {options}") == finished("1 page, 1 blackout, {to_check} to check")
  })
}

test "a resolution is from 50 to 2400" with scenarios {
  with_inputs(three_pages(), "2,20,20,200,40,3,B6", command => {
    for dpi in [49, 2401] {
      expect_refusal(run_command("{command} --dpi {dpi}"), "--dpi must be 50 to 2400 (see --help)")
    }

    result = run_command("{command} --dpi {each(50, 2400)}")
    expect result.exit_code != 2 and result.stderr == ""
  })
}

test "a second --boxes is refused" with scenarios {
  with_inputs([[two_names()]], first_box, command => {
    write_file("more.csv", "{heading}{second_box}")
    expect_refusal(
      run_command("{command} -b more.csv --pdf"),
      "--boxes: may be given only once (see --help)",
    )
  })
}

table Spelling | before_file: Str {
  long         | "--boxes "
  long_joined  | "--boxes="
  short        | "-b "
  short_joined | "-b"
}

// One use of `--boxes`. Two of them may name the same file.
data GivenList { spelling: Spelling, is_second_file: Bool, is_after_scan: Bool }

test "every box on the command line is burned, or nothing is written" (lists: List<GivenList>)
    with scenarios {
  given = lists.first_items(3)
  var arguments = "--out out a.pbm"
  for list in given {
    option = "{list.spelling.before_file}{if list.is_second_file { "B" } else { "A" }}.csv"
    arguments = if list.is_after_scan { "{arguments} {option}" } else { "{option} {arguments}" }
  }

  with_inputs([[two_names()]], "", _ => {
    write_file("A.csv", "{heading}{first_box}")
    write_file("B.csv", "{heading}{second_box}")
    result = run_command(arguments)
    if read_file_bytes("out/pages/0001.pbm") is none {
      expect given.size != 1 and result.exit_code == 2 and result.stderr.contains("--boxes")
    } else {
      expect reported_rows().map(row => Text(row.code))
        == given.map(list => if list.is_second_file { Text("B") } else { "A" })
    }
  })
}

test "any other option may be repeated, and its last value counts" with scenarios {
  with_inputs([[two_names()]], first_box, command => {
    expect run_command("{command} --margin 3 --dots --margin 1 --dots").exit_code == 0
    expect reported_rows()[0].left == -1
  })
}

test "the help says that --boxes is required, and not that it can be repeated" with scenarios {
  with_inputs([], "", _ => {
    expect run_command("--help").stdout.contains("angle and code (required)\n")
  })
}
