import ./pictures { bar_at }

const heading = "page,x,y,width,height,angle,code\n"

fn complaint(text: Str) -> Text {
  _ = parse(text) catch e { return "{e}" }
  "accepted"
}

test "columns go by their names, as a spreadsheet writes them" {
  text =
    "\u{feff}Code, Page,x,y,width,height,angle,why\r\n\r\n\"§ 5, 6\",2, -3,4,50,6,-1.5,a name\r\n"
  bar = bar_at(-3, 4, 50, 6, -1.5)
  expect parse(text) == [DrawnBox { line: 3, page: 2, bar, angle: -1.5, code: "§ 5, 6" }]
}

test "a row that makes no sense is refused with its line" {
  row = each(
    "0,1,1,1,1,0,A",
    "1,100001,1,1,1,0,A",
    "1,1,1,0,1,0,A",
    "1,1,1,1,-1,0,A",
    "1,1,1,1,1,361,A",
    "1,1,1,1,1,,A",
    "1,1,1,1,1,0, ",
    "1,1,1,1,1,0,é",
    "1,1,1,1,1,0",
  )
  expect complaint("{heading}1,1,1,1,1,0,A\n{row}\n").contains("line 3")
}

test "a misspelled heading is refused" {
  expect complaint("page,x,y,width,height,angel,code\n1,1,1,1,1,5,A").contains("angle")
}

test "ditto marks in a column of remarks don't swallow a box" {
  text = """
    page,x,y,width,height,angle,code,why
    1,10,10,50,20,0,B6,a name
    1,10,40,50,20,0,B6,"
    1,10,70,50,20,0,B6,"
    """
  expect complaint(text).contains("line 3")
}

test "ditto marks don't swallow a box after a lone CR" {
  text = "page,x,y,width,height,angle,code,why\n1,1,1,9,9,0,B6,\"\r1,1,20,9,9,0,B6,\"\n"
  expect complaint(text).contains("line 2")
}

// What a clerk might type, with no thought for how CSV uses quotes.
table Remark | typed: Str {
  blank      | ""
  plain      | "a name"
  ditto      | "\""
  unclosed   | "\"Jane"
  inches     | "5'10\""
  quoted     | "\"Roe, Jane\""
}

type RemarkColumn = Int where 0 <= it <= 7

table LineEnd | typed: Str {
  lf          | "\n"
  cr_lf       | "\r\n"
  cr          | "\r"
}

test "however its lines end, each line's box is read or the file is refused" {
  (first, second) = (each(Remark.all), each(Remark.all))
  ends = [each(LineEnd.all), each(LineEnd.all), each(LineEnd.all)]
  lines = ["{heading.trim()},why", "1,1,1,9,9,0,B6,{first.typed}", "2,1,1,9,9,0,B6,{second.typed}"]
  var text = ""
  for at, line in lines { text.add("{line}{ends[at].typed}") }

  drawn = parse(text) catch _ {
    expect ends.has(:cr) or [first, second].any(remark => remark is :ditto | :unclosed | :inches)
    return
  }

  expect drawn.map(box => box.page) == [1, 2]
}

test "whatever the remarks, each line's box is read or the file is refused" (
  first: Remark,
  remarks: List<Remark>,
  column: RemarkColumn,
) {
  // The first remark is the column's heading.
  var text = ""
  for at, remark in [first] + remarks.first_items(4) {
    var cells = (if at == 0 { heading.trim() } else { "{at},1,1,9,9,0,B6" }).split(',').list()
    cells.insert(column, remark.typed)
    text.add("{cells.join(",")}\n")
  }

  drawn = parse(text) catch _ {
    expect ([first] + remarks).any(remark => remark is :ditto | :unclosed | :inches)
    return
  }

  expect drawn.map(box => box.page) == List.filled_by(min(remarks.size, 4), at => at + 1)
}

test "a remark may take several lines, as a spreadsheet writes it" {
  text = "why,{heading}\"Roe, Jane,\na minor\",1,1,1,9,9,0,B6\n,2,1,1,9,9,0,B6\n"
  expect parse(text).map(box => (box.line, box.page)) == [(2, 1), (4, 2)]
}

// Headings that may look alike, as a CSV file has them.
table OtherHeading | typed: Str {
  note             | "note"
  capitalized      | "Note"
  padded           | " note "
  numbered         | "note (column 2)"
  empty            | ""
  space            | " "
  with_comma       | "\"who, why\""
  two_lines        | "\"why\n\"\"if\"\" any\""
  not_ascii        | "§"
}

type NeededColumn = Int where 0 <= it < 7

test "only the seven columns count, and just one of those that's given twice is refused" (
  others: List<(OtherHeading, u8)>,
  repeated: NeededColumn?,
  start: Start,
) {
  var headings = heading.trim().split(',').map(name => Text(name))
  var cells = "2,-3,4,50,6,-1.5,B6".split(',').list()
  if repeated is some(column) {
    headings.push(" {headings[column].upper_ascii()}")
    cells.push(cells[column])
  }

  for (other, place) in others {
    column = Int(place) % (cells.size + 1)
    headings.insert(column, other.typed)
    cells.insert(column, "7")
  }

  top = "{start.typed}{headings.join(",")}\n"
  text = "{top}{cells.join(",")}\n"
  if repeated is none {
    (line, bar) = (top.count("\n") + 1, bar_at(-3, 4, 50, 6, -1.5))
    expect parse(text) == [DrawnBox { line, page: 2, bar, angle: -1.5, code: "B6" }]
  } else {
    expect complaint(text).contains("two columns have the same name")
  }
}

// What may come before the headings.
table Start       | typed: Str {
  nothing         | ""
  byte_order_mark | "\u{feff}"
  blank_lines     | "\n\r\n"
}
