// Reads the clerk's boxes from a CSV file.
import csv
import ./bitmap { Side }
import ./geometry { Bar, Degrees, Frame, Position, Rect }

pub type PageNumber = Int where it >= 1, "must be 1 or more"

pub type Code = Text
  where not it.is_blank() and it.size <= 200, "must be from 1 to 200 bytes",
    it.chars.all(c => c is ' '..='~' | '§'), "may only have printable ASCII and §"

// Every column is required, so that a misspelled heading can't move a box.
data Row {
  page: PageNumber,
  x: Position,
  y: Position,
  width: Side,
  height: Side,
  angle: Degrees,
  code: Code,
}

Row is csv.Csv

const commas_in_box = 6

// A box as the clerk drew it. `line` is where the file has it.
pub data DrawnBox { line: Size, page: PageNumber, bar: Bar, angle: Degrees, code: Code }

pub type StrayQuotes { line: Size }

pub StrayQuotes is Shown {
  fn text(self) -> Text {
    "a quote on line {@line} isn't closed until a later line, and may have swallowed a box"
  }
}

// Two stray quotes, such as ditto marks, make one cell of all that's between them. That's valid
// CSV, so it's told from a remark of several lines by having as many commas as a box does.
fn may_hide_box(cells: [Text]) -> Bool {
  of_several_lines = cells.filter(cell => cell.has('\n') or cell.has('\r'))
  of_several_lines.sum(cell => cell.count(",")) >= commas_in_box
}

fn column_name(heading: Str) -> Text { heading.trim().lower_ascii() }

// The CSV reader refuses any two columns of the same name, so if there are some, this numbers those
// that aren't read. Each heading keeps its text, so that the rows stay on their lines.
fn with_other_columns_apart(text: Str) -> Text {
  var reader = csv.reader(text, ',')
  if not reader.next() { return text }
  names = reader.row.map(heading => column_name(heading))
  if Set.of(names).size == names.size { return text }

  needed = csv.column_names<Row>()
  var changes = List<csv.Change>()
  for column, heading in reader.row {
    if needed.has(names[column]) { continue }
    changes.push(:set(reader.row_number, column, "{heading} (column {column + 1})"))
  }

  csv.with_changes(text, csv.Writer.for_programs(','), changes)
}

pub fn parse(text: Str) -> List<DrawnBox> {
  claim if succeeds { last read_rows returned boxes and boxes == result }

  read_rows(with_other_columns_apart(text))
}

fn read_rows(text: Str) -> List<DrawnBox> {
  // The reports give a box's angle, so that has to be the one that its bar is turned by.
  claim if succeeds {
    every box in result {
      box.bar.frame == Frame(box.bar.frame.x, box.bar.frame.y, box.angle)
    }
  }

  // Each row becomes a box. The two other calls read the heading, and find the end.
  claim if succeeds {
    result.size >= csv.Reader.next.calls.size - 2 and last csv.Reader.next returned false
  }

  // A box is where its row says, and has its row's code.
  claim if succeeds { result.size == csv.Reader.decode.calls.size }
  claim if succeeds {
    every csv.Reader.decode<Row> returned row {
      any box in result { row.describes(box) }
    }
  }

  var reader = csv.named_reader(text, ','), boxes = List<DrawnBox>()
  if may_hide_box(reader.names) { fail StrayQuotes { line: reader.line } }
  reader.rename_columns(heading => column_name(heading))
  while reader.next() {
    if may_hide_box(reader.row) { fail StrayQuotes { line: reader.line } }
    row = reader.decode<Row>(csv.RecordOptions { trim_cells: true })
    cells = Rect { left: 0, top: 0, right: row.width, bottom: row.height }
    bar = Bar { frame: Frame(row.x, row.y, row.angle), cells }
    boxes.push(DrawnBox {
      line: reader.line,
      page: row.page,
      bar,
      angle: row.angle,
      code: row.code,
    })
  }

  boxes
}

spec fn Row.describes(self, box: DrawnBox) -> Bool {
  (box.page, box.bar.frame.x, box.bar.frame.y, box.angle) == (@page, @x, @y, @angle)
    and box.bar.cells == Rect { left: 0, top: 0, right: @width, bottom: @height }
    and box.code == @code
}
