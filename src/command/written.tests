// Reads back what a run wrote in out/.
import csv
import server/scenarios { read_file, read_file_bytes }
import ../bitmap { Bitmap }
import ../boxes
import ../burn
import ../geometry { Bar, Degrees, Frame, Rect }
import ../pbm

pub fn written_bytes(name: Str) -> List<u8> {
  read_file_bytes("out/{name}") else panic("{name} was written")
}

pub fn written_text(name: Str) -> Text { read_file("out/{name}") else panic("{name} was written") }

pub fn written_page(number: Int) -> Bitmap { pbm.decode(written_bytes("pages/000{number}.pbm")).0 }

// A row of blackouts.csv, as someone who checks a filing would read it.
pub data Reported {
  page: Int,
  line: Int,
  code: boxes.Code,
  x: geometry.Position,
  y: geometry.Position,
  angle: Degrees,
  left: Int,
  top: Int,
  right: Int,
  bottom: Int,
  check: Text,
  notes: Text,
}

Reported is csv.Csv

pub fn Reported.blackout(self) -> burn.Blackout {
  cells = Rect { left: @left, top: @top, right: @right, bottom: @bottom }
  burn.Blackout { bar: Bar { frame: Frame(@x, @y, @angle), cells }, code: @code }
}

pub fn reported_rows() -> List<Reported> {
  written = written_text("blackouts.csv")
  var reader = csv.named_reader(written, ','), rows = List<Reported>()
  while reader.next() { rows.push(reader.decode<Reported>(csv.RecordOptions {})) }
  rows
}

pub fn reported_notes() -> List<Text> { reported_rows().map(row => row.notes) }
