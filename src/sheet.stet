// The review sheet: each burned page with its boxes and bars outlined, and what to check there.
import markup
import ./file_names
import ./filing { Place }
import ./geometry { Bar }
import ./plan { Redaction }
import ./report { PageReport }

const style: Html = embed "sheet_style.html"

pub fn render(pages: [PageReport]) -> Html {
  burned = pages.filter(page => not page.redactions.is_empty())
  to_check = burned.filter(page => page.redactions.any(redaction => redaction.needs_check()))
  untouched = pages.filter(page => page.redactions.is_empty())
  """
    <!doctype html>
    <html lang="en">
    <meta charset="utf-8">
    <title>Redaction review</title>
    {style}
    <h1>Redaction review</h1>
    <p><strong>Don't file this sheet.</strong> The sizes of its boxes hint at the hidden words.</p>{what_to_file(pages)}
    <p>{report.summary(pages)}.</p>
    <p>Pages to check: {page_list(to_check.map(page => link_to(page.number)))}</p>
    <p>Pages with no blackouts: {page_list(untouched.map(page => plain_number(page.number)))}</p>
    <p>A box is dashed in blue. Its bar is outlined in green, or in red if it needs checking.</p>
    {burned.map(page => section(page))}
    </html>

    """
}

fn what_to_file(pages: [PageReport]) -> Html {
  if pages.all(page => page.place is none) { return "" }
  "\n<p><strong>File only {file_names.filing_folder}/</strong>, and nothing else from this folder.</p>"
}

fn where_filed(page: PageReport) -> Html {
  Place { part, page_in_part } = page.place else return ""
  "\n<p>In part {part}, {file_names.part(part)}, this is page {page_in_part}.</p>"
}

fn link_to(number: Int) -> Html { "<a href='#page-{number}'>{number}</a> " }
fn plain_number(number: Int) -> Html { "{number} " }

fn page_list(items: [Html]) -> Html {
  if items.is_empty() { "none" } else { Html.join(items) }
}

fn section(page: PageReport) -> Html {
  """
    <section id="page-{page.number}">
    <h2>Page {page.number}</h2>{where_filed(page)}
    <table>
    <tr><th>Line</th><th>Code</th><th>Corner</th><th>Box</th><th>Bar</th><th>Notes</th></tr>
    {page.redactions.map(redaction => table_row(redaction))}</table>
    <figure>
    <img src="{file_names.picture(page.number)}" alt="Page {page.number}, as it was written"
      width="{page.width}" height="{page.height}" loading="lazy">
    <svg viewBox="0 0 {page.width} {page.height}">
    {page.redactions.map(redaction => outlines(redaction))}</svg>
    </figure>
    </section>

    """
}

fn status(redaction: Redaction) -> Str {
  if redaction.needs_check() { "check" } else { "fine" }
}

fn table_row(redaction: Redaction) -> Html {
  box = redaction.box
  notes = redaction.notes.map(note => note_line(note))
  """
    <tr class="{status(redaction)}"><td>{box.line}</td><td>{box.code}</td>
    <td>{box.bar.frame.x}, {box.bar.frame.y}</td>
    <td>{size_of(box.bar)}</td><td>{size_of(redaction.blackout.bar)}</td><td>{notes}</td></tr>

    """
}

fn note_line(note: plan.Note) -> Html {
  if note.needs_check { "<strong>Check: {note.message}</strong><br>" } else { "{note.message}<br>" }
}

fn size_of(bar: Bar) -> Text { "{bar.cells.width()} × {bar.cells.height()}" }

fn outlines(redaction: Redaction) -> Html {
  box = redaction.box
  """
    <g transform="translate({box.bar.frame.x} {box.bar.frame.y}) rotate({box.angle})">
    <title>Line {box.line}</title>
    {outline(redaction.blackout.bar, status(redaction))}{outline(box.bar, "box")}</g>

    """
}

fn outline(bar: Bar, class: Str) -> Html {
  cells = bar.cells
  """
    <rect class="{class}" x="{cells.left}" y="{cells.top}"
      width="{cells.width()}" height="{cells.height()}"/>
    """
}
