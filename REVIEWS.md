# Reviews

## 2027-01-09, at 8569cdf

### Bugs, worst first

**1. A second `--boxes` silently drops the first file's boxes, and their text is filed unhidden.**
A clerk with two lists, such as one from each party, could well run this:

    head -n 6 demo/boxes.csv > tmp/first.csv
    (head -n 1 demo/boxes.csv; tail -n 1 demo/boxes.csv) > tmp/more.csv
    tmp/redact --boxes tmp/first.csv --boxes tmp/more.csv --out tmp/both --pdf demo/scan.pbm

- Right: all six boxes are burned, or the run is refused and nothing is written. Rule 6 in NOTES.md
  says "No box is ever skipped. Either every box is burned, or no pages are written."
- Seen: `1 page, 1 blackout, 0 to check`, exit code 0, and no warning. The folder is byte for byte the
  one that more.csv gives alone, so the five passages of first.csv can be read in filing/0001.pdf.
  `-b` does the same.

**2. Boxes are refused if two of the columns that should be ignored have the same heading.** This is
minor, since nothing is written.

    page,x,y,width,height,angle,code,Note,note
    1,363,129,379,23,1.5,B6,a,b

- Right: the box is burned into demo/scan.pbm. NOTES.md says that "other columns are ignored".
- Seen: exit code 2, and `two columns have the same name, on line 1`. `note,note` does the same.

### For the owner to decide

These follow the rules as they're written, but could hurt. The type is 12-point DejaVu Serif at 300 dpi,
with `--dots` unless it's said otherwise. **Each ended with "0 to check" and exit code 0.**

Private ink is left showing:
- **A broken letter is covered only up to the break.** With one white row of pixels across
  "HELEN PRICE", as a fax or a dirty scanner leaves, and a box over its lower half, the whole top half
  stays, and the name is easily read. Should unboxed ink right beside a word ask for a check?
- **An ordinary tilde can be too large for a dot.** The one in "señora" stays above its bar in bold, in
  slightly heavy print, and at 14 points, where it's 19 pixels wide and a dot is at most 16. Should the
  limit be wider?
- **Large, thin letters pass for rules.** A 50-pixel box across "HILL" in 72-point DejaVu Sans Light
  isn't enlarged, and the word can be read around it. The six other large words that I tried were sent
  for checking.
- **An underline gives away the length that `--round` hides.** With `--round 400`, the 235-pixel line
  under "Hamilton" still shows below the bar, if the box misses it.

Public text is hidden:
- **The room for a code, or rounding, can change what a sentence says.** In "Al is not guilty", a box on
  "Al" with the code `(b)(6) (b)(7)(C)` leaves the bar and "t guilty". In "Lee is not guilty", a box on
  "Lee" with `--round 250` and no `--dots` leaves the bar and "guilty", and no note tells of that.
  Should these ask for a check, as `covers_neighbor` does?
- **`--dots` can take a minus sign.** With "-5.00" set tight against a boxed name, "5.00" is left.
- **A dashed rule enlarges a bar.** Dashes of 60 pixels took a 96-pixel box on "Lee" to 192.

Less serious:
- Under letter size 64, which is any scan under 298 dpi, a code may be just 7 pixels tall with no check.
  At 200 dpi and a slant of 20 degrees or more, its digits are hard to tell apart.
- Boxes that aren't UTF-8 are refused, and README.md doesn't say so. A § in Windows-1252, as a
  spreadsheet may save it, is enough.
- Dense shading is slow at high resolutions. A page of 50% dither with 24 boxes took 2 s at 300 dpi,
  10 s at 600 and 79 s at 1200, with other jobs running.

### What else I tried, and found no bug in

- 1,500 hasty boxes on names, at 150 to 600 dpi and any angle, in plain, bold, italic and heavy type,
  underlined, struck out, in cells and on combs. Five left ink with no check: two of "Émile", and three
  with up to 4 pixels of "Jill" where a rule crossed it.
- 2,500 boxes on rules alone. Straight rules, ends, corners, crossings and grids never enlarged a bar.
  Rounded corners, a comb's teeth and a one-row table's divider did, and were always sent for checking.
  So were barcodes.
- About 4,500 random runs with the extremes of each limit. None crashed, or changed a pixel outside
  its reported bars. A filing of 20,000 small pages took 2 s, and a form at 2400 dpi 4 s.
- Boxes with a byte-order mark, CR LF, blank lines, a repeated heading row, odd numbers, and formulas or
  markup as codes. Two stray quotes do still swallow a box if a lone CR is all that ends the line between
  them, but I know of nothing that writes such a file.
- Scans that are cut short, repeated, linked or piped, an `--out` that exists or is a link, two runs
  into one folder at once, and a run after an interrupted one.

All pages were drawn, and none was a real scan. I had no PDF viewer or browser.
