# Reviews

## 2027-01-09, at 8569cdf

### Bugs, worst first

**1. A second `--boxes` silently drops the first file's boxes, and their text is filed unhidden.**
A clerk with two lists, such as one from each party, could well run this:

    head -n 6 demo/boxes.csv > tmp/first.csv
    (head -n 1 demo/boxes.csv; tail -n 1 demo/boxes.csv) > tmp/more.csv
    tmp/redact --boxes tmp/first.csv --boxes tmp/more.csv --out tmp/both --pdf demo/scan.pbm

- Right: all six boxes are burned, or the run is refused and nothing is written. Rule 6 in NOTES.md
  says "No box is ever skipped. Either every box is burned, or no pages are written."
- Seen: `1 page, 1 blackout, 0 to check`, exit code 0, and no warning. The folder is byte for byte the
  one that more.csv gives alone, so the five passages of first.csv can be read in filing/0001.pdf.
  `-b` does the same.

**2. Boxes are refused if two of the columns that should be ignored have the same heading.** This is
minor, since nothing is written.

    page,x,y,width,height,angle,code,Note,note
    1,363,129,379,23,1.5,B6,a,b

- Right: the box is burned into demo/scan.pbm. NOTES.md says that "other columns are ignored".
- Seen: exit code 2, and `two columns have the same name, on line 1`. `note,note` does the same.

### For the owner to decide

These follow the rules as they're written, but could hurt. The type is 12-point DejaVu Serif at 300 dpi,
with `--dots` unless it's said otherwise. **Each ended with "0 to check" and exit code 0.**

Private ink is left showing:
- **A broken letter is covered only up to the break.** With one white row of pixels across
  "HELEN PRICE", as a fax or a dirty scanner leaves, and a box over its lower half, the whole top half
  stays, and the name is easily read. Should unboxed ink right beside a word ask for a check?
- **An ordinary tilde can be too large for a dot.** The one in "señora" stays above its bar in bold, in
  slightly heavy print, and at 14 points, where it's 19 pixels wide and a dot is at most 16. Should the
  limit be wider?
- **Large, thin letters pass for rules.** A 50-pixel box across "HILL" in 72-point DejaVu Sans Light
  isn't enlarged, and the word can be read around it. The six other large words that I tried were sent
  for checking.
- **An underline gives away the length that `--round` hides.** With `--round 400`, the 235-pixel line
  under "Hamilton" still shows below the bar, if the box misses it.

Public text is hidden:
- **The room for a code, or rounding, can change what a sentence says.** In "Al is not guilty", a box on
  "Al" with the code `(b)(6) (b)(7)(C)` leaves the bar and "t guilty". In "Lee is not guilty", a box on
  "Lee" with `--round 250` and no `--dots` leaves the bar and "guilty", and no note tells of that.
  Should these ask for a check, as `covers_neighbor` does?
- **`--dots` can take a minus sign.** With "-5.00" set tight against a boxed name, "5.00" is left.
- **A dashed rule enlarges a bar.** Dashes of 60 pixels took a 96-pixel box on "Lee" to 192.

Less serious:
- Under letter size 64, which is any scan under 298 dpi, a code may be just 7 pixels tall with no check.
  At 200 dpi and a slant of 20 degrees or more, its digits are hard to tell apart.
- Boxes that aren't UTF-8 are refused, and README.md doesn't say so. A § in Windows-1252, as a
  spreadsheet may save it, is enough.
- Dense shading is slow at high resolutions. A page of 50% dither with 24 boxes took 2 s at 300 dpi,
  10 s at 600 and 79 s at 1200, with other jobs running.

### What else I tried, and found no bug in

- 1,500 hasty boxes on names, at 150 to 600 dpi and any angle, in plain, bold, italic and heavy type,
  underlined, struck out, in cells and on combs. Five left ink with no check: two of "Émile", and three
  with up to 4 pixels of "Jill" where a rule crossed it.
- 2,500 boxes on rules alone. Straight rules, ends, corners, crossings and grids never enlarged a bar.
  Rounded corners, a comb's teeth and a one-row table's divider did, and were always sent for checking.
  So were barcodes.
- About 4,500 random runs with the extremes of each limit. None crashed, or changed a pixel outside
  its reported bars. A filing of 20,000 small pages took 2 s, and a form at 2400 dpi 4 s.
- Boxes with a byte-order mark, CR LF, blank lines, a repeated heading row, odd numbers, and formulas or
  markup as codes. Two stray quotes do still swallow a box if a lone CR is all that ends the line between
  them, but I know of nothing that writes such a file.
- Scans that are cut short, repeated, linked or piped, an `--out` that exists or is a link, two runs
  into one folder at once, and a run after an interrupted one.

All pages were drawn, and none was a real scan. I had no PDF viewer or browser.

## 2027-01-09, a second review, at 1136c9c

The code is as it was above, so bugs 1 and 2 are still open.

### Bugs, worst first

**3. At 200 dpi, shading with 5-pixel gaps isn't sent for checking, and clipped text in it stays
readable.** This draws "4471" on level hairlines, and boxes its bottom four rows:

    python3 - > tmp/shaded.pbm <<'END'
    font = open('src/font.txt').read().split('\n')
    def digit(u, v):
        return 0 <= u < 24 and 0 <= v < 7 and u % 6 < 5 and font[9 + v][int('4471'[u // 6]) * 6 + u % 6] == '#'
    print('P1 340 200', *(int(y % 6 == 3 or digit(x // 2 - 50, y // 2 - 50)) for y in range(200) for x in range(340)))
    END
    printf 'page,x,y,width,height,angle,code\n1,98,110,50,7,0,B6\n' > tmp/shaded.csv
    tmp/redact --boxes tmp/shaded.csv --out tmp/shaded --dpi 200 --dots tmp/shaded.pbm

- Right: the note `shading`, "1 to check" and exit code 1. NOTES.md says that the clerk is asked to check
  shading "with gaps of up to an eighth of a letter". The letter size is 43, and 5 is less than 43 / 8.
- Seen: `1 page, 1 blackout, 0 to check` and exit code 0. The notes are `rule_left_out room_for_code`, and
  the number can be read above the bar in review/0001.png. With 4-pixel gaps (`y % 5`), it's checked.
- In DejaVu type of 7 to 12 points, on level, upright or crossed lines, 52 of 1,440 hasty boxes left ink
  with no check, up to 72% of the word. With 4-pixel gaps, none of 1,440 did.
- The note is also missing for 5-pixel gaps at 204 dpi, as in a fax, and for 13-pixel gaps at 500 dpi.
  The limit is right at 150, 300 and 400 dpi.

**4. A bump on a slanted rule can enlarge a bar.** This is minor, since here it's by one pixel, and the
bar is checked. Here's a rule 3 pixels thick that drops 1 in 10, with one bump 4 pixels tall:

    python3 -c "print('P1 600 300', *(int(-4 * (316 <= x < 319) <= y - 150 - x // 10 < 3)
      for y in range(300) for x in range(600)))" > tmp/bump.pbm
    printf 'page,x,y,width,height,angle,code\n1,200,178,200,40,0,B6\n' > tmp/bump.csv
    tmp/redact --boxes tmp/bump.csv --out tmp/bump tmp/bump.pbm

- Right: the bar is the box, with a `top` of 0. By NOTES.md, bumps of up to four pixels "don't enlarge a
  bar", and neither of rule 4's exceptions applies.
- Seen: a `top` of -1, and the note `over_ink`. I drew 1,920 such pages, with other slopes, thicknesses
  and places for the bump, and the bar grew on 127.

### For the owner to decide

These follow the rules as they're written, but could hurt. The type is 12-point DejaVu Serif at 300 dpi,
with `--dots`, unless it's said otherwise. **None in the first two lists asked for a check.**

Private text is left showing, or can be guessed:
- **A box in the wrong place passes if it touches a rule or one speck.** A box one row too low on a form,
  on the empty line under "Helen Price", leaves the whole name. So does one on blank paper with a single
  black pixel. Scans have specks, so should `no_ink` mean that the box touches no letter?
- **Pale type that was dithered isn't followed,** since its letters are loose dots. With "HELEN PRICE" in
  25% gray and a box on its lower half, the tops stay, in each of three kinds of dither. In a halftone
  they stay at 40% too. README.md doesn't warn against dithered scans.
- **The next word gives away the length that `--round` hides.** With `--round 200` and no `--dots`, "Lee",
  "Price" and "Harold" get the same bar, but it's followed by "tified", "stified" and "testified". That
  places each name's end exactly. Should README.md say so?
- **Lines just too far apart for shading can still swallow letters.** At 200 dpi, with gaps of 6 or 7
  pixels, 31 of 2,880 boxes left ink. At 300 dpi, with gaps of 8 to 10, none of 4,320 did.

Public text is hidden:
- **A box that grazes public letters takes them whole,** as README.md allows. One that runs 2 pixels into
  "19,000" leaves "9,000". One that's a pixel into "was not guilty", on the line above, leaves "uilty".
  Should a letter that's barely touched ask for a check?
- **In small print, `--dots` takes whole letters for dots.** At 6 points, or 7 condensed, a box that ends
  4 pixels past the name in "Hamilton no money" leaves "o money". README.md warns only of punctuation
  and specks.
- **A second run over burned pages can cut an earlier code.** A box on "Lee" with `--round 200` turned the
  `(b)(7)(C)` in the next bar into `(7)(C)`.

Less serious:
- A box that's listed twice, as when two lists are joined, shows as one bar and counts as 2 in the
  public index.
- A code such as `B6,-x` is listed as `B6,'-x` in both tables. NOTES.md tells only of a ' before a code.

### What else I tried, and found no bug in

- 4,000 boxes on small, heavy or struck-out type, at 100 to 600 dpi. Seven left ink with no check, all in
  type of at most 7 points at 150 dpi or less.
- 5,000 boxes on names in hatching, dot screens, bands and scrawls, or white on black. At 300 dpi and up,
  one left ink with no check, under a band that struck most of it out. Below that, 35 did, in lines or
  bands.
- Rules along a page's edge, a skewed scan's black wedges, rules up to a letter thick, and rules of just
  twice the letter size. None enlarged a bar.
- 400 pages of odd sizes, filed under three limits. Every part's table of objects, images and size, and
  the index, were right, and libpng read each review picture as its page.
- A part of 4.7 GB (32 s), a page of 100,000 by 100,000 pixels (8 s), 200,000 boxes on one page (19 s), and
  boxes over whole black or noisy pages at 600 dpi (5 s).
- Odd names and forms for `--out` and the scans, a link where the hidden folder goes, a limit on a file's
  size, closed standard streams, and a pipe that stalls for two minutes.
- Line numbers after remarks of several lines, rows with too many or too few cells, and PBMs with
  comments, CR LF, padding or both kinds of page. Each was read rightly or refused.

Again, no page was a real scan, and I had no PDF viewer or browser.
