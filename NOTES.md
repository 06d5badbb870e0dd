# Notes

## Rules that must always hold
1. Nothing of the scan survives under a blackout: each pixel there depends only on the bar and its
   code.
2. Pixels outside the reported blackouts never change.
3. A blackout covers all of its box, and the whole of each letter-sized mark that the box touches.
4. A long table rule never enlarges a blackout, with two exceptions:
   - A rule that's broken, or that wavers more than the rules below allow, is followed as ordinary ink
     there. That can enlarge a bar by up to a letter's size, across or down the page. With `--dots`,
     a crumb of it that's a dot in reach is then covered, like any other dot.
   - A rule's ragged edge may enlarge a bar that has oversized ink to follow too, such as a letter
     that's joined to a rule. That blackout is always sent for checking.
5. With rounding, words that start at the same place and round to the same length get bars of the
   same length, in the same place.
6. No box is ever skipped. Either every box that the clerk gives is burned, or nothing is written.
7. A blackout has the note `covers_neighbor`, and so needs checking, exactly when its word covers some
   of a neighbor. README.md defines both. That includes a word that grew only over a dot.
8. The parts in filing/, in order, show every page exactly once, pixel for pixel as in pages/, and none
   is larger than `--max-bytes`. With or without that, a new part starts rather than pass
   10,000,000,000 bytes, since a PDF's table of objects has ten digits for a position.
9. The filing gives away nothing that's hidden. Two runs with the same options, burned pages and count
   of each code on each page write the same bytes in filing/, whatever was under the bars and however
   the boxes were drawn.
10. `--pdf` changes no page or bar.
11. With `--dots`, every dot in reach is covered whole. README.md defines both.
12. A box that touches only specks and rules always needs checking. README.md defines a speck.

## Other rules
- Pages are read and written as PBM, and boxes come in a CSV file.
- A PBM has no resolution, so the clerk gives one for all of the scans. A letter's size is in pixels.
- A rule is ink that spans twice that size, across or down, in a straight line, or one that's a little
  bowed. A shorter line counts as ordinary ink, even if it's the divider of a table with one row.
- A piece of a broken rule that's under twice a letter's size is covered, since it can't be told from a
  letter. So is a faint or wavering rule with no straight, unbroken core. Gaps are never bridged.
- Oversized ink that isn't a rule, such as a signature or letters that have run together, is covered to
  one letter's size from the box, and the clerk is asked to check it if it goes on.
- A box touches a mark if it covers one of its pixels. Pixels that meet at a corner are one mark.
- Only ink that the box touches is followed, and with `--dots` the dots in reach. Ink that the enlarged
  bar goes on to touch isn't.
- A dot is a whole mark, so one that's joined to a rule or to other large ink isn't a dot.
- A box that touches no ink still follows the dots in reach, and is still checked.
- A code that's unreadable only because its bar grew over a dot is still reported.
- `no_letter` comes where `no_ink` would. It changes no bar and removes no other note, so a box on nothing
  but solid black or shading has it too. A box on a bump that leads to a letter doesn't.
- `covers_neighbor` changes no bar. A blackout has it at most once, just before `over_ink`.
- Ink within two pixels of a rule counts as part of it. A letter's stroke is followed straight
  through a rule, so the bar may cover the rule there.
- If a box touches a rule, the clerk is asked to check any letter on that rule within a letter's size of
  the box, since the box may have touched a stroke of it that lies along the rule. A bump on a slanted
  rule may be taken for such a letter.
- Bumps that stick out up to two pixels more are the rule's ragged edge, unless they lead to a letter
  or the box has other ink to follow there. They don't enlarge a bar, but the clerk is asked to check
  those that a box touches. That's one pixel at letter sizes under 64, and none under 32. An edge with
  larger bumps counts as wavering. A stroke that's a few pixels taller sometimes passes for a bump, above
  all on a slant, and is then checked in place of being followed.
- Solid black and dense shading count as rules, and the clerk is asked to check both. Rules count as
  shading where they fill a band more than about a quarter of a letter wide, with gaps of up to an
  eighth of a letter, or up to four pixels if that's more.
- A bar doesn't grow over letters in dense shading. The check is enough, and `--margin` covers them.
- The clerk is also asked to check a code that the page's edge cuts or shrinks.
- A bar that's too small for its code is made taller, and longer at its far end, although that may
  cover public text. The sheet says so.
- The length that's rounded is the word's with both margins. So with `--round 100 --margin 5`, lengths
  up to 90 look alike, as do those from 91 to 190. A word starts where its box does, or at a clipped
  letter or a followed dot before that.
- Rounding leaves a bar's height alone, so that still shows whether a word has tall letters or tails.
- All codes are printed after all bars, so where bars overlap, a pixel depends on each bar that covers
  it, and on their codes. Codes that collide are reported for checking.
- A bar stops at the page's edge, even if its length is then not a round one.
- A code is as large as fits, up to letters 56 pixels tall. Room is made for letters 14 pixels tall at
  letter size 64, and that scales with it.
- The run is refused if there are no boxes, or a box is wholly off its page or names a missing page.
- Any option but `--boxes` may be repeated, and its last value counts.
- All seven columns of the boxes are required, once each and in any order. Other columns are ignored,
  whatever their headings.
- The boxes are refused if a row's cells of several lines have six commas or more, since that's how a
  box looks between two stray quotes. That includes a real remark. A lone CR ends a line there too.
- A page's side or a box's is at most 100,000 pixels, an angle has at most six decimal places, and a
  code at most 200 bytes.
- A scan's comments, and the bits that pad its rows, are never written out.
- In blackouts.csv, a code that a spreadsheet would run as a formula has a ' before it. There and in the
  index, every cell of a row may be in quotes.
- A page's file or a part's has at least four digits in its name, so past 9,999, sort the names as
  numbers.
- A part is never larger than its files in pages/, plus 1%, plus 1,000 bytes a page.
- A PDF page's sides are rounded down to a ten-thousandth of a point. Exactly 200 inches is allowed,
  and no page is too small.
- The index is sorted by each code as the clerk gave it, without any ' that's put before it. The index
  doesn't count toward `--max-bytes`.
- A run that's killed leaves a hidden folder, .partial-tree-of-NAME, until the next run into NAME.
