# Notes

## Rules that must always hold
1. Nothing of the scan survives under a blackout: each pixel there depends only on the bar and its
   code.
2. Pixels outside the reported blackouts never change.
3. A blackout covers all of its box, and the whole of each letter-sized mark that the box touches.
4. A long table rule never enlarges a blackout, with two exceptions:
   - A rule that's broken, or that wavers more than the rules below allow, is followed as ordinary ink
     there. That can enlarge a bar by up to a letter's size, across or down the page. With `--dots`,
     a crumb of it that's a dot in reach is then covered, like any other dot.
   - A rule's ragged edge may enlarge a bar that has oversized ink to follow too, such as a letter
     that's joined to a rule. That blackout is always sent for checking.
5. With rounding, words that start at the same place and round to the same length get bars of the
   same length, in the same place.
6. No box is ever skipped. Either every box that the clerk gives is burned, or nothing is written.
7. A blackout has the note `covers_neighbor`, and so needs checking, exactly when its word covers some
   of a neighbor. README.md defines both. That includes a word that grew only over a dot.
8. The parts in filing/, in order, show every page exactly once, pixel for pixel as in pages/, and none
   is larger than `--max-bytes`. With or without that, a new part starts rather than pass
   10,000,000,000 bytes, since a PDF's table of objects has ten digits for a position.
9. The filing gives away nothing that's hidden. Two runs with the same options, burned pages and count
   of each code on each page write the same bytes in filing/, whatever was under the bars and however
   the boxes were drawn.
10. `--pdf` changes no page or bar.
11. With `--dots`, every dot in reach is covered whole. README.md defines both.
12. A box that touches only specks and rules always needs checking. README.md defines a speck.

## Other rules

**Following ink**
- Pixels that meet at a corner are one mark.
- Only ink that the box touches is followed, and with `--dots` the dots in reach, even if the box touches
  nothing. Ink that the enlarged bar goes on to touch isn't.

**Table rules and shading**
- A rule's length is measured across or down the page, along an unbroken core that's straight or a little
  bowed. Gaps are never bridged. A shorter line is ordinary ink, even if it's the divider of a table with
  one row, and so is a faint or wavering rule with no such core.
- Ink within two pixels of a rule is its *fringe*, and counts as part of it. Bumps that stick out up to
  two pixels more are its *ragged edge*. That's one pixel at letter sizes under 64, and none under 32. An
  edge with larger bumps counts as wavering. A bump that a box touches has to be checked, and is followed
  only if it leads to a letter or the box has other oversized ink to follow. A stroke that's a few pixels
  taller sometimes passes for a bump, above all on a slant.
- A letter's stroke is followed straight through a rule, so the bar may cover the rule there. If a box
  touches a rule, any letter on that rule within a letter's size of the box has to be checked, since the
  box may have touched a stroke of it that lies along the rule. A bump on a slanted rule may be taken for
  such a letter.
- Solid black and dense shading count as rules. So a bar doesn't grow over the letters in them, and a
  box on nothing else has `no_letter` too. Rules count as shading where they fill a band more than about
  a quarter of a letter wide, with gaps of up to an eighth of a letter, or up to four pixels if that's
  more.

**Bars and codes**
- The length that's rounded is the word's with both margins. So with `--round 100 --margin 5`, lengths
  up to 90 look alike, as do those from 91 to 190. A bar stops at the page's edge, even if its length is
  then not a round one.
- A code is as large as fits, up to letters 56 pixels tall. A bar is made taller, and longer at its far
  end, to hold letters 14 pixels tall at letter size 64, and that scales with it.
- All codes are printed after all bars, so where bars overlap, a pixel depends on each bar that covers
  it, and on their codes.

**What goes in**
- The run is refused if there are no boxes, or a box is wholly off its page or names a missing page.
- Any option but `--boxes` may be repeated, and its last value counts.
- All seven columns of the boxes are required, once each and in any order. Other columns are ignored,
  whatever their headings.
- The boxes are refused if a row's cells of several lines have six commas or more, since that's how a
  box looks between two stray quotes. That includes a real remark. A lone CR ends a line there too.

**What comes out**
- A scan's comments, and the bits that pad its rows, are never written out.
- In blackouts.csv and the index, every cell of a row may be in quotes. The index is sorted by each code
  as the clerk gave it, without any ' that's added, and doesn't count toward `--max-bytes`.
- A page's file or a part's has at least four digits in its name, so past 9,999, sort the names as
  numbers.
- A PDF page's sides are rounded down to a ten-thousandth of a point, and no page is too small.
- A run that's killed leaves a hidden folder, .partial-tree-of-NAME, until the next run into NAME.
