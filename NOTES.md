# Notes

## Open questions
- **Which file formats?** The spec names none. Pages are read and written as PBM, the plain one-bit
  format that scanning and PDF tools convert to and from, and boxes come in a CSV file.
- **How large is a letter, and how long is a rule?** A PBM has no resolution, so the clerk gives a
  letter's size in pixels. A rule is ink that runs straight for twice that size.
- **What of ink that is neither,** such as a signature or letters that have run together? Hiding too
  little is the worse mistake, so it's covered to one letter's size from the box, and the clerk is
  asked to check it if it goes on.

## Rules that must always hold
1. Nothing of the scan survives under a blackout: each pixel there depends only on the bar and its
   code.
2. Pixels outside the reported blackouts never change.
3. A blackout covers all of its box, and the whole of each letter-sized mark that the box touches.
4. A long table rule never enlarges a blackout.
5. With rounding, words that start at the same place and round to the same length get bars of the
   same length, in the same place.
6. No box is ever skipped. Either every box is burned, or no pages are written.
