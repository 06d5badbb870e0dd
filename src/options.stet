// The command line. The comments on `Options` and its fields are the text of `--help`.
import cli
import ./bitmap { Side }
import ./filing { MaxBytes }
import ./pdf { Dpi }
import ./plan { Margin, Style }
import ./sizes { LetterSize }

// Burns blackouts into scanned one-bit pages. Pages count from 1, through all of the PBM scans.
// Exits with 1 if some blackouts need checking, and with 2 if nothing was written.
pub data Options {
  scans: Scans,
  boxes: OneFile,  // a CSV file with the columns page, x, y, width, height, angle and code
  out: cli.File,  // the folder to make, which mustn't exist yet
  dpi: Dpi = 300,  // the scans' resolution
  letter_size: LetterSize?,  // the most pixels that a letter takes, across or down: 64 at 300 dpi
  dots: Bool,  // also cover the dots, accents and specks that are near each word
  margin: Margin = 0,  // pixels to add on every side of each bar
  round: Side = 1,  // lengthen each bar to a multiple of this many pixels
  pdf: Bool,  // also write the pages as PDF, in filing/
  max_bytes: MaxBytes?,  // split the PDF into parts of at most this many bytes
} where pdf or max_bytes is none, "--max-bytes needs --pdf"

type Scans = List<cli.File> where it.size > 0

// If this weren't a list, a second `--boxes` would replace the first, and its boxes would be lost.
type OneFile = List<cli.File> where it.size > 0, "is needed", it.size <= 1, "may be given only once"

pub Options is cli.Cli {
  scans as "SCAN", boxes as "-b --boxes FILE", out as "-o --out FOLDER"
}

pub fn Options.chosen_letter_size(self) -> LetterSize {
  // One that's given wins. Otherwise it's the whole number that's nearest to 64 × dpi / 300.
  claim if @letter_size is some(given) {
    result == given
  } else {
    (300 * result - 64 * @dpi).abs() < 150
  }

  @letter_size else ((64 * @dpi + 150) / 300)
}

pub fn Options.style(self) -> Style {
  Style {
    letter_size: @chosen_letter_size(),
    follows_dots: @dots,
    margin: @margin,
    length_step: @round,
  }
}

// The generated help says that any list can be repeated, which isn't so of `--boxes`.
pub fn print_help(lines: [LogLine]) {
  for line in lines {
    Console.print("{line}".replace("(can be repeated)", "(required)"))
  }
}
