// Pages that the tests of several topics use.
import ../bitmap { Bitmap }
import ../pictures { Patch, large_letter, line_of_letters, noise, page_of, stroke }

// A page of specks, with one letter for a box to touch.
pub fn scan_page(number: u16) -> Bitmap {
  var page = noise(300, 100, number, percent_black: 5)
  for (x, y, width, height) in large_letter(100, 32) { stroke(edit page, x, y, width, height) }
  page
}

pub fn three_pages() -> List<List<Bitmap>> { [[scan_page(1), scan_page(2)], [scan_page(3)]] }

// A page with two letters, which `first_box` and `second_box` cover.
pub fn two_names() -> Bitmap { page_of(80, 32, [(8, 6, 12, 18), (50, 6, 12, 18)]) }

pub const first_box = "1,4,4,20,22,0,A"
pub const second_box = "1,46,4,20,22,0,B"

// The rule's pieces are 14 pixels long, so at letter size 16 they pass for letters.
const broken_rule: List<Patch> = List.filled_by(5, at => (15 * at, 20, 14, 1))

// A box on this letter follows the rule as far as column 43.
pub const letter_on_rule = line_of_letters([18]) + broken_rule

// The mark is 16 pixels long, so it counts as a letter at size 16 and not at 15.
pub fn beside_long_mark() -> Bitmap { page_of(64, 32, letter_on_rule + [(43, 12, 16, 1)]) }
