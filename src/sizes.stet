// The sizes of marks, in pixels. The claims spell these out for themselves, so that a slip here
// can't change them too.

// The most pixels that a letter takes, both across the page and down it.
pub type LetterSize = Int where 4 <= it <= 4096

// A dot is at most a quarter of the letter size, both across the page and down it.
pub fn largest_dot(letter: LetterSize) -> Int { letter / 4 }

// How far from a word a dot's nearest pixel may be, for `--dots` to follow it.
pub fn dot_reach(letter: LetterSize) -> Int { letter / 8 }

// A speck is under an eighth of the letter size, both across the page and down it.
pub fn largest_speck(letter: LetterSize) -> Int { (letter - 1) / 8 }
