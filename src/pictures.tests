// Small pictures for tests.
import random
import ./bitmap { Bitmap, Run }

// Wide enough for a row to take three words.
pub type SmallSide = Int where 1 <= it <= 150

pub fn blacken(edit picture: Bitmap, x: Int, y: Int) {
  if 0 <= x < picture.width and 0 <= y < picture.height {
    picture.paint(Run { y, from: x, to: x + 1 }, true)
  }
}

// Reads rows in which # is black.
pub fn drawn(rows: [Str]) -> Bitmap {
  var picture = Bitmap(rows[0].size, rows.size)
  for y, row in rows {
    for x, byte in row.bytes {
      if byte == '#' { blacken(edit picture, x, y) }
    }
  }

  picture
}

pub fn noise(width: Int, height: Int, seed: u16, percent_black: Int = 50) -> Bitmap {
  var picture = Bitmap(width, height), rng = random.new(seed)
  for y in 0..height {
    for x in 0..width {
      if rng.below(100) < percent_black { blacken(edit picture, x, y) }
    }
  }

  picture
}

pub fn every_pixel(picture: Bitmap, holds: fn(Int, Int) -> Bool) -> Bool {
  for y in 0..picture.height {
    for x in 0..picture.width {
      if not holds(x, y) { return false }
    }
  }

  true
}
