import ./pictures { drawn }

test "a mark is followed through corners and back up, and its neighbors stay" {
  var ink = drawn(["#..#.#.#", "#..#.#..", ".##..#.#"]), found = List<Rect>()
  lift(edit ink, [Run { y: 0, from: 2, to: 6 }], mark => found.push(bounds(mark)))
  expect ink == drawn([".......#", "........", ".......#"])
  expect found == [
    Rect { left: 0, top: 0, right: 4, bottom: 3 },
    Rect { left: 5, top: 0, right: 6, bottom: 3 },
  ]
}
