import ./pictures { drawn }

test "a mark is followed through corners and back up, and its neighbors stay" {
  var search = Search(drawn(["#..#.#.#", "#..#.#..", ".##..#.#"]), [Run { y: 0, from: 2, to: 6 }])
  var found = List<Rect>()
  while search.next() { found.push(bounds(search.mark)) }
  expect search.ink == drawn([".......#", "........", ".......#"])
  expect found == [
    Rect { left: 0, top: 0, right: 4, bottom: 3 },
    Rect { left: 5, top: 0, right: 6, bottom: 3 },
  ]
}

test "a search that turns to other runs doesn't find a mark again" {
  var search = Search(drawn(["##.#"]), [Run { y: 0, from: 0, to: 1 }])
  expect search.next() and not search.next()
  search.turn_to([Run { y: 0, from: 1, to: 4 }])
  expect search.next() and search.mark == [Run { y: 0, from: 3, to: 4 }]
  expect not search.next()
}
