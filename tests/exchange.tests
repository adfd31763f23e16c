import halogrid { Area, Edges, HaloCopy }
import ./helpers { change, id, numbered, padded_rows, square }

fn area(left: Int, top: Int, right: Int, bottom: Int) -> Area { Area { left, top, right, bottom } }

test "an exchange refreshes the one piece that a change reached, and lists it" {
  var grid = numbered(square(9, 3))
  change(edit grid, 2, 4, 0)
  side = area(2, 3, 3, 6)
  expect grid.exchange() == [HaloCopy { from: id(0, 1), source: side, to: id(1, 1), target: side }]
  expect grid.exchange().is_empty()
  expect grid.take_out(id(1, 1)).get(2, 4) == 0
}

test "a corner cell goes to three tiles, on the far sides if the grid wraps" {
  var grid = numbered(square(9, 3))
  change(edit grid, 0, 0, 0)
  from = id(0, 0)
  expect grid.exchange() == [
    HaloCopy { from, source: area(0, 0, 1, 3), to: id(2, 0), target: area(9, 0, 10, 3) },
    HaloCopy { from, source: area(0, 0, 3, 1), to: id(0, 2), target: area(0, 9, 3, 10) },
    HaloCopy { from, source: area(0, 0, 1, 1), to: id(2, 2), target: area(9, 9, 10, 10) },
  ]
}

test "nothing is copied unless a source changed" {
  var grid = numbered(square(9, 3))
  expect grid.exchange().is_empty()
  change(edit grid, 4, 4, 0)   // No halo shows the middle of a tile.
  change(edit grid, 0, 0, 11)  // It had that value already.
  change(edit grid, 8, 8, 0)
  change(edit grid, 8, 8, 99)  // This undoes the line above.
  expect grid.exchange().is_empty()
}

test "a tile refreshes its own halo" {
  var grid = numbered(square(2, 2), Edges.all(:repeat))
  change(edit grid, 0, 0, 0)
  expect grid.exchange().size == 3
  expect padded_rows(grid.take_out(id(0, 0)))
    == [[0, 0, 12, 12], [0, 0, 12, 12], [21, 21, 22, 22], [21, 21, 22, 22]]
}

test "an exchange waits for every tile to be back, and forgets nothing meanwhile" {
  var grid = numbered(square(9, 3))
  change(edit grid, 2, 4, 0)
  tile = grid.take_out(id(2, 2))
  expect grid.exchange() fails :tile_is_out(id(2, 2))
  grid.hand_back(tile)
  expect grid.exchange().size == 1
}

test "a copy of a grid is independent of it" {
  var grid = numbered(square(4, 2))
  var saved = copy grid
  change(edit grid, 1, 0, 0)
  expect not grid.exchange().is_empty() and saved.exchange().is_empty()
  expect saved.take_out(id(1, 0)).get(1, 0) == 12
}

test "copies are listed by the receiving tile, whatever order the changes came in" {
  var grid = numbered(square(9, 3))
  change(edit grid, 4, 5, 0)
  change(edit grid, 4, 3, 0)
  change(edit grid, 5, 4, 0)
  expect grid.exchange().map(made => made.to) == [id(1, 0), id(2, 1), id(1, 2)]
}
