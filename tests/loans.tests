import ./helpers { id, numbered, square }

test "a tile is out to one holder at a time" {
  var grid = numbered(square(4, 2))
  tile = grid.take_out(id(0, 1))
  expect grid.take_out(id(0, 1)) fails :tile_is_out(id(0, 1))
  grid.hand_back(tile)
  expect grid.take_out(id(0, 1)).id == id(0, 1)
}

test "only a tile that the grid has can be taken out" {
  var grid = numbered(square(4, 2))
  missing = each(id(2, 0), id(0, 2), id(-1, 1), id(1, -1), id(0, Int.max_value()))
  expect grid.take_out(missing) fails :no_such_tile(missing)
}

test "a grid refuses a tile that it didn't lend" {
  var grid = numbered(square(4, 2)), other = numbered(square(4, 2))
  expect grid.hand_back(other.take_out(id(0, 0))) fails :not_on_loan(id(0, 0))
}
