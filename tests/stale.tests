import halogrid { Edges, Grid }
import ./helpers { change, id, numbered, padded_rows, square }

test "a piece is stale once its source comes back changed, and the other pieces aren't" {
  var grid = numbered(square(9, 3))
  change(edit grid, 2, 4, 0)
  tile = grid.take_out(id(1, 1))
  expect tile.get(2, each(3, 4, 5)) fails :stale_halo(id(1, 1))
  expect tile.get(2, 2) == 33 and tile.get(6, 4) == 57 and tile.get(3, 4) == 54
}

test "a corner goes stale too, even across the grid" {
  var grid = numbered(square(9, 3))
  change(edit grid, 8, 8, 0)
  expect grid.take_out(id(0, 0)).get(-1, -1) fails :stale_halo(id(0, 0))
}

test "a piece stays fresh if its source ends up as it was" {
  var grid = numbered(square(9, 3))
  if each(false, true) { change(edit grid, 2, 4, 0) }
  change(edit grid, 2, 4, 53)
  expect grid.take_out(id(1, 1)).get(2, 4) == 53
}

test "a tile's own change makes its mirror image stale at once" {
  var grid = numbered(square(2, 2), Edges.all(:mirror))
  var tile = grid.take_out(id(0, 0))
  tile.set(0, 0, 0)
  expect tile.get(-1, 0) fails :stale_halo(id(0, 0))
  expect tile.get(-1, -1) fails :stale_halo(id(0, 0))
  expect tile.get(-1, 1) == 21
  grid.hand_back(tile)
  expect grid.take_out(id(0, 0)).get(-1, 0) fails :stale_halo(id(0, 0))
}

test "a tile that is out keeps the halo that it left with, and is stale when it's next taken" {
  var grid = numbered(square(4, 2))
  tile = grid.take_out(id(1, 0))
  change(edit grid, 1, 0, 0)
  expect tile.get(1, 0) == 12
  grid.hand_back(tile)
  expect grid.take_out(id(1, 0)).get(1, 0) fails :stale_halo(id(1, 0))
}

test "a constant edge never goes stale" {
  var grid = numbered(square(1, 1), Edges.all(:constant(7)))
  change(edit grid, 0, 0, 0)
  expect padded_rows(grid.take_out(id(0, 0))) == [[7, 7, 7], [7, 0, 7], [7, 7, 7]]
}

test "a NaN that stays isn't a change, and a zero that changes its sign is" {
  nan = 0.0 / 0.0
  var grid = Grid<F64>.new(square(3, 1), Edges.all(:wrap), (x, _) => if x == 0 { nan } else { 0.0 })
  change(edit grid, 0, 1, nan)
  change(edit grid, 2, 1, -0.0)
  tile = grid.take_out(id(1, 1))
  expect tile.get(0, 1).is_nan()
  expect tile.get(2, 1) fails :stale_halo(id(1, 1))
}
