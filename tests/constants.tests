import halogrid { Edges, Grid, Problem, Shape, Side }
import ./helpers { across, change, id, keep, numbered, padded_rows, rod, square }

// Three tiles of one cell, of which only the left edge is a constant.
fn three_cells(halo: Int) -> Grid<Int> {
  shape = Shape { width: 3, height: 1, tile_width: 1, tile_height: 1, halo }
  edges = Edges<Int> { left: :constant(1), right: :mirror, top: :repeat, bottom: :repeat }
  Grid<Int>.new(shape, edges, (x, _) => 10 * (x + 1))
}

test "a heater that is turned off changes no cell, and causes no copy" {
  var grid = rod()
  for _ in 0..3 { grid.step(across) }
  expect grid.cells() == [51, 18, 3, 0, 0, 0]
  grid.set_constant(:left, 0)
  expect grid.cells() == [51, 18, 3, 0, 0, 0] and grid.exchange().is_empty()
  expect grid.step(across).size == 3 and grid.cells() == [23, 24, 7, 1, 0, 0]
  expect grid.step(across).size == 3 and grid.cells() == [15, 18, 10, 2, 0, 0]
}

test "the next step computes from a new constant, with no exchange" {
  var grid = rod()
  grid.set_constant(:left, 30)
  expect grid.step(across).size == 0 and grid.cells() == [10, 0, 0, 0, 0, 0]
  grid.set_constant(:left, 60)
  expect grid.step(across).size == 1 and grid.cells() == [23, 3, 0, 0, 0, 0]
  grid.set_constant(:left, 90)
  expect grid.step(across).size == 2 and grid.cells() == [38, 8, 1, 0, 0, 0]
}

test "corners follow their rule, and the other edges keep their constants" {
  edges = Edges { ..Edges.all<Int>(:constant(1)), bottom: :wrap }
  var grid = Grid<Int>.new(square(4, 2), edges, (_, _) => 0)
  grid.set_constant(:left, 7)
  first = grid.take_all()
  expect first.all(tile => tile.is_fresh())
  expect first[0].get(-1, each(0, 2)) == 7
    and first[0].get(-1, -1) == 1
    and first[0].get(0, -1) == 1
  expect first[2].get(-1, 4) == 7 and first[2].get(0, 4) == 0
  expect first[1].get(4, 0) == 1
  for tile in take first { grid.hand_back(tile) }

  grid.set_constant(:top, 8)
  second = grid.take_all()
  expect second[0].get(-1, -1) == 8 and second[0].get(0, -1) == 8 and second[0].get(-1, 0) == 7
  expect second[1].get(4, -1) == 8 and second[1].get(4, 0) == 1
}

test "a new constant reaches a tile that is far from the edge, if its halo does" {
  var grid = three_cells(halo: 4)
  grid.set_constant(:left, 7)
  tile = grid.take_out(id(2, 0))
  expect tile.get(-1, 0) == 7 and tile.get(-2, 0) == 7 and tile.get(-2, -4) == 7
  expect tile.get(0, 0) == 10 and tile.get(3, 0) == 30 and tile.get(6, 0) == 10
}

test "an edge that has no constant is refused by name, even with no halo" {
  var grid = three_cells(halo: each(4, 0))
  expect grid.set_constant(:right, 7) fails Problem.no_constant(:right)
  expect grid.set_constant(:top, 7) fails Problem.no_constant(:top)
  expect grid.cells() == [10, 20, 30]
  grid.set_constant(:left, 7)
  expect grid.cells() == [10, 20, 30]

  side = each(Side.all)
  var wrapped = numbered(square(2, 1))
  expect wrapped.set_constant(side, 7) fails Problem.no_constant(side)
}

expect Problem.no_constant(:top).text()
  == "the top edge wraps, mirrors or repeats, so it has no constant to change"

test "a stale halo stays stale, and the exchange lists only its copy" {
  var grid = rod()
  change(edit grid, 2, 0, 9)
  grid.set_constant(:left, 7)
  tile = grid.take_out(id(0, 0))
  expect tile.get(-1, 0) == 7
  expect tile.get(2, 0) fails :stale_halo(id(0, 0))
  grid.hand_back(tile)
  expect grid.exchange().map(made => (made.from, made.to)) == [(id(1, 0), id(0, 0))]
}

test "a tile that is out keeps the old constant, and neither its work nor the new one is lost" {
  var grid = rod()
  var tile = grid.take_out(id(0, 0))
  grid.set_constant(:left, 7)
  grid.set_constant(:top, 8)
  expect tile.get(-1, 0) == 100
  tile.update(across)
  grid.hand_back(tile)
  expect padded_rows(grid.take_out(id(0, 0))) == [[8, 8, 8, 8], [7, 33, 0, 0], [0, 0, 0, 0]]
}

test "a round that is under way finishes with the old constant, and the next has the new one" {
  var grid = rod()
  var tiles = grid.take_all()
  expect grid.set_constant(:left, 0) succeeds
  for edit tile in tiles { tile.update(across) }
  for tile in take tiles { grid.hand_back(tile) }
  expect grid.cells() == [33, 0, 0, 0, 0, 0]
  grid.exchange()
  grid.step(across)
  expect grid.cells() == [11, 11, 0, 0, 0, 0]
}

test "a tile that is recalled has the new constant when it's next taken" {
  var grid = rod()
  _ = grid.take_out(id(0, 0))
  grid.set_constant(:left, 7)
  grid.recall(id(0, 0))
  expect grid.take_out(id(0, 0)).get(-1, 0) == 7
}

test "a copy of a grid has constants of its own, and either takes back a tile that was out" {
  var grid = rod()
  tile = grid.take_out(id(0, 0))
  var twin = copy grid
  twin.set_constant(:left, 7)
  is_twin = each(false, true)
  if is_twin { swap(edit grid, edit twin) }
  grid.hand_back(tile)
  expect grid.take_out(id(0, 0)).get(-1, 0) == if is_twin { 7 } else { 100 }
}

test "a new constant wakes just the tiles of a settled run that show it, and the same one none" {
  var grid = rod()
  grid.set_constant(:left, 0)
  grid.start_run(across)
  expect grid.advance(100).is_settled
  grid.set_constant(:left, 0)
  expect grid.advance(1).tiles_computed == 0
  grid.set_constant(:left, 30)
  expect grid.advance(1).tiles_computed == 1 and grid.cells() == [10, 0, 0, 0, 0, 0]
}

test "a constant of NaN that stays isn't a change, and a zero that changes its sign is" {
  (was, now, due) = each((0.0 / 0.0, 0.0 / 0.0, 0), (0.0, -0.0, 2))
  var grid = Grid<F64>.new(square(4, 2), Edges.all(:constant(was)), (_, _) => 1.0)
  grid.start_run(keep)
  grid.advance(1)
  grid.set_constant(:right, now)
  expect grid.advance(1).tiles_computed == due
  expect grid.take_out(id(1, 0)).get(4, 0).bits() == now.bits()
}
