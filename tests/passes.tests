// A blur in two passes, across and then down, needs a loan for each.

import halogrid { Edges, Grid, Problem, Shape, Tile, Window }
import ./helpers { across, id, padded_rows, square }

// Returns a grid that holds 90 at (1, 1), and 0 elsewhere.
fn spot(shape: Shape = square(4, 2), edges: Edges<Int> = Edges.all(:constant(0))) -> Grid<Int> {
  Grid.new(shape, edges, (x, y) => if x == 1 and y == 1 { 90 } else { 0 })
}

fn down(cell: Window<Int>) -> Int { (cell.at(0, -1) + cell.at(0, 0) + cell.at(0, 1)) / 3 }

fn rows(tile: Tile<Int>) -> List<List<Int>> { padded_rows(tile, halo: 0) }

test "a second pass is refused in the same round, and leaves no seams in the next" {
  var grid = spot()
  for taken in take grid.take_all() {
    var tile = taken
    tile.update(across)  // This changes nothing in the lower two tiles.
    expect tile.update(down) fails Problem.already_updated(tile.id)
    grid.hand_back(tile)
  }

  expect grid.cells() == [0, 0, 0, 0, 30, 30, 30, 0, 0, 0, 0, 0, 0, 0, 0, 0]
  expect grid.exchange().size == 6

  for taken in take grid.take_all() {
    var tile = taken
    tile.update(down)
    grid.hand_back(tile)
  }

  expect grid.cells() == [10, 10, 10, 0, 10, 10, 10, 0, 10, 10, 10, 0, 0, 0, 0, 0]
  expect grid.exchange().size == 12
}

data BadCell {}

test "a stencil that fails doesn't use up the update, and a refused tile is still of use" {
  var grid = spot()
  var tile = grid.take_out(id(0, 0))
  expect tile.update(cell => {
    if cell.x == 1 and cell.y == 1 { fail BadCell {} }
    5
  }) fails BadCell {}

  tile.update(across)
  expect rows(tile) == [[0, 0], [30, 30]]
  expect tile.update(down) fails Problem.already_updated(id(0, 0))
  expect rows(tile) == [[0, 0], [30, 30]]

  expect tile.is_fresh() and tile.get(2, 1) == 0
  tile.set(0, 0, 7)
  expect tile.update(down) fails Problem.already_updated(id(0, 0))
  grid.hand_back(tile)
  expect grid.cells()[..8] == [7, 0, 0, 0, 30, 30, 0, 0]
}

test "a refusal for a stale halo doesn't use up the update" {
  var grid = spot(edges: Edges.all(:mirror))
  var tile = grid.take_out(id(0, 0))
  tile.set(0, 0, 9)
  expect tile.update(across) fails Problem.stale_halo(id(0, 0))
  tile.set(0, 0, 0)
  tile.update(across)
  expect rows(tile) == [[0, 0], [30, 30]]
}

test "each new loan allows an update, whether the last was recalled or handed back" {
  var grid = spot()
  var recalled = grid.take_out(id(0, 0))
  recalled.update(across)
  grid.recall(id(0, 0))

  var returned = grid.take_out(id(0, 0))
  returned.update(across)
  grid.hand_back(returned)

  var tile = grid.take_out(id(0, 0))
  tile.update(down)
  expect rows(tile) == [[10, 10], [10, 10]]
}

test "a new loan's update still needs a fresh halo" {
  var grid = spot(edges: Edges.all(:mirror))
  var returned = grid.take_out(id(0, 0))
  returned.update(across)
  grid.hand_back(returned)

  var tile = grid.take_out(id(0, 0))
  expect tile.update(down) fails Problem.stale_halo(id(0, 0))
}

test "setting a cell doesn't use up the update" {
  var grid = spot()
  var tile = grid.take_out(id(0, 0))
  tile.set(0, 0, 9)
  tile.update(across)
  expect rows(tile) == [[3, 3], [30, 30]]
}

test "a second update is refused at a mirror, with no neighbors and with no halo" {
  var grid = match each(0..3) {
    0 => spot(edges: Edges.all(:mirror))
    1 => spot(square(4, 4))
    else => spot(square(4, 2, halo: 0))
  }

  var tile = grid.take_out(id(0, 0))
  tile.update(cell => cell.at(0, 0) + 1)
  expect tile.update(cell => cell.at(0, 0) + 1) fails Problem.already_updated(id(0, 0))
  expect tile.get(1, 1) == 91
}

test "a second update runs no stencil" {
  var grid = spot(), calls = 0
  var tile = grid.take_out(id(0, 0))
  tile.update(across)
  expect tile.update(cell => {
    calls += 1
    down(cell)
  }) fails Problem.already_updated(id(0, 0))

  expect calls == 0
}

test "the refusal names the tile, and says what to do" {
  expect Problem.already_updated(id(1, 0)).text()
    == "tile (1, 0) was already updated in this loan, so hand the tiles back and exchange first"
}

test "the other tiles that are out don't see a pass that's written by hand" {
  var grid = spot()
  var tiles = grid.take_all()
  tiles[0].set(1, 1, 9)
  for edit tile in tiles { tile.update(across) }
  expect rows(tiles[0]) == [[0, 0], [3, 3]] and rows(tiles[1]) == [[0, 0], [30, 0]]
}

test "a tile that's lent again doesn't see the first pass of a neighbor that's still out" {
  var grid = spot()
  var upper = grid.take_out(id(0, 0)), lower = grid.take_out(id(0, 1))
  upper.update(across)
  lower.update(across)
  grid.hand_back(lower)

  var again = grid.take_out(id(0, 1))
  again.update(down)
  expect rows(again) == [[0, 30], [0, 0]]  // Two rounds would give 10 10 in its first row.
}
