import halogrid { Edges, Problem, Tile }
import sim
import tasks
import ./helpers { change, id, numbered, square }

test "a stencil sees the old values, in the tile and in its halo" {
  var grid = numbered(square(3, each(1, 2, 3)))
  grid.step(cell => cell.at(-1, -1))
  expect grid.cells() == [33, 31, 32, 13, 11, 12, 23, 21, 22]
}

test "tiles that were all taken out can be updated and handed back one at a time" {
  var grid = numbered(square(3, 2))
  var tiles = grid.take_all()
  while tiles.pop() is some(taken) {
    var tile = taken
    tile.update(cell => cell.at(-1, -1))
    grid.hand_back(tile)
  }

  expect grid.cells() == [33, 31, 32, 13, 11, 12, 23, 21, 22]
}

test "tiles can be updated at the same time" {
  var grid = numbered(square(9, 2)), in_order = numbered(square(9, 9))
  for _ in 0..3 {
    var tiles = grid.take_all()
    tiles.parallel_each((_, edit tile) => tile.update(cell => cell.at(1, 0) - cell.at(-1, 1)))
    for tile in take tiles { grid.hand_back(tile) }
    grid.exchange()
    in_order.step(cell => cell.at(1, 0) - cell.at(-1, 1))
  }

  expect grid.cells() == in_order.cells()
}

test "a loan's second update is refused as its second, though the first left a mirror stale" {
  var grid = numbered(square(2, 2), Edges.all(:mirror))
  var tile = grid.take_out(id(0, 0))
  tile.update(cell => cell.at(0, 0) + 1)
  expect tile.update(cell => cell.at(0, 0) + 1) fails Problem.already_updated(id(0, 0))
  expect tile.get(0, 0) == 12
}

test "a step over a stale halo is refused before any tile is changed" {
  var grid = numbered(square(9, 3))
  change(edit grid, 5, 7, 0)
  before = grid.cells()
  expect grid.step(_ => 0) fails :stale_halo(id(2, 2))
  expect grid.cells() == before and grid.exchange().size == 1
}

test "a step draws no random number, so it needs no grant" {
  var grid = numbered(square(4, 2))
  grid.step(cell => cell.at(1, 0))
  expect Random.below.calls.is_empty()
}

test "a stencil that has effects is asked about each cell once, and each answer is stored" {
  var grid = numbered(square(5, each(1, 2, 5))), asked = List<(Int, Int)>()
  grid.step(cell => {
    asked.push((cell.x, cell.y))
    asked.size
  })

  expect asked.size == 25
  for at, (x, y) in asked { expect grid.get(x, y) == at + 1 }
}

test "take_all takes nothing if a tile is out" {
  var grid = numbered(square(4, 2))
  tile = grid.take_out(id(1, 1))
  expect grid.take_all() fails :tile_is_out(id(1, 1))
  grid.hand_back(tile)
  expect grid.take_all().map(each => each.id) == grid.tile_ids()
}

data TooHot { x: Int, y: Int }

test "a stencil that fails leaves the tile as it was" {
  var grid = numbered(square(2, 2))
  var tile = grid.take_out(id(0, 0))
  expect tile.update(cell => if cell.at(0, 0) > 20 {
    fail TooHot { x: cell.x, y: cell.y }
  } else {
    0
  }) fails TooHot { x: 0, y: 1 }

  expect tile.get(0, 0) == 11
}

test "a stencil that reaches beyond the halo panics, even if the tile has that cell" {
  sim.allow_panics(1)
  (dx, dy) = each((2, 0), (-2, 0), (0, 2), (0, -2))
  expect tasks.isolated(() => {
    var grid = numbered(square(5, 5))
    grid.step(cell => if cell.x == 2 and cell.y == 2 { cell.at(dx, dy) } else { 0 })
  }) fails tasks.StopReport { .. }
}

// Returns the Problem that stopped the update, if one did.
fn add_from_right(edit tile: Tile<Int>, other: Tile<Int>) -> Problem? {
  tile.update(cell => cell.at(0, 0) + other.get(cell.x + 1, cell.y)) catch e { return e }
  none
}

test "a stencil can read another field's tile, and a stale read there can be caught" {
  var heat = numbered(square(4, 2)), flow = numbered(square(4, 2))
  change(edit flow, 2, 0, 0)
  var tiles = heat.take_all()
  expect add_from_right(edit tiles[0], flow.take_out(id(0, 0))) == :stale_halo(id(0, 0))
  expect tiles[0].get(0, 0) == 11
  expect add_from_right(edit tiles[2], flow.take_out(id(0, 1))) is none
  expect tiles[2].get(1, 2) == 32 + 33
}

test "whatever a stencil fails with reaches the caller's catch" (problem: Problem, is_hot: Bool) {
  var grid = numbered(square(2, 2))
  var tile = grid.take_out(id(0, 0))
  tile.update(cell => {
    if cell.y == 0 { return 0 }
    if is_hot { fail TooHot { x: cell.x, y: cell.y } }
    fail problem
  }) catch e {
    match e {
      TooHot(hot) => expect is_hot and hot == TooHot { x: 0, y: 1 }
      Problem(caught) => expect not is_hot and caught == problem
    }

    expect tile.get(0, 0) == 11
    return
  }

  panic("the failure was lost")
}
