import system { FakeLog, FakeStdout }
import ../tests/helpers { HaloWidth, Length, across, change, keep, numbered, rod, shape_of, square }

data Broke {}

fn across_unless_at(cell: Window<Int>, x: Int, y: Int) -> Int {
  if cell.x == x and cell.y == y { fail Broke {} }
  across(cell)
}

test "the example fails once, and ends with the cells of one step" {
  var stdout = FakeStdout.new()
  expect (with Console = edit stdout, Log = FakeLog.new() { main() }) == 0
  expect stdout.out.utf8_lossy() == "too steep at x = 3\n[0, 30, 30, 30, 0, 0]\n"
}

test "wherever a round fails on the rod, and however often, the retry makes one step" {
  var grid = rod([0, 0, 90, 0, 0, 0])
  x = each(3, 0, 1, 2, 4, 5)
  for _ in 0..each(1, 2) {
    expect try_round(edit grid, cell => across_unless_at(cell, x, 0)) fails Broke {}
    recover(edit grid)
    expect grid.cells() == [0, 0, 90, 0, 0, 0]
    expect grid.tiles_out().is_empty() and grid.exchange().is_empty()
  }

  expect try_round(edit grid, across).size == 3 and grid.cells() == [33, 30, 30, 30, 0, 0]
  try_round(edit grid, across)
  expect grid.cells() == [54, 31, 30, 20, 10, 0]
}

// It changes every cell, so a tile that gets a second update always shows.
fn grow(cell: Window<Int>, reach: Int) -> Int {
  1 + cell.at(0, 0) + cell.at(reach, -reach).floor_mod(7) + cell.at(-reach, reach).floor_mod(5)
}

// The advance is refused if a halo is stale, and computes any tile that has changed.
test "on any grid, recovering undoes a failed round, and the retry makes one step" (
  size: (Length, Length),
  tile_size: (Length, Length),
  halo: HaloWidth,
  edges: Edges<Int>,
  failures: List<(u8, u8)>,
) {
  shape = shape_of(size, tile_size, halo)
  var grid = numbered(shape, edges), untouched = numbered(shape, edges)
  grid.start_run(keep)
  grid.advance(1)
  for (x, y) in failures {
    expect try_round(edit grid, cell => {
      if cell.x == x % size.0 and cell.y == y % size.1 { fail Broke {} }
      grow(cell, halo)
    }) fails Broke {}

    recover(edit grid)
    expect grid.cells() == untouched.cells() and grid.tiles_out().is_empty()
    expect grid.advance(1).tiles_computed == 0
  }

  expect try_round(edit grid, cell => grow(cell, halo)) == untouched.step(cell => grow(cell, halo))
  expect grid.cells() == untouched.cells()
}

test "a round that meets a stale halo, in any tile, can be retried too" {
  var grid = numbered(square(6, 2))
  change(edit grid, each(0..6), each(0..6), 0)
  var exchanged = copy grid
  exchanged.exchange()

  expect try_round(edit grid, across) fails Problem.stale_halo(_)
  recover(edit grid)
  expect grid.cells() == exchanged.cells() and grid.exchange().is_empty()
  expect try_round(edit grid, across) == exchanged.step(across)
  expect grid.cells() == exchanged.cells()
}

test "a retry on a picture gives every pixel of one step" {
  var picture = Grid<Int>.new(square(512, 64), Edges.all(:wrap), (x, y) => {
    (31 * x * x + 17 * y * y + 7 * x * y) % 256
  })

  var stepped = copy picture
  stepped.step(across)
  expect try_round(edit picture, cell => across_unless_at(cell, 300, 300)) fails Broke {}
  recover(edit picture)
  try_round(edit picture, across)
  expect picture.get(0, 0) == 20 and picture.get(300, 300) == 175
  expect picture.cells() == stepped.cells()
}

test "a run that had settled sees nothing of a failed round" {
  var grid = rod()
  grid.start_run(across)
  expect grid.advance(1000).is_settled and grid.cells() == [80, 62, 46, 32, 20, 9]
  expect try_round(edit grid, cell => across_unless_at(cell, 5, 0) + 1) fails Broke {}
  recover(edit grid)
  report = grid.advance(100)
  expect report.steps == 1 and report.is_settled and report.tiles_computed == 0
  expect grid.cells() == [80, 62, 46, 32, 20, 9]
}
