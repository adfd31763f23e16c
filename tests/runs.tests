import halogrid { Edges, Grid, Problem, Report, Shape, Window }
import ./helpers { across, change, id, numbered, rod, settled_rod, square }

fn from_left(cell: Window<Int>) -> Int { cell.at(-1, 0) }

fn plus(cell: Window<Int>, amount: Int) -> Int { cell.at(0, 0) + amount }

// A row of four tiles, whose run carries a 5 from its left end and off its right.
fn belt() -> Grid<Int> {
  shape = Shape { width: 12, height: 1, tile_width: 3, tile_height: 1 }
  var grid = Grid<Int>.new(shape, Edges.all(:constant(0)), (x, _) => if x == 0 { 5 } else { 0 })
  grid.start_run(from_left)
  grid
}

fn settled_belt() -> Grid<Int> {
  var grid = belt()
  grid.advance(100)
  grid
}

// The cells of a belt that holds one value.
fn only(value: Int, at: Int) -> List<Int> {
  List.filled_by(12, x => if x == at { value } else { 0 })
}

// The two kinds of report, for a grid of one row, whose tiles are named by their columns.
fn unsettled(steps: Int, computed: Int, copies: Int, changed: [Int]) -> Report {
  Report {
    steps,
    is_settled: false,
    tiles_computed: computed,
    halo_copies: copies,
    changed_tiles: changed.map(column => id(column, 0)),
  }
}

fn settled(steps: Int, computed: Int, copies: Int, changed: [Int]) -> Report {
  Report { ..unsettled(steps, computed, copies, changed), is_settled: true }
}

test "an advance settles after a step that changes nothing, which may be the last it allows" {
  var grid = belt()
  limit = each(13, 100, Int.max_value())
  expect grid.advance(limit) == settled(steps: 13, computed: 25, copies: 12, changed: [0, 1, 2, 3])
  expect grid.cells() == List.filled(12, 0)
}

test "an advance that reaches its limit first is unsettled" {
  var grid = belt()
  expect grid.advance(12) == unsettled(steps: 12, computed: 24, copies: 12, changed: [0, 1, 2, 3])
}

test "starting a run and a limit of 0 compute nothing" {
  var grid = belt()
  expect grid.advance(0) == unsettled(steps: 0, computed: 0, copies: 0, changed: [])
  expect grid.cells() == only(5, at: 0)
  expect grid.advance(1).tiles_computed == 4
}

test "only a run's first step computes every tile, and not each advance's" {
  var grid = belt()
  expect grid.advance(1) == unsettled(steps: 1, computed: 4, copies: 0, changed: [0])
  expect grid.advance(1) == unsettled(steps: 1, computed: 1, copies: 1, changed: [0])
  expect grid.advance(1) == unsettled(steps: 1, computed: 2, copies: 2, changed: [0, 1])
  expect grid.advance(1) == unsettled(steps: 1, computed: 2, copies: 1, changed: [1])
  expect grid.advance(1) == unsettled(steps: 1, computed: 2, copies: 1, changed: [1])
  expect grid.cells() == only(5, at: 5)
}

test "a settled run picks up a cell that changed, but not one that was set to the same" {
  var grid = settled_belt()
  expect grid.advance(100) == settled(steps: 1, computed: 0, copies: 0, changed: [])
  change(edit grid, 7, 0, 0)
  expect grid.advance(100) == settled(steps: 1, computed: 0, copies: 0, changed: [])
  change(edit grid, 7, 0, 9)
  expect grid.advance(100) == settled(steps: 6, computed: 9, copies: 4, changed: [2, 3])
  expect grid.cells() == List.filled(12, 0)
}

// Tiles are compared in blocks, and this one has two and a part.
test "a run picks up a change to any one cell of a large tile" {
  var grid = numbered(square(33, 33, halo: 0))
  grid.start_run(plus(_, 0))
  grid.advance(1)
  for at in 0..33 * 33 {
    change(edit grid, at % 33, at / 33, 0)
    expect grid.advance(1).tiles_computed == 1
  }
}

test "a run picks up an ordinary step with another stencil" {
  var grid = settled_belt()
  expect grid.step(cell => if cell.x == 4 { 7 } else { cell.at(0, 0) }).is_empty()
  expect grid.advance(2) == unsettled(steps: 2, computed: 3, copies: 3, changed: [1, 2])
  expect grid.cells() == only(7, at: 6)
}

test "a tile that is put back as it was before the run's last step is computed again" {
  var grid = belt()
  grid.advance(1)
  grid.step(cell => cell.at(1, 0))
  expect grid.cells() == only(5, at: 0)
  expect grid.advance(1) == unsettled(steps: 1, computed: 1, copies: 0, changed: [0])
}

test "a copy of a grid carries on with a run of its own" {
  var grid = settled_belt()
  var twin = copy grid
  change(edit twin, 7, 0, 9)
  expect grid.advance(100) == settled(steps: 1, computed: 0, copies: 0, changed: [])
  expect twin.advance(100) == settled(steps: 6, computed: 9, copies: 4, changed: [2, 3])
}

test "an advance is refused as a step is, but first for a negative limit" {
  var grid = settled_belt()
  var tile = grid.take_out(id(1, 0))
  expect grid.advance(0) fails :tile_is_out(id(1, 0))
  expect grid.advance(-1) fails :negative_limit(-1)
  tile.set(5, 0, 9)
  grid.hand_back(tile)
  expect grid.advance(each(0, 1)) fails :stale_halo(id(2, 0))
  expect grid.advance(Int.min_value()) fails :negative_limit(_)
  expect grid.exchange().size == 1
  expect grid.advance(0) == unsettled(steps: 0, computed: 0, copies: 0, changed: [])
  expect grid.advance(1) == unsettled(steps: 1, computed: 2, copies: 2, changed: [1, 2])
  expect grid.cells() == only(9, at: 6)
}

test "an advance is refused for its limit, then a tile that is out, a stale halo and no run" {
  var grid = rod()
  change(edit grid, 2, 0, 9)
  tile = grid.take_out(id(2, 0))
  expect grid.advance(-1) fails :negative_limit(-1)
  expect grid.advance(1) fails :tile_is_out(id(2, 0))
  grid.hand_back(tile)
  expect grid.advance(1) fails :stale_halo(id(0, 0))
  grid.exchange()
  expect grid.advance(1) fails :no_run
}

test "a constant that is changed and put back wakes the tiles that show it" {
  var grid = settled_rod()
  grid.set_constant(:left, 0)
  grid.set_constant(:left, 100)
  expect grid.advance(100) == settled(steps: 1, computed: 1, copies: 0, changed: [])
  grid.set_constant(:top, 5)
  grid.set_constant(:top, 0)
  expect grid.advance(100) == settled(steps: 1, computed: 3, copies: 0, changed: [])
  expect grid.cells() == [80, 62, 46, 32, 20, 9]
}

test "a change that a later loan undoes needs no exchange, and wakes its tile once" {
  var grid = settled_rod()
  change(edit grid, 2, 0, 0)
  change(edit grid, 2, 0, 46)
  expect grid.advance(100) == settled(steps: 1, computed: 1, copies: 0, changed: [])
  expect grid.advance(100) == settled(steps: 1, computed: 0, copies: 0, changed: [])
}

test "a loan outlasts the end of one run and the start of another" {
  var grid = settled_rod()
  var tile = grid.take_out(id(1, 0))
  tile.set(2, 0, 0)
  grid.end_run()
  grid.start_run(across)
  expect grid.tiles_out() == [id(1, 0)]
  grid.hand_back(tile)
  expect grid.exchange().size == 1
  expect grid.advance(1) == unsettled(steps: 1, computed: 3, copies: 3, changed: [0, 1])
  expect grid.cells() == [80, 47, 31, 17, 20, 9]
}

test "changes that are close enough stop an advance, and are still stored and computed from" {
  var grid = rod()
  grid.start_run(across)
  expect grid.advance(100, (was, now) => (now - was).abs() <= 5)
    == settled(steps: 5, computed: 11, copies: 9, changed: [0, 1])
  expect grid.cells() == [60, 29, 10, 2, 0, 0]
  expect grid.advance(100) == settled(steps: 31, computed: 89, copies: 89, changed: [0, 1, 2])
  expect grid.cells() == [80, 62, 46, 32, 20, 9]
}

fn count_down(cell: Window<Int>) -> Int { max(cell.at(0, 0) - 1, 11) }

test "the test is given the old value first, and only cells that changed have to pass" {
  var grid = numbered(square(2, 2))
  grid.start_run(count_down)
  expect not grid.advance(1, (was, now) => now > was).is_settled
  expect grid.advance(1, (was, now) => now < was).is_settled
  expect not grid.advance(0, (_, _) => true).is_settled
}

fn magnitude(cell: Window<F64>) -> F64 { cell.at(0, 0).abs() }

test "to a run, a NaN that stays isn't a change, and a zero that changes its sign is" {
  var grid = Grid<F64>.new(square(2, 1), Edges.all(:wrap), (x, y) => if x + y == 0 {
    -0.0
  } else {
    0.0 / 0.0
  })

  grid.start_run(magnitude)
  report = grid.advance(100)
  expect report.steps == 2 and report.is_settled and report.changed_tiles == [id(0, 0)]
}

fn blow_up(cell: Window<F64>) -> F64 { cell.at(0, 0) * cell.at(0, 0) - cell.at(1, 0) }

test "a model that blows up to NaNs is reported as settled" {
  shape = Shape { width: 2, height: 1, tile_width: 1, tile_height: 1 }
  var grid = Grid<F64>.new(shape, Edges.all(:wrap), (x, _) => if x == 0 { 1e200 } else { 0.0 })
  grid.start_run(blow_up)
  expect grid.advance(100) == settled(steps: 4, computed: 8, copies: 32, changed: [0, 1])
  expect grid.cells().all(cell => cell.is_nan())
}

fn is_alive_next(cell: Window<Bool>) -> Bool {
  var alive = 0
  for dy in -1..=1 {
    for dx in -1..=1 { alive += Int(cell.at(dx, dy)) }
  }

  // The count includes the cell itself.
  alive == 3 or (alive == 4 and cell.at(0, 0))
}

test "the changed tiles are listed row by row, even if they end as they began" {
  var board = Grid<Bool>.new(square(12, 4), Edges.all(:wrap), (x, y) => y == 0 and x is 11 | 0 | 1)
  before = board.cells()
  board.start_run(is_alive_next)
  expect board.advance(10) == Report {
    steps: 10,
    is_settled: false,
    tiles_computed: 45,
    halo_copies: 80,
    changed_tiles: [id(0, 0), id(2, 0), id(0, 2)],
  }

  expect board.cells() == before
}

test "a second run is refused, and the first carries on" {
  var grid = belt()
  expect grid.start_run(plus(_, 1)) fails :already_running
  grid.advance(1)
  expect grid.cells() == only(5, at: 1)
}

test "a grid outlasts its run, and can start another" {
  var grid = settled_belt()
  for _ in 0..each(1, 2) { grid.end_run() }
  expect grid.advance(1) fails :no_run
  grid.start_run(plus(_, 3))
  grid.advance(2)
  expect grid.cells() == List.filled(12, 6)
}

test "a run draws no random number, so it needs no grant" {
  var grid = numbered(square(4, 2))
  grid.start_run(from_left)
  grid.advance(3)
  grid.end_run()
  expect Random.below.calls.is_empty()
}

test "a run's problems say what's wrong" {
  expect Problem.negative_limit(-2).text()
    == "an advance needs a limit of 0 or more steps, and was given -2"
  expect Problem.no_run.text() == "the grid has no run to advance, so start one first"
  expect Problem.already_running.text() == "the grid already has a run, so end that one first"
}
