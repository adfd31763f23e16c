import halogrid { Edges, Grid, Problem, Shape, Window }
import ./helpers { change, id, numbered, square }

fn from_left(cell: Window<Int>) -> Int { cell.at(-1, 0) }

fn plus(cell: Window<Int>, amount: Int) -> Int { cell.at(0, 0) + amount }

// A row of four tiles, whose run carries a 5 from its left end and off its right.
fn belt() -> Grid<Int> {
  shape = Shape { width: 12, height: 1, tile_width: 3, tile_height: 1 }
  var grid = Grid<Int>.new(shape, Edges.all(:constant(0)), (x, _) => if x == 0 { 5 } else { 0 })
  grid.start_run(from_left)
  grid
}

fn settled_belt() -> Grid<Int> {
  var grid = belt()
  grid.advance(100)
  grid
}

// The cells of a belt that holds one value.
fn only(value: Int, at: Int) -> List<Int> {
  List.filled_by(12, x => if x == at { value } else { 0 })
}

test "an advance settles after a step that changes nothing, which may be the last it allows" {
  var grid = belt()
  report = grid.advance(each(13, 100, Int.max_value()))
  expect report.steps == 13 and report.is_settled and report.halo_copies == 12
  expect report.changed_tiles == grid.tile_ids()
  expect grid.cells() == List.filled(12, 0)
}

test "an advance that reaches its limit first is unsettled" {
  var grid = belt()
  report = grid.advance(12)
  expect report.steps == 12 and not report.is_settled and report.halo_copies == 12
}

test "starting a run and a limit of 0 compute nothing" {
  var grid = belt()
  report = grid.advance(0)
  expect report.steps == 0 and not report.is_settled and report.tiles_computed == 0
  expect grid.cells() == only(5, at: 0)
}

test "an advance is refused as a step is, but first for a negative limit" {
  var grid = settled_belt()
  var tile = grid.take_out(id(1, 0))
  expect grid.advance(0) fails :tile_is_out(id(1, 0))
  expect grid.advance(-1) fails :negative_limit(-1)
  tile.set(5, 0, 9)
  grid.hand_back(tile)
  expect grid.advance(each(0, 1)) fails :stale_halo(id(2, 0))
  expect grid.advance(Int.min_value()) fails :negative_limit(_)
  expect grid.exchange().size == 1
  grid.advance(1)
  expect grid.cells() == only(9, at: 6)
}

test "a second run is refused, and the first carries on" {
  var grid = belt()
  expect grid.start_run(plus(_, 1)) fails :already_running
  grid.advance(1)
  expect grid.cells() == only(5, at: 1)
}

test "a grid outlasts its run, and can start another" {
  var grid = settled_belt()
  for _ in 0..each(1, 2) { grid.end_run() }
  expect grid.advance(1) fails :no_run
  grid.start_run(plus(_, 3))
  grid.advance(2)
  expect grid.cells() == List.filled(12, 6)
}

test "a run draws no random number, so it needs no grant" {
  var grid = numbered(square(4, 2))
  grid.start_run(from_left)
  grid.advance(3)
  grid.end_run()
  expect Random.below.calls.is_empty()
}

test "a run's problems say what's wrong" {
  expect Problem.negative_limit(-2).text()
    == "an advance needs a limit of 0 or more steps, and was given -2"
  expect Problem.no_run.text() == "the grid has no run to advance, so start one first"
  expect Problem.already_running.text() == "the grid already has a run, so end that one first"
}
