// How refusals read.

import halogrid { Problem, Shape }
import ./helpers { id, numbered, rod }

fn refusal(call: fn() fails Problem) -> Text {
  call() catch e { return e.text() }
  panic("the call wasn't refused")
}

test "a refused shape says what a grid needs" {
  shape = rod().shape
  expect refusal(() => { _ = numbered(Shape { ..shape, width: 0 }) })
    == "a grid and its tiles need sizes of 1 or more, and a halo of 0 or more"
  expect refusal(() => { _ = numbered(Shape { ..shape, halo: 1 << 25 }) })
    == "the tiles and their halos would have more than 2^48 cells"
}

test "a refusal about a loan names the tile" {
  var grid = rod()
  expect refusal(() => { _ = grid.take_out(id(3, 0)) }) == "the grid has no tile (3, 0)"
  expect refusal(() => grid.recall(id(2, 0))) == "tile (2, 0) isn't on loan from this grid"
  _ = grid.take_out(id(1, 0))
  expect refusal(() => { _ = grid.exchange() })
    == "tile (1, 0) is out, and has to be handed back first"
}

test "a refused read or write names the position" {
  var grid = rod()
  var tile = grid.take_out(id(1, 0))
  expect refusal(() => { _ = tile.get(5, 0) }) == "(5, 0) is outside the tile and its halo"
  expect refusal(() => tile.set(4, 0, 1))
    == "(4, 0) isn't one of the tile's own cells, so it can't be set"
}

test "a stale halo's refusal names the tile, and says why it's stale" {
  expect Problem.stale_halo(id(0, 0)).text()
    == "the halo of tile (0, 0) is stale, since its source changed after the last exchange"
}
