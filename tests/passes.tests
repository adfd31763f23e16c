// A blur in two passes, across and then down, needs a loan for each.

import halogrid { Edges, Grid, Problem, Shape, Window }
import ./helpers { square }

// Returns a grid that holds 90 at (1, 1), and 0 elsewhere.
fn spot(shape: Shape = square(4, 2), edges: Edges<Int> = Edges.all(:constant(0))) -> Grid<Int> {
  Grid.new(shape, edges, (x, y) => if x == 1 and y == 1 { 90 } else { 0 })
}

fn across(cell: Window<Int>) -> Int { (cell.at(-1, 0) + cell.at(0, 0) + cell.at(1, 0)) / 3 }

fn down(cell: Window<Int>) -> Int { (cell.at(0, -1) + cell.at(0, 0) + cell.at(0, 1)) / 3 }

test "a second pass is refused in the same round, and leaves no seams in the next" {
  var grid = spot()
  for taken in take grid.take_all() {
    var tile = taken
    tile.update(across)  // This changes nothing in the lower two tiles.
    expect tile.update(down) fails Problem.already_updated(tile.id)
    grid.hand_back(tile)
  }

  expect grid.cells() == [0, 0, 0, 0, 30, 30, 30, 0, 0, 0, 0, 0, 0, 0, 0, 0]
  expect grid.exchange().size == 6

  for taken in take grid.take_all() {
    var tile = taken
    tile.update(down)
    grid.hand_back(tile)
  }

  expect grid.cells() == [10, 10, 10, 0, 10, 10, 10, 0, 10, 10, 10, 0, 0, 0, 0, 0]
  expect grid.exchange().size == 12
}
