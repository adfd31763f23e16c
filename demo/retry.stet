import halogrid { Cell, Edges, Grid, HaloCopy, Problem, Shape, Window }

fn try_round<T: Cell, E>(
  edit grid: Grid<T>,
  stencil: fn(Window<T>) -> T fails E | Problem,
) -> ignorable List<HaloCopy> {
  var tiles = grid.take_all()
  for edit tile in tiles { tile.update(stencil) }

  // Every update has succeeded, and only now does the grid change.
  for tile in take tiles { grid.hand_back(tile) }
  grid.exchange()
}

fn recover<T: Cell>(edit grid: Grid<T>) {
  for id in grid.tiles_out() { grid.recall(id) }
  grid.exchange()
}

data TooSteep { x: Int }

fn spread(cell: Window<Int>, limit: Int) -> Int {
  if cell.at(-1, 0) - cell.at(0, 0) > limit { fail TooSteep { x: cell.x } }
  (cell.at(-1, 0) + cell.at(0, 0) + cell.at(1, 0)) / 3
}

fn main() {
  shape = Shape { width: 6, height: 1, tile_width: 2, tile_height: 1, halo: 1 }
  var rod = Grid<Int>.new(shape, Edges.all(:constant(0)), (x, _) => if x == 2 { 90 } else { 0 })

  try_round(edit rod, cell => spread(cell, 50)) catch TooSteep(steep) {
    Console.print("too steep at x = {steep.x}")
    recover(edit rod)
    try_round(edit rod, cell => spread(cell, 100))
  }

  Console.print("{rod.cells()}")
}
