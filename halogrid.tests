// Tests of the grid's own bookkeeping. Those of what a user sees are in tests/.

fn set_cell(edit grid: Grid<Int>, x: Int, y: Int, value: Int) {
  var tile = grid.take_out(grid.tile_at(x, y) else panic("the cell is outside the grid"))
  tile.set(x, y, value)
  grid.hand_back(tile)
}

test "a tile waits for a refresh once, however often its halo goes stale" {
  shape = Shape { width: 9, height: 9, tile_width: 3, tile_height: 3 }
  var grid = Grid<Int>.new(shape, Edges.all(:wrap), (_, _) => 0)

  // The second round checks that an exchange lets the tile be listed again.
  for round in 1..=2 {
    for value in [round, 0, 10 * round] {
      set_cell(edit grid, 2, 4, value)
      set_cell(edit grid, 6, 4, value)
    }

    expect grid.to_refresh == [TileId { column: 1, row: 1 }]
    expect grid.exchange().size == 2 and grid.to_refresh.is_empty()
  }
}
