import ./geometry { Shape }

fn set_cell(edit store: Store<Int>, x: Int, y: Int, value: Int) {
  id = store.layout.tile_at(x, y) else panic("the cell is outside the grid")
  var tile = store.tile(id, Loan.new(1))
  tile.set(x, y, value)
  store.put(id, tile.patch)
}

test "a tile waits for a refresh once, however often its halo goes stale" {
  edges = Edges.all<Int>(:wrap)
  layout = Layout.new(Shape { width: 9, height: 9, tile_width: 3, tile_height: 3 }, edges)
  var store = Store<Int>.new(layout, edges, (_, _) => 0)

  // The second round checks that a refresh lets the tile be listed again.
  for round in 1..=2 {
    for value in [round, 0, 10 * round] {
      set_cell(edit store, 2, 4, value)
      set_cell(edit store, 6, 4, value)
    }

    expect store.to_refresh == [TileId { column: 1, row: 1 }]
    expect store.refresh().size == 2 and store.to_refresh.is_empty()
  }
}
