import ./geometry { Shape }

fn set_cell(edit store: Store<Int>, x: Int, y: Int, value: Int) {
  id = store.layout.tile_at(x, y) else panic("the cell is outside the grid")
  var tile = store.tile(id, Loan.new(1))
  tile.set(x, y, value)
  store.put(id, tile.patch)
}

test "a tile waits for a refresh once, however often its halo goes stale" {
  edges = Edges.all<Int>(:wrap)
  layout = Layout.new(Shape { width: 9, height: 9, tile_width: 3, tile_height: 3 }, edges)
  var store = Store<Int>.new(layout, edges, (_, _) => 0)

  // The second round checks that a refresh lets the tile be listed again.
  for round in 1..=2 {
    for value in [round, 0, 10 * round] {
      set_cell(edit store, 2, 4, value)
      set_cell(edit store, 6, 4, value)
    }

    expect store.to_refresh == [TileId { column: 1, row: 1 }]
    expect store.refresh().size == 2 and store.to_refresh.is_empty()
  }
}

fn store_of(edges: Edges<Int>, halo: Int) -> Store<Int> {
  layout = Layout.new(Shape { width: 5, height: 4, tile_width: 2, tile_height: 3, halo }, edges)
  Store<Int>.new(layout, edges, (x, y) => 10 * y + x)
}

test "a new constant gives a new store's patches, and lists just the tiles that it changed" {
  other = each(Edge<Int>.constant(-1), Edge<Int>.wrap, Edge<Int>.mirror, Edge<Int>.repeat)
  (side, halo, value) = (each(Side.all), each(0..7), each(-1, -2))
  var store = store_of(edges_with(side, -1, other), halo)
  (before, expected) = (copy store, store_of(edges_with(side, value, other), halo))
  changed = store.set_constant(side, value)
  ids = store.layout.tile_ids()
  expect ids.all(id => store.patch(id).is_same(expected.patch(id)))
  expect changed == ids.filter(id => not store.patch(id).is_same(before.patch(id)))
}

fn edges_with(side: Side, value: Int, other: Edge<Int>) -> Edges<Int> {
  edges = Side.all.map(each => if each == side { Edge<Int>.constant(value) } else { other })
  Edges { left: edges[0], right: edges[1], top: edges[2], bottom: edges[3] }
}
