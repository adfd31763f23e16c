import ./edges { Edges }
import ./geometry { Shape }
import ./layout { Layout }
import ./stencil { Window }

// A run's stencil can't count its calls, so this one panics at any that it shouldn't get.
fn only_in_the_middle(cell: Window<Int>) -> Int {
  if not 3 <= cell.x < 6 { panic("the stencil was called for a skipped tile") }
  if cell.x == 4 { cell.at(0, 0) + 1 } else { 0 }
}

test "the stencil isn't called for a skipped tile" {
  edges = Edges.all<Int>(:constant(0))
  layout = Layout.new(Shape { width: 9, height: 1, tile_width: 3, tile_height: 1 }, edges)
  var store = Store<Int>.new(layout, edges, (_, _) => 0)
  var run = Run<Int>.new(Stencil { answer: only_in_the_middle }, [TileId { column: 1, row: 0 }])
  expect run.advance(edit store, 3, (_, _) => false).tiles_computed == 3
}
