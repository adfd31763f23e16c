import clock { FakeRandom }
import halogrid { Edges, Grid, Shape, TileId }

fn rod(first: u8) -> Grid<Int> {
  shape = Shape { width: 6, height: 1, tile_width: 2, tile_height: 1, halo: 1 }
  edges = Edges { ..Edges.all<Int>(:constant(0)), left: :constant(100) }
  Grid<Int>.new(shape, edges, (x, _) => [Int(first), 0, 90, 0, 0, 0][x])
}

test "a rod refuses another's tile" (a: u8, b: u8) with Random = FakeRandom.new() {
  id = TileId { column: 0, row: 0 }
  var first = rod(a), second = rod(b)
  foreign = first.take_out(id)
  own = second.take_out(id)
  expect second.hand_back(foreign) fails :not_on_loan(id)
  expect second.get(0, 0) == Int(b)
  expect second.hand_back(own) succeeds
}
