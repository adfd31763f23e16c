import halogrid { Area, Edges, Shape }
import ./helpers { change, id, numbered, padded_rows, square }

test "a halo holds the neighbors' cells, and wraps around the grid" {
  var grid = numbered(square(4, 2))
  tile = grid.take_out(id(1, 0))
  expect tile.area == Area { left: 2, top: 0, right: 4, bottom: 2 }
  expect padded_rows(tile)
    == [[42, 43, 44, 41], [12, 13, 14, 11], [22, 23, 24, 21], [32, 33, 34, 31]]
}

test "each edge follows its own rule, and a corner follows both" {
  edges = Edges { left: :mirror, right: :wrap, top: :repeat, bottom: :constant(0) }
  var grid = numbered(square(2, 2, halo: 2), edges)
  expect padded_rows(grid.take_out(id(0, 0)), 2) == [
    [12, 11, 11, 12, 11, 12],
    [12, 11, 11, 12, 11, 12],
    [12, 11, 11, 12, 11, 12],
    [22, 21, 21, 22, 21, 22],
    [0, 0, 0, 0, 0, 0],
    [0, 0, 0, 0, 0, 0],
  ]
}

test "between two constants, a corner holds the top's or the bottom's" {
  edges = Edges { left: :constant(1), right: :constant(2), top: :constant(3), bottom: :constant(4) }
  var grid = numbered(square(1, 1), edges)
  expect padded_rows(grid.take_out(id(0, 0))) == [[3, 3, 3], [1, 11, 2], [4, 4, 4]]
}

test "a halo can be wider than the tiles, and than the grid" {
  shape = Shape { width: 2, height: 1, tile_width: 1, tile_height: 1, halo: 4 }
  var grid = numbered(shape, Edges { ..Edges.all<Int>(:wrap), left: :mirror })
  expect padded_rows(grid.take_out(id(0, 0)), 4)
    == List.filled(9, [11, 12, 12, 11, 11, 12, 11, 12, 11].list())
}

test "nothing can be read beyond the halo" {
  var grid = numbered(square(6, 2))
  tile = grid.take_out(id(1, 1))
  beyond = each(0, 5, Int.min_value(), Int.max_value())
  expect tile.get(beyond, 2) fails :beyond_halo(beyond, 2)
  expect tile.get(2, beyond) fails :beyond_halo(2, beyond)
}

test "a halo is read-only" {
  var grid = numbered(square(6, 2))
  var tile = grid.take_out(id(1, 1))
  outside = each(1, 4, 0, Int.min_value())
  expect tile.set(outside, 2, 0) fails :not_own_cell(outside, 2)
  expect tile.set(2, outside, 0) fails :not_own_cell(2, outside)
  expect tile.get(1, 2) == 32 and tile.get(2, 4) == 53
}

// Each lap of the grid is a piece, so this halo has 361,200 of them. Reads that went through them
// all would exceed a test's limit on steps.
test "a halo that is much wider than its grid can be read in good time, fresh or stale" {
  var grid = numbered(square(1, 1, halo: 300), Edges.all(each(:wrap, :mirror)))
  if each(false, true) {
    change(edit grid, 0, 0, 0)
    tile = grid.take_out(id(0, 0))
    for y in -300..=300 {
      for x in -300..=300 {
        if x != 0 or y != 0 { expect tile.get(x, y) fails :stale_halo(_) }
      }
    }
  } else {
    expect padded_rows(grid.take_out(id(0, 0)), 300) == List.filled(601, List.filled(601, 11))
  }
}
