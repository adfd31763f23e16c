// How a grid is divided into tiles.

import ./axis { Axis, HaloWidth }
import ./edges { Edge, Edges, Extent, max_cells }
import ./geometry { Area, Shape, TileId }
import ./problem { Problem }

internal data Layout { across: Axis, down: Axis }

internal fn Layout.new<T: Plain>(shape: Shape, edges: Edges<T>) -> Layout fails Problem {
  across = checked_axis(shape.width, shape.tile_width, shape.halo, edges.left, edges.right)
  down = checked_axis(shape.height, shape.tile_height, shape.halo, edges.top, edges.bottom)
  if padded_size(across) * padded_size(down) > max_cells { fail :too_large }
  Layout { across, down }
}

fn checked_axis<T: Plain>(
  size: Int,
  tile_size: Int,
  halo: Int,
  before: Edge<T>,
  after: Edge<T>,
) -> Axis fails Problem {
  if size < 1 or tile_size < 1 or halo < 0 { fail :bad_shape }
  axis = Axis {
    size: Extent.of(size) else fail Problem.too_large,
    tile_size: Extent.of(min(tile_size, size)) else fail Problem.too_large,
    halo: HaloWidth.of(halo) else fail Problem.too_large,
    before: before.rule(),
    after: after.rule(),
  }

  // This also keeps the product of two padded sizes from overflowing.
  if padded_size(axis) > max_cells { fail :too_large }
  axis
}

// Returns the length of all the bands and their halos, laid end to end.
fn padded_size(axis: Axis) -> i128 {
  i128(axis.size) + 2 * i128(axis.halo) * i128(axis.band_count())
}

// Lists the tiles row by row. A tile's number is its place in this list.
internal fn Layout.tile_ids(self) -> List<TileId> {
  columns = @across.band_count()
  List.filled_by(columns * @down.band_count(), number => TileId {
    column: number % columns,
    row: number / columns,
  })
}

internal fn Layout.has(self, id: TileId) -> Bool {
  0 <= id.column < @across.band_count() and 0 <= id.row < @down.band_count()
}

internal fn Layout.number(self, id: TileId) -> Int { id.row * @across.band_count() + id.column }

internal fn Layout.tile_at(self, x: Int, y: Int) -> TileId? {
  if not (0 <= x < @across.size and 0 <= y < @down.size) { return none }
  TileId { column: @across.band_at(x), row: @down.band_at(y) }
}

// Returns the cells that a tile owns.
internal fn Layout.area(self, id: TileId) -> Area {
  Area {
    left: @across.band_start(id.column),
    top: @down.band_start(id.row),
    right: @across.band_end(id.column),
    bottom: @down.band_end(id.row),
  }
}
