// How a grid is divided into tiles.
//
// `spec_f` is the twin of `f` that claims use. Each keeps its own body, so that a claim can't share
// a slip with the code.

import ./axis { Axis, HaloWidth }
import ./edges { Edge, Edges, Extent, Rule, Side, max_cells }
import ./geometry { Area, Shape, TileId }
import ./problem { Problem }

internal data Layout { across: Axis, down: Axis, halo: HaloWidth }

internal fn Layout.new<T: Plain>(shape: Shape, edges: Edges<T>) -> Layout fails Problem {
  claim succeeds == is_allowed(shape)
  claim if succeeds { result.has_shape(shape) and result.has_edges(edges) }

  across = checked_axis(shape.width, shape.tile_width, shape.halo, edges.left, edges.right)
  down = checked_axis(shape.height, shape.tile_height, shape.halo, edges.top, edges.bottom)
  halo = HaloWidth(shape.halo)
  if padded_size(across, halo) * padded_size(down, halo) > max_cells { fail :too_large }
  Layout { across, down, halo }
}

// A grid needs a cell, and with its halos has to fit in a list.
internal spec fn is_allowed(shape: Shape) -> Bool {
  padded_length(shape.width, shape.tile_width, shape.halo) is some(across)
    and padded_length(shape.height, shape.tile_height, shape.halo) is some(down)
    and across * down <= 1 << 48
}

spec fn padded_length(size: Int, tile_size: Int, halo: Int) -> Int? {
  opaque

  claim if result is some(length) { length >= size >= 1 and length >= halo }

  if size < 1 or tile_size < 1 or halo < 0 { return none }
  size + 2 * halo * size.ceil_div(min(tile_size, size))
}

// A tile size that's larger than the grid's makes one tile, as the grid's own size does.
internal spec fn Layout.has_shape(self, shape: Shape) -> Bool {
  @across.size == shape.width
    and @down.size == shape.height
    and @across.tile_size == min(shape.tile_width, shape.width)
    and @down.tile_size == min(shape.tile_height, shape.height)
    and @halo == shape.halo
}

internal spec fn Layout.has_edges<T: Plain>(self, edges: Edges<T>) -> Bool {
  edges.left.has_rule(@across.before)
    and edges.right.has_rule(@across.after)
    and edges.top.has_rule(@down.before)
    and edges.bottom.has_rule(@down.after)
}

fn checked_axis<T: Plain>(
  size: Int,
  tile_size: Int,
  halo: Int,
  before: Edge<T>,
  after: Edge<T>,
) -> Axis fails Problem {
  spec length = padded_length(size, tile_size, halo)

  claim succeeds == (length is some(cells) and cells <= max_cells)
  claim if succeeds {
    0 <= halo <= max_cells and length == padded_size(result, halo)
  }

  if size < 1 or tile_size < 1 or halo < 0 { fail :bad_shape }
  axis = Axis {
    size: Extent.of(size) else fail Problem.too_large,
    tile_size: Extent.of(min(tile_size, size)) else fail Problem.too_large,
    before: before.rule(),
    after: after.rule(),
  }

  // This also keeps the product of two padded sizes from overflowing.
  if halo > max_cells or padded_size(axis, halo) > max_cells { fail :too_large }
  axis
}

// Returns the length of all the bands and their halos, laid end to end.
fn padded_size(axis: Axis, halo: HaloWidth) -> i128 {
  i128(axis.size) + 2 * i128(halo) * i128(axis.band_count())
}

// Lists the tiles row by row. A tile's number is its place in this list.
internal fn Layout.tile_ids(self) -> List<TileId> {
  claim result.size == @tile_count()
  claim every number, id in result { @spec_has_tile(id) and @spec_number(id) == number }

  columns = @across.band_count()
  List.filled_by(columns * @down.band_count(), number => TileId {
    column: number % columns,
    row: number / columns,
  })
}

internal fn Layout.has_tile(self, id: TileId) -> Bool {
  claim result == @spec_has_tile(id)

  0 <= id.column < @across.band_count() and 0 <= id.row < @down.band_count()
}

internal spec fn Layout.spec_has_tile(self, id: TileId) -> Bool {
  @across.has_band(id.column) and @down.has_band(id.row)
}

internal fn Layout.number(self, id: TileId) -> Int {
  claim result == @spec_number(id)

  id.row * @across.band_count() + id.column
}

internal spec fn Layout.spec_number(self, id: TileId) -> Int {
  opaque

  claim if @spec_has_tile(id) { 0 <= result < @tile_count() }

  id.row * @across.spec_band_count() + id.column
}

internal fn Layout.tile_at(self, x: Int, y: Int) -> TileId? {
  claim result == @spec_tile_at(x, y)

  if not (0 <= x < @across.size and 0 <= y < @down.size) { return none }
  TileId { column: @across.band_at(x), row: @down.band_at(y) }
}

internal spec fn Layout.spec_tile_at(self, x: Int, y: Int) -> TileId? {
  claim (result is not none) == (0 <= x < @across.size and 0 <= y < @down.size)
  claim if result is some(id) { @spec_has_tile(id) and @spec_own_area(id).spec_has(x, y) }

  if not (0 <= x < @across.size and 0 <= y < @down.size) { return none }
  TileId { column: x / @across.tile_size, row: y / @down.tile_size }
}

// Returns the cells that a tile owns.
internal fn Layout.own_area(self, id: TileId) -> Area {
  claim if @spec_has_tile(id) { result == @spec_own_area(id) }

  Area {
    left: @across.band_start(id.column),
    top: @down.band_start(id.row),
    right: @across.band_end(id.column),
    bottom: @down.band_end(id.row),
  }
}

// A tile that the grid doesn't have owns none.
internal spec fn Layout.spec_own_area(self, id: TileId) -> Area {
  opaque

  claim result.has_cells() == @spec_has_tile(id)
  claim 0 <= result.left <= result.right <= @across.size,
    0 <= result.top <= result.bottom <= @down.size

  if not @spec_has_tile(id) { return Area { left: 0, top: 0, right: 0, bottom: 0 } }
  Area {
    left: @across.spec_band_start(id.column),
    top: @down.spec_band_start(id.row),
    right: @across.spec_band_end(id.column),
    bottom: @down.spec_band_end(id.row),
  }
}

internal fn Layout.rule(self, side: Side) -> Rule {
  match side {
    :left => @across.before
    :right => @across.after
    :top => @down.before
    :bottom => @down.after
  }
}

// The position is beyond an edge that holds a constant, so it copies no cell.
internal spec fn Layout.shows_constant(self, x: Int, y: Int) -> Bool {
  @across.spec_source(x) is none or @down.spec_source(y) is none
}

// Returns the positions that show an edge's constant, as far as the halos reach. A corner between
// two constants belongs to the top or the bottom.
internal fn Layout.constant_area(self, side: Side) -> Area {
  proved require @rule(side) is :constant
  claim @is_area_of(side, result)

  (width, height) = (@across.size, @down.size)
  all = Area { left: 0, top: 0, right: width, bottom: height }.grown(@halo)
  top = if @down.before is :constant { 0 } else { all.top }
  bottom = if @down.after is :constant { height } else { all.bottom }
  match side {
    :left => Area { ..all, right: 0, top, bottom }
    :right => Area { ..all, left: width, top, bottom }
    :top => Area { ..all, bottom: 0 }
    :bottom => Area { ..all, top: height }
  }
}

// Within the halos' reach, the area has just the positions that show that edge's constant.
internal spec fn Layout.is_area_of(self, side: Side, area: Area) -> Bool {
  every y in -@halo..@down.size + @halo {
    every x in -@halo..@across.size + @halo {
      area.spec_has(x, y) == (@constant_side(x, y) == side)
    }
  }
}

internal spec fn Layout.constant_side(self, x: Int, y: Int) -> Side? {
  if y < 0 and @down.before is :constant { return :top }
  if y >= @down.size and @down.after is :constant { return :bottom }
  if x < 0 and @across.before is :constant { return :left }
  if x >= @across.size and @across.after is :constant { return :right }
  none
}

// Lists the tiles that are within a halo's width of an area, without visiting the others.
internal fn Layout.tiles_near(self, area: Area) -> List<TileId> {
  claim every id in result { @spec_has_tile(id) }
  claim every id: TileId {
    not @spec_has_tile(id) or @padded_area(id).is_apart_from(area) or result.has(id)
  }

  reach = area.grown(@halo)
  (left, right) = @across.bands_near(reach.left, reach.right)
  (top, bottom) = @down.bands_near(reach.top, reach.bottom)
  var ids = List<TileId>()
  for row in top..bottom {
    invariant every id: TileId {
      ids.has(id) == (top <= id.row < row and left <= id.column < right)
    }

    for column in left..right {
      invariant every id: TileId {
        ids.has(id)
          == ((top <= id.row < row and left <= id.column < right)
            or (id.row == row and left <= id.column < column))
      }

      ids.push(TileId { column, row })
    }
  }

  ids
}

internal spec fn Layout.tile_count(self) -> Int {
  opaque
  @across.spec_band_count() * @down.spec_band_count()
}

// A tile's own cells, and its halo.
internal spec fn Layout.padded_area(self, id: TileId) -> Area {
  own = @spec_own_area(id)
  Area {
    left: own.left - @halo,
    top: own.top - @halo,
    right: own.right + @halo,
    bottom: own.bottom + @halo,
  }
}

internal spec fn Layout.is_in_halo(self, id: TileId, x: Int, y: Int) -> Bool {
  @spec_has_tile(id) and @padded_area(id).spec_has(x, y) and not @spec_own_area(id).spec_has(x, y)
}

internal proof fn numbers_differ(layout: Layout, a: TileId, b: TileId) {
  about layout.spec_number(a), layout.spec_number(b)
  claim if layout.spec_has_tile(a) and layout.spec_has_tile(b) and a != b {
    layout.spec_number(a) != layout.spec_number(b)
  }
}

internal proof fn a_cell_has_one_owner(layout: Layout, id: TileId, x: Int, y: Int) {
  claim if layout.spec_own_area(id).spec_has(x, y) { layout.spec_tile_at(x, y) == id }
}
