// A grid divided into tiles, each padded with a halo: a read-only copy of the cells around it.

pub module

import ./cell
import ./edges as boundary
import ./geometry
import ./layout { Layout }
import ./patch { Patch }
import ./problem
import ./tile as tiles

pub trait Cell = cell.Cell
pub type Edge<T> = boundary.Edge<T>
pub type Edges<T> = boundary.Edges<T>
pub type Shape = geometry.Shape
pub type Area = geometry.Area
pub type TileId = geometry.TileId
pub type Problem = problem.Problem
pub type Tile<T: Cell> = tiles.Tile<T>

pub type Grid<T: Cell> {
  pub readonly shape: Shape,
  layout: Layout,
  patches: List<Frozen<Patch<T>>>,  // By tile number. A tile that is out is still here, as it was.
  out: Set<TileId> = Set(),
}

// Makes a grid whose cell at (x, y) is `fill(x, y)`, with its halos already filled. `fill` is only
// asked about cells inside the grid, but may be asked about one several times.
pub fn Grid.new(shape: Shape, edges: Edges<T>, fill: pure fn(Int, Int) -> T) -> Grid<T>
    fails Problem {
  layout = Layout.new(shape, edges)
  patches = layout.tile_ids().map(id => {
    padded = layout.area(id).grown(shape.halo)
    Frozen.of(Patch.new(padded, (x, y) => first_value(layout, edges, x, y, fill)))
  })

  Grid { shape, layout, patches }
}

// Returns what a new grid shows at a position, which may be beyond its edges.
fn first_value<T: Cell>(
  layout: Layout,
  edges: Edges<T>,
  x: Int,
  y: Int,
  fill: pure fn(Int, Int) -> T,
) -> T {
  // The row comes first, so that the top or the bottom wins at a corner between two constants.
  row = layout.down.source(y) else return constant_of(if y < 0 { edges.top } else { edges.bottom })
  column =
    layout.across.source(x) else return constant_of(if x < 0 { edges.left } else { edges.right })
  fill(column, row)
}

fn constant_of<T: Cell>(edge: Edge<T>) -> T {
  :constant(value) = edge else panic("only a constant edge has no source")
  value
}

// Lists the tiles, row by row.
pub fn Grid.tile_ids(self) -> List<TileId> { @layout.tile_ids() }

// Returns the tile that owns a cell, or none if the position is outside the grid.
pub fn Grid.tile_at(self, x: Int, y: Int) -> TileId? { @layout.tile_at(x, y) }

// Returns a cell's value, or none if the position is outside the grid.
pub fn Grid.get(self, x: Int, y: Int) -> T? {
  @patches[@layout.number(try @tile_at(x, y))].at(x, y)
}

// Returns the undivided grid, row by row.
pub fn Grid.cells(self) -> List<T> {
  var cells = List<T>()
  cells.reserve_exact(@shape.width * @shape.height)
  for y in 0..@shape.height {
    for column in 0..@layout.across.band_count() {
      id = TileId { column, row: @layout.down.band_at(y) }
      cells.extend(@patches[@layout.number(id)].row(@layout.area(id), y))
    }
  }

  cells
}

// Lends a tile, with its halo, until it's handed back.
pub fn Grid.take_out(edit self, id: TileId) -> Tile<T> fails Problem {
  if not @layout.has(id) { fail :no_such_tile(id) }
  if @out.has(id) { fail :tile_is_out(id) }
  @out.add(id)
  Tile.new(id, @layout.area(id), @patches[@layout.number(id)])
}

// Ends a tile's loan.
pub fn Grid.hand_back(edit self, take tile: Tile<T>) fails Problem {
  if not @out.has(tile.id) { fail :not_on_loan(tile.id) }
  _ = @out.swap_remove(tile.id)
}
