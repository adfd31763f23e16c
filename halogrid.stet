// A grid divided into tiles, each padded with a halo: a read-only copy of the cells around it.

pub module

import ./cell
import ./edges as boundary
import ./geometry
import ./layout { Layout }
import ./problem
import ./stencil as stencils
import ./store { Store }
import ./tile as tiles { Loan }

pub trait Cell = cell.Cell
pub type Edge<T> = boundary.Edge<T>
pub type Edges<T> = boundary.Edges<T>
pub type Shape = geometry.Shape
pub type Area = geometry.Area
pub type TileId = geometry.TileId
pub type Problem = problem.Problem
pub type Tile<T: Cell> = tiles.Tile<T>
pub type Window<T: Cell> = stencils.Window<T>
pub type HaloCopy = store.HaloCopy

pub type Grid<T: Cell> {
  pub readonly shape: Shape,
  store: Store<T>,
  out: Map<TileId, Loan> = Map(),
  loans_made: Int = 0,
}

// Makes a grid whose cell at (x, y) is `fill(x, y)`, with its halos already filled. `fill` is only
// asked about cells inside the grid, but may be asked about one several times.
pub fn Grid.new(shape: Shape, edges: Edges<T>, fill: pure fn(Int, Int) -> T) -> Grid<T>
    fails Problem {
  Grid { shape, store: Store.new(Layout.new(shape, edges), edges, fill) }
}

// Lists the tiles, row by row.
pub fn Grid.tile_ids(self) -> List<TileId> { @store.layout.tile_ids() }

// Returns the tile that owns a cell, or none if the position is outside the grid.
pub fn Grid.tile_at(self, x: Int, y: Int) -> TileId? { @store.layout.tile_at(x, y) }

// Returns a cell's value as it was last handed back, or none if the position is outside the grid.
pub fn Grid.get(self, x: Int, y: Int) -> T? { @store.patch(try @tile_at(x, y)).at(x, y) }

// Returns the undivided grid, row by row, as its tiles were last handed back.
pub fn Grid.cells(self) -> List<T> {
  var cells = List<T>()
  cells.reserve_exact(@shape.width * @shape.height)
  for y in 0..@shape.height {
    for column in 0..@store.layout.across.band_count() {
      id = TileId { column, row: @store.layout.down.band_at(y) }
      cells.extend(@store.patch(id).row(@store.layout.area(id), y))
    }
  }

  cells
}

// Lends a tile, with its halo, until it's handed back. Its halo shows the other tiles as they are
// now, whatever is handed back in the meantime.
pub fn Grid.take_out(edit self, id: TileId) -> Tile<T> fails Problem uses Random {
  claim fails == (not @store.layout.has(id) or (old @out).has(id))
  claim if succeeds { result.id == id and @out.get(id) == result.loan }
  claim every other: TileId { other == id or @out.get(other) == (old @out).get(other) }
  claim identical(@store, old @store)
  claim if fails { identical(self, old self) }

  if not @store.layout.has(id) { fail :no_such_tile(id) }
  if @out.has(id) { fail :tile_is_out(id) }
  @loans_made += 1
  loan = Loan.new(@loans_made)
  @out[id] = loan
  @store.tile(id, loan)
}

// Lends every tile, row by row. Each then sees the others as they are now, so they can be updated
// and handed back in any order.
pub fn Grid.take_all(edit self) -> List<Tile<T>> fails Problem uses Random {
  @check_all_in()
  @tile_ids().map(id => @take_out(id))
}

// Stores a tile's cells, and ends its loan. Each halo piece that no longer matches them is stale
// until the next exchange.
pub fn Grid.hand_back(edit self, take tile: Tile<T>) fails Problem {
  spec id = old tile.id

  claim if succeeds { (old @out).get(id) == old tile.loan and not @out.has(id) }
  claim every other: TileId { other == id or @out.get(other) == (old @out).get(other) }
  claim if fails { identical(self, old self) }

  if not @has_lent(tile) { fail :not_on_loan(tile.id) }
  _ = @out.swap_remove(tile.id)
  @store.put(tile.id, tile.patch)
}

// Ends a tile's loan without it, as when it was dropped after a failure. The grid keeps the cells
// that it had, and refuses that tile if it turns up.
pub fn Grid.recall(edit self, id: TileId) fails Problem {
  claim succeeds == (old @out).has(id) and not @out.has(id)
  claim every other: TileId { other == id or @out.get(other) == (old @out).get(other) }
  claim identical(@store, old @store)
  claim if fails { identical(self, old self) }

  if @out.swap_remove(id) is none { fail :not_on_loan(id) }
}

// Lists the tiles that are out, row by row.
pub fn Grid.tiles_out(self) -> List<TileId> {
  @out.keys().sorted_by(id => @store.layout.number(id))
}

// A tile is known by its loan. Two grids could draw the same tag, so its place and its halo are
// compared too: accepting another grid's halo would leave wrong values that nothing marks as stale.
fn Grid.has_lent(self, tile: Tile<T>) -> Bool {
  if @out.get(tile.id) != tile.loan { return false }
  kept = @store.patch(tile.id)
  tile.area == @store.layout.area(tile.id)
    and tile.patch.area == kept.area
    and tile.patch.has_same_halo(kept, tile.area)
}

// Refreshes every stale piece, and no other. It lists the copies by the tile that received them,
// row by row. It fails if a tile is out, since that tile's halo couldn't be refreshed.
pub fn Grid.exchange(edit self) -> ignorable List<HaloCopy> fails Problem {
  claim succeeds == (old @out).is_empty()
  claim if fails { identical(self, old self) }

  @check_all_in()
  @store.refresh()
}

// Updates every tile with a stencil, and then exchanges. It fails, before it changes anything, if a
// tile is out or a halo is stale.
pub fn Grid.step(edit self, stencil: fn(Window<T>) -> T) -> ignorable List<HaloCopy> fails Problem {
  @check_all_in()
  if @store.stale_tile() is some(id) { fail :stale_halo(id) }

  // No tile leaves the grid, so none needs a loan. Each reads the others from its halo, which stays
  // as it is until the exchange.
  for id in @tile_ids() {
    @store.put(id, Frozen.of(stencils.apply(@store.patch(id), @store.layout.area(id), stencil)))
  }

  @exchange()
}

fn Grid.check_all_in(self) fails Problem {
  for id, _ in @out { fail :tile_is_out(id) }
}
