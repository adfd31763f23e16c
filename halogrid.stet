// A grid divided into tiles, each padded with a halo: a read-only copy of the cells around it.

pub module

import ./cell
import ./edges as boundary
import ./geometry
import ./layout { Layout }
import ./patch { Patch }
import ./pieces { Piece, Plan }
import ./problem
import ./stencil as stencils
import ./tile as tiles { Loan }

pub trait Cell = cell.Cell
pub type Edge<T> = boundary.Edge<T>
pub type Edges<T> = boundary.Edges<T>
pub type Shape = geometry.Shape
pub type Area = geometry.Area
pub type TileId = geometry.TileId
pub type Problem = problem.Problem
pub type Tile<T: Cell> = tiles.Tile<T>
pub type Window<T: Cell> = stencils.Window<T>

// One copy that an exchange made, from the cells `source` of tile `from` to the piece `target` of
// the halo of tile `to`. Beyond an edge, the copy is reflected or repeated as that edge's rule
// says.
pub data HaloCopy { from: TileId, source: Area, to: TileId, target: Area }

pub type Grid<T: Cell> {
  pub readonly shape: Shape,
  layout: Layout,
  plan: Plan,
  slots: List<Slot<T>>,  // By tile number.
  out: Map<TileId, Loan> = Map(),
  loans_made: Int = 0,
  to_refresh: List<TileId> = [],  // Includes each tile that has a stale piece, once.
}

// What the grid keeps for a tile. While the tile is out, `patch` stays as it was when it was taken.
// `stale` has a flag for each piece of the halo, by its number. `is_listed` says whether the tile
// is in `to_refresh`.
type Slot<T: Cell> { patch: Frozen<Patch<T>>, stale: List<Bool>, is_listed: Bool = false }

// Makes a grid whose cell at (x, y) is `fill(x, y)`, with its halos already filled. `fill` is only
// asked about cells inside the grid, but may be asked about one several times.
pub fn Grid.new(shape: Shape, edges: Edges<T>, fill: pure fn(Int, Int) -> T) -> Grid<T>
    fails Problem {
  layout = Layout.new(shape, edges)
  plan = Plan.new(layout)
  slots = layout.tile_ids().map(id => {
    padded = layout.area(id).grown(shape.halo)
    patch = Patch.new(padded, (x, y) => first_value(layout, edges, x, y, fill))
    Slot { patch: Frozen.of(patch), stale: List.filled(plan.number_limit(id), false) }
  })

  Grid { shape, layout, plan, slots }
}

// Returns what a new grid shows at a position, which may be beyond its edges.
fn first_value<T: Cell>(
  layout: Layout,
  edges: Edges<T>,
  x: Int,
  y: Int,
  fill: pure fn(Int, Int) -> T,
) -> T {
  // The row comes first, so that the top or the bottom wins at a corner between two constants.
  row = layout.down.source(y) else return constant_of(if y < 0 { edges.top } else { edges.bottom })
  column =
    layout.across.source(x) else return constant_of(if x < 0 { edges.left } else { edges.right })
  fill(column, row)
}

fn constant_of<T: Cell>(edge: Edge<T>) -> T {
  :constant(value) = edge else panic("only a constant edge has no source")
  value
}

// Lists the tiles, row by row.
pub fn Grid.tile_ids(self) -> List<TileId> { @layout.tile_ids() }

// Returns the tile that owns a cell, or none if the position is outside the grid.
pub fn Grid.tile_at(self, x: Int, y: Int) -> TileId? { @layout.tile_at(x, y) }

// Returns a cell's value as it was last handed back, or none if the position is outside the grid.
pub fn Grid.get(self, x: Int, y: Int) -> T? { @slot(try @tile_at(x, y)).patch.at(x, y) }

// Returns the undivided grid, row by row, as its tiles were last handed back.
pub fn Grid.cells(self) -> List<T> {
  var cells = List<T>()
  cells.reserve_exact(@shape.width * @shape.height)
  for y in 0..@shape.height {
    for column in 0..@layout.across.band_count() {
      id = TileId { column, row: @layout.down.band_at(y) }
      cells.extend(@slot(id).patch.row(@layout.area(id), y))
    }
  }

  cells
}

// Lends a tile, with its halo, until it's handed back. Its halo shows the other tiles as they are
// now, whatever is handed back in the meantime.
pub fn Grid.take_out(edit self, id: TileId) -> Tile<T> fails Problem uses Random {
  claim fails == (not @layout.has(id) or (old @out).has(id))
  claim if succeeds { result.id == id and @out.get(id) == result.loan }
  claim every other: TileId { other == id or @out.get(other) == (old @out).get(other) }
  claim identical(@slots, old @slots)
  claim if fails { identical(self, old self) }

  if not @layout.has(id) { fail :no_such_tile(id) }
  if @out.has(id) { fail :tile_is_out(id) }
  @loans_made += 1
  loan = Loan.new(@loans_made)
  @out[id] = loan
  slot = @slot(id)
  var stale = List<Area>(), own_pieces = List<Piece>()
  for piece in @plan.pieces_of(id) {
    if slot.stale[piece.number] { stale.push(piece.target) }
    if piece.from() == id { own_pieces.push(piece) }
  }

  Tile.new(id, @layout.area(id), loan, slot.patch, stale, own_pieces)
}

// Lends every tile, row by row. Each then sees the others as they are now, so they can be updated
// and handed back in any order.
pub fn Grid.take_all(edit self) -> List<Tile<T>> fails Problem uses Random {
  @check_all_in()
  @tile_ids().map(id => @take_out(id))
}

// Stores a tile's cells, and ends its loan. Each halo piece that no longer matches them is stale
// until the next exchange.
pub fn Grid.hand_back(edit self, take tile: Tile<T>) fails Problem {
  spec id = old tile.id

  claim if succeeds { (old @out).get(id) == old tile.loan and not @out.has(id) }
  claim every other: TileId { other == id or @out.get(other) == (old @out).get(other) }
  claim if fails { identical(self, old self) }

  if not @has_lent(tile) { fail :not_on_loan(tile.id) }
  _ = @out.swap_remove(tile.id)
  @put(tile.id, tile.patch)
}

fn Grid.put(edit self, id: TileId, patch: Frozen<Patch<T>>) {
  @slot(id).patch = patch
  for piece in @plan.pieces_from(id) {
    edit reader = @slots[@layout.number(piece.to)]
    reader.stale[piece.number] = not reader.patch.is_fresh(piece, patch)
    if reader.stale[piece.number] and not reader.is_listed {
      reader.is_listed = true
      @to_refresh.push(piece.to)
    }
  }
}

// Ends a tile's loan without it, as when it was dropped after a failure. The grid keeps the cells
// that it had, and refuses that tile if it turns up.
pub fn Grid.recall(edit self, id: TileId) fails Problem {
  claim succeeds == (old @out).has(id) and not @out.has(id)
  claim every other: TileId { other == id or @out.get(other) == (old @out).get(other) }
  claim identical(@slots, old @slots)
  claim if fails { identical(self, old self) }

  if @out.swap_remove(id) is none { fail :not_on_loan(id) }
}

// Lists the tiles that are out, row by row.
pub fn Grid.tiles_out(self) -> List<TileId> { @out.keys().sorted_by(id => @layout.number(id)) }

// A tile is known by its loan. Two grids could draw the same tag, so its place and its halo are
// compared too: accepting another grid's halo would leave wrong values that nothing marks as stale.
fn Grid.has_lent(self, tile: Tile<T>) -> Bool {
  if @out.get(tile.id) != tile.loan { return false }
  kept = @slot(tile.id).patch
  tile.area == @layout.area(tile.id)
    and tile.patch.area == kept.area
    and tile.patch.has_same_halo(kept, tile.area)
}

// Refreshes every stale piece, and no other. It lists the copies by the tile that received them,
// row by row. It fails if a tile is out, since that tile's halo couldn't be refreshed.
pub fn Grid.exchange(edit self) -> ignorable List<HaloCopy> fails Problem {
  claim succeeds == (old @out).is_empty()
  claim if fails { identical(self, old self) }

  @check_all_in()
  var ids = @to_refresh.take(), copies = List<HaloCopy>(), values = List<T>()
  ids.sort_by_int(id => @layout.number(id))
  for id in ids {
    number = @layout.number(id)
    @slots[number].is_listed = false
    for piece in @plan.pieces_of(id) {
      if not replace(edit @slots[number].stale[piece.number], false) { continue }

      // The values go through a buffer, because the source may be this same tile.
      @slots[@layout.number(piece.from())].patch.pack(piece, edit values)
      @slots[number].patch.edit_value(patch => patch.unpack(piece.target, values))
      copies.push(HaloCopy {
        from: piece.from(),
        source: piece.source(),
        to: id,
        target: piece.target,
      })
    }
  }

  copies
}

// Updates every tile with a stencil, and then exchanges. It fails, before it changes anything, if a
// tile is out or a halo is stale.
pub fn Grid.step(edit self, stencil: fn(Window<T>) -> T) -> ignorable List<HaloCopy> fails Problem {
  @check_all_in()
  if @to_refresh.first_where(id => @slot(id).stale.has(true)) is some(id) { fail :stale_halo(id) }

  // No tile leaves the grid, so none needs a loan. Each reads the others from its halo, which stays
  // as it is until the exchange.
  for id in @tile_ids() {
    @put(id, Frozen.of(stencils.apply(@slot(id).patch, @layout.area(id), stencil)))
  }

  @exchange()
}

fn Grid.check_all_in(self) fails Problem {
  for id, _ in @out { fail :tile_is_out(id) }
}

fn Grid.slot(self, id: TileId) -> edit Slot<T> { @slots[@layout.number(id)] }
