// A tile that has been taken out of its grid.

import ./cell { Cell }
import ./geometry { Area, TileId }
import ./patch { Patch }
import ./pieces { Piece }
import ./problem { Problem }
import ./stencil { Window, apply }

// One lending of one tile. `number` tells it from its grid's other loans, and the random `tag` from
// those of other grids. A tag for each grid wouldn't do, since a grid's copy would share it.
internal data Loan { number: Int, tag: Int }

internal fn Loan.new(number: Int) -> Loan { Loan { number, tag: Random.below(Int.max_value()) } }

// It's unique, so it can't be handed back twice. It shares its cells with the grid until it first
// changes one, so taking it out copies none of them.
pub unique type Tile<T: Cell> {
  pub readonly id: TileId,
  pub readonly area: Area,  // The cells that the tile owns, without its halo.
  internal loan: Loan,
  internal patch: Frozen<Patch<T>>,
  stale: List<Area>,        // The pieces that were stale when it was taken out.
  own_pieces: List<Piece>,  // The pieces that copy its own cells, as at a mirror.
} where patch.area.covers(area)

internal fn Tile.new(
  id: TileId,
  area: Area,
  loan: Loan,
  take patch: Frozen<Patch<T>>,
  take stale: List<Area>,
  take own_pieces: List<Piece>,
) -> Tile<T> {
  Tile { id, area, loan, patch, stale, own_pieces }
}

// Reads a cell of the tile or of its halo, by its position in the whole grid. It fails for a halo
// cell whose piece was stale when the tile was taken out, or that copies one of the tile's own
// cells that has changed since.
pub fn Tile.get(self, x: Int, y: Int) -> T fails Problem {
  claim if @area.has(x, y) { succeeds }
  claim if not @area.has(x, y) and @stale.any(piece => piece.has(x, y)) { fails }

  if not @area.has(x, y) {
    if not @patch.area.has(x, y) { fail :beyond_halo(x, y) }
    if @is_stale_at(x, y) { fail :stale_halo(@id) }
  }

  @patch.at(x, y)
}

fn Tile.is_stale_at(self, x: Int, y: Int) -> Bool {
  if @stale.any(piece => piece.has(x, y)) { return true }
  piece = @own_pieces.first_where(piece => piece.target.has(x, y)) else return false
  not @patch.at(x, y).is_same(@patch.at(piece.source_x(x), piece.source_y(y)))
}

// Changes one of the tile's own cells.
pub fn Tile.set(edit self, x: Int, y: Int, value: T) fails Problem {
  claim succeeds == @area.has(x, y)
  claim if succeeds { identical(@patch.at(x, y), value) }

  // No other cell changes, so nobody writes to the halo.
  claim every column in @patch.area.left..@patch.area.right {
    every row in @patch.area.top..@patch.area.bottom {
      (succeeds and column == x and row == y)
        or identical(@patch.at(column, row), (old self).patch.at(column, row))
    }
  }

  if not @area.has(x, y) { fail :not_own_cell(x, y) }
  @patch.edit_value(patch => { patch.at(x, y) = value })
}

// Whether every cell of the halo can be read.
pub fn Tile.is_fresh(self) -> Bool {
  @stale.is_empty() and @own_pieces.all(piece => @patch.is_fresh(piece, @patch))
}

// Replaces each of the tile's own cells with the stencil's answer for it. The stencil sees only the
// values from before the call. It may read any of the halo, so all of that has to be fresh. If the
// stencil fails, the tile is left as it was.
pub fn Tile.update<T: Cell, E>(edit self, stencil: fn(Window<T>) -> T fails E) fails Problem | E {
  if not @is_fresh() { fail Problem.stale_halo(@id) }
  @patch = Frozen.of(apply(@patch, @area, stencil))
}
