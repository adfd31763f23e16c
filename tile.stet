// A tile that has been taken out of its grid.
//
// `spec_f` is the twin of `f` that claims use. Each keeps its own body, so that a claim can't share
// a slip with the code.

import ./cell { Cell }
import ./geometry { Area, TileId }
import ./patch { Patch }
import ./pieces { Piece }
import ./problem { Problem }
import ./stencil { Window, apply, fails_nowhere, has_answers }

// One lending of one tile. `number` tells it from its grid's other loans, and the random `tag` from
// those of other grids. A tag for each grid wouldn't do, since a grid's copy would share it.
internal data Loan { number: Int, tag: Int }

internal fn Loan.new(number: Int) -> Loan { Loan { number, tag: Random.below(Int.max_value()) } }

// It's unique, so it can't be handed back twice. It shares its cells with the grid until it first
// changes one, so taking it out copies none of them.
pub unique type Tile<T: Cell> {
  pub readonly id: TileId,
  pub readonly area: Area,  // The cells that the tile owns, without its halo.
  internal readonly loan: Loan,
  internal readonly patch: Frozen<Patch<T>>,
  internal readonly stale: List<Area>,        // The pieces that were stale when it was taken out.
  internal readonly own_pieces: List<Piece>,  // The pieces that copy its own cells, as at a mirror.
  internal readonly is_updated: Bool,         // This loan has had its one update.
} where patch.area.covers(area)
  claim @area.has_cells()
  claim every piece in @own_pieces {
    @patch.area.spec_covers(piece.target) and piece.copies_from(@area)
  }
  claim are_in_reading_order(@stale), are_in_reading_order(@own_pieces.map(piece => piece.target))
  // Nobody can write to a halo, or clear its record of what's stale.
  claim every method { @has_halo_of(old self) }
  // Nothing but `update` uses up a loan's one update, and nothing gives it back.
  claim every method except [update] { @is_updated == old @is_updated }

// A read finds its piece by a binary search, which relies on this.
internal spec fn are_in_reading_order(targets: [Area]) -> Bool {
  every j, target in targets {
    target.has_cells() and every i in 0..j { targets[i].precedes(target) }
  }
}

// The two differ at most in their own cells.
internal spec fn Tile.has_halo_of(self, other: Tile<T>) -> Bool {
  (@id == other.id and @area == other.area and @loan == other.loan)
    and (@stale == other.stale and @own_pieces == other.own_pieces)
    and @patch.agrees_outside(other.patch, @area)
}

internal spec fn Tile.refuses(self, x: Int, y: Int) -> Bool {
  not @area.spec_has(x, y) and (@was_stale_at(x, y) or @went_stale_at(x, y))
}

internal spec fn Tile.was_stale_at(self, x: Int, y: Int) -> Bool {
  any target in @stale { target.spec_has(x, y) }
}

// The position copies one of the tile's own cells, and that now holds something else.
internal spec fn Tile.went_stale_at(self, x: Int, y: Int) -> Bool {
  any piece in @own_pieces {
    piece.target.spec_has(x, y)
      and not identical(
        @patch.spec_at(x, y),
        @patch.spec_at(piece.spec_source_x(x), piece.spec_source_y(y)),
      )
  }
}

internal fn Tile.new(
  id: TileId,
  area: Area,
  loan: Loan,
  take patch: Frozen<Patch<T>>,
  take stale: List<Area>,
  take own_pieces: List<Piece>,
) -> Tile<T> {
  proved require area.has_cells()
  proved require are_in_reading_order(stale),
    are_in_reading_order(own_pieces.map(piece => piece.target))
  proved require every piece in own_pieces {
    patch.area.spec_covers(piece.target) and piece.copies_from(area)
  }

  claim result.id == id and result.area == area and result.loan == loan and not result.is_updated
  claim identical(result.patch, patch) and result.stale == stale and result.own_pieces == own_pieces

  Tile { id, area, loan, patch, stale, own_pieces, is_updated: false }
}

// Reads a cell of the tile or of its halo, by its position in the whole grid. It fails for a halo
// cell whose piece was stale when the tile was taken out, or that copies one of the tile's own
// cells that has changed since.
pub fn Tile.get(self, x: Int, y: Int) -> T fails Problem {
  claim if not @patch.area.spec_has(x, y) {
    fails :beyond_halo(_, _)
  } else if @refuses(x, y) {
    fails :stale_halo(_)
  } else {
    succeeds and identical(some(result), @patch.spec_at(x, y))
  }

  if not @area.has(x, y) {
    if not @patch.area.has(x, y) { fail :beyond_halo(x, y) }
    if @is_stale_at(x, y) { fail :stale_halo(@id) }
  }

  @patch.at(x, y)
}

fn Tile.is_stale_at(self, x: Int, y: Int) -> Bool {
  proved require @patch.area.spec_has(x, y)
  claim result == (@was_stale_at(x, y) or @went_stale_at(x, y))

  stale_at = @stale.partition_point(target => target.is_before(x, y))
  if @stale.get(stale_at) is some(target) and target.has(x, y) { return true }
  own_at = @own_pieces.partition_point(piece => piece.target.is_before(x, y))
  piece = @own_pieces.get(own_at) else return false
  piece.target.has(x, y)
    and not @patch.at(x, y).is_same(@patch.at(piece.source_x(x), piece.source_y(y)))
}

// Changes one of the tile's own cells.
pub fn Tile.set(edit self, x: Int, y: Int, value: T) fails Problem {
  claim succeeds == @area.spec_has(x, y)
  claim if succeeds {
    identical(@patch.spec_at(x, y), some(value))
  } else {
    identical(self, old self)
  }

  // No other cell changes.
  claim every column in @patch.area.left..@patch.area.right {
    every row in @patch.area.top..@patch.area.bottom {
      (column == x and row == y)
        or identical(@patch.spec_at(column, row), (old self).patch.spec_at(column, row))
    }
  }

  if not @area.has(x, y) { fail :not_own_cell(x, y) }
  @patch.edit_value(patch => { patch.at(x, y) = value })
}

// Whether every cell of the halo can be read.
pub fn Tile.is_fresh(self) -> Bool {
  claim result == @spec_is_fresh()

  @stale.is_empty() and @own_pieces.all(piece => @patch.is_fresh(piece, @patch))
}

internal spec fn Tile.spec_is_fresh(self) -> Bool {
  @stale.is_empty() and every piece in @own_pieces { @patch.spec_is_fresh(piece, @patch) }
}

// Replaces each of the tile's own cells with the stencil's answer for it. The stencil sees only the
// values from before the call. It may read any of the halo, so all of that has to be fresh. If the
// stencil fails, the tile is left as it was. The stencil's failures list `Problem` so that a caller
// can catch one, even if the stencil reads another grid's tile.
//
// A loan allows one successful update, since a second would see the neighbors as they were before
// their first. That's so even with no halo or no neighbors, so that the tiling doesn't decide it.
pub fn Tile.update<T: Cell, E>(edit self, stencil: fn(Window<T>) -> T fails E | Problem)
    fails Problem | E {
  claim if old @is_updated {
    fails Problem.already_updated(id) and id == @id
  } else if not (old self).spec_is_fresh() {
    fails Problem.stale_halo(id) and id == @id
  } else {
    succeeds == fails_nowhere(old @patch, @area, @area.bottom, stencil)
  }

  claim if succeeds {
    @is_updated and has_answers(@patch, old @patch, @area, @area.bottom, stencil)
  }

  claim if fails { identical(self, old self) }

  if @is_updated { fail Problem.already_updated(@id) }
  if not @is_fresh() { fail Problem.stale_halo(@id) }
  @patch = Frozen.of(apply(@patch, @area, stencil))
  @is_updated = true
}
