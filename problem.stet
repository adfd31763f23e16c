// The reasons that a call is refused. A refused call changes nothing in the grid.

import ./edges { Side }
import ./geometry { TileId }

pub type Problem =
  | bad_shape
  | too_large
  | no_such_tile(TileId)
  | tile_is_out(TileId)
  | not_on_loan(TileId)
  | beyond_halo(Int, Int)
  | not_own_cell(Int, Int)
  | stale_halo(TileId)
  | already_updated(TileId)
  | negative_limit(Int)
  | no_run
  | already_running
  | no_constant(Side)

Problem is Shown {
  fn text(self) -> Text {
    match self {
      :bad_shape => "a grid and its tiles need sizes of 1 or more, and a halo of 0 or more"
      :too_large => "the tiles and their halos would have more than 2^48 cells"
      :no_such_tile(id) => "the grid has no {id}"
      :tile_is_out(id) => "{id} is out, and has to be handed back first"
      :not_on_loan(id) => "{id} isn't on loan from this grid"
      :beyond_halo(x, y) => "({x}, {y}) is outside the tile and its halo"
      :not_own_cell(x, y) => "({x}, {y}) isn't one of the tile's own cells, so it can't be set"
      :stale_halo(id) =>
        "the halo of {id} is stale, since its source changed after the last exchange"
      :already_updated(id) =>
        "{id} was already updated in this loan, so hand the tiles back and exchange first"
      :negative_limit(limit) => "an advance needs a limit of 0 or more steps, and was given {limit}"
      :no_run => "the grid has no run to advance, so start one first"
      :already_running => "the grid already has a run, so end that one first"
      :no_constant(side) =>
        "the {side.name} edge wraps, mirrors or repeats, so it has no constant to change"
    }
  }
}
