// A tile that has been taken out of its grid.

import ./cell { Cell }
import ./geometry { Area, TileId }
import ./patch { Patch }
import ./problem { Problem }

// It's unique, so it can't be handed back twice. It shares its cells with the grid, so taking it
// out copies none of them.
pub unique type Tile<T: Cell> {
  pub readonly id: TileId,
  pub readonly area: Area,  // The cells that the tile owns, without its halo.
  internal patch: Frozen<Patch<T>>,
}

internal fn Tile.new(id: TileId, area: Area, take patch: Frozen<Patch<T>>) -> Tile<T> {
  Tile { id, area, patch }
}

// Reads a cell of the tile or of its halo, by its position in the whole grid.
pub fn Tile.get(self, x: Int, y: Int) -> T fails Problem {
  if not @patch.area.has(x, y) { fail :beyond_halo(x, y) }
  @patch.at(x, y)
}
