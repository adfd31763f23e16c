// Claims about calls that only a user makes.

import ./halogrid { Cell, Grid, Tile }

pub type Species = distinct Int
pub data Flow { depth: F64, speed: [F32; 2] }
pub type Ground = rock | sand(u8, Species?) | water(Flow)

// This has the prover check `is_same` for records, variants, tuples and distinct types.
pub fn is_same_ground(a: (Ground, Bool), b: (Ground, Bool)) -> Bool {
  claim result == identical(a, b)

  Cell.is_same(a, b)
}

// A change isn't lost, whatever is handed back while its tile is out.
pub fn change_is_kept<T: Cell>(
  edit grid: Grid<T>,
  x: Int,
  y: Int,
  value: T,
  take other: Tile<T>,
) -> Bool {
  claim succeeds and result

  id = grid.tile_at(x, y) else return true
  if other.id == id { return true }
  var tile = grid.take_out(id) catch _ { return true }
  tile.set(x, y, value)
  if not tile.get(x, y).is_same(value) { return false }
  _ = grid.hand_back(other) catch _ {}
  grid.hand_back(tile)
  grid.get(x, y) is some(kept) and kept.is_same(value)
}
