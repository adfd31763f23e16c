// The rules about a sequence of calls. Each function makes the real calls, as a user would, and
// claims what comes of them. No program imports this file, so it's proved by itself. A rule that
// needs the grid's private fields goes in laws.stet.

import ./halogrid { Cell, Grid, Side, Tile, TileId, Window, a_constant_is_never_stale }

pub type Species = distinct Int
pub data Flow { depth: F64, speed: [F32; 2] }
pub type Ground = rock | sand(u8, Species?) | water(Flow)

// This has the prover check `is_same` for records, variants, tuples and distinct types.
pub fn is_same_ground(a: (Ground, Bool), b: (Ground, Bool)) -> Bool {
  claim result == identical(a, b)

  Cell.is_same(a, b)
}

// A change isn't lost, whatever is handed back while its tile is out, and whatever constant is set.
pub fn change_is_kept<T: Cell>(
  edit grid: Grid<T>,
  x: Int,
  y: Int,
  value: T,
  take other: Tile<T>,
  side: Side,
  constant: T,
) -> Bool {
  claim succeeds and result

  id = grid.tile_at(x, y) else return true
  if other.id == id { return true }
  var tile = grid.take_out(id) catch _ { return true }
  tile.set(x, y, value)
  if not tile.get(x, y).is_same(value) { return false }
  _ = grid.hand_back(other) catch _ {}
  grid.set_constant(side, constant) catch _ {}
  grid.hand_back(tile)
  grid.get(x, y) is some(kept) and kept.is_same(value)
}

// The next tile that's taken out reads a new constant beyond its edge, as far as its halo reaches.
// The corners are left out at the left and the right, where the top and the bottom may win.
pub fn a_new_constant_is_read<T: Cell>(
  edit grid: Grid<T>,
  side: Side,
  value: T,
  id: TileId,
  x: Int,
  y: Int,
) -> Bool {
  claim succeeds and result

  is_beyond = match side {
    :left => x < 0 and 0 <= y < grid.shape.height
    :right => x >= grid.shape.width and 0 <= y < grid.shape.height
    :top => y < 0
    :bottom => y >= grid.shape.height
  }

  if not is_beyond { return true }
  grid.set_constant(side, value) catch _ { return true }
  tile = grid.take_out(id) catch _ { return true }
  proof a_constant_is_never_stale(grid, tile, x, y)
  shown = tile.get(x, y) catch e { return e is :beyond_halo(_, _) }
  shown.is_same(value)
}

// A fresh tile gets one update in a loan and no second, whatever its holder sets before or after
// it. The refusal loses no work: the tile goes back with what it held, at any (x, y).
pub fn a_loan_allows_one_update<T: Cell>(
  edit grid: Grid<T>,
  x: Int,
  y: Int,
  sets_before: [(Int, Int, T)],
  first: pure fn(Window<T>) -> T,
  sets_after: [(Int, Int, T)],
  second: pure fn(Window<T>) -> T,
) -> Bool {
  claim succeeds and result

  id = grid.tile_at(x, y) else return true
  var tile = grid.take_out(id) catch _ { return true }
  spec lent = tile
  for (column, row, value) in sets_before {
    tile.set(column, row, value) catch _ {}
  }

  if not tile.is_fresh() { return true }
  tile.update(first)
  for (column, row, value) in sets_after {
    invariant tile.has_halo_of(lent)

    tile.set(column, row, value) catch _ {}
  }

  work = tile.get(x, y)
  tile.update(second) catch _ {
    grid.hand_back(tile)
    return grid.get(x, y) is some(kept) and kept.is_same(work)
  }

  false
}

// A run skips only tiles that its stencil would leave as they are. `start_run` and `advance` claim
// that, and every other call ends the run or meets this `require`.
//
// It makes no call, but it can't be among the laws. It speaks of the run's stored stencil, so its
// proof would fail there with a program that starts no run, such as bench/main.stet.
pub proof fn a_run_misses_no_change<T: Cell>(before: Grid<T>, after: Grid<T>) {
  require after.has_run_of(before)
  claim if before.skips_only_still_tiles() { after.skips_only_still_tiles() }
}
