// The model of a run, which says what an advance should report.

import halogrid { Grid, Report, TileId }
import ./stencils { Stencil, answer_window }
import ./undivided { Undivided }

pub type Limit = Int where -1 <= it <= 6

// A change is close enough if it's a fall of at most this much.
pub type Tolerance = Int where 0 <= it <= 2

// `began_with` has what each tile and its halo held when the run last began to compute it, for as
// long as they still do.
pub data ModelRun { stencil: Stencil, began_with: Map<TileId, List<Int>> = Map() }

// Computes every cell in each step. The copies are counted by making ordinary steps on `twin`.
pub fn ModelRun.advance(
  edit self,
  edit now: Undivided,
  take twin: Grid<Int>,
  limit: Limit,
  tolerance: Tolerance,
) -> Report {
  (ids, reach) = (twin.tile_ids(), now.shape.halo)
  var steps = 0, is_settled = false, tiles_computed = 0, halo_copies = 0, changed = Set<TileId>()
  while steps < limit and not is_settled {
    was = copy now
    steps += 1
    is_settled = true
    tiles_computed += ids.count(id => not @began_with.has(id))
    halo_copies += twin.step(cell => answer_window(cell, @stencil, reach)).size
    for id in ids {
      @began_with[id] = contents(id, was, was)
      for (x, y) in was.positions(id, 0) {
        now.rows[y][x] = @stencil.answer(x, y, reach, (dx, dy) => was.at(x + dx, y + dy))
        if now.at(x, y) != was.at(x, y) { changed.add(id) }
        if not 0 <= was.at(x, y) - now.at(x, y) <= tolerance { is_settled = false }
      }
    }

    @forget_changed(now, now)
  }

  changed_tiles = ids.filter(id => changed.has(id))
  Report { steps, is_settled, tiles_computed, halo_copies, changed_tiles }
}

pub fn ModelRun.forget_changed(edit self, now: Undivided, exchanged: Undivided) {
  @began_with.retain((id, values) => values == contents(id, now, exchanged))
}

// Returns a tile's cells, and then its halo's.
fn contents(id: TileId, now: Undivided, exchanged: Undivided) -> List<Int> {
  now.positions(id, 0).map(((x, y)) => now.at(x, y))
    + now.halo(id).map(((x, y)) => exchanged.at(x, y))
}
