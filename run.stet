// Stepping a grid with one stencil until it settles.

import ./cell { Cell }
import ./geometry { TileId }
import ./stencil { Window, apply }
import ./store { Store }

// What one advance did. The two counts are summed over its steps.
pub data Report {
  steps: Int,
  is_settled: Bool,
  tiles_computed: Int,
  halo_copies: Int,
  changed_tiles: List<TileId>,  // Those in which any step changed a cell, once each, row by row.
}

// A stored function can have no effects, so the stencil's answer depends only on its window.
internal type Run<T: Cell> { internal readonly stencil: fn(Window<T>) -> T }

// What one step did.
type Outcome { is_settled: Bool, tiles_computed: Int, halo_copies: Int, changed: List<TileId> }

internal fn Run.new(take stencil: fn(Window<T>) -> T) -> Run<T> { Run { stencil } }

internal fn Run.advance(edit self, edit store: Store<T>, limit: Int) -> Report {
  var steps = 0, is_settled = false, tiles_computed = 0, halo_copies = 0
  var changed = Set<TileId>()
  while steps < limit and not is_settled {
    outcome = @step(edit store)
    steps += 1
    is_settled = outcome.is_settled
    tiles_computed += outcome.tiles_computed
    halo_copies += outcome.halo_copies
    changed.extend(outcome.changed)
  }

  changed_tiles = changed.keys().sorted_by(id => store.layout.number(id))
  Report { steps, is_settled, tiles_computed, halo_copies, changed_tiles }
}

fn Run.step(edit self, edit store: Store<T>) -> Outcome {
  ids = store.layout.tile_ids()
  var changed = List<TileId>()
  for id in ids {
    next = apply(store.patch(id), store.layout.area(id), @stencil)
    if next.is_same(store.patch(id)) { continue }
    store.put(id, Frozen.of(next))
    changed.push(id)
  }

  copies = store.refresh()
  Outcome {
    is_settled: changed.is_empty(),
    tiles_computed: ids.size,
    halo_copies: copies.size,
    changed,
  }
}
