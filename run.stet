// Stepping a grid with one stencil until it settles, and skipping the tiles that are still.

import ./cell { Cell }
import ./geometry { Area, TileId }
import ./patch { Patch }
import ./stencil { Window, apply }
import ./store { HaloCopy, Store }

// What one advance did. The two counts are summed over its steps.
pub data Report {
  steps: Int,
  is_settled: Bool,
  tiles_computed: Int,
  halo_copies: Int,
  changed_tiles: List<TileId>,  // Those in which any step changed a cell, once each, row by row.
}

// A stored function can have no effects, so the stencil's answer depends only on its window. A
// tile that it left as it was can therefore be skipped until its cells or its halo change.
internal type Run<T: Cell> {
  internal readonly stencil: fn(Window<T>) -> T,
  internal readonly due: Set<TileId>,  // The tiles that the next step has to compute.
}

// What one step did.
type Outcome { is_settled: Bool, tiles_computed: Int, halo_copies: Int, changed: List<TileId> }

internal fn Run.new(take stencil: fn(Window<T>) -> T, ids: [TileId]) -> Run<T> {
  Run { stencil, due: Set.of(ids) }
}

internal fn Run.notice_cells(edit self, id: TileId, was: Patch<T>, now: Patch<T>) {
  if not now.is_same(was) { @due.add(id) }
}

// Only a piece that differs from its source is copied, so each copy changes a halo.
internal fn Run.notice_copies(edit self, copies: [HaloCopy]) {
  for made in copies { @due.add(made.to) }
}

internal fn Run.advance(
  edit self,
  edit store: Store<T>,
  limit: Int,
  is_close: fn(T, T) -> Bool,
) -> Report {
  var steps = 0, is_settled = false, tiles_computed = 0, halo_copies = 0
  var changed = Set<TileId>()
  while steps < limit and not is_settled {
    outcome = @step(edit store, is_close)
    steps += 1
    is_settled = outcome.is_settled
    tiles_computed += outcome.tiles_computed
    halo_copies += outcome.halo_copies
    changed.extend(outcome.changed)
  }

  changed_tiles = changed.keys().sorted_by(id => store.layout.number(id))
  Report { steps, is_settled, tiles_computed, halo_copies, changed_tiles }
}

fn Run.step(edit self, edit store: Store<T>, is_close: fn(T, T) -> Bool) -> Outcome {
  ids = @due.keys()
  var changed = List<TileId>(), is_settled = true
  for id in ids {
    own = store.layout.area(id)
    next = apply(store.patch(id), own, @stencil)
    if next.is_same(store.patch(id)) { continue }
    is_settled = is_settled and are_changes_close(store.patch(id), next, own, is_close)
    store.put(id, Frozen.of(next))
    changed.push(id)
  }

  copies = store.refresh()
  @due = Set.of(changed)
  @notice_copies(copies)
  Outcome { is_settled, tiles_computed: ids.size, halo_copies: copies.size, changed }
}

fn are_changes_close<T: Cell>(
  was: Patch<T>,
  now: Patch<T>,
  own: Area,
  is_close: fn(T, T) -> Bool,
) -> Bool {
  for y in own.top..own.bottom {
    (before, after) = (was.row(own, y), now.row(own, y))
    for at, value in before {
      if not (value.is_same(after[at]) or is_close(value, after[at])) { return false }
    }
  }

  true
}
