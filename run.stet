// Stepping a grid with one stencil until it settles, and skipping the tiles that are still.

part run_promises

import ./cell { Cell }
import ./geometry { Area, TileId }
import ./patch { Patch }
import ./stencil { Stencil }
import ./store {
  HaloCopy, Store, changes_add_up, copies_change_just_their_tiles, same_cells_by_tile,
}

// What one advance did. The two counts are summed over its steps.
pub data Report {
  steps: Int,
  is_settled: Bool,
  tiles_computed: Int,
  halo_copies: Int,
  changed_tiles: List<TileId>,  // Those in which any step changed a cell, once each, row by row.
}

// A tile that the stencil left as it was can be skipped until its cells or its halo change.
internal type Run<T: Cell> {
  internal readonly stencil: Stencil<T>,
  internal readonly due: Set<TileId>,  // The tiles that the next step has to compute.
}

// What one step did.
type Outcome { is_settled: Bool, tiles_computed: Int, halo_copies: Int, changed: List<TileId> }

internal fn Run.new(take stencil: Stencil<T>, ids: [TileId]) -> Run<T> {
  claim identical(result.stencil, old stencil)
  claim every id: TileId { result.due.has(id) == ids.has(id) }

  Run { stencil, due: Set.of(ids) }
}

internal fn Run.notice_cells(edit self, id: TileId, was: Patch<T>, now: Patch<T>) {
  proved require was.area == now.area
  claim identical(@stencil, old @stencil)
  claim every other: TileId {
    @due.has(other) == ((old @due).has(other) or (other == id and not identical(now, was)))
  }

  if not now.is_same(was) { @due.add(id) }
}

// Only a piece that differs from its source is copied, so each copy changes a halo.
internal fn Run.notice_copies(edit self, copies: [HaloCopy]) {
  claim identical(@stencil, old @stencil)
  claim every id: TileId {
    @due.has(id) == ((old @due).has(id) or any made in copies { made.to == id })
  }

  for made in copies { @due.add(made.to) }
}

internal fn Run.notice_tiles(edit self, changed: [TileId]) {
  claim identical(@stencil, old @stencil)
  claim every id: TileId { @due.has(id) == ((old @due).has(id) or changed.has(id)) }

  @due.extend(changed)
}

internal fn Run.advance(
  edit self,
  edit store: Store<T>,
  limit: Int,
  is_close: fn(T, T) -> Bool,
) -> Report {
  proved require store.is_sound(), store.has_right_halos(), @due_tiles_exist_in(store), limit >= 0
  claim store.is_sound()
    and store.has_same_layout_and_constants(old store)
    and store.has_right_halos()
  claim identical(@stencil, old @stencil) and @due_tiles_exist_in(store)
  claim if (old self).skips_only_still_tiles(old store) {
    @skips_only_still_tiles(store)
      and (old self).is_advance(old store, store, result.steps, result.is_settled, is_close)
  }

  claim 0 <= result.steps <= limit and (result.is_settled or result.steps == limit)

  var steps = 0, is_settled = false, tiles_computed = 0, halo_copies = 0
  var changed = Set<TileId>()
  spec var course = Course { stores: [store] }
  while steps < limit and not is_settled {
    invariant store.is_sound()
      and store.has_same_layout_and_constants(old store)
      and store.has_right_halos()
    invariant identical(@stencil, old @stencil) and @due_tiles_exist_in(store)
    invariant 0 <= steps <= limit
    invariant if (old self).skips_only_still_tiles(old store) {
      @skips_only_still_tiles(store)
        and (old self).takes_course(course, old store, store, steps, is_settled, is_close)
    }

    decreases limit - steps

    spec before = store
    outcome = @step(edit store, is_close)
    prove if (old self).skips_only_still_tiles(old store) {
      (old self).is_judged_step(before, store, outcome.is_settled, is_close)
    }

    spec course = Course { stores: course.stores + [store] }
    steps += 1
    is_settled = outcome.is_settled
    tiles_computed += outcome.tiles_computed
    halo_copies += outcome.halo_copies
    changed.extend(outcome.changed)
  }

  changed_tiles = changed.keys().sorted_by(id => store.layout.number(id))
  Report { steps, is_settled, tiles_computed, halo_copies, changed_tiles }
}

fn Run.step(edit self, edit store: Store<T>, is_close: fn(T, T) -> Bool) -> Outcome {
  proved require store.is_sound(), @due_tiles_exist_in(store)
  claim store.is_sound()
    and store.has_same_layout_and_constants(old store)
    and store.has_right_halos()
  claim identical(@stencil, old @stencil) and @due_tiles_exist_in(store)
  claim if (old self).skips_only_still_tiles(old store) {
    @is_step(old store, store) and @skips_only_still_tiles(store)
  }

  claim result.is_settled == settles(old store, store, is_close)

  // It computes only the tiles that are due, and those that it changes are due next.
  claim result.tiles_computed == (old @due).size
  claim every id: TileId { @due.has(id) == store.differs_at(old store, id) }

  ids = @due.keys()
  var changed = List<TileId>(), is_settled = true
  for at, id in ids {
    invariant store.is_sound()
      and store.has_same_layout_and_constants(old store)
      and store.has_same_halos(old store)
    invariant every other: TileId { changed.has(other) == store.differs_at(old store, other) }
    invariant every other: TileId {
      if ids[..at].has(other) {
        @gives(old store, store, other)
      } else {
        not store.differs_at(old store, other)
      }
    }

    invariant is_settled == settles(old store, store, is_close)

    prove not ids[..at].has(id)
    own = store.layout.own_area(id)
    next = @stencil.compute(store.patch(id), own)
    if next.is_same(store.patch(id)) { continue }
    is_settled = is_settled and are_changes_close(store.patch(id), next, own, is_close)
    store.put(id, Frozen.of(next))
    changed.push(id)
  }

  // A tile that was skipped already holds what the stencil would give.
  prove if (old self).skips_only_still_tiles(old store) {
    every id: TileId { @gives(old store, store, id) }
  }

  spec computed = store
  copies = store.refresh()
  proof copies_change_just_their_tiles(computed, store, copies)
  proof changes_add_up(old store, computed, store)
  prove every id: TileId {
    own = store.layout.spec_own_area(id)
    was = (old store).spec_patch(id)
    @gives(old store, store, id) == @gives(old store, computed, id)
      and stays_close(was, store.spec_patch(id), own, own.bottom, is_close)
        == stays_close(was, computed.spec_patch(id), own, own.bottom, is_close)
  } by {
    same_cells_by_tile(store, computed, id)
  }

  @due = Set.of(changed)
  @notice_copies(copies)
  Outcome { is_settled, tiles_computed: ids.size, halo_copies: copies.size, changed }
}

fn are_changes_close<T: Cell>(
  was: Patch<T>,
  now: Patch<T>,
  own: Area,
  is_close: fn(T, T) -> Bool,
) -> Bool {
  proved require own.has_cells(), was.area.spec_covers(own), now.area == was.area
  claim result == stays_close(was, now, own, own.bottom, is_close)

  for y in own.top..own.bottom {
    (before, after) = (was.row(own, y), now.row(own, y))
    for at, value in before {
      spec x = own.left + at

      prove identical(was.spec_at(x, y), some(value))
        and identical(now.spec_at(x, y), some(after[at]))
      if not (value.is_same(after[at]) or is_close(value, after[at])) { return false }
    }
  }

  true
}
