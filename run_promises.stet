// The terms in which a run's claims are stated.

part of run

// The tile's cells in `after` are the stencil's answers for it in `before`.
internal spec fn Run.gives(self, before: Store<T>, after: Store<T>, id: TileId) -> Bool {
  @stencil.gives(before.spec_patch(id), before.layout.spec_own_area(id), after.spec_patch(id))
}

// The stencil would leave each tile that isn't due as it is.
internal spec fn Run.skips_only_still_tiles(self, store: Store<T>) -> Bool {
  every id: TileId { @due.has(id) or @gives(store, store, id) }
}

internal spec fn Run.due_tiles_exist_in(self, store: Store<T>) -> Bool {
  every id: TileId { not @due.has(id) or store.layout.spec_has_tile(id) }
}

// `after` has the cells and the halos that an ordinary step from `before` gives.
internal spec fn Run.is_step(self, before: Store<T>, after: Store<T>) -> Bool {
  after.has_same_layout_and_constants(before)
    and after.has_right_halos()
    and every id: TileId { @gives(before, after, id) }
}

// That many ordinary steps lead from `start` to `end`. `is_settled` says whether the last of them
// settled, and no earlier one did.
internal spec fn Run.is_advance(
  self,
  start: Store<T>,
  end: Store<T>,
  steps: Int,
  is_settled: Bool,
  is_close: fn(T, T) -> Bool,
) -> Bool {
  any course: Course<T> {
    @takes_course(course, start, end, steps, is_settled, is_close)
  }
}

// The store before an advance, and after each of its steps.
spec data Course<T: Cell> { stores: List<Store<T>> }

spec fn Run.takes_course(
  self,
  course: Course<T>,
  start: Store<T>,
  end: Store<T>,
  steps: Int,
  is_settled: Bool,
  is_close: fn(T, T) -> Bool,
) -> Bool {
  stores = course.stores
  (steps >= 0 and stores.size == steps + 1)
    and (identical(stores[0], start) and identical(stores[steps], end))
    and (steps > 0 or not is_settled)
    and every at in 0..steps {
      @is_judged_step(stores[at], stores[at + 1], is_settled and at + 1 == steps, is_close)
    }
}

spec fn Run.is_judged_step(
  self,
  before: Store<T>,
  after: Store<T>,
  is_settled: Bool,
  is_close: fn(T, T) -> Bool,
) -> Bool {
  opaque
  @is_step(before, after) and is_settled == settles(before, after, is_close)
}

spec fn settles<T: Cell>(before: Store<T>, after: Store<T>, is_close: fn(T, T) -> Bool) -> Bool {
  every id: TileId {
    own = before.layout.spec_own_area(id)
    stays_close(before.spec_patch(id), after.spec_patch(id), own, own.bottom, is_close)
  }
}

// In the rows of `own` above `end`, each cell that changed passes the test.
spec fn stays_close<T: Cell>(
  was: Patch<T>,
  now: Patch<T>,
  own: Area,
  end: Int,
  is_close: fn(T, T) -> Bool,
) -> Bool {
  every y in own.top..end {
    every x in own.left..own.right { passes(was.spec_at(x, y), now.spec_at(x, y), is_close) }
  }
}

spec fn passes<T: Cell>(was: T?, now: T?, is_close: fn(T, T) -> Bool) -> Bool {
  if was is some(a) and now is some(b) and not identical(a, b) and is_close(a, b) returns answer {
    answer
  }
}
