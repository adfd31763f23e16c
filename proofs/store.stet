// What's true of a store between calls, and the lemmas that keep it so.

part of store

internal spec fn Store.is_sound(self) -> Bool {
  opaque
  @is_consistent() and @lists(@to_refresh)
}

spec fn Store.is_consistent(self) -> Bool {
  @is_laid_out() and @has_constants() and @has_right_flags()
}

// Each tile has a patch of the right area, and a flag for each piece.
spec fn Store.is_laid_out(self) -> Bool {
  @plan.layout == @layout
    and @layout.has_edges(@edges)
    and @slots.size == @layout.tile_count()
    and every id: TileId {
      if @layout.spec_has_tile(id) { @slot_of(id) is some(slot) and slot.is_sized_for(@plan, id) }
    }
}

spec fn Slot.is_sized_for(self, plan: Plan, id: TileId) -> Bool {
  @patch.area == plan.layout.padded_area(id) and @stale.size == plan.spec_number_limit(id)
}

spec fn Store.slot_of(self, id: TileId) -> Slot<T>? {
  if @layout.spec_has_tile(id) { @slots.get(@layout.spec_number(id)) } else { none }
}

// A piece is flagged exactly if it's stale.
spec fn Store.has_right_flags(self) -> Bool {
  every piece: Piece {
    if @plan.has(piece) { @is_flagged(piece) == @is_stale(piece) }
  }
}

spec fn Store.is_flagged(self, piece: Piece) -> Bool {
  @slot_of(piece.to) is some(slot) and slot.stale.get(piece.number) == true
}

spec fn Store.is_stale(self, piece: Piece) -> Bool {
  differs(@spec_patch(piece.to), piece, @spec_patch(piece.spec_from()))
}

spec fn differs<T: Cell>(patch: Patch<T>, piece: Piece, source: Patch<T>) -> Bool {
  opaque
  not patch.spec_is_fresh(piece, source)
}

spec fn Store.is_listed(self, id: TileId) -> Bool { @slot_of(id) is some(slot) and slot.is_listed }

// `ids` has each tile that has a flagged piece, and has no tile twice.
spec fn Store.lists(self, ids: [TileId]) -> Bool {
  (every id: TileId {
    ids.count_of(id) == if @is_listed(id) { 1 } else { 0 }
  })
    and every piece: Piece {
      if @plan.has(piece) and @is_flagged(piece) { @is_listed(piece.to) }
    }
}

// The list of tiles to refresh goes with the flags, so that may differ too.
spec fn Store.differs_only_in_flags(self, other: Store<T>) -> Bool {
  @has_same_layout_and_constants(other)
    and every id: TileId { identical(@spec_patch(id), other.spec_patch(id)) }
}

// The two have the same flags, except that this store has `flag` for one piece.
spec fn Store.has_same_flags_except(self, other: Store<T>, piece: Piece, flag: Bool) -> Bool {
  every each: Piece {
    if @plan.has(each) {
      @is_flagged(each) == if each == piece { flag } else { other.is_flagged(each) }
    }
  }
}

spec fn Store.has_same_list(self, other: Store<T>) -> Bool {
  @to_refresh == other.to_refresh and every id: TileId { @is_listed(id) == other.is_listed(id) }
}

spec fn Store.has_same_flags_and_list(self, other: Store<T>) -> Bool {
  @has_same_list(other) and every piece: Piece { @is_flagged(piece) == other.is_flagged(piece) }
}

proof fn a_piece_has_its_own_flag(plan: Plan, piece: Piece) {
  require plan.has(piece)
  claim every other: Piece {
    if plan.has(other) and other.to == piece.to and other != piece { other.number != piece.number }
  } by {
    // Two pieces of a halo differ in a span, and so in their numbers.
    pieces_are_apart(plan, piece, other)
  }
}

// A change to a tile's own cells can only affect the pieces that copy from it.
proof fn only_readers_notice<T: Cell>(before: Store<T>, after: Store<T>, id: TileId, piece: Piece) {
  require before.is_laid_out(), after.differs_only_in_tile(before, id)
  require after.spec_patch(id)
    .agrees_outside(before.spec_patch(id), before.layout.spec_own_area(id))
  claim if before.plan.has(piece) and piece.spec_from() != id {
    after.is_stale(piece) == before.is_stale(piece)
  }

  if before.plan.has(piece) and piece.spec_from() != id and piece.to == id {
    piece_follows_layout(before.plan, piece)
    same_target(
      before.spec_patch(id),
      after.spec_patch(id),
      before.layout.spec_own_area(id),
      piece,
      before.spec_patch(piece.spec_from()),
    )
  }
}

proof fn same_target<T: Cell>(
  a: Patch<T>,
  b: Patch<T>,
  changed: Area,
  piece: Piece,
  source: Patch<T>,
) {
  require b.agrees_outside(a, changed), changed.is_apart_from(piece.target)
  claim differs(a, piece, source) == differs(b, piece, source)
}

spec fn Store.has_no_stale_piece(self) -> Bool {
  every piece: Piece { not @plan.has(piece) or not @is_stale(piece) }
}

// A piece's source holds what the undivided grid gives there.
proof fn source_is_undivided<T: Cell>(store: Store<T>, piece: Piece, x: Int, y: Int) {
  spec source =
    store.spec_patch(piece.spec_from()).spec_at(piece.spec_source_x(x), piece.spec_source_y(y))

  require store.is_laid_out(), store.plan.has(piece), piece.target.spec_has(x, y)

  claim store.layout.is_in_halo(piece.to, x, y)
  claim identical(store.undivided(x, y), source)

  piece_follows_layout(store.plan, piece)
  a_cell_has_one_owner(
    store.layout,
    piece.spec_from(),
    piece.spec_source_x(x),
    piece.spec_source_y(y),
  )
}

proof fn stale_means_wrong<T: Cell>(store: Store<T>, piece: Piece) {
  spec target = piece.target

  require store.is_laid_out(), store.plan.has(piece)

  claim store.is_stale(piece) != store.is_right_in(piece.to, target)

  prove every y in target.top..target.bottom {
    every x in target.left..target.right {
      store.is_right_at(piece.to, x, y) == identical(
        store.spec_patch(piece.to).spec_at(x, y),
        store.spec_patch(piece.spec_from()).spec_at(piece.spec_source_x(x), piece.spec_source_y(y)),
      )
    }
  } by {
    source_is_undivided(store, piece, x, y)
  }
}

proof fn only_stale_pieces_are_wrong<T: Cell>(store: Store<T>, id: TileId, x: Int, y: Int) {
  spec layout = store.layout

  require store.is_laid_out(), store.has_constants()

  claim if layout.is_in_halo(id, x, y) and not store.is_right_at(id, x, y) {
    store.plan.piece_at(id, x, y) is some(piece)
      and (store.plan.has(piece) and piece.to == id and piece.target.spec_has(x, y))
      and store.is_stale(piece)
  }

  if not layout.is_in_halo(id, x, y) { return }
  if not layout.shows_constant(x, y) {
    halo_is_covered(store.plan, id, x, y)
    if store.plan.piece_at(id, x, y) is some(piece) { stale_means_wrong(store, piece) }
  }
}

// The halos are right exactly if no piece is stale.
proof fn right_means_none_is_stale<T: Cell>(store: Store<T>) {
  require store.is_laid_out(), store.has_constants()
  claim store.has_right_halos() == store.has_no_stale_piece()

  if store.has_no_stale_piece() {
    prove every id: TileId {
      every y in store.layout.padded_area(id).top..store.layout.padded_area(id).bottom {
        every x in store.layout.padded_area(id).left..store.layout.padded_area(id).right {
          not store.layout.is_in_halo(id, x, y) or store.is_right_at(id, x, y)
        }
      }
    } by {
      only_stale_pieces_are_wrong(store, id, x, y)
    }
  }

  if store.has_right_halos() {
    prove every piece: Piece {
      if store.plan.has(piece) { not store.is_stale(piece) }
    } by {
      piece_follows_layout(store.plan, piece)
      stale_means_wrong(store, piece)
      prove store.is_right_in(piece.to, piece.target)
    }
  }
}

spec fn Slot.is_new(self, plan: Plan, id: TileId, edges: Edges<T>) -> Bool {
  @is_sized_for(plan, id)
    and not @is_listed
    and not @stale.has(true)
    and holds_constants(@patch, plan.layout, edges)
}

internal proof fn same_cells_by_tile<T: Cell>(a: Store<T>, b: Store<T>, id: TileId) {
  spec own = a.layout.spec_own_area(id)

  require a.differs_only_in_halos(b)

  claim a.spec_patch(id).agrees_inside(b.spec_patch(id), own)
}
