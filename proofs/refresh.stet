// Why a refresh leaves every halo right, and lists just the copies that were needed.

part of store

spec fn HaloCopy.describes(self, piece: Piece) -> Bool {
  @from == piece.spec_from()
    and @to == piece.to
    and @target == piece.target
    and piece.copies_just(@source)
}

// Partway through a refresh that began at `start`, the copies so far are those of the pieces that
// have lost their flags.
spec fn Store.has_come_from(self, start: Store<T>, copies: [HaloCopy]) -> Bool {
  @is_consistent()
    and @differs_only_in_halos(start)
    and (every made in copies { start.needs(made) })
    and copy_no_cell_twice(copies)
    and every piece: Piece {
      if @plan.has(piece) {
        if @is_flagged(piece) {
          start.is_flagged(piece) and miss(copies, piece)
        } else {
          not start.is_flagged(piece) or include(copies, piece)
        }
      }
    }
}

spec fn miss(copies: [HaloCopy], piece: Piece) -> Bool {
  every made in copies {
    made.to != piece.to or made.target.is_apart_from(piece.target)
  }
}

spec fn include(copies: [HaloCopy], piece: Piece) -> Bool {
  any made in copies { made.to == piece.to and made.target == piece.target }
}

proof fn same_source<T: Cell>(
  patch: Patch<T>,
  piece: Piece,
  a: Patch<T>,
  b: Patch<T>,
  own: Area,
  changed: Area,
) {
  require b.agrees_outside(a, changed), own.is_apart_from(changed), piece.copies_from(own)
  claim differs(patch, piece, a) == differs(patch, piece, b)
}

// A piece's target is in no other piece, and is no piece's source.
proof fn a_copy_mends_one_piece<T: Cell>(before: Store<T>, after: Store<T>, piece: Piece) {
  spec was = before.spec_patch(piece.to)
  spec now = after.spec_patch(piece.to)
  spec own = before.layout.spec_own_area(piece.to)

  require before.is_consistent(), before.plan.has(piece)
  require after.differs_only_in_tile(before, piece.to),
    after.has_same_flags_except(before, piece, false)
  require now.agrees_outside(was, piece.target),
    now.spec_is_fresh(piece, before.spec_patch(piece.spec_from()))

  claim after.has_constants() and after.has_right_flags() and after.differs_only_in_halos(before)

  piece_follows_layout(before.plan, piece)
  constants_stay(was, now, piece.target, before.layout, before.edges)
  prove every other: Piece {
    if before.plan.has(other) {
      after.is_stale(other) == (other != piece and before.is_stale(other))
    }
  } by {
    piece_follows_layout(before.plan, other)
    pieces_are_apart(before.plan, piece, other)
    if other.spec_from() == piece.to {
      same_source(after.spec_patch(other.to), other, was, now, own, piece.target)
    }

    if other.to == piece.to and other != piece {
      same_target(was, now, piece.target, other, before.spec_patch(other.spec_from()))
    }
  }
}

proof fn a_stale_piece_is_needed<T: Cell>(store: Store<T>, piece: Piece, made: HaloCopy) {
  require store.is_laid_out(), store.plan.has(piece), store.is_stale(piece), made.describes(piece)
  claim store.needs(made)

  piece_follows_layout(store.plan, piece)
  stale_means_wrong(store, piece)
}

proof fn the_copy_is_noted<T: Cell>(
  start: Store<T>,
  before: Store<T>,
  after: Store<T>,
  copies: [HaloCopy],
  piece: Piece,
  made: HaloCopy,
) {
  require start.is_sound(), before.has_come_from(start, copies)
  require before.plan.has(piece), before.is_flagged(piece), made.describes(piece)
  require after.is_consistent(),
    after.differs_only_in_halos(before),
    after.has_same_flags_except(before, piece, false)
  claim after.has_come_from(start, copies + [made])

  a_stale_piece_is_needed(start, piece, made)
  prove every other: Piece {
    if after.plan.has(other) and after.is_flagged(other) { miss(copies + [made], other) }
  } by {
    pieces_are_apart(after.plan, piece, other)
  }
}

proof fn nothing_is_left<T: Cell>(start: Store<T>, end: Store<T>, copies: [HaloCopy]) {
  require start.is_sound(),
    end.has_come_from(start, copies),
    end.to_refresh.is_empty(),
    end.lists(end.to_refresh)
  claim end.is_sound() and end.has_right_halos() and start.is_mended_by(copies)

  right_means_none_is_stale(end)
  prove every id: TileId { start.has_wrong_cells_in(copies, id) } by {
    area = start.layout.padded_area(id)
    prove every y in area.top..area.bottom {
      every x in area.left..area.right {
        if start.layout.is_in_halo(id, x, y) and not start.is_right_at(id, x, y) {
          any made in copies { made.to == id and made.target.spec_has(x, y) }
        }
      }
    } by {
      only_stale_pieces_are_wrong(start, id, x, y)
    }
  }
}
