// Why the halos keep their constants, and filling an edge's area changes just that edge's.

part of store

spec fn Store.has_constants(self) -> Bool {
  every id: TileId {
    not @layout.spec_has_tile(id) or holds_constants(@spec_patch(id), @layout, @edges)
  }
}

spec fn holds_constants<T: Cell>(patch: Patch<T>, layout: Layout, edges: Edges<T>) -> Bool {
  opaque
  every y in patch.area.top..patch.area.bottom {
    every x in patch.area.left..patch.area.right {
      not layout.shows_constant(x, y)
        or identical(patch.spec_at(x, y), constant_at(layout, edges, x, y))
    }
  }
}

// The constants are all beyond the grid, where no tile has cells and no piece lies.
proof fn constants_stay<T: Cell>(
  a: Patch<T>,
  b: Patch<T>,
  changed: Area,
  layout: Layout,
  edges: Edges<T>,
) {
  require holds_constants(a, layout, edges), b.agrees_outside(a, changed)
  require every y in changed.top..changed.bottom {
    every x in changed.left..changed.right { not layout.shows_constant(x, y) }
  }

  claim holds_constants(b, layout, edges)
}

proof fn a_new_constant_changes_nothing_else<T: Cell>(
  before: Store<T>,
  after: Store<T>,
  side: Side,
  area: Area,
  value: T,
) {
  require before.is_sound(), before.layout.is_area_of(side, area)
  require after.has_same_layout(before), after.is_laid_out(), after.has_same_flags_and_list(before)
  require before.edges.on(side) is :constant(_)
  require identical(after.edges, before.edges.with_constant(side, value))
  require every id: TileId {
    after.spec_patch(id).is_filled_from(before.spec_patch(id), area, value)
  }

  claim after.is_sound() and after.has_same_cells(before)
  claim after.has_just_new_constants(before) and after.is_as_fresh_as(before)

  prove every id: TileId { after.shows_new_constants(before, id) } by {
    if before.layout.spec_has_tile(id) {
      filling_shows_the_constant(before, after, id, side, area, value)
    }
  }

  new_constants_leave_the_rest(before, after)
}

proof fn filling_shows_the_constant<T: Cell>(
  before: Store<T>,
  after: Store<T>,
  id: TileId,
  side: Side,
  area: Area,
  value: T,
) {
  spec layout = before.layout
  spec padded = layout.padded_area(id)

  require before.spec_patch(id).area == padded,
    layout.is_area_of(side, area),
    after.layout == layout
  require layout.has_edges(before.edges),
    holds_constants(before.spec_patch(id), layout, before.edges)
  require before.edges.on(side) is :constant(_)
  require identical(after.edges, before.edges.with_constant(side, value))
  require after.spec_patch(id).is_filled_from(before.spec_patch(id), area, value)

  claim after.shows_new_constants(before, id)

  prove every y in padded.top..padded.bottom {
    every x in padded.left..padded.right {
      if area.spec_has(x, y) {
        layout.shows_constant(x, y)
          and identical(constant_at(layout, after.edges, x, y), some(value))
      } else {
        identical(constant_at(layout, after.edges, x, y), constant_at(layout, before.edges, x, y))
      }
    }
  } by {
    // Each edge has its own area, and its own share of the corners.
    cases side
  }
}

// Cells, and the targets and sources of pieces, are all where no constant is.
proof fn new_constants_leave_the_rest<T: Cell>(before: Store<T>, after: Store<T>) {
  require before.is_sound(), after.has_same_layout(before), after.is_laid_out()
  require after.has_same_flags_and_list(before), after.has_just_new_constants(before)
  claim after.is_sound() and after.has_same_cells(before) and after.is_as_fresh_as(before)

  prove after.has_same_cells(before)
  prove after.has_constants()
  prove every piece: Piece {
    if before.plan.has(piece) { after.is_stale(piece) == before.is_stale(piece) }
  } by {
    new_constants_leave_a_piece(before, after, piece)
  }

  right_means_none_is_stale(before)
  right_means_none_is_stale(after)
}

// The prover can find these steps by itself here, but not for every user's type of cell.
proof fn new_constants_leave_a_piece<T: Cell>(before: Store<T>, after: Store<T>, piece: Piece) {
  require before.is_laid_out(), before.plan.has(piece)
  require after.has_same_layout(before), after.has_just_new_constants(before)
  claim after.is_stale(piece) == before.is_stale(piece)

  (to, from) = (piece.to, piece.spec_from())
  own = before.layout.spec_own_area(from)
  piece_follows_layout(before.plan, piece)

  // The piece's target is as it was.
  prove after.spec_patch(to).agrees_inside(before.spec_patch(to), piece.target)

  // So are the cells that it copies.
  prove after.spec_patch(from).agrees_inside(before.spec_patch(from), own)

  // Nothing else decides whether it's stale.
  same_target_and_source(before, after, piece, own)
}

proof fn same_target_and_source<T: Cell>(a: Store<T>, b: Store<T>, piece: Piece, own: Area) {
  spec from = piece.spec_from()

  require b.spec_patch(piece.to).agrees_inside(a.spec_patch(piece.to), piece.target)
  require b.spec_patch(from).agrees_inside(a.spec_patch(from), own), piece.copies_from(own)

  claim b.is_stale(piece) == a.is_stale(piece)
}
