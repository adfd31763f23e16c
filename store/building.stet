// Making a store, with its cells and its halos filled.

part of store

internal fn Store.new(layout: Layout, edges: Edges<T>, fill: pure fn(Int, Int) -> T) -> Store<T> {
  proved require layout.has_edges(edges)
  claim result.layout == layout and identical(result.edges, edges)
  claim result.is_sound() and result.has_right_halos()
  claim every y in 0..layout.down.size {
    every x in 0..layout.across.size { identical(result.cell(x, y), some(fill(x, y))) }
  }

  plan = Plan.new(layout)
  ids = layout.tile_ids()
  var slots = List<Slot<T>>()
  for at, id in ids {
    invariant slots.size == at

    // Each slot so far has its constants, and nothing flagged as stale.
    invariant every done in 0..at { slots[done].is_new(plan, ids[done], edges) }
    invariant every done in 0..at {
      own = layout.spec_own_area(ids[done])
      every y in own.top..own.bottom {
        every x in own.left..own.right {
          identical(slots[done].patch.spec_at(x, y), some(fill(x, y)))
        }
      }
    }

    slots.push(Slot.new(plan, layout, id, edges, fill))
  }

  var store = Store { layout, edges: proof_only(edges), plan, slots }
  prove every id: TileId {
    if layout.spec_has_tile(id) { ids[layout.spec_number(id)] == id }
  }

  store.recheck_halos()
  store
}

// Compares each new halo with its sources, and copies what differs. That should be nothing, but
// this way the proof that halos are right doesn't rest on the user's `fill`. It would otherwise be
// redone in a user's project for each `fill`, and fail for some.
fn Store.recheck_halos(edit self) {
  proved require @is_laid_out(), @has_constants(), @lists(@to_refresh)
  claim @is_sound() and @has_right_halos() and @differs_only_in_halos(old self)

  for at, id in @layout.tile_ids() {
    invariant @differs_only_in_flags(old self) and @is_laid_out() and @lists(@to_refresh)
    invariant every piece: Piece {
      if @plan.has(piece) and @layout.spec_number(piece.spec_from()) < at {
        @is_flagged(piece) == @is_stale(piece)
      }
    }

    prove every piece: Piece {
      not @plan.has(piece) or @layout.spec_has_tile(piece.spec_from())
    } by {
      piece_follows_layout(@plan, piece)
    }

    @reflag_readers(id)
  }

  prove every piece: Piece {
    not @plan.has(piece) or @layout.spec_has_tile(piece.spec_from())
  } by {
    piece_follows_layout(@plan, piece)
  }

  prove @is_sound() and @differs_only_in_halos(old self)
  _ = @refresh()
}

fn Slot.new(
  plan: Plan,
  layout: Layout,
  id: TileId,
  edges: Edges<T>,
  fill: pure fn(Int, Int) -> T,
) -> Slot<T> {
  spec own = layout.spec_own_area(id)

  proved require plan.layout == layout, layout.spec_has_tile(id)
  proved require layout.has_edges(edges)
  claim result.is_new(plan, id, edges)
  claim every y in own.top..own.bottom {
    every x in own.left..own.right { identical(result.patch.spec_at(x, y), some(fill(x, y))) }
  }

  padded = layout.own_area(id).grown(layout.halo)
  patch = Patch.new(padded, (x, y) => first_value(layout, edges, x, y, fill))
  Slot { patch: Frozen.of(patch), stale: List.filled(plan.number_limit(id), false) }
}

// Returns what a new grid shows at a position, which may be beyond its edges.
fn first_value<T: Cell>(
  layout: Layout,
  edges: Edges<T>,
  x: Int,
  y: Int,
  fill: pure fn(Int, Int) -> T,
) -> T {
  claim if 0 <= x < layout.across.size and 0 <= y < layout.down.size {
    identical(result, fill(x, y))
  }

  claim if layout.has_edges(edges) and layout.shows_constant(x, y) {
    identical(some(result), constant_at(layout, edges, x, y))
  }

  if 0 <= x < layout.across.size and 0 <= y < layout.down.size { return fill(x, y) }

  // The row comes first, so that the top or the bottom wins at a corner between two constants.
  row = layout.down.source(y) else return constant_of(if y < 0 { edges.top } else { edges.bottom })
  column =
    layout.across.source(x) else return constant_of(if x < 0 { edges.left } else { edges.right })
  fill(column, row)
}

fn constant_of<T: Cell>(edge: Edge<T>) -> T {
  :constant(value) = edge else panic("only a constant edge has no source")
  value
}
