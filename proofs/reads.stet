// Why a tile that is out never gives an old value without saying so.

part of store

// Wherever the tile is out of date, it knows.
internal proof fn wrong_cells_are_stale<T: Cell>(store: Store<T>, tile: Tile<T>, x: Int, y: Int) {
  require store.is_sound(), store.is_shown_by(tile), tile.patch.area.spec_has(x, y)
  claim identical(tile.patch.spec_at(x, y), store.undivided_with(tile, x, y)) or tile.refuses(x, y)

  prove store.has_place_and_halo_of(tile)

  if tile.area.spec_has(x, y) { return }
  only_stale_pieces_are_wrong(store, tile.id, x, y)
  if store.layout.across.spec_source(x) is some(column)
      and store.layout.down.spec_source(y) is some(row)
      and tile.area.spec_has(column, row) {
    halo_is_covered(store.plan, tile.id, x, y)
    if store.plan.piece_at(tile.id, x, y) is some(piece) {
      piece_follows_layout(store.plan, piece)
      a_cell_has_one_owner(store.layout, tile.id, column, row)
      a_cell_has_one_owner(store.layout, piece.spec_from(), column, row)
      prove tile.own_pieces.has(piece)
    }
  }
}

// And it cries stale only with cause.
internal proof fn stale_cells_have_a_cause<T: Cell>(
  store: Store<T>,
  tile: Tile<T>,
  x: Int,
  y: Int,
) {
  require store.is_sound(), store.is_shown_by(tile)
  claim tile.was_stale_at(x, y) == store.is_stale_at(tile.id, x, y)
  claim if tile.area.spec_has(x, y) {
    not tile.was_stale_at(x, y)
      and identical(tile.patch.spec_at(x, y), store.undivided_with(tile, x, y))
  }

  claim if tile.went_stale_at(x, y) {
    not identical(tile.patch.spec_at(x, y), store.undivided_with(tile, x, y))
  }

  prove every piece: Piece {
    if store.plan.has(piece) {
      piece.follows_layout(store.layout)
        and store.is_stale(piece) != store.is_right_in(piece.to, piece.target)
    }
  } by {
    piece_follows_layout(store.plan, piece)
    stale_means_wrong(store, piece)
  }
}

// A tile that's taken while the halos are right has nothing stale.
internal proof fn right_halos_are_fresh<T: Cell>(store: Store<T>, tile: Tile<T>, x: Int, y: Int) {
  require store.is_sound(),
    store.is_shown_by(tile),
    identical(tile.patch.value, store.spec_patch(tile.id))
  require store.has_right_halos(), store.layout.padded_area(tile.id).spec_has(x, y)
  claim tile.spec_is_fresh() and not tile.refuses(x, y) and tile.patch.area.spec_has(x, y)
  claim identical(tile.patch.spec_at(x, y), store.undivided(x, y))

  right_means_none_is_stale(store)
  prove every piece in tile.own_pieces { tile.patch.spec_is_fresh(piece, tile.patch) }

  a_cell_has_one_owner(store.layout, tile.id, x, y)
  only_stale_pieces_are_wrong(store, tile.id, x, y)
}

// No piece has a constant in it, so a tile never refuses one.
internal proof fn constants_are_fresh<T: Cell>(store: Store<T>, tile: Tile<T>, x: Int, y: Int) {
  require store.is_sound(), store.is_shown_by(tile)
  claim store.layout.has_edges(store.edges)
  claim if tile.patch.area.spec_has(x, y) and store.layout.constant_side(x, y) is not none {
    not tile.refuses(x, y)
      and identical(tile.patch.spec_at(x, y), constant_at(store.layout, store.edges, x, y))
  }

  if not tile.patch.area.spec_has(x, y) or store.layout.constant_side(x, y) is none { return }
  prove store.has_place_and_halo_of(tile)
  prove store.layout.shows_constant(x, y)
  prove every piece: Piece { not (store.plan.has(piece) and piece.target.spec_has(x, y)) } by {
    if store.plan.has(piece) { piece_follows_layout(store.plan, piece) }
  }
}
