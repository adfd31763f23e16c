// The laws, which say what's true of a tile for as long as it's out. In each, `grid` is as it was
// when `tile` was taken out.
//
// A law makes no call. It joins up what the calls claim, and reads the grid's private fields to do
// so. As a part of halogrid, it's proved with each of this project's programs. A rule about a
// sequence of calls goes in proved.stet.

part of halogrid

// What `take_out` says of a tile's loan and halo is still true after any of the tile's own methods.
pub proof fn a_tile_keeps_its_halo<T: Cell>(grid: Grid<T>, before: Tile<T>, after: Tile<T>) {
  require after.has_halo_of(before)
  claim if grid.spec_awaits(before) { grid.spec_awaits(after) }
  claim if grid.store.is_shown_by(before) { grid.store.is_shown_by(after) }
}

// `tile.get` gives `tile.patch.spec_at` unless `tile.refuses`. So a read gives what the undivided
// grid would, with the tile's own changes, or else an error.
pub proof fn no_read_is_old<T: Cell>(grid: Grid<T>, tile: Tile<T>, x: Int, y: Int) {
  spec is_old = not identical(tile.patch.spec_at(x, y), grid.store.undivided_with(tile, x, y))

  require grid.store.is_shown_by(tile), tile.patch.area.spec_has(x, y)

  // It's refused if the value is old, or if its piece had an old one when the tile was taken.
  claim tile.refuses(x, y) == (is_old or grid.store.is_stale_at(tile.id, x, y))

  // A tile that lets a stencil run has no old value at all.
  claim not (tile.spec_is_fresh() and is_old)

  wrong_cells_are_stale(grid.store, tile, x, y)
  stale_cells_have_a_cause(grid.store, tile, x, y)
}

// After an exchange, a tile can be updated, and all of it and its halo can be read.
pub proof fn an_exchange_shows_the_undivided_grid<T: Cell>(
  grid: Grid<T>,
  tile: Tile<T>,
  x: Int,
  y: Int,
) {
  require grid.store.has_right_halos(), grid.has_just_lent(tile)
  require grid.store.layout.padded_area(tile.id).spec_has(x, y)
  claim tile.spec_is_fresh() and not tile.is_updated and not tile.refuses(x, y)
  claim identical(tile.patch.spec_at(x, y), grid.store.undivided(x, y))

  right_halos_are_fresh(grid.store, tile, x, y)
}

// A constant can always be read, and is the one that its edge had, even if the halo is stale.
pub proof fn a_constant_is_never_stale<T: Cell>(grid: Grid<T>, tile: Tile<T>, x: Int, y: Int) {
  spec layout = grid.store.layout

  require grid.store.is_shown_by(tile)

  claim layout.has_edges(grid.store.edges)
  claim if tile.patch.area.spec_has(x, y) and layout.constant_side(x, y) is not none {
    not tile.refuses(x, y)
      and identical(tile.patch.spec_at(x, y), constant_at(layout, grid.store.edges, x, y))
  }

  constants_are_fresh(grid.store, tile, x, y)
}
