// The terms in which the grid's claims are stated. A claim means no more than these say.

part of store

// What the tile that owns a cell holds there. There's none outside the grid.
internal spec fn Store.cell(self, x: Int, y: Int) -> T? {
  @slot_of(try @layout.spec_tile_at(x, y))?.patch.spec_at(x, y)
}

// What the undivided grid gives at any position, under the boundary rules.
internal spec fn Store.undivided(self, x: Int, y: Int) -> T? {
  if @layout.across.spec_source(x) is some(column) and @layout.down.spec_source(y) is some(row) {
    @cell(column, row)
  } else {
    constant_at(@layout, @edges, x, y)
  }
}

// The constant at a position that's beyond such an edge. The top or the bottom wins at a corner.
internal spec fn constant_at<T: Cell>(layout: Layout, edges: Edges<T>, x: Int, y: Int) -> T? {
  if y < 0 and edges.top is :constant(value) { return value }
  if y >= layout.down.size and edges.bottom is :constant(value) { return value }
  if x < 0 and edges.left is :constant(value) { return value }
  if x >= layout.across.size and edges.right is :constant(value) { return value }
  none
}

// What the undivided grid would give if the tile's own cells were stored.
internal spec fn Store.undivided_with(self, tile: Tile<T>, x: Int, y: Int) -> T? {
  opaque
  if @layout.across.spec_source(x) is some(column)
      and @layout.down.spec_source(y) is some(row)
      and tile.area.spec_has(column, row) {
    tile.patch.spec_at(column, row)
  } else {
    @undivided(x, y)
  }
}

internal spec fn Store.is_right_at(self, id: TileId, x: Int, y: Int) -> Bool {
  opaque
  identical(@spec_patch(id).spec_at(x, y), @undivided(x, y))
}

spec fn Store.is_right_in(self, id: TileId, area: Area) -> Bool {
  every y in area.top..area.bottom {
    every x in area.left..area.right { @is_right_at(id, x, y) }
  }
}

// Every cell of every halo, corners included, is what the undivided grid gives.
internal spec fn Store.has_right_halos(self) -> Bool {
  opaque
  every id: TileId {
    area = @layout.padded_area(id)
    every y in area.top..area.bottom {
      every x in area.left..area.right {
        not @layout.is_in_halo(id, x, y) or @is_right_at(id, x, y)
      }
    }
  }
}

// The position is in a piece of the tile's halo that has a wrong cell.
internal spec fn Store.is_stale_at(self, id: TileId, x: Int, y: Int) -> Bool {
  opaque
  any piece: Piece {
    @plan.has(piece)
      and piece.to == id
      and piece.target.spec_has(x, y)
      and not @is_right_in(id, piece.target)
  }
}

// Two stores are compared in two ways. A `has_same_` term compares just what it names, and a
// `differs_only_in_` term compares all the rest of their layouts, constants, cells and halos.
//
// The layout is the tiles, the pieces and the boundary rules, without the constants' values.
internal spec fn Store.has_same_layout(self, other: Store<T>) -> Bool {
  @layout == other.layout and identical(@plan, other.plan)
}

internal spec fn Store.has_same_layout_and_constants(self, other: Store<T>) -> Bool {
  @has_same_layout(other) and identical(@edges, other.edges)
}

internal spec fn Store.has_same_cells(self, other: Store<T>) -> Bool {
  every x: Int {
    every y: Int { identical(@cell(x, y), other.cell(x, y)) }
  }
}

internal spec fn Store.has_same_halos(self, other: Store<T>) -> Bool {
  every id: TileId {
    @spec_patch(id).agrees_outside(other.spec_patch(id), @layout.spec_own_area(id))
  }
}

internal spec fn Store.differs_only_in_tile(self, other: Store<T>, id: TileId) -> Bool {
  @has_same_layout_and_constants(other) and every each: TileId {
    each == id or identical(@spec_patch(each), other.spec_patch(each))
  }
}

internal spec fn Store.differs_only_in_halos(self, other: Store<T>) -> Bool {
  @has_same_layout_and_constants(other) and @has_same_cells(other)
}

// One of the tile's cells or halo cells differs between the two.
internal spec fn Store.differs_at(self, other: Store<T>, id: TileId) -> Bool {
  not identical(@spec_patch(id), other.spec_patch(id))
}

internal spec fn Store.has_just_new_constants(self, earlier: Store<T>) -> Bool {
  every id: TileId { @shows_new_constants(earlier, id) }
}

// Each cell of the tile's halo that shows a constant is what the undivided grid gives, and all the
// rest of the tile and its halo is as it was.
spec fn Store.shows_new_constants(self, earlier: Store<T>, id: TileId) -> Bool {
  (now, was) = (@spec_patch(id), earlier.spec_patch(id))
  now.area == was.area and every y in now.area.top..now.area.bottom {
    every x in now.area.left..now.area.right {
      is_constant = @layout.shows_constant(x, y)
      identical(now.spec_at(x, y), if is_constant { @undivided(x, y) } else { was.spec_at(x, y) })
    }
  }
}

// Just the same halo cells are out of date in both.
internal spec fn Store.is_as_fresh_as(self, other: Store<T>) -> Bool {
  @has_right_halos() == other.has_right_halos() and every id: TileId {
    area = @layout.padded_area(id)
    every y in area.top..area.bottom {
      every x in area.left..area.right {
        not @layout.is_in_halo(id, x, y) or @is_right_at(id, x, y) == other.is_right_at(id, x, y)
      }
    }
  }
}

// The tile has the place and the halo that are kept for it.
internal spec fn Store.has_place_and_halo_of(self, tile: Tile<T>) -> Bool {
  @layout.spec_has_tile(tile.id)
    and tile.area == @layout.spec_own_area(tile.id)
    and tile.patch.agrees_outside(@spec_patch(tile.id), tile.area)
}

// The tile's halo is the one that's kept for it, and its lists have just the pieces that are stale
// here, and those that copy its own cells. Those cells may have changed since.
internal spec fn Store.is_shown_by(self, tile: Tile<T>) -> Bool {
  opaque
  @has_place_and_halo_of(tile)
    and (every target in tile.stale {
      any piece: Piece { @is_stale_in(tile.id, piece) and piece.target == target }
    })
    and (every piece: Piece {
      not @is_stale_in(tile.id, piece) or tile.stale.has(piece.target)
    })
    and every piece: Piece {
      tile.own_pieces.has(piece)
        == (@plan.has(piece) and piece.to == tile.id and piece.spec_from() == tile.id)
    }
}

spec fn Store.is_stale_in(self, id: TileId, piece: Piece) -> Bool {
  @plan.has(piece) and piece.to == id and @is_stale(piece)
}

// The copies are just what the halos need: each is needed, no wrong cell is left out, and no cell
// is copied twice.
internal spec fn Store.is_mended_by(self, copies: [HaloCopy]) -> Bool {
  opaque
  (every made in copies { @needs(made) })
    and (every id: TileId { @has_wrong_cells_in(copies, id) })
    and copy_no_cell_twice(copies)
}

// Some cell of the target is wrong, and they all come from where the copy says.
spec fn Store.needs(self, made: HaloCopy) -> Bool {
  opaque
  not @is_right_in(made.to, made.target)
    and @layout.spec_own_area(made.from).spec_covers(made.source)
    and every y in made.target.top..made.target.bottom {
      every x in made.target.left..made.target.right {
        @layout.is_in_halo(made.to, x, y)
          and @layout.across.spec_source(x) is some(column)
          and @layout.down.spec_source(y) is some(row)
          and made.source.spec_has(column, row)
      }
    }
}

spec fn Store.has_wrong_cells_in(self, copies: [HaloCopy], id: TileId) -> Bool {
  area = @layout.padded_area(id)
  every y in area.top..area.bottom {
    every x in area.left..area.right {
      if @layout.is_in_halo(id, x, y) and not @is_right_at(id, x, y) {
        any made in copies { made.to == id and made.target.spec_has(x, y) }
      }
    }
  }
}

spec fn copy_no_cell_twice(copies: [HaloCopy]) -> Bool {
  every j in 0..copies.size {
    every i in 0..j {
      copies[i].to != copies[j].to or copies[i].target.is_apart_from(copies[j].target)
    }
  }
}
