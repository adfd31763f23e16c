// How a patch's positions relate to its indexes.

part of patch

// `cells`, which are laid out as `area` is, hold what the piece copies from this patch to (x, y).
spec fn Patch.is_copied(self, piece: Piece, area: Area, cells: [T], x: Int, y: Int) -> Bool {
  identical(value_in(area, cells, x, y), @spec_at(piece.spec_source_x(x), piece.spec_source_y(y)))
}

internal spec fn Patch.is_copied_above(
  self,
  piece: Piece,
  area: Area,
  cells: [T],
  end: Int,
) -> Bool {
  every y in piece.target.top..end {
    every x in piece.target.left..piece.target.right { @is_copied(piece, area, cells, x, y) }
  }
}

// A row's indexes come after those of the rows above it, and before those of the rows below.
proof fn rows_are_in_order(area: Area, y: Int) {
  claim every row in area.top..area.bottom {
    every x in area.left..area.right {
      0 <= spec_index(area, x, row)
        and (row >= y or spec_index(area, x, row) < spec_index(area, area.left, y))
        and (row <= y or spec_index(area, x, row) >= spec_index(area, area.right, y))
    }
  }
}

// The indexes that lie between row y of `own` and the row above are all in the halo.
proof fn gap_is_halo<T: Cell>(a: Patch<T>, b: Patch<T>, own: Area, y: Int, start: Int, end: Int) {
  spec area = a.area
  spec width = area.right - area.left

  require own.has_cells(), area.spec_covers(own), own.top <= y <= own.bottom
  require start == if y == own.top { 0 } else { spec_index(area, own.right, y - 1) }
  require end == if y == own.bottom { a.cells.size } else { spec_index(area, own.left, y) }

  claim if a.agrees_outside(b, own) {
    every at in start..end { identical(a.cells.get(at), b.cells.get(at)) }
  }

  if a.agrees_outside(b, own) {
    prove every at in start..end { identical(a.cells.get(at), b.cells.get(at)) } by {
      column = area.left + at % width
      row = area.top + at / width

      // Each index belongs to a position, and that lies outside `own`.
      prove spec_index(area, column, row) == at
      prove area.spec_has(column, row)
      prove not own.spec_has(column, row)
    }
  }
}

// A patch holds nothing but its values.
internal proof fn values_make_the_patch<T: Cell>(a: Patch<T>, b: Patch<T>, own: Area) {
  spec area = a.area
  spec width = area.right - area.left

  require area.has_cells(), a.agrees_outside(b, own), a.agrees_inside(b, own)

  claim identical(a, b)

  prove every at in 0..a.cells.size { identical(a.cells.get(at), b.cells.get(at)) } by {
    column = area.left + at % width
    row = area.top + at / width
    prove spec_index(area, column, row) == at
  }
}
