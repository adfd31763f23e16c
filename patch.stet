// The storage of a tile. Its cells and its halo are in one list, so that a stencil reads both
// alike.
//
// `spec_f` is the twin of `f` that claims use. Each keeps its own body, so that a claim can't share
// a slip with the code.

part proofs/patch

import ./cell { Cell, are_same, are_same_in_bulk }
import ./geometry { Area }
import ./pieces { Piece }

// The values in an area, row by row.
internal type Patch<T: Cell> { internal readonly area: Area, internal readonly cells: List<T> }
  claim @cells.size == (@area.right - @area.left) * (@area.bottom - @area.top)

internal spec fn Patch.empty() -> Patch<T> {
  Patch { area: Area { left: 0, top: 0, right: 0, bottom: 0 }, cells: [] }
}

// The two have the same area, and the same values everywhere but in `part`.
internal spec fn Patch.agrees_outside(self, other: Patch<T>, part: Area) -> Bool {
  @area == other.area and every y in @area.top..@area.bottom {
    every x in @area.left..@area.right {
      part.spec_has(x, y) or identical(@spec_at(x, y), other.spec_at(x, y))
    }
  }
}

internal spec fn Patch.agrees_inside(self, other: Patch<T>, part: Area) -> Bool {
  every y in part.top..part.bottom {
    every x in part.left..part.right { identical(@spec_at(x, y), other.spec_at(x, y)) }
  }
}

// This patch is `was`, with `value` wherever it overlaps `part`.
internal spec fn Patch.is_filled_from(self, was: Patch<T>, part: Area, value: T) -> Bool {
  @area == was.area and every y in @area.top..@area.bottom {
    every x in @area.left..@area.right {
      identical(@spec_at(x, y), if part.spec_has(x, y) { some(value) } else { was.spec_at(x, y) })
    }
  }
}

internal spec fn Patch.holds_above(self, part: Area, end: Int, value: T) -> Bool {
  every y in part.top..end {
    every x in part.left..part.right { identical(@spec_at(x, y), some(value)) }
  }
}

internal fn Patch.new(area: Area, value_at: fn(Int, Int) -> T) -> Patch<T> {
  proved require area.has_cells()
  claim result.area == area
  claim every y in area.top..area.bottom {
    every x in area.left..area.right { identical(result.spec_at(x, y), some(value_at(x, y))) }
  }

  var cells = List<T>()
  cells.reserve_exact(area.width() * area.height())
  for y in area.top..area.bottom {
    for x in area.left..area.right {
      invariant cells.size == spec_index(area, x, y)

      // The rows above hold their values.
      invariant every row in area.top..y {
        every column in area.left..area.right {
          identical(value_in(area, cells, column, row), some(value_at(column, row)))
        }
      }

      cells.push(value_at(x, y))
    }
  }

  Patch { area, cells }
}

internal fn Patch.index(self, x: Int, y: Int) -> Int {
  (y - @area.top) * @area.width() + (x - @area.left)
}

internal spec fn spec_index(area: Area, x: Int, y: Int) -> Int {
  (y - area.top) * (area.right - area.left) + (x - area.left)
}

internal fn Patch.at(self, x: Int, y: Int) -> edit T { @cells[@index(x, y)] }

// The value at a position. Claims read a patch only through this, and not by its indexes.
internal spec fn Patch.spec_at(self, x: Int, y: Int) -> T? { value_in(@area, @cells, x, y) }

internal spec fn value_in<T: Cell>(area: Area, cells: [T], x: Int, y: Int) -> T? {
  if area.spec_has(x, y) { cells.get(spec_index(area, x, y)) } else { none }
}

// Returns the part of row y that lies between an area's left and right sides.
internal fn Patch.row(self, part: Area, y: Int) -> edit [T] {
  start = @index(part.left, y)
  @cells[start..start + part.width()]
}

// Whether a piece of this patch's halo holds what its source does now.
internal fn Patch.is_fresh(self, piece: Piece, source: Patch<T>) -> Bool {
  proved require @area.spec_covers(piece.target), piece.copies_from(source.area)
  claim result == @spec_is_fresh(piece, source)

  for y in piece.target.top..piece.target.bottom {
    invariant source.is_copied_above(piece, @area, @cells, y)

    first = source.index(piece.across.first, piece.source_y(y))
    for offset, value in @row(piece.target, y) {
      spec x = piece.target.left + offset

      invariant every done in piece.target.left..x {
        source.is_copied(piece, @area, @cells, done, y)
      }

      at = first + offset * piece.across.direction
      prove identical(@spec_at(x, y), some(value))
      if not value.is_same(source.cells[at]) { return false }
    }
  }

  true
}

// Each cell of a piece of this patch's halo is what its source holds.
internal spec fn Patch.spec_is_fresh(self, piece: Piece, source: Patch<T>) -> Bool {
  every y in piece.target.top..piece.target.bottom {
    every x in piece.target.left..piece.target.right {
      identical(@spec_at(x, y), source.spec_at(piece.spec_source_x(x), piece.spec_source_y(y)))
    }
  }
}

// Replaces `values` with what a piece that copies from this patch should hold, row by row.
internal fn Patch.pack(self, piece: Piece, edit values: List<T>) {
  spec target = piece.target

  proved require target.has_cells(), piece.copies_from(@area)
  claim @is_copied_above(piece, target, values, target.bottom)

  values.clear()
  for y in piece.target.top..piece.target.bottom {
    invariant values.size == spec_index(target, target.left, y)

    proof rows_are_in_order(target, y)
    first = @index(piece.across.first, piece.source_y(y))
    for offset in 0..piece.target.width() {
      spec x = target.left + offset

      invariant values.size == spec_index(target, x, y)
      invariant @is_copied_above(piece, target, values, y)
      invariant every done in target.left..x { @is_copied(piece, target, values, done, y) }

      at = first + offset * piece.across.direction
      values.push(@cells[at])
    }
  }
}

internal fn Patch.unpack(edit self, target: Area, values: [T]) {
  proved require target.has_cells(), @area.spec_covers(target)
  claim @agrees_outside(old self, target)
  claim every y in target.top..target.bottom {
    every x in target.left..target.right {
      identical(@spec_at(x, y), value_in(target, values, x, y))
    }
  }

  for row in 0..target.height() {
    // Only the target is written.
    invariant @agrees_outside(old self, target)
    invariant every y in target.top..target.top + row {
      every x in target.left..target.right {
        identical(@spec_at(x, y), value_in(target, values, x, y))
      }
    }

    proof rows_are_in_order(@area, target.top + row)
    @row(target, target.top + row).copy_from(values.chunk(row, target.width()))
  }
}

internal fn Patch.is_filled_with(self, part: Area, value: T) -> Bool {
  proved require part.has_cells(), @area.spec_covers(part)
  claim result == @holds_above(part, part.bottom, value)

  for y in part.top..part.bottom {
    invariant @holds_above(part, y, value)

    for offset, cell in @row(part, y) {
      spec x = part.left + offset

      invariant every done in part.left..x { identical(@spec_at(done, y), some(value)) }

      prove identical(@spec_at(x, y), some(cell))
      if not cell.is_same(value) { return false }
    }
  }

  true
}

internal fn Patch.fill(edit self, part: Area, value: T) {
  proved require part.has_cells(), @area.spec_covers(part)
  claim @agrees_outside(old self, part) and @holds_above(part, part.bottom, value)

  for y in part.top..part.bottom {
    invariant @agrees_outside(old self, part) and @holds_above(part, y, value)

    proof rows_are_in_order(@area, y)
    @row(part, y).fill(value)
  }
}

// Returns a patch that has this one's halo, and the other's cells in `own`.
internal fn Patch.with_cells_of(self, other: Patch<T>, own: Area) -> Patch<T> {
  proved require other.area == @area, own.has_cells(), @area.spec_covers(own)
  claim result.agrees_outside(self, own) and result.agrees_inside(other, own)

  var joined = copy self
  for y in own.top..own.bottom {
    invariant joined.agrees_outside(self, own)
    invariant joined.agrees_inside(other, Area { ..own, bottom: y })

    proof rows_are_in_order(@area, y)
    joined.row(own, y).copy_from(other.row(own, y))
  }

  joined
}

// Whether two patches of one area agree everywhere.
internal fn Patch.is_same(self, other: Patch<T>) -> Bool {
  proved require other.area == @area
  claim result == identical(self, other)

  are_same_in_bulk(@cells, other.cells)
}

// Whether two patches of one area agree everywhere outside `own`.
internal fn Patch.has_same_halo(self, other: Patch<T>, own: Area) -> Bool {
  require other.area == @area
  proved require own.has_cells(), @area.spec_covers(own)
  claim result == @agrees_outside(other, own)

  // The halo is whatever lies before, between and after the rows of `own`.
  var start = 0
  for y in own.top..own.bottom {
    // A gap starts where the row above ended, and all of the halo before it agrees.
    invariant start == if y == own.top { 0 } else { spec_index(@area, own.right, y - 1) }
    invariant every row in @area.top..@area.bottom {
      every x in @area.left..@area.right {
        own.spec_has(x, row)
          or spec_index(@area, x, row) >= start
          or identical(@spec_at(x, row), other.spec_at(x, row))
      }
    }

    end = @index(own.left, y)
    proof gap_is_halo(self, other, own, y, start, end)
    if not are_same(@cells[start..end], other.cells[start..end]) { return false }
    start = end + own.width()
  }

  proof gap_is_halo(self, other, own, own.bottom, start, @cells.size)
  are_same(@cells[start..], other.cells[start..])
}
