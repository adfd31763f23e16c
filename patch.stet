// The storage of a tile. Its cells and its halo are in one list, so that a stencil reads both
// alike.

import ./cell { Cell, are_same }
import ./geometry { Area }
import ./pieces { Piece }

// The values in an area, row by row.
internal data Patch<T: Cell> { area: Area, cells: List<T> }
  where cells.size == area.width() * area.height()

internal fn Patch.new(area: Area, value_at: fn(Int, Int) -> T) -> Patch<T> {
  var cells = List<T>()
  cells.reserve_exact(area.width() * area.height())
  for y in area.top..area.bottom {
    for x in area.left..area.right { cells.push(value_at(x, y)) }
  }

  Patch { area, cells }
}

internal fn Patch.index(self, x: Int, y: Int) -> Int {
  (y - @area.top) * @area.width() + (x - @area.left)
}

internal fn Patch.at(self, x: Int, y: Int) -> edit T { @cells[@index(x, y)] }

// Returns the part of row y that lies between an area's left and right sides.
internal fn Patch.row(self, part: Area, y: Int) -> edit [T] {
  start = @index(part.left, y)
  @cells[start..start + part.width()]
}

// Whether a piece of this patch's halo holds what its source does now.
internal fn Patch.is_fresh(self, piece: Piece, source: Patch<T>) -> Bool {
  for y in piece.target.top..piece.target.bottom {
    first = source.index(piece.across.first, piece.source_y(y))
    for offset, value in @row(piece.target, y) {
      if not value.is_same(source.cells[first + offset * piece.across.step]) { return false }
    }
  }

  true
}

// Replaces `values` with what a piece that copies from this patch should hold, row by row.
internal fn Patch.pack(self, piece: Piece, edit values: List<T>) {
  values.clear()
  for y in piece.target.top..piece.target.bottom {
    first = @index(piece.across.first, piece.source_y(y))
    for offset in 0..piece.target.width() {
      values.push(@cells[first + offset * piece.across.step])
    }
  }
}

internal fn Patch.unpack(edit self, target: Area, values: [T]) {
  for row in 0..target.height() {
    @row(target, target.top + row).copy_from(values.chunk(row, target.width()))
  }
}

// Whether two patches of one area agree everywhere outside `own`.
internal fn Patch.has_same_halo(self, other: Patch<T>, own: Area) -> Bool {
  require other.area == @area

  // The halo is whatever lies before, between and after the rows of `own`.
  var start = 0
  for y in own.top..own.bottom {
    end = @index(own.left, y)
    if not are_same(@cells[start..end], other.cells[start..end]) { return false }
    start = end + own.width()
  }

  are_same(@cells[start..], other.cells[start..])
}
