// The storage of a tile. Its cells and its halo are in one list, so that a stencil reads both
// alike.

import ./cell { Cell }
import ./geometry { Area }

// The values in an area, row by row.
internal data Patch<T: Cell> { area: Area, cells: List<T> }

internal fn Patch.new(area: Area, value_at: fn(Int, Int) -> T) -> Patch<T> {
  var cells = List<T>()
  cells.reserve_exact(area.width() * area.height())
  for y in area.top..area.bottom {
    for x in area.left..area.right { cells.push(value_at(x, y)) }
  }

  Patch { area, cells }
}

internal fn Patch.index(self, x: Int, y: Int) -> Int {
  (y - @area.top) * @area.width() + (x - @area.left)
}

internal fn Patch.at(self, x: Int, y: Int) -> edit T { @cells[@index(x, y)] }

// Returns the part of row y that lies between an area's left and right sides.
internal fn Patch.row(self, part: Area, y: Int) -> edit [T] {
  start = @index(part.left, y)
  @cells[start..start + part.width()]
}
