// Computing each cell of a tile from those around it.

import ./cell { Cell }
import ./edges { max_cells }
import ./geometry { Area }
import ./patch { Patch, rows_are_in_order }

// The range lets the compiler drop the overflow guards from the inner loop, and so vectorize it.
type Offset = Int where 0 <= it <= max_cells

// What a stencil sees: the cell at (x, y), and those within the halo's width of it.
pub type Window<T: Cell> {
  pub readonly x: Int,
  pub readonly y: Int,
  cells: [T],
  center: Int,
  stride: Offset,
  halo: Offset,
}

// Reads the cell that is `dx` to the right and `dy` down. Reaching further than the halo is a bug
// in the stencil, and panics, even where the tile has such a cell.
pub inline fn Window.at(self, dx: Int, dy: Int) -> T {
  require -@halo <= dx <= @halo, -@halo <= dy <= @halo

  @cells[@center + dy * @stride + dx]
}

// Returns a patch with the same halo, and with the stencil's answer in each cell of `own`.
internal fn apply<T: Cell, E>(
  patch: Patch<T>,
  own: Area,
  stencil: fn(Window<T>) -> T fails E,
) -> Patch<T> fails E {
  proved require own.has_cells(), patch.area.covers(own)
  claim if succeeds { result.agrees_outside(patch, own) }

  var next = copy patch
  stride = patch.area.width()
  halo = own.left - patch.area.left
  for y in own.top..own.bottom {
    invariant next.agrees_outside(patch, own)

    proof rows_are_in_order(patch.area, y)
    start = patch.index(own.left, y)
    apply_to_row(patch.cells, start, stride, halo, own.left, y, edit next.row(own, y), stencil)
  }

  next
}

simd fn apply_to_row<T: Cell, E>(
  cells: [T],
  start: Offset,
  stride: Offset,
  halo: Offset,
  left: Offset,
  y: Int,
  edit row: [T],
  stencil: fn(Window<T>) -> T fails E,
) fails E {
  for at in 0..row.size {
    row[at] = stencil(Window { x: left + at, y, cells, center: start + at, stride, halo })
  }
}
