// Computing each cell of a tile from those around it.

import ./cell { Cell }
import ./edges { max_cells }
import ./geometry { Area }
import ./patch { Patch, spec_index }

// The range lets the compiler drop the overflow guards from the inner loop, and so vectorize it.
type Offset = Int where 0 <= it <= max_cells

// What a stencil sees: the cell at (x, y), and those within the halo's width of it.
pub type Window<T: Cell> {
  pub readonly x: Int,
  pub readonly y: Int,
  cells: [T],
  center: Int,
  stride: Offset,
  halo: Offset,
}

// Reads the cell that is `dx` to the right and `dy` down. Reaching further than the halo is a bug
// in the stencil, and panics, even where the tile has such a cell.
pub inline fn Window.at(self, dx: Int, dy: Int) -> T {
  require -@halo <= dx <= @halo, -@halo <= dy <= @halo

  @cells[@center + dy * @stride + dx]
}

// The window that a stencil is given for one of a tile's own cells.
internal spec fn window_on<T: Cell>(patch: Patch<T>, own: Area, x: Int, y: Int) -> Window<T>? {
  area = patch.area
  center = spec_index(area, x, y)
  (stride, halo) = (area.right - area.left, own.left - area.left)
  if not (own.spec_has(x, y) and 0 <= center < patch.cells.size) { return none }
  if not (0 <= stride <= max_cells and 0 <= halo <= max_cells) { return none }
  Window { x, y, cells: patch.cells, center, stride, halo }
}

// In the rows of `own` above `end`, each cell of `next` is the stencil's answer for its window.
internal spec fn has_answers<T: Cell, E>(
  next: Patch<T>,
  patch: Patch<T>,
  own: Area,
  end: Int,
  stencil: fn(Window<T>) -> T fails E,
) -> Bool {
  every y in own.top..end {
    every x in own.left..own.right {
      window_on(patch, own, x, y) is some(window)
        and if stencil(window) returns answer { identical(next.spec_at(x, y), some(answer)) }
    }
  }
}

// The stencil fails for no cell in those rows. It's asked in an `if`, which leaves out the calls
// that would panic, so that a stencil's reach needn't be proved.
internal spec fn fails_nowhere<T: Cell, E>(
  patch: Patch<T>,
  own: Area,
  end: Int,
  stencil: fn(Window<T>) -> T fails E,
) -> Bool {
  every y in own.top..end {
    every x in own.left..own.right {
      if window_on(patch, own, x, y) is some(window) and stencil(window) fails { false }
    }
  }
}

// A window shows the patch's values around its own position, as far as the halo's width.
internal proof fn window_shows_patch<T: Cell>(
  patch: Patch<T>,
  own: Area,
  x: Int,
  y: Int,
  dx: Int,
  dy: Int,
) {
  spec halo = own.left - patch.area.left

  require patch.area.spec_has(x + dx, y + dy), -halo <= dx <= halo, -halo <= dy <= halo

  claim if window_on(patch, own, x, y) is some(window) {
    window.x == x
      and window.y == y
      and identical(some(window.at(dx, dy)), patch.spec_at(x + dx, y + dy))
  }
}

// Returns a patch with the same halo, and with the stencil's answer in each cell of `own`.
internal fn apply<T: Cell, E>(
  patch: Patch<T>,
  own: Area,
  stencil: fn(Window<T>) -> T fails E,
) -> Patch<T> fails E {
  proved require own.has_cells(), patch.area.spec_covers(own)
  claim succeeds == fails_nowhere(patch, own, own.bottom, stencil)
  claim if succeeds { result.agrees_outside(patch, own) }
  claim if succeeds { has_answers(result, patch, own, own.bottom, stencil) }

  var next = copy patch
  stride = patch.area.width()
  halo = own.left - patch.area.left
  for y in own.top..own.bottom {
    // Only rows of `own` are written.
    invariant next.agrees_outside(patch, own)

    // Every answer is worked out from the old patch.
    invariant has_answers(next, patch, own, y, stencil), fails_nowhere(patch, own, y, stencil)

    start = patch.index(own.left, y)

    // Each cell of the row is in the patch, so a failure there is a failure for its window.
    prove every x in own.left..own.right {
      start + x - own.left == spec_index(patch.area, x, y)
        and 0 <= spec_index(patch.area, x, y) < patch.cells.size
    }

    apply_to_row(patch.cells, start, stride, halo, own.left, y, edit next.row(own, y), stencil)
  }

  next
}

simd fn apply_to_row<T: Cell, E>(
  cells: [T],
  start: Offset,
  stride: Offset,
  halo: Offset,
  left: Offset,
  y: Int,
  edit row: [T],
  stencil: fn(Window<T>) -> T fails E,
) fails E {
  claim succeeds == every x in left..left + row.size {
    if stencil(Window { x, y, cells, center: start + x - left, stride, halo }) fails { false }
  }

  claim if succeeds {
    every x in left..left + row.size {
      if stencil(Window { x, y, cells, center: start + x - left, stride, halo }) returns answer {
        identical(row[x - left], answer)
      }
    }
  }

  for at in 0..row.size {
    row[at] = stencil(Window { x: left + at, y, cells, center: start + at, stride, halo })
  }
}

// A stencil that is kept between calls. A stored function can have no effects, so its answer
// depends only on its window.
internal data Stencil<T: Cell> { answer: fn(Window<T>) -> T }

internal fn Stencil.compute(self, patch: Patch<T>, own: Area) -> Patch<T> {
  proved require own.has_cells(), patch.area.spec_covers(own)
  claim result.agrees_outside(patch, own)

  apply(patch, own, window => @ask(window))
}

// If `apply` were given `@answer` itself, its proof would fail in a program that starts no run.
inline fn Stencil.ask(self, window: Window<T>) -> T { @answer(window) }

// In `own`, `next` has what the stencil computes from `patch`. This doesn't use `has_answers`,
// since the prover would then have to show that the user's stored function can't panic.
internal spec fn Stencil.gives(self, patch: Patch<T>, own: Area, next: Patch<T>) -> Bool {
  if own.has_cells() and patch.area.spec_covers(own) and @compute(patch, own) returns computed {
    next.agrees_inside(computed, own)
  }
}
