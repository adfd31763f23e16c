// Times turning up the left edge of a narrow plate and of a wide one. It fails if an answer is
// wrong, or if the wide plate's area costs time.
import halogrid { Edges, Grid, Shape, Window }

const height = 4096

// These make 1,000 changes.
const batches = 10
const batch_changes = 100

fn mean(cell: Window<F64>) -> F64 {
  (cell.at(-1, 0) + cell.at(1, 0) + cell.at(0, -1) + cell.at(0, 1)) / 4.0
}

// Returns the microseconds that a change took in the quickest batch, which other work on the
// machine has disturbed least.
fn turn_up(width: Int, has_run: Bool) -> F64 {
  shape = Shape { width, height, tile_width: 64, tile_height: 64 }
  edges = Edges<F64> { left: :constant(0.0), right: :mirror, top: :mirror, bottom: :mirror }
  var plate = Grid<F64>.new(shape, edges, (_, _) => 20.0)
  if has_run { plate.start_run(mean) }

  var heat = 0.0, quickest = F64.infinity()
  for _ in 0..batches {
    start = Clock.monotonic()
    for _ in 0..batch_changes {
      heat += 1.0
      plate.set_constant(:left, heat)
    }

    elapsed = Clock.monotonic() - start
    quickest = min(quickest, elapsed.float_seconds() * 1e6 / F64(batch_changes))
  }

  name = "{width} x {height}{if has_run { ", with a run" } else { "" }}"
  Console.print("{name}: {quickest.to_fixed(1)} us a change")

  // The prover can't read an advance of floats whose test is a named function, as the default is.
  if has_run { plate.advance(1, (_, _) => false) } else { plate.step(mean) }
  for at, cell in plate.cells() {
    if cell != (if at % width == 0 { 265.0 } else { 20.0 }) { panic("the cells are wrong") }
  }

  quickest
}

fn main() {
  for has_run in [false, true] {
    (narrow, wide) = (turn_up(256, has_run), turn_up(4096, has_run))
    if wide > 3.0 * narrow { panic("the grid's area costs time") }
  }
}
