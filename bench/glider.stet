// Times a run of one glider on a small board and on a large one, a step at a time. It fails if an
// answer is wrong, or if the large board's still tiles cost time.
import halogrid { Edges, Grid, Shape, Window }

const glider = [(4, 1), (5, 2), (3, 3), (4, 3), (5, 3)]

// With the first step, these make 10,000.
const batches = 9
const batch_steps = 1111

fn is_alive_next(cell: Window<Bool>) -> Bool {
  var alive = 0
  for dy in -1..=1 {
    for dx in -1..=1 { alive += Int(cell.at(dx, dy)) }
  }

  // The count includes the cell itself.
  alive == 3 or (alive == 4 and cell.at(0, 0))
}

// Returns the microseconds that a step took in the quickest batch, which other work on the machine
// has disturbed least.
fn fly(size: Int) -> F64 {
  shape = Shape { width: size, height: size, tile_width: 64, tile_height: 64 }
  var board = Grid<Bool>.new(shape, Edges.all(:wrap), (x, y) => glider.has((x, y)))
  board.start_run(is_alive_next)
  first = board.advance(1)
  if first.tiles_computed != board.tile_ids().size { panic("the first step skipped a tile") }

  var computed = 0, copies = first.halo_copies, quickest = F64.infinity()
  for _ in 0..batches {
    start = Clock.monotonic()
    for _ in 0..batch_steps {
      report = board.advance(1)
      if report.tiles_computed > 4 { panic("a step computed more than 4 tiles") }
      computed += report.tiles_computed
      copies += report.halo_copies
    }

    quickest = min(quickest, (Clock.monotonic() - start).float_seconds() * 1e6 / F64(batch_steps))
  }

  Console.print(
    "{size} x {size}: {computed} tiles, {copies} copies, {quickest.to_fixed(1)} us a step"
  )
  if computed != 11_559 or copies != 2535 { panic("the counts are wrong") }
  has_moved = glider.all(((x, y)) => board.get((x + 2500) % size, (y + 2500) % size) == true)
  if not has_moved or board.cells().count(is_alive => is_alive) != glider.size {
    panic("the cells are wrong")
  }

  quickest
}

fn main() {
  (small, large) = (fly(256), fly(4096))
  if large > 3.0 * small { panic("still tiles cost time") }
}
