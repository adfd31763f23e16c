// Times a heat model on a large grid, tiled and undivided, and checks that the answers are the
// same.
import halogrid { Edges, Grid, Shape, Window }

const steps = 20

fn first_heat(x: Int, y: Int) -> F64 { F64((x * x + 3 * y) % 101) }

fn spread(cell: Window<F64>) -> F64 {
  0.25 * (cell.at(-1, 0) + cell.at(1, 0) + cell.at(0, -1) + cell.at(0, 1))
}

// Runs the same model by hand, on two plain lists.
fn undivided(size: Int) -> (List<F64>, Duration) {
  var cells = List.filled_by(size * size, at => first_heat(at % size, at / size))
  var next = copy cells
  start = Clock.monotonic()
  for _ in 0..steps {
    for y in 0..size {
      above = cells.chunk((y - 1).floor_mod(size), size)
      below = cells.chunk((y + 1) % size, size)
      spread_row(above, cells.chunk(y, size), below, edit next.chunk(y, size))
    }

    swap(edit cells, edit next)
  }

  (cells, Clock.monotonic() - start)
}

simd fn spread_row(above: [F64], row: [F64], below: [F64], edit out: [F64]) {
  require row.size >= 2, above.size == row.size, below.size == row.size, out.size == row.size

  last = row.size - 1
  out[0] = 0.25 * (row[last] + row[1] + above[0] + below[0])
  for x in 1..last {
    out[x] = 0.25 * (row[x - 1] + row[x + 1] + above[x] + below[x])
  }

  out[last] = 0.25 * (row[last - 1] + row[0] + above[last] + below[last])
}

fn tiled(size: Int, tile_size: Int, is_parallel: Bool) -> (List<F64>, Duration) {
  shape = Shape { width: size, height: size, tile_width: tile_size, tile_height: tile_size }
  var grid = Grid<F64>.new(shape, Edges.all(:wrap), first_heat)
  start = Clock.monotonic()
  for _ in 0..steps {
    if is_parallel {
      var tiles = grid.take_all()
      tiles.parallel_each((_, edit tile) => tile.update(spread))
      for tile in take tiles { grid.hand_back(tile) }
      grid.exchange()
    } else {
      grid.step(spread)
    }
  }

  elapsed = Clock.monotonic() - start
  (grid.cells(), elapsed)
}

fn report(name: Str, size: Int, elapsed: Duration) {
  nanoseconds = elapsed.float_seconds() * 1e9 / F64(steps * size * size)
  Console.print("{name.pad_end(28)} {nanoseconds.to_fixed(2)} ns a cell")
}

fn main() -> u8 {
  size = match Env.args() {
    [] => 4096
    [word] if word.to_int() is some(n) and n >= 2 => n
    else => {
      Log.line("usage: bench [SIZE], where SIZE is the grid's side, and is at least 2")
      return 2
    }
  }

  (expected, plain_time) = undivided(size)
  report("undivided", size, plain_time)
  for (tile_size, is_parallel) in [(16, false), (64, false), (256, false), (256, true)] {
    (cells, elapsed) = tiled(size, tile_size, is_parallel)
    report("tiles of {tile_size}{if is_parallel { ", on all cores" } else { "" }}", size, elapsed)
    if cells != expected {
      Log.line("the tiled grid's answer differs from the undivided one's")
      return 1
    }
  }

  0
}
