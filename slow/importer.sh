#!/bin/sh
# Runs and proves a user's program that makes most of the calls. Every program that makes a grid has
# some of this package's proofs run again, whatever its cells are, and under stricter rules than
# here: a `proved require` then mustn't lead to ordinary code.
# Run it from the project's top. It takes a minute or two.
set -e
. test/support/user_project.sh
enter_new_project peaks tool
grant_random
cat > src/main.stet <<'END'
import local/halogrid { Cell, Edges, Grid, Shape, TileId, Window }

type Peak { height: Int }

Peak is Cell {
  fn is_same(self, other: Peak) -> Bool { @height == other.height }
}

data Soil { water: F64, plant: u8? }
data TooHot {}

fn erode(cell: Window<Peak>, rate: Int) -> Peak {
  Peak { height: min(cell.at(0, 0).height, cell.at(1, 0).height) / rate }
}

fn main() {
  shape = Shape { width: 4, height: 4, tile_width: 2, tile_height: 2 }
  var peaks = Grid<Peak>.new(shape, Edges.all(:wrap), (x, y) => Peak { height: (x * x * y + 7) % (y + 3) })
  var calls = 0
  peaks.step(cell => {
    calls += 1
    cell.at(1, 0)
  })

  var soil = Grid<Soil>.new(shape, Edges.all(:mirror), (x, _) => Soil { water: F64(x), plant: none })
  var tile = soil.take_out(TileId { column: 0, row: 0 })
  tile.update(cell => if cell.x > 9 { fail TooHot {} } else { cell.at(0, 1) })
  tile.set(0, 0, tile.get(1, 1))
  var peak = peaks.take_out(tile.id)
  peak.update(cell => Peak { height: Int(tile.get(cell.x, cell.y).plant else 0) }) catch e {
    Console.print(e.text())
  }

  peaks.hand_back(peak)
  soil.hand_back(tile)

  // Only one of the two types of cell has a run.
  peaks.exchange()
  peaks.start_run(erode(_, 2))
  var asked = 0
  peaks.advance(1, (was, now) => {
    asked += 1
    was.height - now.height < 2
  })

  if asked == 0 or not peaks.advance(100).is_settled { panic("the peaks didn't wear down") }

  var ridge = Grid<Peak>.new(shape, Edges.all(:constant(Peak { height: 0 })), (_, _) => Peak { height: 0 })
  ridge.set_constant(:right, Peak { height: 5 })
  ridge.step(cell => cell.at(1, 0))
  if ridge.get(3, 0)?.height != 5 { panic("the new constant wasn't read") }
  Console.print("{soil.exchange().size} {peaks.cells().size} {calls} {peaks.take_all().size}")
}
END
test "$(stet run)" = "3 16 16 4"
stet prove
