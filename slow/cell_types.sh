#!/bin/sh
# A proof that is merely slow here can fail for a user's type of cell. This proves a program that makes
# each kind of call, for the types with which that has happened. Run it from the project's top. It takes
# a minute or two.
set -e
. test/support/user_project.sh

# Proves the project $1, whose cell has the type $2. $3 fills its grid, and $4 lies beyond the edges.
prove_with() {
  echo "$1"
  enter_new_project "$1" tool
  grant_random
  cat > src/main.stet <<END
import local/halogrid { Edges, Grid, Shape, TileId, Window }

type Mine = $2

fn shift(cell: Window<Mine>) -> Mine { cell.at(1, 0) }

fn main() {
  shape = Shape { width: 5, height: 4, tile_width: 2, tile_height: 2 }
  outside: Mine = $4
  var grid = Grid<Mine>.new(shape, Edges.all(:constant(outside)), $3)
  grid.step(shift)
  var tile = grid.take_out(TileId { column: 0, row: 0 })
  tile.update(shift)
  tile.set(0, 0, tile.get(1, 1))
  grid.set_constant(:left, tile.get(0, 0))
  grid.hand_back(tile)
  Console.print("{grid.exchange().size}")
  grid.start_run(shift)
  Console.print("{grid.advance(20).steps} {grid.cells().size}")
}
END
  quietly stet prove
}

prove_with floats '[F32; 9]' '(x, y) => [F32(x * y); 9]' '[0.0; 9]'

cases="empty$(seq -f ' | bare%g' 200 | tr -d '\n')$(seq -f ' | held%g(u8)' 100 | tr -d '\n')"
prove_with kinds "$cases" '(_, _) => :empty' ':bare3'
