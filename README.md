# halogrid
A two-dimensional grid divided into tiles, for heat models, blurs and cellular automata. Each tile
is padded with a *halo*, a read-only copy of the cells around it. You take tiles out, update them,
hand them back and ask for an exchange, which refreshes only the halo pieces whose sources changed.
Reading a stale halo is an error.

Add it to your project with `stet add PATH/TO/THIS/FOLDER local/halogrid`. To take tiles out,
also write `may use Random`, indented, below its entry in your package.stet. Each loan gets a random
tag, so that a grid can tell its own tiles from another's.

```stet
import local/halogrid { Edges, Grid, Shape }

fn main() {
  // A cold plate with a hot left edge. No heat passes through the other three.
  shape = Shape { width: 100, height: 60, tile_width: 32, tile_height: 32, halo: 1 }
  edges = Edges<F64> { left: :constant(100.0), right: :mirror, top: :mirror, bottom: :mirror }
  var plate = Grid<F64>.new(shape, edges, (_, _) => 0.0)

  for _ in 0..200 {
    for taken in take plate.take_all() {
      var tile = taken
      tile.update(cell => (cell.at(-1, 0) + cell.at(1, 0) + cell.at(0, -1) + cell.at(0, 1)) / 4.0)
      plate.hand_back(tile)
    }

    plate.exchange()
  }

  if plate.get(5, 30) is some(heat) { Console.print("{heat.to_fixed(1)} degrees") }
}
```

`plate.step(stencil)` does all of that loop's body in one call. To use every core, call
`parallel_each` on the list from `take_all`, as bench/main.stet does. demo/main.stet runs a Game of
Life, and shows a stale read and what each exchange copies: `stet build demo/main.stet -o tmp/demo && tmp/demo`.

**Take out all the tiles of a round before you hand any back.** A tile that is out keeps the halo
that it left with. One that you take out after its neighbor came back changed has a stale halo, and
needs an exchange first.

## Calls
Positions are always in the whole grid's coordinates, so the halo to the left of the grid is at
x = -1. A call that is refused fails with a `Problem`.

| Call | What it does |
|-|-|
| `Grid<T>.new(shape, edges, fill)` | Makes a grid of `fill(x, y)`, with fresh halos. The tile size needn't divide the grid's, and the halo can have any width from 0 up. |
| `grid.take_out(id)`, `grid.take_all()` | Lends one tile, or all of them. `tile_ids()`, `tile_at(x, y)` and `tiles_out()` give ids. |
| `grid.hand_back(tile)` | Stores the tile's cells. The halo pieces that no longer match them become stale. |
| `grid.exchange()` | Refreshes the stale pieces, and returns a `HaloCopy { from, source, to, target }` for each. Every tile has to be back. |
| `grid.step(stencil)` | Updates every tile, and exchanges. |
| `grid.recall(id)` | Ends the loan of a tile that you dropped, say after a failure. Its changes are discarded. |
| `grid.get(x, y)`, `grid.cells()` | Reads one cell, or all of them row by row, as they were last handed back. |
| `tile.get(x, y)` | Reads a cell of the tile or its halo. It fails with `:stale_halo` if that's stale. |
| `tile.set(x, y, value)` | Changes a cell in `tile.area`. The halo can't be set. |
| `tile.update(stencil)` | Computes every cell of the tile from the old values. The whole halo has to be fresh, which `tile.is_fresh()` tells you. |
| `cell.at(dx, dy)` | In a stencil, reads a neighbor of the cell at `(cell.x, cell.y)`. Reaching beyond the halo's width panics. |

Each of the four edges has its own rule, or `Edges.all(rule)` gives them the same one.

| Rule | To the left of a row `a b c` |
|-|-|
| `:wrap` | `a b c` |
| `:mirror` | `c b a` |
| `:repeat` | `a a a` |
| `:constant(k)` | `k k k` |

A cell can be a number, a Bool or a Char, or an array, tuple, optional, variant or `data` record of
those. For a type with private fields, write `Mine is Cell { fn is_same(self, other: Mine) -> Bool { … } }`.
Floats are compared by their bits, so a NaN that stays isn't a change, and 0.0 becoming -0.0 is.

## Speed
Prefer large tiles. With a five-point stencil on 4096 × 4096 floats, bench/main.stet measured about
1.2 ns a cell in tiles of 256, against 1.0 for a hand-written loop over an undivided grid. Tiles of
64 took 2 ns, and tiles of 16 took 8 ns. An exchange looks only at tiles whose halos went stale.

## What's proved
- Along one direction, the plan for a halo covers each of its positions exactly once, and takes each
  from the cell that the edge's rule calls for, and from the tile that owns it. That holds for any
  sizes, including a halo wider than the grid.
- A tile can't be taken out while it's out, a tile is only accepted back under the loan that is open
  for it, and an exchange is refused exactly when some tile is out.
- A refused `take_out`, `hand_back`, `recall` or `exchange` leaves the grid as it was.
- `tile.set` accepts exactly the tile's own cells, and changes no other cell, so it never writes to
  the halo.
- `tile.get` refuses a piece that was marked stale when the tile was taken out, and never refuses
  the tile's own cells.

The generic code is proved for F64, Bool and a sample type.

## What's only tested
Finding a tile's bounds, combining the two directions into pieces, finding which are stale, copying
them, listing the copies and running stencils are only tested. So the three main promises are tested
and not proved: that halos are right after an exchange, that no stale value is read, and that only
changed pieces are copied. tests/model.tests checks them against an undivided grid, over random
actions and all 256 combinations of edges, and test/large.sh compares answers on four million cells.
Indexes, and a stencil's reach, are checked at run time.
