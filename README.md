# halogrid
This package holds a two-dimensional grid that is divided into tiles. It's for heat models, blurs and
cellular automata, which compute each cell from those around it, one tile at a time.

Each tile is padded with a *halo*, which is a read-only copy of the cells around it. When those cells
change, that piece of the halo is *stale*, and reading it is an error. An *exchange* copies just the
stale pieces again, and lists the copies that it made.

## Getting started
Add the package to your project with `stet add PATH/TO/THIS/FOLDER local/halogrid`. Then write
`may use Random`, indented, below its entry in your package.stet. Only the calls that take tiles out
need that grant.

This program warms a plate in 200 *rounds*. In each round, it takes the tiles out, updates them, hands
them back and asks for an exchange. An update takes a *stencil*, which is a function that gives a
cell's new value. Put the program in src/main.stet, and run it with `stet run`.

```stet
import local/halogrid { Edges, Grid, Shape }

fn main() {
  // A cold plate with a hot left edge. No heat passes through the other three.
  shape = Shape { width: 100, height: 60, tile_width: 32, tile_height: 32, halo: 1 }
  edges = Edges<F64> { left: :constant(100.0), right: :mirror, top: :mirror, bottom: :mirror }
  var plate = Grid<F64>.new(shape, edges, (_, _) => 0.0)

  for _ in 0..200 {
    var tiles = plate.take_all()
    for edit tile in tiles {
      tile.update(cell => (cell.at(-1, 0) + cell.at(1, 0) + cell.at(0, -1) + cell.at(0, 1)) / 4.0)
    }

    for tile in take tiles { plate.hand_back(tile) }
    plate.exchange()
  }

  if plate.get(5, 30) is some(heat) { Console.print("{heat.to_fixed(1)} degrees") }
}
```
It prints:
```text
54.9 degrees
```

`plate.step(stencil)` gives the same result as one of those rounds, in a single call that takes no
tile out. To use every core, call `parallel_each` on the list from `take_all`, as bench/main.stet
does. demo/main.stet runs a Game of Life, and shows a stale read and what each exchange copies. To see
it, run `stet run demo/main.stet` in this package's folder.

## Calls
Positions are always in the whole grid's coordinates, with (0, 0) at the top left, so the halo to the
left of the grid is at x = -1. A call that is refused fails with a `Problem`.

| Call | What it does |
|-|-|
| `Grid<T>.new(shape, edges, fill)` | Makes a grid of `fill(x, y)`, with fresh halos. The tile size needn't divide the grid's, and the halo can have any width from 0 up. |
| `grid.take_out(id)`, `grid.take_all()` | Lends one tile, or all of them. `tile_ids()`, `tile_at(x, y)` and `tiles_out()` give ids. |
| `grid.hand_back(tile)` | Stores the tile's cells. The halo pieces that no longer match them become stale. |
| `grid.exchange()` | Refreshes the stale pieces, and returns a `HaloCopy { from, source, to, target }` for each. Every tile has to be back. |
| `grid.step(stencil)` | Updates every tile, and exchanges. |
| `grid.set_constant(side, value)` | Changes the constant beyond the `Side` `:left`, `:right`, `:top` or `:bottom`, at once. It fails with `:no_constant(side)` if that edge wraps, mirrors or repeats. |
| `grid.start_run(stencil)` | Starts a run, and computes nothing. It fails with `:already_running` if the grid has one. |
| `grid.advance(limit)`, `grid.advance(limit, is_close)` | Makes up to `limit` steps of the run, and returns a `Report { steps, is_settled, tiles_computed, halo_copies, changed_tiles }`. It fails with `:negative_limit`, as `step` does if a tile is out or a halo is stale, or with `:no_run`. |
| `grid.end_run()` | Ends the run, if there is one, and keeps the cells. |
| `grid.recall(id)` | Ends the loan of a tile that you dropped, say after a failure. Its changes are discarded. |
| `grid.get(x, y)`, `grid.cells()` | Reads one cell, or all of them row by row, as they were last handed back. |
| `tile.get(x, y)` | Reads a cell of the tile or its halo. It fails with `:stale_halo` if that's stale. |
| `tile.set(x, y, value)` | Changes a cell in `tile.area`. The halo can't be set. |
| `tile.update(stencil)` | Computes every cell of the tile from the old values. The whole halo has to be fresh, which `tile.is_fresh()` tells you. If the stencil fails, as when it reads another grid's stale tile, so does the call. |
| `cell.at(dx, dy)` | In a stencil, reads a neighbor of the cell at `(cell.x, cell.y)`. Reaching beyond the halo's width panics. |

## Edges
Each of the four edges has its own rule for what lies beyond it, and needn't agree with the one
opposite. `Edges.all(rule)` gives them all the same one.

| Rule | To the left of a row `a b c` |
|-|-|
| `:wrap` | `a b c` |
| `:mirror` | `c b a` |
| `:repeat` | `a a a` |
| `:constant(k)` | `k k k` |

A corner follows both of its edges' rules. If one is a constant, the corner holds that, and if both
are, it holds the top's or the bottom's. A halo that is wider than the grid keeps following the rule of
the edge that it lies beyond, so it wraps or reflects again.

## Cells
A cell can be an integer, a float, a Bool or a Char, or an array, tuple, optional, variant or `data`
record of those. The grid compares cells to find out what has changed. Floats are compared by their
bits, except that all NaNs count as one value. So 0.0 becoming -0.0 is a change, and one NaN becoming
another isn't.

For a Decimal, or a record that has private fields or holds a Duration, write the comparison yourself,
as `Mine is Cell { fn is_same(self, other: Mine) -> Bool { … } }`. It has to notice every difference,
so compare floats by `bits()` and not by `==`.

**Run `stet prove` or `stet release` in your program's own folder before you ship.** Either checks
the `is_same` of each type of cell that the program makes a grid of, whichever package it comes from,
and refuses one that misses a difference. `stet build`, `stet run`, `stet test` and `stet prove deps`
don't check it, so a program that has only been through those can compute wrong cells with no error.

The check runs some of this package's proofs again in your project, even if your cells are plain
numbers. That can take a minute or two the first time, and when you change a type of cell or a `fill`.
If it reports a claim of this package as "not proved yet", run `stet prove --thorough`.

## Tiles that are out
A tile is on *loan* from when you take it out until you hand it back or recall it.

**A tile that is out keeps the halo that it left with.** If a neighbor comes back changed, or you
change an edge's constant, `tile.get` and `tile.update` go on using the old values, with no error. You
can still hand the tile back.

**Take out and update all the tiles of a round before you hand any back.** One that you take out after
its neighbor came back changed has a stale halo, and needs an exchange first.

**A loan allows one update.** A second would see the tile's neighbors as they were before the first,
so it fails with `:already_updated`. You can still read the tile, set its cells and hand it back. An
update that fails doesn't count, and each new loan allows one again.

**A tile that `hand_back` refuses is lost,** along with its changes. It refuses one that was recalled,
or that another grid lent.

## Running until it settles
A *run* steps a grid with one stencil, and gives the same cells and halos as `step` would. Its first
step computes every tile, and each later one computes just those whose cells or halo have changed.

```stet
import local/halogrid { Edges, Grid, Shape, TileId, Window }

fn spread(cell: Window<F64>) -> F64 {
  (cell.at(0, 0) + cell.at(-1, 0) + cell.at(1, 0) + cell.at(0, -1) + cell.at(0, 1)) / 5.0
}

fn is_close(was: F64, now: F64) -> Bool { (now - was).abs() <= 0.01 }

fn main() {
  shape = Shape { width: 100, height: 60, tile_width: 32, tile_height: 32, halo: 1 }
  edges = Edges<F64> { left: :constant(100.0), right: :mirror, top: :mirror, bottom: :mirror }
  var plate = Grid<F64>.new(shape, edges, (_, _) => 0.0)

  plate.start_run(spread)
  report = plate.advance(10_000, is_close)
  if report.is_settled { Console.print("settled after {report.steps} steps") }

  // Heat one cell. The run picks that up without being told.
  var tile = plate.take_out(TileId { column: 2, row: 0 })
  tile.set(64, 30, 500.0)
  plate.hand_back(tile)
  plate.exchange()

  for id in plate.advance(10_000, is_close).changed_tiles { Console.print("redraw {id}") }
  plate.end_run()
}
```
It prints:
```text
settled after 2420 steps
redraw tile (0, 0)
redraw tile (1, 0)
redraw tile (2, 0)
redraw tile (3, 0)
redraw tile (0, 1)
redraw tile (1, 1)
redraw tile (2, 1)
redraw tile (3, 1)
```

An advance stops at its limit, or settles after a step in which every cell that changed passes your
test. With no test, that's a step that changes nothing. The test decides only when to stop, so small
changes are still stored, and their tiles are still computed.

**A model that blows up to NaNs is reported as settled,** since its cells have stopped changing. If
yours could, look for NaNs in `grid.cells()` before you trust `is_settled`.

The grid holds its run, so between advances you can use it as you would any grid. A copy of it gets
its own copy of the run. The stencil is kept, so it can't be a closure or have effects. Pass a named
function, or one with some of its arguments, such as `diffuse(_, rate)`.

## Turning off a hot edge
`set_constant` changes what lies beyond an edge that holds a constant. It needs no exchange, and
changes no cell.

```stet
import local/halogrid { Edges, Grid, Shape, Window }

fn spread(cell: Window<F64>) -> F64 {
  (cell.at(0, 0) + cell.at(-1, 0) + cell.at(1, 0) + cell.at(0, -1) + cell.at(0, 1)) / 5.0
}

fn main() {
  shape = Shape { width: 100, height: 60, tile_width: 32, tile_height: 32, halo: 1 }
  edges = Edges<F64> { left: :constant(100.0), right: :mirror, top: :mirror, bottom: :mirror }
  var plate = Grid<F64>.new(shape, edges, (_, _) => 0.0)

  for _ in 0..200 { plate.step(spread) }
  if plate.get(0, 30) is some(heat) { Console.print("heated to {heat.to_fixed(1)}") }

  plate.set_constant(:left, 0.0)
  for _ in 0..200 { plate.step(spread) }
  if plate.get(0, 30) is some(heat) { Console.print("cooled to {heat.to_fixed(1)}") }
}
```
It prints:
```text
heated to 91.1
cooled to 2.6
```

Each tile has the new value when you next take it out, so make the change between rounds if every tile
should see it. A run picks up the change without being told, even if it had settled.

## Speed and memory
Prefer large tiles. With a five-point stencil on 4096 × 4096 floats, bench/main.stet measured about
1.2 ns a cell in tiles of 256, against 1.0 for a hand-written loop over an undivided grid. Tiles of
64 took 2 ns, and tiles of 16 took 8 ns. An exchange looks only at tiles whose halos went stale.

**A loan that sets even one cell copies its whole tile,** which counts against large tiles. If you make
many small edits, choose smaller tiles, or make all of a tile's edits in one loan.

A run's skipped tiles cost no time. In bench/glider.stet, a step takes about 3 µs on both 256 × 256
and 4096 × 4096, where an ordinary step takes 7 ms. While a grid has a run, each tile that's computed
or handed back is compared with what it held. That added up to 15% to the time of a step.

`set_constant` visits only the tiles whose halos reach that edge. In bench/heater.stet, changing an
edge of 4096 floats takes about 6 µs, whether the grid is 256 or 4096 wide. If one of those tiles is
out, or is still shared with a copy of the grid, the first change also copies that tile.

**An allowed shape that doesn't fit in memory ends the program.** `Grid.new` doesn't fail with a
`Problem` for it, so check any size that comes from outside. Remember that each tile stores its halo.

## Two passes
Give each pass its own round, with an exchange after it. `picture.step(across)` and then
`picture.step(down)` do the same as this `blur`.

```stet
import local/halogrid { Edges, Grid, Shape, Window }

fn across(cell: Window<Int>) -> Int { (cell.at(-1, 0) + cell.at(0, 0) + cell.at(1, 0)) / 3 }

fn down(cell: Window<Int>) -> Int { (cell.at(0, -1) + cell.at(0, 0) + cell.at(0, 1)) / 3 }

fn blur(edit picture: Grid<Int>) {
  run_round(edit picture, across)
  run_round(edit picture, down)
}

fn run_round(edit picture: Grid<Int>, pass: fn(Window<Int>) -> Int) {
  var tiles = picture.take_all()
  for edit tile in tiles { tile.update(pass) }
  for tile in take tiles { picture.hand_back(tile) }
  picture.exchange()
}

fn main() {
  shape = Shape { width: 4, height: 4, tile_width: 2, tile_height: 2, halo: 1 }
  edges = Edges.all<Int>(:constant(0))
  var picture = Grid<Int>.new(shape, edges, (x, y) => if x == 1 and y == 1 { 90 } else { 0 })
  blur(edit picture)
  for row in picture.cells().chunks(4) { Console.print("{row}") }
}
```
It prints:
```text
[10, 10, 10, 0]
[10, 10, 10, 0]
[10, 10, 10, 0]
[0, 0, 0, 0]
```

If the second pass needs only the cell itself, put both in one stencil.
`tile.update(cell => 255 - across(cell))` blurs across and then inverts.

**A pass that you write by hand with `set` doesn't count as the loan's update,** and the other
tiles that are out don't see it. So two passes in one loan can still leave seams, with no error, if
either is written that way. So can taking a tile out again for its second pass before its neighbors
are back from their first.

## A stencil that can fail
`step` and a run take only stencils that can't fail, so use this round. If it fails, call `recover`.
Wherever the failure came, every cell is then as it was before the round, no tile is out, no halo is
stale, and a run has seen no change from it. So a retry that succeeds gives exactly one step.

```stet
import local/halogrid { Cell, Edges, Grid, HaloCopy, Problem, Shape, Window }

fn try_round<T: Cell, E>(
  edit grid: Grid<T>,
  stencil: fn(Window<T>) -> T fails E | Problem,
) -> ignorable List<HaloCopy> {
  var tiles = grid.take_all()
  for edit tile in tiles { tile.update(stencil) }

  // Every update has succeeded, and only now does the grid change.
  for tile in take tiles { grid.hand_back(tile) }
  grid.exchange()
}

fn recover<T: Cell>(edit grid: Grid<T>) {
  for id in grid.tiles_out() { grid.recall(id) }
  grid.exchange()
}

data TooSteep { x: Int }

fn spread(cell: Window<Int>, limit: Int) -> Int {
  if cell.at(-1, 0) - cell.at(0, 0) > limit { fail TooSteep { x: cell.x } }
  (cell.at(-1, 0) + cell.at(0, 0) + cell.at(1, 0)) / 3
}

fn main() {
  shape = Shape { width: 6, height: 1, tile_width: 2, tile_height: 1, halo: 1 }
  var rod = Grid<Int>.new(shape, Edges.all(:constant(0)), (x, _) => if x == 2 { 90 } else { 0 })

  try_round(edit rod, cell => spread(cell, 50)) catch TooSteep(steep) {
    Console.print("too steep at x = {steep.x}")
    recover(edit rod)
    try_round(edit rod, cell => spread(cell, 100))
  }

  Console.print("{rod.cells()}")
}
```
It prints:
```text
too steep at x = 3
[0, 30, 30, 30, 0, 0]
```

**A round that hands each tile back as soon as it's updated isn't safe to retry.** A recall doesn't
undo the tiles that are already back, so the retry would update those twice, with no error.

Each round of the `blur` above is safe to retry once you've recovered, but **`blur` as a whole isn't.**
If its second round fails, the first stays done, so retry just the second.

`recover` recalls every tile that is out, so hand back any that you're holding before the round. It
doesn't undo a stencil's own effects. The round holds every tile's old and new cells at once, which
takes about twice the grid's memory.

## Two grids
Each loan gets a random tag, so that a grid can tell its own tiles from another's, which it refuses
with `:not_on_loan`. **A mix-up goes unnoticed exactly when the grid has a tile with that id out,
and the two loans match in all of these:**
- They drew the same tag from `Random`.
- They have the same number. Each grid counts the tiles that it lends, and a copy carries on from
  its original's count.
- The tiles cover the same area, and left with halos of the same width and values. Their own cells
  aren't compared.

The grid then stores the other's cells, and refuses its own tile. Two tags are the same:
- **Often, in a test with generated inputs that doesn't provide `Random`,** even though you chose no
  seed. Its random numbers are generated too, and repeat.
- Whenever a `Random` that you provide repeats a number, as when each grid has its own with the same
  seed, or you set its answers.
- Always, for a tile that was out when its grid was copied. It can go back to either.
- Otherwise only by chance, once in 2^63, as in a built program or a test with no parameters.

So give a test with generated inputs one `FakeRandom`, for all of its grids. It goes in a .tests file.

```stet
import clock { FakeRandom }
import local/halogrid { Edges, Grid, Shape, TileId }

fn rod(first: u8) -> Grid<Int> {
  shape = Shape { width: 6, height: 1, tile_width: 2, tile_height: 1, halo: 1 }
  edges = Edges { ..Edges.all<Int>(:constant(0)), left: :constant(100) }
  Grid<Int>.new(shape, edges, (x, _) => [Int(first), 0, 90, 0, 0, 0][x])
}

test "a rod refuses another's tile" (a: u8, b: u8) with Random = FakeRandom.new() {
  id = TileId { column: 0, row: 0 }
  var first = rod(a), second = rod(b)
  foreign = first.take_out(id)
  own = second.take_out(id)
  expect second.hand_back(foreign) fails :not_on_loan(id)
  expect second.get(0, 0) == Int(b)
  expect second.hand_back(own) succeeds
}
```

## What's proved
Stet's prover has shown that these rules hold for any shape, edges and halo width, and any order of
calls, within the limits that follow the list.

- **Halos are right after an exchange.** After `exchange`, `step`, `advance` or `Grid.new`, every halo
  cell, corners and constants included, is what the undivided grid gives under the boundary rules. A
  tile that's taken out then can read all of its halo, and can be updated.
- **Reading a stale halo is an error.** `tile.get` gives what the undivided grid held when the tile
  was taken out, with the tile's own changes since, or else fails. Within the tile and its halo, it
  fails only if that cell is stale, or its piece was when the tile was taken out. `update` and `step`
  refuse a stale halo.
- **An exchange copies only the pieces that changed.** Each copy that it lists had a cell that
  differed from its source, and comes from within the tile and area that it names. Every halo cell
  that differed is in exactly one copy, and it makes as many copies as it lists.
- **Cells and halos change only when they should.** Cells change only in `hand_back`, `step` and
  `advance`, and halos only in `exchange`, `step`, `advance` and `set_constant`. A tile can't write
  to its halo. `tile.set` accepts exactly the tile's own cells, and changes just the one that you name.
- **You get back what you stored.** `hand_back` stores all of that tile's cells, and changes no other
  tile's. `grid.get` and `grid.cells` give what's stored, which at first is what `fill` gave.
- **A new constant shows in the next tile that you take out,** just as in a grid made with that value,
  corners included. No cell changes, no other edge's constant does, and no halo becomes stale or fresh.
  A tile that was already out can be handed back with its work, and doesn't bring the old value back.
  `set_constant` is refused exactly when the edge has no constant, with a problem that names the edge.
- **A stencil sees the values from before the call.** `update` and `step` store its answer for each
  cell. With a fresh halo, a loan's first `update` fails exactly when the stencil does.
- **No tile is updated twice in one loan.** Each loan allows one successful `update`. Any later one
  fails with `:already_updated` and that tile's id, even if the halo is stale too. The tile can still
  be handed back with its work.
- **A tile is out to one holder at a time.** It can be taken out exactly when the grid has it and it
  isn't out, and only by `take_out` or `take_all`. It's accepted back while that loan is open, and never
  once it has ended. `exchange` and `take_all` are refused exactly when a tile is out, and `step` also
  when a halo is stale.
- **Skipping tiles never changes a run's answer.** An advance gives the same cells and halos as if it
  had computed every tile, whatever you did between advances.
- **A run marks just the tiles that changed.** It starts with every tile marked to be computed. Each
  of its steps leaves marked just those whose cells or halo it changed, and your calls between
  advances add just those that they change.
- **An advance is settled exactly when its last step changed nothing,** or made only changes that
  pass your `is_close`. It stops at the first such step, or else at its limit. It's refused exactly
  when `step` would be, its limit is negative, or there's no run.
- **A refused call leaves the grid as it was,** and a refused `set` or a failed `update` leaves the
  tile as it was.
- **`Grid.new` refuses only impossible shapes:** those with a size below 1, a negative halo, or over
  2^48 cells with their halos.
- **Every change to a cell is noticed.** The section "Cells" says which floats count as one value.

### Where the proofs stop
- The proofs don't rule out the old values that "Tiles that are out" warns of, or the mix-ups that
  "Two grids" lists.
- A panic isn't ruled out. Indexes, overflow and a stencil's reach are checked at run time, and the
  rules say nothing of a call that panics.
- The rules about a stencil's answers, and those of `is_close`, are proved for ones with no effects.
- The rules hold for any type of cell whose `is_same` notices every change. That's proved for numbers,
  Bools, Chars and arrays. For records, variants, tuples and optionals, it's proved here only for the
  samples in proved.stet. For the types in your program, it's left to your `stet prove` or
  `stet release`.

## What's only tested
Tests check each of these, and no proof does.

- An advance gives the same cells and halos as that many calls of `step`.
- An advance computes only the tiles that are marked, and spends no time on the others.
- A report's `tiles_computed`, `halo_copies` and `changed_tiles` are right.
- Two grids don't take each other's tiles, even if they're alike or one is a copy, apart from the
  cases that "Two grids" lists.
- Only `hand_back` and `recall` end a loan, and `tiles_out` lists the right tiles.
- An exchange lists its copies in order. Pieces are as large as they can be, and a copy's `source` is
  no larger than it needs.
- Each refusal gives the right `Problem`, and names the right tile or position. The proofs cover only
  which problem `tile.get` gives, and the problems of `tile.update` and `set_constant`.
- A second `update` runs no stencil.
- `recover` undoes a `try_round` that failed, and a retry gives one step. The tests run the code that's
  printed above, on generated grids and failures.
- Your program's proof refuses a loose `is_same` from another package.
- The time of `set_constant` doesn't grow with the grid's area, and `tile.get` stays quick in a halo
  that is much wider than the grid.
- Stencils that have effects work, and so does updating tiles on several cores.
- Each program on this page prints what's shown below it.

The tests also check the main promises against an undivided grid, over random actions and all 256
combinations of edges, and compare answers on four million cells. To run the proofs and the tests, use
`stet prove --thorough` and `stet test --thorough --scripts` in this package's folder. AGENTS.md says
where each kind of rule is checked.
