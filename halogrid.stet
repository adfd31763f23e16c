// A grid divided into tiles, each padded with a halo: a read-only copy of the cells around it.

pub module

part laws

import ./cell
import ./edges as boundary
import ./geometry
import ./layout { Layout, a_cell_has_one_owner, is_allowed }
import ./patch { Patch }
import ./problem
import ./run as runs { Run }
import ./stencil as stencils
import ./store {
  Store, changes_add_up, constant_at, constants_are_fresh, copies_change_just_their_tiles,
  right_halos_are_fresh, same_cells_by_tile, stale_cells_have_a_cause, wrong_cells_are_stale,
}
import ./tile as tiles { Loan }

pub trait Cell = cell.Cell
pub type Edge<T> = boundary.Edge<T>
pub type Edges<T> = boundary.Edges<T>
pub type Side = boundary.Side
pub type Shape = geometry.Shape
pub type Area = geometry.Area
pub type TileId = geometry.TileId
pub type Problem = problem.Problem
pub type Tile<T: Cell> = tiles.Tile<T>
pub type Window<T: Cell> = stencils.Window<T>
pub type HaloCopy = store.HaloCopy
pub type Report = runs.Report

pub type Grid<T: Cell> {
  pub readonly shape: Shape,
  store: Store<T>,
  out: Map<TileId, Lent<T>> = Map(),
  loans_made: Int = 0,
  run: Run<T>? = none,  // It's kept here so that it can never meet another grid.
}
  claim @store.is_sound(), @store.layout.has_shape(@shape)
  claim every id, lent in @out {
    @store.layout.spec_has_tile(id) and lent.loan.number <= @loans_made
  }
  claim every id, lent in @out { lent.is_record_of(@store.spec_patch(id)) }
  // A call that is refused leaves the grid as it was, and none changes its shape or an edge's rule.
  claim every pub method {
    (succeeds or identical(self, old self))
      and @shape == old @shape
      and @store.has_same_layout(old @store)
  }
  // Cells change only when their tile comes back or in a step, and halos only in an exchange or
  // with a constant.
  claim every pub method except [hand_back, step, advance] { @store.has_same_cells(old @store) }
  claim every pub method except [exchange, step, advance, set_constant] {
    @store.has_same_halos(old @store)
  }
  // No other call changes a constant, or what's stored for a tile that stays out.
  claim every pub method except [set_constant] {
    @store.has_same_layout_and_constants(old @store) and every id, _ in @out {
      not (old @out).has(id) or not @store.differs_at(old @store, id)
    }
  }
  // A tile goes out only when it's asked for.
  claim every pub method except [take_out, take_all] {
    every id, _ in @out { (old @out).has(id) }
  }
  // A loan that has ended never comes back, and what's kept for a tile stays while it's out.
  claim every pub method {
    @loans_made >= old @loans_made and every id, lent in @out {
      if (old @out).get(id) is some(earlier) {
        lent.loan == earlier.loan and identical(lent.patch, earlier.patch)
      } else {
        lent.loan.number > old @loans_made
      }
    }
  }
  claim if @run is some(run) { run.due_tiles_exist_in(@store) }
  // A run hears of every change that's made between its advances.
  claim every pub method except [start_run, advance, end_run] { @has_run_of(old self) }

// What's kept about a tile that is out.
type Lent<T: Cell> {
  loan: Loan,
  patch: Frozen<Patch<T>>,         // What the tile left with.
  has_old_constant: Bool = false,  // A constant in its halo has been changed since.
}

// The store still has what the tile left with, unless a constant has changed there.
spec fn Lent.is_record_of(self, stored: Patch<T>) -> Bool {
  @patch.area == stored.area and (@has_old_constant or identical(@patch.value, stored))
}

// This is true of every grid, as proved.stet shows. It isn't a claim on the type because it calls
// the run's stencil, and then the grid's other proofs fail in a program that has none.
internal spec fn Grid.skips_only_still_tiles(self) -> Bool {
  if @run is some(run) { run.skips_only_still_tiles(@store) }
}

// It's the same run, or none, and just the tiles that have changed since have become due.
internal spec fn Grid.has_run_of(self, earlier: Grid<T>) -> Bool {
  if not @store.has_same_layout(earlier.store) { return false }
  was = earlier.run else return @run is none
  @run is some(run) and identical(run.stencil, was.stencil) and every id: TileId {
    run.due.has(id) == (was.due.has(id) or @store.differs_at(earlier.store, id))
  }
}

// The tile has just been taken out.
spec fn Grid.has_just_lent(self, tile: Tile<T>) -> Bool {
  @spec_awaits(tile)
    and @store.is_shown_by(tile)
    and identical(tile.patch.value, @store.spec_patch(tile.id))
    and not tile.is_updated
}

// Makes a grid whose cell at (x, y) is `fill(x, y)`, with its halos already filled. `fill` is only
// asked about cells inside the grid, but may be asked about one several times.
pub fn Grid.new(shape: Shape, edges: Edges<T>, fill: pure fn(Int, Int) -> T) -> Grid<T>
    fails Problem {
  claim succeeds == is_allowed(shape)
  claim if succeeds {
    result.shape == shape
      and identical(result.store.edges, edges)
      and result.out.is_empty()
      and result.run is none
      and result.store.has_right_halos()
  }

  claim if succeeds {
    every y in 0..shape.height {
      every x in 0..shape.width { identical(result.store.cell(x, y), some(fill(x, y))) }
    }
  }

  cell.require_exact_comparison<T>()
  Grid { shape, store: Store.new(Layout.new(shape, edges), edges, fill) }
}

// Lists the tiles, row by row.
pub fn Grid.tile_ids(self) -> List<TileId> { @store.layout.tile_ids() }

// Returns the tile that owns a cell, or none if the position is outside the grid.
pub fn Grid.tile_at(self, x: Int, y: Int) -> TileId? { @store.layout.tile_at(x, y) }

// Returns a cell's value as it was last handed back, or none if the position is outside the grid.
pub fn Grid.get(self, x: Int, y: Int) -> T? {
  claim identical(result, @store.cell(x, y))
  claim (result is not none) == (0 <= x < @shape.width and 0 <= y < @shape.height)

  @store.patch(try @tile_at(x, y)).at(x, y)
}

// Returns the undivided grid, row by row, as its tiles were last handed back.
pub fn Grid.cells(self) -> List<T> {
  claim result.size == @shape.width * @shape.height
  claim @is_listed_above(result, @shape.height)

  var cells = List<T>()
  cells.reserve_exact(@shape.width * @shape.height)
  for y in 0..@shape.height {
    invariant cells.size == y * @shape.width and @is_listed_above(cells, y)

    spec above = cells
    for column in 0..@store.layout.across.band_count() {
      spec done = min(@store.layout.across.spec_band_start(column), @shape.width)

      invariant cells.size == above.size + done and identical(cells[..above.size], above)
      invariant every x in 0..done { identical(cells.get(above.size + x), @store.cell(x, y)) }

      id = TileId { column, row: @store.layout.down.band_at(y) }
      own = @store.layout.own_area(id)
      row = @store.patch(id).row(own, y)
      prove every x in own.left..own.right {
        identical(row.get(x - own.left), @store.cell(x, y))
      } by {
        a_cell_has_one_owner(@store.layout, id, x, y)
      }

      cells.extend(row)
    }
  }

  cells
}

spec fn Grid.is_listed_above(self, cells: [T], end: Int) -> Bool {
  every y in 0..end {
    every x in 0..@shape.width {
      identical(cells.get(y * @shape.width + x), @store.cell(x, y))
    }
  }
}

// Lends a tile, with its halo, until it's handed back. Its halo shows the other tiles as they are
// now, whatever is handed back in the meantime.
pub fn Grid.take_out(edit self, id: TileId) -> Tile<T> fails Problem uses Random {
  claim fails == (not @store.layout.spec_has_tile(id) or (old @out).has(id))
  claim if succeeds { result.id == id and @has_just_lent(result) }
  claim every other: TileId {
    other == id or identical(@out.get(other), (old @out).get(other))
  }

  claim identical(@store, old @store)

  if not @store.layout.has_tile(id) { fail :no_such_tile(id) }
  if @out.has(id) { fail :tile_is_out(id) }
  @loans_made += 1
  tile = @store.tile(id, Loan.new(@loans_made))
  @out[id] = Lent { loan: tile.loan, patch: tile.patch }
  tile
}

// Lends every tile, row by row. Each then sees the others as they are now, so they can be updated
// and handed back in any order.
pub fn Grid.take_all(edit self) -> List<Tile<T>> fails Problem uses Random {
  claim succeeds == (old @out).is_empty()
  claim if succeeds { result.size == @store.layout.tile_count() }
  claim if succeeds {
    every number, tile in result {
      @store.layout.spec_number(tile.id) == number and @has_just_lent(tile)
    }
  }

  claim identical(@store, old @store)

  @check_all_in()
  var lent = List<Tile<T>>()
  for at, id in @tile_ids() {
    invariant identical(@store, old @store) and @loans_made >= old @loans_made and lent.size == at
    invariant every other, kept in @out {
      @store.layout.spec_number(other) < at and kept.loan.number > old @loans_made
    }

    invariant every number, tile in lent {
      @store.layout.spec_number(tile.id) == number and @has_just_lent(tile)
    }

    lent.push(@take_out(id))
  }

  lent
}

// Stores a tile's cells, and ends its loan. Each halo piece that no longer matches them is stale
// until the next exchange.
pub fn Grid.hand_back(edit self, take tile: Tile<T>) fails Problem {
  spec id = old tile.id

  claim succeeds == (old self).spec_awaits(old tile)
  claim if succeeds {
    not @out.has(id) and @store.spec_patch(id).agrees_inside(old tile.patch.value, old tile.area)
  }

  claim @store.differs_only_in_tile(old @store, id)
  claim every other: TileId {
    other == id or identical(@out.get(other), (old @out).get(other))
  }

  if not @awaits(tile) { fail :not_on_loan(tile.id) }

  // The tile's whole patch is normally stored, which copies nothing. But if a constant changed
  // while it was out, that would bring the old value back, so just its own cells are copied in.
  if @out.swap_remove(tile.id) is some(lent) and lent.has_old_constant {
    @put(tile.id, Frozen.of(@store.patch(tile.id).with_cells_of(tile.patch, tile.area)))
  } else {
    @put(tile.id, tile.patch)
  }
}

// Stores a tile's new cells, and tells the run.
fn Grid.put(edit self, id: TileId, patch: Frozen<Patch<T>>) {
  proved require @store.layout.spec_has_tile(id), not @out.has(id)
  proved require patch.agrees_outside(@store.spec_patch(id), @store.layout.spec_own_area(id))
  claim identical(@store.spec_patch(id), patch.value)
    and @store.differs_only_in_tile(old @store, id)
  claim @has_run_of(old self)

  if edit @run is some(run) { run.notice_cells(id, @store.patch(id), patch) }
  @store.put(id, patch)
}

// Ends a tile's loan without it, as when it was dropped after a failure. The grid keeps the cells
// that it had, and refuses that tile if it turns up.
pub fn Grid.recall(edit self, id: TileId) fails Problem {
  claim succeeds == (old @out).has(id) and not @out.has(id)
  claim every other: TileId {
    other == id or identical(@out.get(other), (old @out).get(other))
  }

  claim identical(@store, old @store)

  if @out.swap_remove(id) is none { fail :not_on_loan(id) }
}

// Lists the tiles that are out, row by row.
pub fn Grid.tiles_out(self) -> List<TileId> {
  @out.keys().sorted_by(id => @store.layout.number(id))
}

// A tile is known by its loan. Two grids could draw the same tag, so its place and its halo are
// compared too: accepting another grid's halo would leave wrong values that nothing flags as stale.
fn Grid.awaits(self, tile: Tile<T>) -> Bool {
  claim result == @spec_awaits(tile)

  lent = @out.get(tile.id) else return false
  lent.loan == tile.loan
    and tile.area == @store.layout.own_area(tile.id)
    and tile.patch.area == lent.patch.area
    and tile.patch.has_same_halo(lent.patch, tile.area)
}

// The tile is under the loan that's open for it, and has the place and the halo that it left with.
// This is the twin of `awaits` for claims. It keeps its own body, so that they can't share a slip.
spec fn Grid.spec_awaits(self, tile: Tile<T>) -> Bool {
  @out.get(tile.id) is some(lent)
    and lent.loan == tile.loan
    and tile.area == @store.layout.spec_own_area(tile.id)
    and tile.patch.agrees_outside(lent.patch, tile.area)
}

// Refreshes every stale piece, and no other. It lists the copies by the tile that received them,
// row by row. It fails if a tile is out, since that tile's halo couldn't be refreshed.
pub fn Grid.exchange(edit self) -> ignorable List<HaloCopy> fails Problem {
  claim succeeds == (old @out).is_empty()
  claim if succeeds {
    @store.has_right_halos() and (old @store).is_mended_by(result)
  }

  claim if succeeds { Store.copy_piece.calls.size == result.size }

  @check_all_in()
  copies = @store.refresh()
  proof copies_change_just_their_tiles(old @store, @store, copies)
  if edit @run is some(run) { run.notice_copies(copies) }
  copies
}

// Changes the constant that lies beyond an edge, at once and with no exchange. A tile that is out
// keeps the halo that it left with, and gets the new value when it comes back.
pub fn Grid.set_constant(edit self, side: Side, value: T) fails Problem {
  claim if (old @store).edges.on(side) is :constant(_) {
    succeeds
  } else {
    fails Problem.no_constant(named) and named == side
  }

  // That edge has the new value, and the other three have what they had.
  claim if succeeds {
    @store.edges.on(side) is :constant(now) and identical(now, value)
  }

  claim every other: Side {
    other == side or identical(@store.edges.on(other), (old @store).edges.on(other))
  }

  claim if succeeds { @store.has_just_new_constants(old @store) }
  claim if succeeds { @store.is_as_fresh_as(old @store) }
  claim every id, _ in old @out { @out.has(id) }

  if @store.layout.rule(side) is not :constant { fail :no_constant(side) }
  changed = @store.set_constant(side, value)
  if edit @run is some(run) { run.notice_tiles(changed) }
  for at, id in changed {
    invariant every other: TileId { @out.has(other) == (old @out).has(other) }
    invariant every other, kept in @out {
      (old @out).get(other) is some(earlier)
        and kept.loan == earlier.loan
        and identical(kept.patch, earlier.patch)
        and kept.has_old_constant == (earlier.has_old_constant or changed[..at].has(other))
    }

    if edit @out.get(id) is some(lent) { lent.has_old_constant = true }
  }
}

// Updates every tile with a stencil, and then exchanges. It fails, before it changes anything, if a
// tile is out or a halo is stale.
pub fn Grid.step(edit self, stencil: fn(Window<T>) -> T) -> ignorable List<HaloCopy> fails Problem {
  claim succeeds == ((old @out).is_empty() and (old @store).has_right_halos())
  claim if succeeds { @store.has_right_halos() }

  // The copies are those that the old halos needed, given the new cells.
  claim if succeeds {
    any between: Store<T> {
      between.has_same_halos(old @store)
        and @store.differs_only_in_halos(between)
        and between.is_mended_by(result)
    }
  }

  claim if succeeds {
    every id: TileId {
      own = @store.layout.spec_own_area(id)
      stencils.has_answers(
        @store.spec_patch(id),
        (old @store).spec_patch(id),
        own,
        own.bottom,
        stencil,
      )
    }
  }

  @check_can_step()

  // No tile leaves the grid, so none needs a loan. Each reads the others from its halo, which stays
  // as it is until the exchange.
  ids = @tile_ids()
  for at, id in ids {
    invariant @store.is_sound()
      and @store.has_same_layout_and_constants(old @store)
      and @store.has_same_halos(old @store)
    invariant @has_run_of(old self)
    invariant every other: TileId {
      own = @store.layout.spec_own_area(other)
      if @store.layout.spec_has_tile(other) and @store.layout.spec_number(other) < at {
        stencils.has_answers(
          @store.spec_patch(other),
          (old @store).spec_patch(other),
          own,
          own.bottom,
          stencil,
        )
      } else {
        identical(@store.spec_patch(other), (old @store).spec_patch(other))
      }
    }

    @put(id, Frozen.of(stencils.apply(@store.patch(id), @store.layout.own_area(id), stencil)))
  }

  spec updated = @store
  copies = @exchange()
  proof changes_add_up(old @store, updated, @store)
  prove every id: TileId {
    @store.spec_patch(id).agrees_inside(updated.spec_patch(id), @store.layout.spec_own_area(id))
  } by {
    same_cells_by_tile(@store, updated, id)
  }

  copies
}

// Starts a run of a stencil, and computes nothing. The stencil is kept, so it's a named function,
// such as `spread` or `spread(_, rate)`, and not a closure. A second run is refused, since whoever
// started the first would then advance the wrong stencil.
pub fn Grid.start_run(edit self, take stencil: fn(Window<T>) -> T) fails Problem {
  claim succeeds == (old @run is none)
  claim if succeeds {
    @run is some(run)
      and identical(run.stencil.answer, old stencil)
      and every id: TileId { run.due.has(id) == @store.layout.spec_has_tile(id) }
  }

  claim if succeeds { @skips_only_still_tiles() }

  if @run is not none { fail :already_running }
  ids = @tile_ids()
  prove every id: TileId {
    if @store.layout.spec_has_tile(id) { ids[@store.layout.spec_number(id)] == id }
  }

  @run = Run.new(stencils.Stencil { answer: stencil }, ids)
}

// Steps with the run's stencil until it settles, or has made `limit` steps. It settles after a step
// in which `is_close(was, now)` is true of every cell that changed, so by default after one that
// changes none. It fails, before it changes anything, wherever `step` would, even if the limit
// is 0.
pub fn Grid.advance(
  edit self,
  limit: Int,
  is_close: fn(T, T) -> Bool = never_close,
) -> ignorable Report fails Problem {
  claim succeeds
    == (limit >= 0
      and (old @out).is_empty()
      and (old @store).has_right_halos()
      and old @run is not none)
  claim if succeeds { @store.has_right_halos() }
  claim if (old self).skips_only_still_tiles() { @skips_only_still_tiles() }
  claim if old @run is some(was) { @run is some(run) and identical(run.stencil, was.stencil) }
  claim if succeeds {
    0 <= result.steps <= limit and (result.is_settled or result.steps == limit)
  }

  claim if succeeds and (old self).skips_only_still_tiles() and old @run is some(run) {
    run.is_advance(old @store, @store, result.steps, result.is_settled, is_close)
  }

  if limit < 0 { fail :negative_limit(limit) }
  @check_can_step()
  edit run = @run else fail Problem.no_run
  run.advance(edit @store, limit, is_close)
}

// The test that `advance` uses if it is given none. It has to be public, since a call that leaves
// out an argument passes the default, and so has to be able to name it.
pub fn never_close<T: Cell>(_was: T, _now: T) -> Bool {
  claim not result

  false
}

// Ends the run, if there is one.
pub fn Grid.end_run(edit self) {
  claim @run is none

  @run = none
}

fn Grid.check_can_step(self) fails Problem {
  claim succeeds == (@out.is_empty() and @store.has_right_halos())

  @check_all_in()
  if @store.stale_tile() is some(id) { fail :stale_halo(id) }
}

fn Grid.check_all_in(self) fails Problem {
  claim succeeds == @out.is_empty()

  for id, _ in @out { fail :tile_is_out(id) }
}
