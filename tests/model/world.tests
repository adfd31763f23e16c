// Does each action to a tiled grid and to an undivided one, and expects them to agree.

import halogrid { Edges, Grid, HaloCopy, Problem, Shape, Side, TileId }
import ./loan { Held, expect_honest_reads, refused_reads, update }
import ./run as runs { Limit, ModelRun, Tolerance }
import ./stencils { Stencil, answer_window, mix_window, mixed }
import ./undivided { Undivided }

// There are few values, so that a write often changes nothing, or undoes an earlier one.
pub type Value = Int where 0 <= it <= 2

// A u8 picks a tile, or a cell of one.
pub type Action =
  | take_out(u8)
  | set(u8, u8, Value)
  | hand_back(u8)
  | update(u8)
  | recall(u8)
  | exchange
  | finish_round
  | step
  | start_run(Stencil)
  | advance(Limit, Tolerance)
  | end_run
  | set_constant(Side, Value)

// `exchanged` is the grid as it was at the last exchange, but with the constants that it has now.
pub type World {
  grid: Grid<Int>,
  now: Undivided,
  exchanged: Undivided,
  held: List<Held> = [],
  run: ModelRun? = none,
}

pub fn World.new(shape: Shape, edges: Edges<Int>) -> World {
  now = Undivided.new(shape, edges, first_value)
  World { grid: Grid.new(shape, edges, first_value), now, exchanged: now }
}

pub fn first_value(x: Int, y: Int) -> Int { (x * x + 2 * y) % 3 }

pub fn World.act(edit self, action: Action) {
  match action {
    :take_out(pick) => @take_out(picked(@grid.tile_ids(), pick))
    :set(pick, cell, value) => if not @held.is_empty() {
      edit held = @held[pick % @held.size]
      (x, y) = picked(held.seen.positions(held.tile.id, 0), cell)
      held.tile.set(x, y, value)
      held.seen.rows[y][x] = value
    }
    :hand_back(pick) => if not @held.is_empty() { @hand_back(pick % @held.size) }
    :update(pick) => if not @held.is_empty() { update(edit @held[pick % @held.size]) }
    :recall(pick) => if not @held.is_empty() { @recall(pick % @held.size) }
    :exchange => @exchange()
    :step => @step()
    :start_run(stencil) => @start_run(stencil)
    :advance(limit, tolerance) => @advance(limit, tolerance)
    :end_run => {
      @grid.end_run()
      @run = none
    }
    :set_constant(side, value) => @set_constant(side, value)
    :finish_round => {
      while not @held.is_empty() { @hand_back(0) }
      @exchange()
    }
  }

  if edit @run is some(run) { run.forget_changed(@now, @exchanged) }
  expect @grid.cells() == @now.rows.flatten()
  expect @grid.tiles_out() == @grid.tile_ids().filter(id => @held.any(held => held.tile.id == id))
  for held in @held { expect_honest_reads(held) }
}

fn picked<T: Copy>(items: [T], pick: u8) -> T { items[pick % items.size] }

fn World.take_out(edit self, id: TileId) {
  if @held.any(held => held.tile.id == id) {
    expect @grid.take_out(id) fails :tile_is_out(id)
    return
  }

  tile = @grid.take_out(id)
  refused_at_first = refused_reads(tile, @now)
  @held.push(Held { tile, seen: @now, refused_at_first })
}

fn World.hand_back(edit self, at: Int) {
  Held { tile, seen, .. } = @held.remove(at)
  for (x, y) in seen.positions(tile.id, 0) { @now.rows[y][x] = seen.rows[y][x] }
  @grid.hand_back(tile)
}

fn World.recall(edit self, at: Int) {
  Held { tile, .. } = @held.remove(at)
  @grid.recall(tile.id)
  expect @grid.hand_back(tile) fails :not_on_loan(_)
}

fn World.set_constant(edit self, side: Side, value: Value) {
  if @now.edge(side) is :constant(_) {
    @grid.set_constant(side, value)
    @now.edge(side) = :constant(value)
    @exchanged.edges = @now.edges
  } else {
    expect @grid.set_constant(side, value) fails Problem.no_constant(side)
  }
}

fn World.step(edit self) {
  reach = @now.shape.halo
  ids = @grid.tile_ids()
  if not @held.is_empty() {
    expect @grid.step(cell => mix_window(cell, reach)) fails :tile_is_out(_)
  } else if @has_stale_halo() {
    expect @grid.step(cell => mix_window(cell, reach)) fails :stale_halo(_)
  } else {
    copies = @grid.step(cell => mix_window(cell, reach))
    @exchanged = @now
    @now = mixed(@now, ids.flat_map(id => @now.positions(id, 0)))
    @expect_exchanged(copies)
  }
}

fn World.has_stale_halo(self) -> Bool {
  @grid.tile_ids().any(id => @now.halo(id).any(((x, y)) => @now.at(x, y) != @exchanged.at(x, y)))
}

fn World.start_run(edit self, stencil: Stencil) {
  if @run is none {
    @grid.start_run(answer_window(_, stencil, @now.shape.halo))
    @run = ModelRun { stencil }
  } else {
    expect @grid.start_run(answer_window(_, stencil, @now.shape.halo)) fails :already_running
  }
}

fn World.advance(edit self, limit: Limit, tolerance: Tolerance) {
  if limit < 0 {
    expect @grid.advance(limit) fails :negative_limit(limit)
  } else if not @held.is_empty() {
    expect @grid.advance(limit) fails :tile_is_out(_)
  } else if @has_stale_halo() {
    expect @grid.advance(limit) fails :stale_halo(_)
  } else if edit @run is some(run) {
    expected = run.advance(edit @now, @grid, limit, tolerance)
    expect @grid.advance(limit, (was, now) => 0 < was - now <= tolerance) == expected
    @exchanged = @now
    @expect_exchanged([])
  } else {
    expect @grid.advance(limit) fails :no_run
  }
}

fn World.exchange(edit self) {
  if not @held.is_empty() {
    expect @grid.exchange() fails :tile_is_out(_)
    return
  }

  var before = copy @grid
  copies = @grid.exchange()
  for id in @grid.tile_ids() {
    // The cells that were copied are exactly those that couldn't be read, each of them once.
    expect cells_copied_to(id, copies).sorted() == refused_reads(before.take_out(id), @now).sorted()
  }

  @expect_exchanged(copies)
}

fn World.expect_exchanged(edit self, copies: [HaloCopy]) {
  for made in copies { @expect_needed_and_well_described(made) }
  var after = copy @grid
  for tile in after.take_all() {
    copied = cells_copied_to(tile.id, copies)
    for (x, y) in @now.halo(tile.id) {
      expect tile.get(x, y) == @now.at(x, y)
      expect copied.has((x, y)) or @now.at(x, y) == @exchanged.at(x, y)
    }
  }

  @exchanged = @now
}

fn cells_copied_to(id: TileId, copies: [HaloCopy]) -> List<(Int, Int)> {
  copies.filter(made => made.to == id).flat_map(target_cells)
}

fn World.expect_needed_and_well_described(self, made: HaloCopy) {
  targets = target_cells(made)
  expect targets.any(((x, y)) => @now.at(x, y) != @exchanged.at(x, y))
  var sources = Set<(Int, Int)>()
  for (x, y) in targets {
    :cell(column, row) = @now.origin(x, y) else panic("a constant was copied")
    expect @now.owner(column, row) == made.from and made.source.has(column, row)
    sources.add((column, row))
  }

  expect sources.size == made.source.width() * made.source.height()
}

fn target_cells(made: HaloCopy) -> List<(Int, Int)> {
  var cells = List<(Int, Int)>()
  for y in made.target.top..made.target.bottom {
    for x in made.target.left..made.target.right { cells.push((x, y)) }
  }

  cells
}
