// Runs the same actions on a tiled grid and on an undivided one.

import halogrid { Edge, Edges, Grid, HaloCopy, Problem, Report, Shape, Side, Tile, TileId, Window }
import random
import ./helpers { HaloWidth, Length, shape_of }
import ./undivided { Undivided }

// There are few values, so that a write often changes nothing, or undoes an earlier one.
type Value = Int where 0 <= it <= 2

// A u8 picks a tile, or a cell of one.
type Action =
  | take_out(u8)
  | set(u8, u8, Value)
  | hand_back(u8)
  | update(u8)
  | recall(u8)
  | exchange
  | finish_round
  | step
  | start_run(Rule)
  | advance(Limit, Tolerance)
  | end_run
  | set_constant(Side, Value)

type Rule = mix | fade
type Limit = Int where -1 <= it <= 6

// A change is close enough if it's a fall of at most this much.
type Tolerance = Int where 0 <= it <= 2

// `began_with` has what each tile and its halo held when the run last began to compute it, for as
// long as they still do.
type Run { rule: Rule, began_with: Map<TileId, List<Int>> = Map() }

// `seen` is the grid as it was when the tile was taken out, with the tile's own changes.
type Held {
  tile: Tile<Int>,
  seen: Undivided,
  refused_at_first: List<(Int, Int)>,
  is_updated: Bool = false,
}

// `exchanged` is the grid as it was at the last exchange, but with the constants that it has now.
type World {
  grid: Grid<Int>,
  now: Undivided,
  exchanged: Undivided,
  held: List<Held> = [],
  run: Run? = none,
}

fn World.new(shape: Shape, edges: Edges<Int>) -> World {
  now = Undivided.new(shape, edges, first_value)
  World { grid: Grid.new(shape, edges, first_value), now, exchanged: now }
}

fn first_value(x: Int, y: Int) -> Int { (x * x + 2 * y) % 3 }

fn World.act(edit self, action: Action) {
  match action {
    :take_out(pick) => @take_out(picked(@grid.tile_ids(), pick))
    :set(pick, cell, value) => if not @held.is_empty() {
      edit held = @held[pick % @held.size]
      (x, y) = picked(held.seen.positions(held.tile.id, 0), cell)
      held.tile.set(x, y, value)
      held.seen.rows[y][x] = value
    }
    :hand_back(pick) => if not @held.is_empty() { @hand_back(pick % @held.size) }
    :update(pick) => if not @held.is_empty() { update(edit @held[pick % @held.size]) }
    :recall(pick) => if not @held.is_empty() { @recall(pick % @held.size) }
    :exchange => @exchange()
    :step => @step()
    :start_run(rule) => @start_run(rule)
    :advance(limit, tolerance) => @advance(limit, tolerance)
    :end_run => {
      @grid.end_run()
      @run = none
    }
    :set_constant(side, value) => @set_constant(side, value)
    :finish_round => {
      while not @held.is_empty() { @hand_back(0) }
      @exchange()
    }
  }

  if edit @run is some(run) { run.forget_changed(@now, @exchanged) }
  expect @grid.cells() == @now.rows.flatten()
  expect @grid.tiles_out() == @grid.tile_ids().filter(id => @held.any(held => held.tile.id == id))
  for held in @held { expect_honest_reads(held) }
}

fn picked<T: Copy>(items: [T], pick: u8) -> T { items[pick % items.size] }

fn World.take_out(edit self, id: TileId) {
  if @held.any(held => held.tile.id == id) {
    expect @grid.take_out(id) fails :tile_is_out(id)
    return
  }

  tile = @grid.take_out(id)
  refused_at_first = refused_reads(tile, @now)
  @held.push(Held { tile, seen: @now, refused_at_first })
}

fn World.hand_back(edit self, at: Int) {
  Held { tile, seen, .. } = @held.remove(at)
  for (x, y) in seen.positions(tile.id, 0) { @now.rows[y][x] = seen.rows[y][x] }
  @grid.hand_back(tile)
}

fn World.recall(edit self, at: Int) {
  Held { tile, .. } = @held.remove(at)
  @grid.recall(tile.id)
  expect @grid.hand_back(tile) fails :not_on_loan(_)
}

fn World.set_constant(edit self, side: Side, value: Value) {
  if @now.edge(side) is :constant(_) {
    @grid.set_constant(side, value)
    @now.edge(side) = :constant(value)
    @exchanged.edges = @now.edges
  } else {
    expect @grid.set_constant(side, value) fails Problem.no_constant(side)
  }
}

// Every cell in reach counts, and the weights aren't symmetrical.
fn mix(x: Int, y: Int, reach: Int, at: fn(Int, Int) -> Int) -> Int {
  var total = x + 2 * y
  for dy in -reach..=reach {
    for dx in -reach..=reach { total = (total * 31 + at(dx, dy).floor_mod(1009)) % 1009 }
  }

  total % 3
}

fn mixed(model: Undivided, positions: [(Int, Int)]) -> Undivided {
  var next = copy model
  for (x, y) in positions {
    next.rows[y][x] = mix(x, y, model.shape.halo, (dx, dy) => model.at(x + dx, y + dy))
  }

  next
}

fn mix_window(cell: Window<Int>, reach: Int) -> Int {
  mix(cell.x, cell.y, reach, (dx, dy) => cell.at(dx, dy))
}

fn update(edit held: Held) {
  reach = held.seen.shape.halo
  expect held.tile.is_fresh() == refused_reads(held.tile, held.seen).is_empty()
  if held.is_updated {
    expect held.tile.update(cell => mix_window(cell, reach)) fails Problem.already_updated(
      held.tile.id
    )
  } else if held.tile.is_fresh() {
    held.tile.update(cell => mix_window(cell, reach))
    held.seen = mixed(held.seen, held.seen.positions(held.tile.id, 0))
    held.is_updated = true
  } else {
    expect held.tile.update(cell => mix_window(cell, reach)) fails Problem.stale_halo(_)
  }
}

fn World.step(edit self) {
  reach = @now.shape.halo
  ids = @grid.tile_ids()
  if not @held.is_empty() {
    expect @grid.step(cell => mix_window(cell, reach)) fails :tile_is_out(_)
  } else if @has_stale_halo() {
    expect @grid.step(cell => mix_window(cell, reach)) fails :stale_halo(_)
  } else {
    copies = @grid.step(cell => mix_window(cell, reach))
    @exchanged = @now
    @now = mixed(@now, ids.flat_map(id => @now.positions(id, 0)))
    @expect_exchanged(copies)
  }
}

fn World.has_stale_halo(self) -> Bool {
  @grid.tile_ids().any(id => @now.halo(id).any(((x, y)) => @now.at(x, y) != @exchanged.at(x, y)))
}

// `mix` seldom leaves a tile still. Under `fade` most soon are, until a 2 wakes them.
fn Rule.answer(self, x: Int, y: Int, reach: Int, at: fn(Int, Int) -> Int) -> Int {
  match self {
    :mix => mix(x, y, reach, at)
    :fade => Int(at(0, 0) == 2 or at(reach, 0) == 2 or at(-reach, reach) == 2)
  }
}

fn follow(cell: Window<Int>, rule: Rule, reach: Int) -> Int {
  rule.answer(cell.x, cell.y, reach, (dx, dy) => cell.at(dx, dy))
}

fn World.start_run(edit self, rule: Rule) {
  if @run is none {
    @grid.start_run(follow(_, rule, @now.shape.halo))
    @run = Run { rule }
  } else {
    expect @grid.start_run(follow(_, rule, @now.shape.halo)) fails :already_running
  }
}

fn World.advance(edit self, limit: Limit, tolerance: Tolerance) {
  if limit < 0 {
    expect @grid.advance(limit) fails :negative_limit(limit)
  } else if not @held.is_empty() {
    expect @grid.advance(limit) fails :tile_is_out(_)
  } else if @has_stale_halo() {
    expect @grid.advance(limit) fails :stale_halo(_)
  } else if edit @run is some(run) {
    expected = run.advance(edit @now, @grid, limit, tolerance)
    expect @grid.advance(limit, (was, now) => 0 < was - now <= tolerance) == expected
    @exchanged = @now
    @expect_exchanged([])
  } else {
    expect @grid.advance(limit) fails :no_run
  }
}

// Computes every cell in each step. The copies are counted by making ordinary steps on `twin`.
fn Run.advance(
  edit self,
  edit now: Undivided,
  take twin: Grid<Int>,
  limit: Limit,
  tolerance: Tolerance,
) -> Report {
  (ids, reach) = (twin.tile_ids(), now.shape.halo)
  var steps = 0, is_settled = false, tiles_computed = 0, halo_copies = 0, changed = Set<TileId>()
  while steps < limit and not is_settled {
    was = copy now
    steps += 1
    is_settled = true
    tiles_computed += ids.count(id => not @began_with.has(id))
    halo_copies += twin.step(cell => follow(cell, @rule, reach)).size
    for id in ids {
      @began_with[id] = contents(id, was, was)
      for (x, y) in was.positions(id, 0) {
        now.rows[y][x] = @rule.answer(x, y, reach, (dx, dy) => was.at(x + dx, y + dy))
        if now.at(x, y) != was.at(x, y) { changed.add(id) }
        if not 0 <= was.at(x, y) - now.at(x, y) <= tolerance { is_settled = false }
      }
    }

    @forget_changed(now, now)
  }

  changed_tiles = ids.filter(id => changed.has(id))
  Report { steps, is_settled, tiles_computed, halo_copies, changed_tiles }
}

fn Run.forget_changed(edit self, now: Undivided, exchanged: Undivided) {
  @began_with.retain((id, values) => values == contents(id, now, exchanged))
}

// Returns a tile's cells, and then its halo's.
fn contents(id: TileId, now: Undivided, exchanged: Undivided) -> List<Int> {
  now.positions(id, 0).map(((x, y)) => now.at(x, y))
    + now.halo(id).map(((x, y)) => exchanged.at(x, y))
}

fn World.exchange(edit self) {
  if not @held.is_empty() {
    expect @grid.exchange() fails :tile_is_out(_)
    return
  }

  var before = copy @grid
  copies = @grid.exchange()
  for id in @grid.tile_ids() {
    // The cells that were copied are exactly those that couldn't be read, each of them once.
    expect cells_copied_to(id, copies).sorted() == refused_reads(before.take_out(id), @now).sorted()
  }

  @expect_exchanged(copies)
}

fn World.expect_exchanged(edit self, copies: [HaloCopy]) {
  for made in copies { @expect_needed_and_well_described(made) }
  var after = copy @grid
  for tile in after.take_all() {
    copied = cells_copied_to(tile.id, copies)
    for (x, y) in @now.halo(tile.id) {
      expect tile.get(x, y) == @now.at(x, y)
      expect copied.has((x, y)) or @now.at(x, y) == @exchanged.at(x, y)
    }
  }

  @exchanged = @now
}

fn cells_copied_to(id: TileId, copies: [HaloCopy]) -> List<(Int, Int)> {
  copies.filter(made => made.to == id).flat_map(target_cells)
}

fn World.expect_needed_and_well_described(self, made: HaloCopy) {
  targets = target_cells(made)
  expect targets.any(((x, y)) => @now.at(x, y) != @exchanged.at(x, y))
  var sources = Set<(Int, Int)>()
  for (x, y) in targets {
    :cell(column, row) = @now.origin(x, y) else panic("a constant was copied")
    expect @now.owner(column, row) == made.from and made.source.has(column, row)
    sources.add((column, row))
  }

  expect sources.size == made.source.width() * made.source.height()
}

fn target_cells(made: HaloCopy) -> List<(Int, Int)> {
  var cells = List<(Int, Int)>()
  for y in made.target.top..made.target.bottom {
    for x in made.target.left..made.target.right { cells.push((x, y)) }
  }

  cells
}

// Reads a tile and its halo, expects each answer to be right, and returns where it gave none.
fn refused_reads(tile: Tile<Int>, model: Undivided) -> List<(Int, Int)> {
  var refused = List<(Int, Int)>()
  for (x, y) in model.positions(tile.id, model.shape.halo) {
    value = tile.get(x, y) catch e {
      expect e == :stale_halo(tile.id)
      refused.push((x, y))
      continue
    }

    expect value == model.at(x, y)
  }

  refused
}

// While a tile is out, only its own changes can make more of its halo stale.
fn expect_honest_reads(held: Held) {
  halo = held.seen.halo(held.tile.id)
  for (x, y) in refused_reads(held.tile, held.seen) {
    is_own =
      held.seen.origin(x, y) is :cell(column, row) and held.seen.owner(column, row) == held.tile.id
    expect halo.has((x, y)) and (is_own or held.refused_at_first.has((x, y)))
  }
}

type PassCount = Int where 1 <= it <= 3

test "it behaves like the undivided grid" (
  size: (Length, Length),
  tile_size: (Length, Length),
  halo: HaloWidth,
  edges: Edges<Int>,
  actions: List<Action>,
) {
  var world = World.new(shape_of(size, tile_size, halo), edges)
  for action in actions { world.act(action) }
  world.act(:finish_round)
}

// Generated lists are short, so this makes a long run for each combination of edges.
test "it does so in long runs, with every combination of edges" {
  seed = each(0..256)
  var rng = random.new(seed), world = random_world(seed, edit rng)
  for _ in 0..40 { world.act(random_action(edit rng)) }
  world.act(:finish_round)
}

// Generated actions seldom leave a run free to advance, so this one finishes each round first.
test "a run picks up whatever is done between advances, with every combination of edges" {
  seed = each(0..256)
  var rng = random.new(seed), world = random_world(seed, edit rng)
  world.act(:start_run(:fade))
  for _ in 0..8 {
    world.act(:advance(rng.below(7), rng.below(3)))
    for _ in 0..rng.below(6) { world.act(random_action(edit rng)) }
    world.act(:finish_round)
  }
}

// Most combinations have few constants, so here each edge has one half of the time.
test "constants can be changed at any time, with tiles out, halos stale or a run under way" {
  var rng = random.new(each(0..128))
  kinds = [1, 4, 16, 64].sum(place => place * min(rng.below(6), 3))
  var world = random_world(kinds, edit rng)
  world.act(:start_run(:fade))
  for _ in 0..6 {
    world.act(:advance(rng.below(7), 0))
    for _ in 0..rng.below(8) {
      world.act(if rng.below(3) == 0 { random_constant(edit rng) } else { random_action(edit rng) })
    }

    world.act(:finish_round)
  }
}

fn random_constant(edit rng: random.Rng) -> Action {
  :set_constant(Side.all[rng.below(4)], rng.below(3))
}

fn random_world(seed: Int, edit rng: random.Rng) -> World {
  edges = Edges {
    left: edge_of(seed % 4, 5),
    right: edge_of(seed / 4 % 4, 6),
    top: edge_of(seed / 16 % 4, 7),
    bottom: edge_of(seed / 64, 8),
  }

  shape = Shape {
    width: 1 + rng.below(7),
    height: 1 + rng.below(7),
    tile_width: 1 + rng.below(4),
    tile_height: 1 + rng.below(4),
    halo: 1 + rng.below(4),
  }

  World.new(shape, edges)
}

fn edge_of(kind: Int, constant: Int) -> Edge<Int> {
  match kind {
    0 => :wrap
    1 => :mirror
    2 => :repeat
    else => :constant(constant)
  }
}

fn random_action(edit rng: random.Rng) -> Action {
  pick = u8(rng.below(256))
  match rng.below(18) {
    0..=3 => :take_out(pick)
    4..=9 => :set(pick, u8(rng.below(256)), rng.below(3))
    10 | 11 => :hand_back(pick)
    12 => :exchange
    13 => :update(pick)
    14 | 15 => :step
    16 => :recall(pick)
    else => :finish_round
  }
}

// The tests above judge an update by the halo that its tile left with. This one judges a
// whole round by the undivided grid, which has no seams.
test "however many passes a round tries, it gives what the undivided grid does for those accepted" (
  size: (Length, Length),
  tile_size: (Length, Length),
  halo: HaloWidth,
  edges: Edges<Int>,
  passes: PassCount,
) {
  shape = shape_of(size, tile_size, halo)
  var grid = Grid.new(shape, edges, first_value), model = Undivided.new(shape, edges, first_value)
  everywhere = grid.tile_ids().flat_map(id => model.positions(id, 0))
  var tiles = grid.take_all()
  for pass in 0..passes {
    var accepted = 0
    for edit tile in tiles {
      tile.update(cell => mix_window(cell, halo)) catch _ { continue }
      accepted += 1
    }

    if pass > 0 and accepted == 0 { continue }
    expect accepted == tiles.size
    model = mixed(model, everywhere)
  }

  for tile in take tiles { grid.hand_back(tile) }
  expect grid.cells() == model.rows.flatten()
}
