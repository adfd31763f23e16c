import clock { FakeRandom }
import halogrid { Edges, Grid }
import ./helpers { Length, across, id, numbered, rod, square }

test "a tile is out to one holder at a time" {
  var grid = numbered(square(4, 2))
  tile = grid.take_out(id(0, 1))
  expect grid.take_out(id(0, 1)) fails :tile_is_out(id(0, 1))
  grid.hand_back(tile)
  expect grid.take_out(id(0, 1)).id == id(0, 1)
}

test "only a tile that the grid has can be taken out" {
  var grid = numbered(square(4, 2))
  missing = each(id(2, 0), id(0, 2), id(-1, 1), id(1, -1), id(0, Int.max_value()))
  expect grid.take_out(missing) fails :no_such_tile(missing)
}

test "a grid refuses a tile that it didn't lend" {
  var grid = numbered(square(4, 2)), other = numbered(square(4, 2))
  expect grid.hand_back(other.take_out(id(0, 0))) fails :not_on_loan(id(0, 0))
}

// Has the next two loans draw the same tag, so that something else has to tell them apart.
fn draw_one_tag_twice() {
  for _ in 0..2 { Random.below.answer_next(1) }
}

test "a grid refuses another's tile in place of the one that it lent" {
  draw_one_tag_twice()
  var grid = numbered(square(4, 2))
  own = grid.take_out(id(0, 0))
  var other = match each(0..6) {
    0 => numbered(square(4, 3))
    1 => numbered(square(4, 2, halo: 2))
    2 => numbered(square(4, 2), Edges { ..Edges.all<Int>(:wrap), left: :mirror })
    3 => numbered(square(4, 2), Edges { ..Edges.all<Int>(:wrap), top: :mirror })
    4 => changed_at(2, 1)
    else => changed_at(1, 2)
  }

  var foreign = other.take_out(id(0, 0))
  foreign.set(0, 0, 99)
  expect grid.hand_back(foreign) fails :not_on_loan(id(0, 0))
  expect grid.get(0, 0) == 11
  grid.hand_back(own)
}

test "a tile is judged by the halo that was lent, and not by one with a newer constant" {
  draw_one_tag_twice()
  var grid = numbered(square(4, 2), Edges.all(:constant(1)))
  var other = copy grid
  own = grid.take_out(id(0, 0))
  grid.set_constant(:left, 7)
  other.set_constant(:left, 7)
  expect grid.hand_back(other.take_out(id(0, 0))) fails :not_on_loan(id(0, 0))
  grid.hand_back(own)
}

test "a mix-up goes unnoticed exactly when the tag, the loan's number, the area and the halo match" {
  is_same_tag = each(true, false)
  is_same_number = each(true, false)
  is_same_area = each(true, false)
  is_same_halo = each(true, false)
  var grid = Grid<Int>.new(square(4, 2), Edges.all(:constant(0)), (_, _) => 0)
  var other = Grid<Int>.new(
    square(4, if is_same_area { 2 } else { 3 }),
    Edges.all(:constant(if is_same_halo { 0 } else { 1 })),
    (x, y) => if x == 0 and y == 0 { 99 } else { 0 },
  )

  if not is_same_number { other.hand_back(other.take_out(id(1, 1))) }
  own = with Random = FakeRandom { seed: 1 } { grid.take_out(id(0, 0)) }
  seed: u64 = if is_same_tag { 1 } else { 2 }
  foreign = with Random = FakeRandom { seed } { other.take_out(id(0, 0)) }

  if is_same_tag and is_same_number and is_same_area and is_same_halo {
    grid.hand_back(foreign)
    expect grid.get(0, 0) == 99
    expect grid.hand_back(own) fails :not_on_loan(id(0, 0))
  } else {
    expect grid.hand_back(foreign) fails :not_on_loan(id(0, 0))
    expect grid.get(0, 0) == 0
    grid.hand_back(own)
  }
}

test "grids that are alike in every way refuse each other's tiles, whatever is generated" (
  size: Length,
  tile_size: Length,
  edges: Edges<Int>,
  is_copy: Bool,
) with Random = FakeRandom.new() {
  var u = numbered(square(size, tile_size), edges)
  var v = if is_copy { copy u } else { numbered(square(size, tile_size), edges) }
  own = u.take_all()
  for tile in take v.take_all() { expect u.hand_back(tile) fails :not_on_loan(_) }
  for tile in take own { u.hand_back(tile) }
}

test "two fields that look alike don't take each other's tiles" {
  var u = zeros()
  var v = if each(false, true) { copy u } else { zeros() }
  var from_u = u.take_out(id(0, 0)), from_v = v.take_out(id(0, 0))
  from_u.set(1, 1, 5)
  from_v.set(1, 1, 7)
  expect u.hand_back(from_v) fails :not_on_loan(id(0, 0))
  expect u.get(1, 1) == 0
  u.hand_back(from_u)
  expect u.get(1, 1) == 5

  // The tile that went astray is missed.
  expect v.exchange() fails :tile_is_out(id(0, 0))
}

test "two fields' rounds can't be mixed up either" {
  var u = zeros(), v = zeros()
  _ = u.take_all()
  for tile in take v.take_all() { expect u.hand_back(tile) fails :not_on_loan(_) }

  expect u.tiles_out() == u.tile_ids()
}

test "a copy of a grid has the loans that were open, and misses a tile that went to the other" {
  var grid = zeros()
  var tile = grid.take_out(id(0, 0))
  var saved = copy grid
  tile.set(1, 1, 5)
  if each(false, true) { swap(edit grid, edit saved) }
  grid.hand_back(tile)
  expect grid.get(1, 1) == 5 and saved.get(1, 1) == 0
  expect saved.exchange() fails :tile_is_out(id(0, 0))
}

fn zeros() -> Grid<Int> { Grid<Int>.new(square(8, 4), Edges.all(:wrap), (_, _) => 0) }

// Returns a numbered grid in which one cell is different.
fn changed_at(x: Int, y: Int) -> Grid<Int> {
  Grid<Int>.new(square(4, 2), Edges.all(:wrap), (column, row) => {
    if column == x and row == y { 0 } else { 10 * (row + 1) + column + 1 }
  })
}

test "a change reaches the grid only when its tile is handed back" {
  var grid = numbered(square(2, 1))
  var tile = grid.take_out(id(1, 0))
  tile.set(1, 0, 99)
  expect tile.get(1, 0) == 99 and grid.cells() == [11, 12, 21, 22]
  grid.hand_back(tile)
  expect grid.cells() == [11, 99, 21, 22]
}

test "a lost tile can be recalled, and then it can't overwrite a later update" {
  draw_one_tag_twice()
  var grid = numbered(square(2, 1))
  var lost = grid.take_out(id(1, 0))
  lost.set(1, 0, 99)
  expect grid.tiles_out() == [id(1, 0)]
  grid.recall(id(1, 0))
  expect grid.tiles_out().is_empty() and grid.exchange().is_empty()

  var tile = grid.take_out(id(1, 0))
  expect grid.hand_back(lost) fails :not_on_loan(id(1, 0))
  tile.set(1, 0, tile.get(1, 0) + 1)
  grid.hand_back(tile)
  expect grid.cells() == [11, 13, 21, 22]
}

test "a recall doesn't undo the tiles that are already back" {
  var grid = rod([0, 0, 90, 0, 0, 0])
  var tiles = grid.take_all()
  tiles[0].update(across)
  grid.hand_back(tiles.remove(0))
  for other in [id(1, 0), id(2, 0)] { grid.recall(other) }
  expect grid.cells() == [33, 30, 90, 0, 0, 0] and grid.exchange().size == 1
}

test "only a tile that is out can be recalled" {
  var grid = numbered(square(2, 1))
  other = each(id(0, 0), id(7, 7))
  expect grid.recall(other) fails :not_on_loan(other)
}

test "a tile that owns other cells is refused, even if it covers the same ones with its halo" {
  draw_one_tag_twice()
  var grid = Grid<Int>.new(square(6, 3, halo: 1), Edges.all(:wrap), (_, _) => 0)
  var other = Grid<Int>.new(square(5, 4, halo: 2), Edges.all(:wrap), (_, _) => 0)
  _ = grid.take_out(id(1, 1))
  expect grid.hand_back(other.take_out(id(1, 1))) fails :not_on_loan(id(1, 1))
}
