import halogrid { Cell, Edges, Grid, Shape }
import ./helpers { id, numbered, square }

test "a grid holds its cells, whatever the size of its tiles" {
  tile_width = each(1, 2, 3, Int.max_value())
  grid = numbered(Shape { width: 3, height: 2, tile_width, tile_height: each(1, 2, 5) })
  expect grid.cells() == [11, 12, 13, 21, 22, 23]
  expect grid.get(0, 0) == 11 and grid.get(2, 1) == 23
}

test "tiles are listed row by row, and the last ones take what's left" {
  grid = numbered(Shape { width: 5, height: 3, tile_width: 2, tile_height: 2 })
  expect grid.tile_ids() == [id(0, 0), id(1, 0), id(2, 0), id(0, 1), id(1, 1), id(2, 1)]
  expect grid.tile_at(3, 1) == id(1, 0) and grid.tile_at(4, 2) == id(2, 1)
}

test "there's no cell outside the grid" {
  grid = numbered(square(3, 2))
  outside = each(-1, 3, Int.min_value(), Int.max_value())
  expect grid.get(outside, 0) is none and grid.get(0, outside) is none
  expect grid.tile_at(outside, 0) is none and grid.tile_at(0, outside) is none
}

test "a shape needs cells, and can't have a negative halo" {
  good = square(4, 2)
  empty = each(0, -1, Int.min_value())
  expect numbered(Shape { ..good, width: empty }) fails :bad_shape
  expect numbered(Shape { ..good, height: empty }) fails :bad_shape
  expect numbered(Shape { ..good, tile_width: empty }) fails :bad_shape
  expect numbered(Shape { ..good, tile_height: empty }) fails :bad_shape
  expect numbered(Shape { ..good, halo: -1 }) fails :bad_shape
}

test "a shape that no memory could hold is refused, and doesn't overflow" {
  huge = each(1 << 25, 1 << 48, Int.max_value())
  expect numbered(square(huge, each(1, huge))) fails :too_large
  expect numbered(square(1, 1, halo: huge)) fails :too_large
  expect numbered(square(huge, 1, halo: huge)) fails :too_large
}

data Soil { water: F64, plant: Plant? }
type Plant = grass | tree(u8)

type Peak { height: Int }

Peak is Cell {
  fn is_same(self, other: Peak) -> Bool { @height == other.height }
}

type Usd = Decimal(2)

Usd is Cell {
  fn is_same(self, other: Usd) -> Bool { self == other }
}

test "a cell can be a type of the user's" {
  soil = Soil { water: 0.5, plant: :tree(3) }
  expect Grid<Soil>.new(square(2, 1), Edges.all(:wrap), (_, _) => soil).get(1, 1) == soil
  peak = Peak { height: 9 }
  expect Grid<Peak>.new(square(2, 1), Edges.all(:wrap), (_, _) => peak).get(1, 1) == peak
  price: Usd = 1.25
  expect Grid<Usd>.new(square(2, 1), Edges.all(:wrap), (_, _) => price).get(1, 1) == price
}
