import halogrid { Cell, Edges, Grid, Shape, Tile, TileId, Window }

pub fn id(column: Int, row: Int) -> TileId { TileId { column, row } }

pub fn square(size: Int, tile_size: Int, halo: Int = 1) -> Shape {
  Shape { width: size, height: size, tile_width: tile_size, tile_height: tile_size, halo }
}

// A test with generated inputs takes these, and makes a small shape of them.
pub type Length = Int where 1 <= it <= 6
pub type HaloWidth = Int where 0 <= it <= 3

pub fn shape_of(size: (Length, Length), tile_size: (Length, Length), halo: HaloWidth) -> Shape {
  Shape { width: size.0, height: size.1, tile_width: tile_size.0, tile_height: tile_size.1, halo }
}

// A cell's digits are its row and its column, counted from 1, so the top left holds 11.
pub fn numbered(shape: Shape, edges: Edges<Int> = Edges.all(:wrap)) -> Grid<Int> {
  Grid.new(shape, edges, (x, y) => 10 * (y + 1) + x + 1)
}

// Returns the rows of a tile and its halo.
pub fn padded_rows(tile: Tile<Int>, halo: Int = 1) -> List<List<Int>> {
  List.filled_by(tile.area.height() + 2 * halo, row => {
    List.filled_by(tile.area.width() + 2 * halo, column => {
      tile.get(tile.area.left - halo + column, tile.area.top - halo + row)
    })
  })
}

// Changes one cell, by taking its tile out and handing it back.
pub fn change<T: Cell>(edit grid: Grid<T>, x: Int, y: Int, value: T) {
  var tile = grid.take_out(grid.tile_at(x, y) else panic("the cell is outside the grid"))
  tile.set(x, y, value)
  grid.hand_back(tile)
}

// Six cells in tiles of two, with 100 beyond the left edge and 0 beyond the others.
pub fn rod(cells: [Int; 6] = [0; 6]) -> Grid<Int> {
  shape = Shape { width: 6, height: 1, tile_width: 2, tile_height: 1 }
  edges = Edges { ..Edges.all<Int>(:constant(0)), left: :constant(100) }
  Grid<Int>.new(shape, edges, (x, _) => cells[x])
}

pub fn across(cell: Window<Int>) -> Int { (cell.at(-1, 0) + cell.at(0, 0) + cell.at(1, 0)) / 3 }

pub fn keep<T: Cell>(cell: Window<T>) -> T { cell.at(0, 0) }

// The rod, with a run of `across` that has settled at 80 62 46 32 20 9.
pub fn settled_rod() -> Grid<Int> {
  var grid = rod()
  grid.start_run(across)
  expect grid.advance(100).is_settled and grid.cells() == [80, 62, 46, 32, 20, 9]
  grid
}
