// A glider crosses a Game of Life board of six tiles. Only the halos near it are ever copied.
import halogrid { Area, Edges, Grid, Shape, TileId, Window }

const glider = [(4, 1), (5, 2), (3, 3), (4, 3), (5, 3)]

fn is_alive_next(cell: Window<Bool>) -> Bool {
  var alive = 0
  for dy in -1..=1 {
    for dx in -1..=1 { alive += Int(cell.at(dx, dy)) }
  }

  // The count includes the cell itself.
  alive == 3 or (alive == 4 and cell.at(0, 0))
}

// Draws the board, with a gap between tiles.
fn draw(board: Grid<Bool>) {
  shape = board.shape
  for y, row in board.cells().chunks(shape.width).list() {
    if y % shape.tile_height == 0 { Console.print("") }
    tiles = row.chunks(shape.tile_width).map(part => {
      part.map(is_alive => Text(if is_alive { "#" } else { "." })).join("")
    })

    Console.print(tiles.join(" "))
  }

  Console.print("")
}

fn describe(area: Area) -> Text {
  "{area.width()}x{area.height()} at ({area.left}, {area.top})"
}

fn main() {
  shape = Shape { width: 18, height: 10, tile_width: 6, tile_height: 5, halo: 1 }
  var board = Grid<Bool>.new(shape, Edges.all(:wrap), (_, _) => false)

  // Take a tile out, change it and hand it back.
  var first = board.take_out(TileId { column: 0, row: 0 })
  for (x, y) in glider { first.set(x, y, true) }
  board.hand_back(first)
  draw(board)

  // The glider touches the next tile's halo, which can't be read until there has been an exchange.
  next = board.take_out(TileId { column: 1, row: 0 })
  _ = next.get(5, 2) catch e { Console.print("Refused: {e}") }
  board.hand_back(next)
  for made in board.exchange() {
    Console.print("Copied {describe(made.target)} from {made.from} to {made.to}")
  }

  // A step updates every tile where it is, with no loan, and then exchanges.
  for generation in 1..=12 {
    copies = board.step(is_alive_next)
    Console.print("Generation {generation} copied {copies.size} of the 48 halo pieces")
    if generation % 6 == 0 { draw(board) }
  }
}
