// The stencils that are given both to the tiled grid and to its model.

import halogrid { Window }
import ./undivided { Undivided }

pub type Stencil = mix | fade

// `mix` seldom leaves a tile still. Under `fade` most soon are, until a 2 wakes them.
pub fn Stencil.answer(self, x: Int, y: Int, reach: Int, at: fn(Int, Int) -> Int) -> Int {
  match self {
    :mix => mix(x, y, reach, at)
    :fade => Int(at(0, 0) == 2 or at(reach, 0) == 2 or at(-reach, reach) == 2)
  }
}

pub fn answer_window(cell: Window<Int>, stencil: Stencil, reach: Int) -> Int {
  stencil.answer(cell.x, cell.y, reach, (dx, dy) => cell.at(dx, dy))
}

// Every cell in reach counts, and the weights aren't symmetrical.
fn mix(x: Int, y: Int, reach: Int, at: fn(Int, Int) -> Int) -> Int {
  var total = x + 2 * y
  for dy in -reach..=reach {
    for dx in -reach..=reach { total = (total * 31 + at(dx, dy).floor_mod(1009)) % 1009 }
  }

  total % 3
}

pub fn mix_window(cell: Window<Int>, reach: Int) -> Int {
  mix(cell.x, cell.y, reach, (dx, dy) => cell.at(dx, dy))
}

pub fn mixed(model: Undivided, positions: [(Int, Int)]) -> Undivided {
  var next = copy model
  for (x, y) in positions {
    next.rows[y][x] = mix(x, y, model.shape.halo, (dx, dy) => model.at(x + dx, y + dy))
  }

  next
}
