// The model of a loan, which says what a tile that is out should read, and when it can be updated.

import halogrid { Problem, Tile }
import ./stencils { mix_window, mixed }
import ./undivided { Undivided }

// `seen` is the grid as it was when the tile was taken out, with the tile's own changes.
pub data Held {
  tile: Tile<Int>,
  seen: Undivided,
  refused_at_first: List<(Int, Int)>,
  is_updated: Bool = false,
}

pub fn update(edit held: Held) {
  reach = held.seen.shape.halo
  expect held.tile.is_fresh() == refused_reads(held.tile, held.seen).is_empty()
  if held.is_updated {
    expect held.tile.update(cell => mix_window(cell, reach)) fails Problem.already_updated(
      held.tile.id
    )
  } else if held.tile.is_fresh() {
    held.tile.update(cell => mix_window(cell, reach))
    held.seen = mixed(held.seen, held.seen.positions(held.tile.id, 0))
    held.is_updated = true
  } else {
    expect held.tile.update(cell => mix_window(cell, reach)) fails Problem.stale_halo(_)
  }
}

// Reads a tile and its halo, expects each answer to be right, and returns where it gave none.
pub fn refused_reads(tile: Tile<Int>, model: Undivided) -> List<(Int, Int)> {
  var refused = List<(Int, Int)>()
  for (x, y) in model.positions(tile.id, model.shape.halo) {
    value = tile.get(x, y) catch e {
      expect e == :stale_halo(tile.id)
      refused.push((x, y))
      continue
    }

    expect value == model.at(x, y)
  }

  refused
}

// While a tile is out, only its own changes can make more of its halo stale.
pub fn expect_honest_reads(held: Held) {
  halo = held.seen.halo(held.tile.id)
  for (x, y) in refused_reads(held.tile, held.seen) {
    is_own =
      held.seen.origin(x, y) is :cell(column, row) and held.seen.owner(column, row) == held.tile.id
    expect halo.has((x, y)) and (is_own or held.refused_at_first.has((x, y)))
  }
}
