// Random worlds and actions, for longer sequences than a test's generated inputs give.

import halogrid { Edge, Edges, Shape, Side }
import random
import ./world { Action, World }

pub fn random_world(seed: Int, edit rng: random.Rng) -> World {
  edges = Edges {
    left: edge_of(seed % 4, 5),
    right: edge_of(seed / 4 % 4, 6),
    top: edge_of(seed / 16 % 4, 7),
    bottom: edge_of(seed / 64, 8),
  }

  shape = Shape {
    width: 1 + rng.below(7),
    height: 1 + rng.below(7),
    tile_width: 1 + rng.below(4),
    tile_height: 1 + rng.below(4),
    halo: 1 + rng.below(4),
  }

  World.new(shape, edges)
}

fn edge_of(kind: Int, constant: Int) -> Edge<Int> {
  match kind {
    0 => :wrap
    1 => :mirror
    2 => :repeat
    else => :constant(constant)
  }
}

pub fn random_action(edit rng: random.Rng) -> Action {
  pick = u8(rng.below(256))
  match rng.below(18) {
    0..=3 => :take_out(pick)
    4..=9 => :set(pick, u8(rng.below(256)), rng.below(3))
    10 | 11 => :hand_back(pick)
    12 => :exchange
    13 => :update(pick)
    14 | 15 => :step
    16 => :recall(pick)
    else => :finish_round
  }
}

pub fn random_constant(edit rng: random.Rng) -> Action {
  :set_constant(Side.all[rng.below(4)], rng.below(3))
}
