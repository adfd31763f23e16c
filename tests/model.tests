// Checks the tiled grid against an undivided one. The models and the generators are in model/.

import halogrid { Edges, Grid }
import random
import ./helpers { HaloWidth, Length, shape_of }
import ./model/generators { random_action, random_constant, random_world }
import ./model/stencils { mix_window, mixed }
import ./model/undivided { Undivided }
import ./model/world as worlds { Action, World, first_value }

test "it behaves like the undivided grid" (
  size: (Length, Length),
  tile_size: (Length, Length),
  halo: HaloWidth,
  edges: Edges<Int>,
  actions: List<Action>,
) {
  var world = World.new(shape_of(size, tile_size, halo), edges)
  for action in actions { world.act(action) }
  world.act(:finish_round)
}

// Generated lists are short, so this makes a long one for each combination of edges.
test "it does so over long lists of actions, with every combination of edges" {
  seed = each(0..256)
  var rng = random.new(seed), world = random_world(seed, edit rng)
  for _ in 0..40 { world.act(random_action(edit rng)) }
  world.act(:finish_round)
}

// Generated actions seldom leave a run free to advance, so this one finishes each round first.
test "a run picks up whatever is done between advances, with every combination of edges" {
  seed = each(0..256)
  var rng = random.new(seed), world = random_world(seed, edit rng)
  world.act(:start_run(:fade))
  for _ in 0..8 {
    world.act(:advance(rng.below(7), rng.below(3)))
    for _ in 0..rng.below(6) { world.act(random_action(edit rng)) }
    world.act(:finish_round)
  }
}

// Most combinations have few constants, so here each edge has one half of the time.
test "constants can be changed at any time, with tiles out, halos stale or a run under way" {
  var rng = random.new(each(0..128))
  kinds = [1, 4, 16, 64].sum(place => place * min(rng.below(6), 3))
  var world = random_world(kinds, edit rng)
  world.act(:start_run(:fade))
  for _ in 0..6 {
    world.act(:advance(rng.below(7), 0))
    for _ in 0..rng.below(8) {
      world.act(if rng.below(3) == 0 { random_constant(edit rng) } else { random_action(edit rng) })
    }

    world.act(:finish_round)
  }
}

type PassCount = Int where 1 <= it <= 3

// The tests above judge an update by the halo that its tile left with. This one judges a
// whole round by the undivided grid, which has no seams.
test "however many passes a round tries, it gives what the undivided grid does for those accepted" (
  size: (Length, Length),
  tile_size: (Length, Length),
  halo: HaloWidth,
  edges: Edges<Int>,
  passes: PassCount,
) {
  shape = shape_of(size, tile_size, halo)
  var grid = Grid.new(shape, edges, first_value), model = Undivided.new(shape, edges, first_value)
  everywhere = grid.tile_ids().flat_map(id => model.positions(id, 0))
  var tiles = grid.take_all()
  for pass in 0..passes {
    var accepted = 0
    for edit tile in tiles {
      tile.update(cell => mix_window(cell, halo)) catch _ { continue }
      accepted += 1
    }

    if pass > 0 and accepted == 0 { continue }
    expect accepted == tiles.size
    model = mixed(model, everywhere)
  }

  for tile in take tiles { grid.hand_back(tile) }
  expect grid.cells() == model.rows.flatten()
}
