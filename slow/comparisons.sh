#!/bin/sh
# Tries the ways in which a loose `is_same` can reach a program that test/comparison.sh leaves out,
# and proves and releases one whose `is_same` is right. Run it from the project's top. It takes a few
# minutes.
set -e
. test/support/soil.sh

# It misses only a private field.
compare_by '@water == other.water and @age == other.age'
is_refused stet prove

compare_by "$exact"
quietly stet prove --thorough
quietly stet release
test "$(out/main)" = "[16, 16] [0, 1]"

# It's only a part of the cell.
compare_by "$loose"
cat > src/main.stet <<'END'
import local/halogrid { Edges, Grid, Shape }
import local/soil { Soil }

fn main() {
  shape = Shape { width: 2, height: 1, tile_width: 1, tile_height: 1, halo: 1 }
  var field = Grid<(Int, [Soil; 1])>.new(shape, Edges.all(:wrap), (x, _) => (0, [Soil.new(x)]))
  copies = List.filled_by(2, _ => field.step(cell => cell.at(1, 0)).size)
  Console.print("{copies} {field.cells().map(cell => cell.0)}")
}
END
is_refused stet prove

# The program never names the type or the grid, since the second package makes that too.
compare_by "$loose" '
pub fn copies_in_a_step() -> Int {
  shape = halogrid.Shape { width: 2, height: 1, tile_width: 1, tile_height: 1 }
  edges = halogrid.Edges.all<Soil>(:wrap)
  var field = halogrid.Grid<Soil>.new(shape, edges, (x, _) => Soil.new(x)) catch _ { return 0 }
  field.step(cell => cell.at(1, 0)).size catch _ { 0 }
}'
cat > src/main.stet <<'END'
import local/soil

fn main() { Console.print("{soil.copies_in_a_step()}") }
END
is_refused stet prove
