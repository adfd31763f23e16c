#!/bin/sh
# A user's program gets its type of cell from a second package. If that type's `is_same` ignores a
# field, the program's own proof and release have to refuse it.
set -e
package=$PWD
work=$(mktemp -d)
trap 'rm -rf "$work"' EXIT

quietly() { "$@" > "$work/log" 2>&1 || { cat "$work/log"; exit 1; }; }

cd "$work"
quietly stet new soil package empty
quietly stet new field tool empty
for project in soil field; do (cd $project && quietly stet add "$package" local/halogrid); done
cd field

# Gives the program a second package whose `is_same` is $1.
compare_by() {
  cat > ../soil/soil.stet <<END
pub module

import local/halogrid { Cell }

pub type Soil { pub water: Int, pub age: Int, salt: Int }

pub fn Soil.new(age: Int) -> Soil { Soil { water: 0, age, salt: 0 } }

pub Soil is Cell {
  fn is_same(self, other: Soil) -> Bool { $1 }
}
END
  quietly stet add ../soil local/soil
}

# The command has to fail, and for a claim about comparing cells.
is_refused() {
  if "$@" > "$work/log" 2>&1 || ! grep -q 'halogrid/cell.stet.*\(is false\|not proved\)' "$work/log"; then
    cat "$work/log"
    echo "$* didn't refuse the comparison"
    exit 1
  fi
}

cat > src/main.stet <<'END'
import local/halogrid { Edges, Grid, Shape }
import local/soil { Soil }

fn main() {
  shape = Shape { width: 2, height: 1, tile_width: 1, tile_height: 1, halo: 1 }
  var field = Grid<Soil>.new(shape, Edges.all(:wrap), (x, _) => Soil.new(x))
  copies = List.filled_by(2, _ => field.step(cell => cell.at(1, 0)).size)
  Console.print("{copies} {field.cells().map(cell => cell.age)}")
}
END

exact='@water == other.water and @age == other.age and @salt == other.salt'
compare_by "$exact"
test "$(stet run)" = "[16, 16] [0, 1]"

compare_by '@water == other.water'
is_refused stet prove
is_refused stet release

# The rest takes minutes, so it's left to slow/comparisons.sh.
[ "$1" = all ] || exit 0

compare_by '@water == other.water and @age == other.age'
is_refused stet prove

compare_by "$exact"
quietly stet prove --thorough
quietly stet release
test "$(out/main)" = "[16, 16] [0, 1]"

# It's only a part of the cell.
compare_by '@water == other.water'
sed -i 's/Grid<Soil>/Grid<(Int, [Soil; 1])>/; s/Soil.new(x)/(0, [&])/; s/cell.age/cell.0/' src/main.stet
is_refused stet prove

# The program never names the type or the grid, since the second package makes that too.
sed -i 's/{ Cell }/{ Cell, Edges, Grid, Shape }/' ../soil/soil.stet
cat >> ../soil/soil.stet <<'END'

pub fn copies_in_a_step() -> Int {
  shape = Shape { width: 2, height: 1, tile_width: 1, tile_height: 1 }
  var field = Grid<Soil>.new(shape, Edges.all(:wrap), (x, _) => Soil.new(x)) catch _ { return 0 }
  field.step(cell => cell.at(1, 0)).size catch _ { 0 }
}
END
quietly stet add ../soil local/soil
cat > src/main.stet <<'END'
import local/soil

fn main() { Console.print("{soil.copies_in_a_step()}") }
END
is_refused stet prove
