#!/bin/sh
# A user's program gets its type of cell from a second package. If that type's `is_same` ignores a
# field, the program's own proof and release have to refuse it.
set -e
package=$PWD
work=$(mktemp -d)
trap 'rm -rf "$work"' EXIT

quietly() { "$@" > "$work/log" 2>&1 || { cat "$work/log"; exit 1; }; }

cd "$work"
quietly stet new soil package empty
quietly stet new field tool empty
for project in soil field; do (cd $project && quietly stet add "$package" local/halogrid); done
cd field

# Gives the program a second package whose `is_same` is $1.
compare_by() {
  cat > ../soil/soil.stet <<END
pub module

import local/halogrid { Cell }

pub type Soil { pub water: Int, pub age: Int, salt: Int }

pub fn Soil.new(age: Int) -> Soil { Soil { water: 0, age, salt: 0 } }

pub Soil is Cell {
  fn is_same(self, other: Soil) -> Bool { $1 }
}
END
  quietly stet add ../soil local/soil
}

# The command has to fail, and for the claim on `is_same`.
is_refused() {
  if "$@" > "$work/log" 2>&1 || ! grep -q 'result == identical(self, other)' "$work/log"; then
    cat "$work/log"
    echo "$* didn't refuse the comparison"
    exit 1
  fi
}

cat > src/main.stet <<'END'
import local/halogrid { Edges, Grid, Shape }
import local/soil { Soil }

fn main() {
  shape = Shape { width: 2, height: 1, tile_width: 1, tile_height: 1, halo: 1 }
  var field = Grid<Soil>.new(shape, Edges.all(:wrap), (x, _) => Soil.new(x))
  copies = List.filled_by(2, _ => field.step(cell => cell.at(1, 0)).size)
  Console.print("{copies} {field.cells().map(cell => cell.age)}")
}
END

compare_by '@water == other.water and @age == other.age and @salt == other.salt'
test "$(stet run)" = "[16, 16] [0, 1]"

compare_by '@water == other.water'
is_refused stet prove
is_refused stet release
