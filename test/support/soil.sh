# Makes the program `field`, which gets its type of cell from a second package, `soil`. A script
# sources this from the project's top, and is then in the program's folder.
. test/support/user_project.sh
enter_new_project soil package
enter_new_project field tool

exact='@water == other.water and @age == other.age and @salt == other.salt'
loose='@water == other.water'

# Gives the program a second package whose `is_same` is $1. Any more code for that package is $2.
compare_by() {
  cat > ../soil/soil.stet <<END
pub module

import local/halogrid { Cell }

pub type Soil { pub water: Int, pub age: Int, salt: Int }

pub fn Soil.new(age: Int) -> Soil { Soil { water: 0, age, salt: 0 } }

pub Soil is Cell {
  fn is_same(self, other: Soil) -> Bool { $1 }
}
END
  [ -z "$2" ] || echo "$2" >> ../soil/soil.stet
  quietly stet add ../soil local/soil
}

# The command has to fail, and for a claim about comparing cells.
is_refused() {
  if "$@" > "$work/log" 2>&1 || ! grep -q 'halogrid/cell.stet.*\(is false\|not proved\)' "$work/log"; then
    cat "$work/log"
    echo "$* didn't refuse the comparison"
    exit 1
  fi
}

cat > src/main.stet <<'END'
import local/halogrid { Edges, Grid, Shape }
import local/soil { Soil }

fn main() {
  shape = Shape { width: 2, height: 1, tile_width: 1, tile_height: 1, halo: 1 }
  var field = Grid<Soil>.new(shape, Edges.all(:wrap), (x, _) => Soil.new(x))
  copies = List.filled_by(2, _ => field.step(cell => cell.at(1, 0)).size)
  Console.print("{copies} {field.cells().map(cell => cell.age)}")
}
END
