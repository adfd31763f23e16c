#!/bin/sh
# Every program that imports this package proves some of its claims again, so a proof that holds only
# here would refuse a program that is right. This tests and proves README.md's examples, as they're
# printed, in a user's project. Run it from the project's top. It takes a few minutes.
set -e
. test/support/examples.sh

# One more, whose cell is a variant with hundreds of cases.
cat > example0 <<END
import local/halogrid { Edges, Grid, Shape }

type Kind = empty$(seq -f ' | bare%g' 200 | tr -d '\n')$(seq -f ' | held%g(u8)' 100 | tr -d '\n')

fn main() {
  shape = Shape { width: 4, height: 4, tile_width: 2, tile_height: 2 }
  var kinds = Grid<Kind>.new(shape, Edges.all(:wrap), (_, _) => :empty)
  kinds.step(cell => cell.at(1, 0))
}
END

for example in example*; do
  echo "$example"
  enter_new_project "user_of_$example" tool
  grant_random
  if grep -q '^test ' "../$example"; then
    cp "../$example" src/main.tests
    stet test --thorough
  else
    cp "../$example" src/main.stet
    stet run
    stet prove --thorough
  fi
done
