import system { FakeLog, FakeStdout }
import ../tests/helpers { across, rod }

data Broke {}

fn across_unless_at(cell: Window<Int>, x: Int, y: Int) -> Int {
  if cell.x == x and cell.y == y { fail Broke {} }
  across(cell)
}

test "the example fails once, and ends with the cells of one step" {
  var stdout = FakeStdout.new()
  expect (with Console = edit stdout, Log = FakeLog.new() { main() }) == 0
  expect stdout.out.utf8_lossy() == "too steep at x = 3\n[0, 30, 30, 30, 0, 0]\n"
}

test "wherever a round fails on the rod, and however often, the retry makes one step" {
  var grid = rod([0, 0, 90, 0, 0, 0])
  x = each(3, 0, 1, 2, 4, 5)
  for _ in 0..each(1, 2) {
    expect try_round(edit grid, cell => across_unless_at(cell, x, 0)) fails Broke {}
    recover(edit grid)
    expect grid.cells() == [0, 0, 90, 0, 0, 0]
    expect grid.tiles_out().is_empty() and grid.exchange().is_empty()
  }

  expect try_round(edit grid, across).size == 3 and grid.cells() == [33, 30, 30, 30, 0, 0]
  try_round(edit grid, across)
  expect grid.cells() == [54, 31, 30, 20, 10, 0]
}
