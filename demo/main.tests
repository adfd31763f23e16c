import system { FakeLog, FakeStdout }

test "the glider crosses from the first tile to the fifth" {
  var stdout = FakeStdout.new()
  code = with Console = edit stdout, Log = FakeLog.new() { main() }
  expect code == 0
  printed = stdout.out.utf8_lossy()
  expect printed.contains("Refused: the halo of tile (1, 0) is stale")
  expect printed.contains("Copied 1x5 at (5, 0) from tile (0, 0) to tile (1, 0)\nGeneration 1")

  // Every four generations, a glider moves one cell right and one down.
  expect printed.lines().last_items(8).first_items(4)
    == ["...... .#.... ......", "", "...... ..#... ......", "...... ###... ......"]
}
