// Users copy README.md's code, so these check what it prints.

const readme: [u8] = embed "../README.md"
const retry: [u8] = embed "../demo/retry.stet"
const two_grids: [u8] = embed "../demo/two_grids.tests"

// A user's project has the package under another name.
fn is_printed(source: [u8]) -> Bool {
  readme.contains(concat([
    "```stet\n",
    source.replace("import halogrid", "import local/halogrid"),
    "```",
  ]))
}

test "the round for a stencil that can fail is the one that's tested" { expect is_printed(retry) }

test "the test of two grids is the one that's run" { expect is_printed(two_grids) }

// test/readme.sh checks that the programs print what's shown.
test "the three plates are shown with their answers" {
  answer = each("54.9 degrees", "settled after 2420 steps", "heated to 91.1\ncooled to 2.6")
  expect readme.contains("```text\n{answer}\n")
}

fn indent(line: Str) -> Int { line.size - line.trim_start().size }

// Returns each `for` loop that README.md shows, with its body.
fn loops() -> List<Text> {
  text = readme.utf8_lossy()
  lines = text.lines()
  var found = List<Text>()
  for at, line in lines {
    if not line.trim_start().starts_with("for ") { continue }
    var end = at + 1
    while lines[end].is_blank() or indent(lines[end]) > indent(line) { end += 1 }
    found.push(lines[at..end].join("\n"))
  }

  found
}

test "every round updates all of its tiles before it hands any back" {
  // A loop that has its own `take_all` in its body is over rounds, and not over tiles.
  updates = loops().filter(loop_text => {
    loop_text.contains(".update(") and not (loop_text.cut('{').1 else "").contains(".take_all()")
  })

  expect not updates.is_empty()
  expect updates.filter(loop_text => loop_text.contains(".hand_back(")) == []
}
