// Draws the line "abc" with seven cells on each side, and a dot for a constant.
fn extended(rule: Rule) -> Text {
  var line = ""
  for position in -7..10 {
    if position is 0 | 3 { line.add("|") }
    line.add(if rule.source(position, 3) is some(at) { "abc"[at..at + 1] } else { "." })
  }

  line
}

expect extended(:wrap) == "cabcabc|abc|abcabca"
expect extended(:mirror) == "aabccba|abc|cbaabcc"
expect extended(:repeat) == "aaaaaaa|abc|ccccccc"
expect extended(:constant) == ".......|abc|......."

test "a line of one cell shows that cell everywhere" (position: Int) {
  expect each(Rule.wrap, Rule.mirror, Rule.repeat).source(position, 1) == 0
}

test "an edge keeps its kind of rule" {
  edges = Edges { left: :wrap, right: :mirror, top: :repeat, bottom: :constant(7) }
  expect [edges.left, edges.right, edges.top, edges.bottom].map(edge => edge.rule()) == Rule.all
  expect Edges.all(:constant(7)).left == edges.bottom
}
