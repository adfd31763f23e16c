// The boundary rules, which say what lies beyond each outer edge of a grid.

// A width, a height or a count of cells. A list can't hold more than this.
internal const max_cells = 1 << 48

internal type Extent = Int where 1 <= it <= max_cells

// What lies beyond one edge. The comments show a row `a b c`, and the cells to its left.
pub type Edge<T> =
  | wrap         // a b c | a b c
  | mirror       // c b a | a b c
  | repeat       // a a a | a b c
  | constant(T)  // k k k | a b c

// Each edge has its own rule, and needn't agree with the one opposite.
pub data Edges<T> { left: Edge<T>, right: Edge<T>, top: Edge<T>, bottom: Edge<T> }

// Gives all four edges the same rule.
pub fn Edges.all<T: Plain>(edge: Edge<T>) -> Edges<T> {
  Edges { left: edge, right: edge, top: edge, bottom: edge }
}

// Names one of the four edges.
pub type Side = left | right | top | bottom

internal spec fn Edges.on<T: Plain>(self, side: Side) -> Edge<T> {
  match side {
    :left => @left
    :right => @right
    :top => @top
    :bottom => @bottom
  }
}

// The same edges, except that one holds this constant.
internal spec fn Edges.with_constant<T: Plain>(self, side: Side, value: T) -> Edges<T> {
  match side {
    :left => Edges { ..self, left: :constant(value) }
    :right => Edges { ..self, right: :constant(value) }
    :top => Edges { ..self, top: :constant(value) }
    :bottom => Edges { ..self, bottom: :constant(value) }
  }
}

// An Edge without its value, which is all that the geometry depends on.
internal type Rule = wrap | mirror | repeat | constant

internal fn Edge.rule(self) -> Rule {
  claim @has_rule(result)

  match self {
    :wrap => :wrap
    :mirror => :mirror
    :repeat => :repeat
    :constant(_) => :constant
  }
}

internal spec fn Edge.has_rule(self, rule: Rule) -> Bool {
  (self is :wrap) == (rule is :wrap)
    and (self is :mirror) == (rule is :mirror)
    and (self is :repeat) == (rule is :repeat)
}

// Returns the position, in a line of `size` cells, whose value appears at `position`. Returns none
// if a constant appears there.
internal fn Rule.source(self, position: Int, size: Extent) -> Int? {
  claim (result is none) == (self is :constant and not 0 <= position < size)
  claim if result is some(cell) { 0 <= cell < size and @allows(position, cell, size) }

  if 0 <= position < size { return position }
  match self {
    :wrap => position.floor_mod(size)
    :mirror => {
      // The line and its reflection alternate.
      offset = position.floor_mod(2 * size)
      if offset < size { offset } else { 2 * size - 1 - offset }
    }
    :repeat => if position < 0 { 0 } else { size - 1 }
    :constant => none
  }
}

// What each rule means. Only one cell of the line is allowed for each position.
internal spec fn Rule.allows(self, position: Int, cell: Int, size: Int) -> Bool {
  if size < 1 or 0 <= position < size { return cell == position }
  match self {
    :wrap => (position - cell) % size == 0
    // The reflection of `cell` in the first edge is at `-1 - cell`, and both recur every two lines.
    :mirror => (position - cell) % (2 * size) == 0 or (position - (-1 - cell)) % (2 * size) == 0
    :repeat => every other in 0..size { (position - cell).abs() <= (position - other).abs() }
    :constant => false
  }
}

internal proof fn one_cell_is_allowed(rule: Rule, position: Int, a: Int, b: Int, size: Int) {
  require 0 <= a < size, 0 <= b < size
  require rule.allows(position, a, size), rule.allows(position, b, size)
  claim a == b
}
