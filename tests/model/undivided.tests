// The model: a grid with no tiles and no halos. It calls none of the package's code.

import halogrid { Edge, Edges, Shape, Side, TileId }

pub data Undivided { shape: Shape, edges: Edges<Int>, rows: List<List<Int>> }

pub fn Undivided.new(shape: Shape, edges: Edges<Int>, fill: fn(Int, Int) -> Int) -> Undivided {
  rows = List.filled_by(shape.height, y => List.filled_by(shape.width, x => fill(x, y)))
  Undivided { shape, edges, rows }
}

pub fn Undivided.edge(self, side: Side) -> edit Edge<Int> {
  match side {
    :left => @edges.left
    :right => @edges.right
    :top => @edges.top
    :bottom => @edges.bottom
  }
}

// Where the value at some position comes from.
pub type Origin = cell(Int, Int) | constant(Int)

pub fn Undivided.origin(self, x: Int, y: Int) -> Origin {
  if not 0 <= y < @shape.height {
    edge = if y < 0 { @edges.top } else { @edges.bottom }
    if edge is :constant(value) { return :constant(value) }
    return @origin(x, walk_inside(edge, y, @shape.height))
  }

  if not 0 <= x < @shape.width {
    edge = if x < 0 { @edges.left } else { @edges.right }
    if edge is :constant(value) { return :constant(value) }
    return :cell(walk_inside(edge, x, @shape.width), y)
  }

  :cell(x, y)
}

fn walk_inside(edge: Edge<Int>, position: Int, size: Int) -> Int {
  var at = position
  while not 0 <= at < size {
    at = match edge {
      :wrap => if at < 0 { at + size } else { at - size }
      :mirror => if at < 0 { -1 - at } else { size - 1 - (at - size) }
      else => if at < 0 { at + 1 } else { at - 1 }
    }
  }

  at
}

pub fn Undivided.at(self, x: Int, y: Int) -> Int {
  match @origin(x, y) {
    :cell(column, row) => @rows[row][column]
    :constant(value) => value
  }
}

pub fn Undivided.owner(self, x: Int, y: Int) -> TileId {
  TileId { column: x / @shape.tile_width, row: y / @shape.tile_height }
}

// Lists the positions of a tile's cells, and of those within `margin` of them.
pub fn Undivided.positions(self, id: TileId, margin: Int) -> List<(Int, Int)> {
  left = id.column * @shape.tile_width
  top = id.row * @shape.tile_height
  var positions = List<(Int, Int)>()
  for y in top - margin..min(top + @shape.tile_height, @shape.height) + margin {
    for x in left - margin..min(left + @shape.tile_width, @shape.width) + margin {
      positions.push((x, y))
    }
  }

  positions
}

pub fn Undivided.halo(self, id: TileId) -> List<(Int, Int)> {
  own = @positions(id, 0)
  @positions(id, @shape.halo).filter(position => not own.has(position))
}
