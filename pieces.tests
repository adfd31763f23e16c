import ./edges { Rule }

fn square_layout(axis: Axis, halo: HaloWidth) -> Layout {
  Layout { across: axis, down: axis, halo }
}

test "an inner tile has a piece from each of its eight neighbors, and a corner tile has three" {
  axis = Axis { size: 9, tile_size: 3, before: :constant, after: :constant }
  plan = Plan.new(square_layout(axis, halo: 2))
  inner = plan.pieces_of(TileId { column: 1, row: 1 })
  expect inner.map(piece => (piece.from().column, piece.from().row))
    == [(0, 0), (1, 0), (2, 0), (0, 1), (2, 1), (0, 2), (1, 2), (2, 2)]
  expect inner[1].target == Area { left: 3, top: 1, right: 6, bottom: 3 }
  expect inner.all(piece => piece.source() == piece.target)
  expect plan.pieces_of(TileId { column: 0, row: 0 }).size == 3
}

test "a mirror's source is as large as its piece, and a repeat's is one cell thick" {
  axis = Axis { size: 4, tile_size: 4, before: :mirror, after: :repeat }
  pieces = Plan.new(square_layout(axis, halo: 3)).pieces_of(TileId { column: 0, row: 0 })
  expect pieces[2].target == Area { left: 4, top: -3, right: 7, bottom: 0 }
  expect pieces[2].source() == Area { left: 3, top: 0, right: 4, bottom: 3 }
}

test "the pieces from all the tiles are the pieces of all the halos" {
  before = each(Rule.all)
  axis = Axis { size: 5, tile_size: each(1, 2, 5), before, after: each(Rule.all) }

  layout = square_layout(axis, halo: each(0, 1, 6))
  plan = Plan.new(layout)
  var incoming = List<Piece>(), outgoing = List<Piece>()
  for id in layout.tile_ids() {
    incoming.append(plan.pieces_of(id))
    outgoing.append(plan.pieces_from(id))
  }

  expect outgoing.sorted_by(piece => (layout.number(piece.to), piece.number)) == incoming
  expect incoming.all(piece => piece.number < plan.number_limit(piece.to))
}
