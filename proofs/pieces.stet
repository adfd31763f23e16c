// What makes a plan right, and what follows for its pieces.

part of pieces

spec fn are_bands_of(bands: [Band], axis: Axis, halo: HaloWidth) -> Bool {
  opaque
  bands.size == axis.spec_band_count()
    and (every at, band in bands { band.is_cut_right(axis, halo, at) })
    and has_only_readers(bands)
    and has_readers_before(bands, bands.size)
}

spec fn Band.is_cut_right(self, axis: Axis, halo: HaloWidth, band: Int) -> Bool {
  opaque
  are_laid_end_to_end(@spans, axis.spec_band_start(band) - halo, axis.spec_band_end(band) + halo)
    and (every span in @spans { axis.follows_rules(span) })
    and @spans.get(@own) is some(own)
    and own.start == axis.spec_band_start(band)
    and own.start + own.size == axis.spec_band_end(band)
}

// The band that a span copies from, if there's such a span and it isn't a constant.
spec fn source_band(bands: [Band], band: Int, span: Int) -> Int? {
  (try (try (try bands.get(band)).spans.get(span)).source).band
}

spec fn has_only_readers(bands: [Band]) -> Bool {
  every at, band in bands {
    every reader in band.readers { source_band(bands, reader.band, reader.span) == at }
  }
}

spec fn has_reader(bands: [Band], band: Int, span: Int) -> Bool {
  source = source_band(bands, band, span) else return true
  bands.get(source) is some(found)
    and any reader in found.readers { reader.band == band and reader.span == span }
}

spec fn has_readers_before(bands: [Band], end: Int) -> Bool {
  every at, band in bands {
    at >= end or every span in 0..band.spans.size { has_reader(bands, at, span) }
  }
}

spec fn have_same_spans(a: [Band], b: [Band]) -> Bool {
  a.size == b.size
    and every at in 0..a.size { a[at].spans == b[at].spans and a[at].own == b[at].own }
}

spec fn Plan.is_crossing(self, piece: Piece, across_span: Int, down_span: Int) -> Bool {
  column = @columns.get(piece.to.column) else return false
  row = @rows.get(piece.to.row) else return false
  across = column.spans.get(across_span) else return false
  down = row.spans.get(down_span) else return false
  (across_span != column.own or down_span != row.own)
    and piece.number == down_span * column.spans.size + across_span
    and (piece.target.left == across.start and piece.target.right == across.start + across.size)
    and (piece.target.top == down.start and piece.target.bottom == down.start + down.size)
    and (across.source == piece.across and down.source == piece.down)
}

spec fn Plan.lists_before(self, pieces: [Piece], to: TileId, limit: Int) -> Bool {
  (every piece in pieces { @has(piece) and piece.to == to and piece.number < limit })
    and every piece: Piece {
      if @has(piece) and piece.to == to and piece.number < limit { pieces.has(piece) }
    }
}

spec fn Plan.lists_crossings(self, pieces: [Piece], columns: [Reader], down: Reader) -> Bool {
  every across in columns {
    every piece: Piece {
      if piece.to.column == across.band
          and piece.to.row == down.band
          and @is_crossing(piece, across.span, down.span) {
        pieces.has(piece)
      }
    }
  }
}

internal proof fn piece_follows_layout(plan: Plan, piece: Piece) {
  require plan.has(piece)
  claim piece.follows_layout(plan.layout)
  claim 0 <= piece.number < plan.spec_number_limit(piece.to)

  (layout, to) = (plan.layout, piece.to)
  (across, down) = plan.spans_of(piece)
  (column, row) = (plan.columns[to.column], plan.rows[to.row])
  span_is_placed(column, layout.across, layout.halo, to.column, across)
  span_is_placed(row, layout.down, layout.halo, to.row, down)
  span_shows_source(layout.across, column.spans[across], piece.target.left)
  span_shows_source(layout.down, row.spans[down], piece.target.top)
  from = layout.spec_own_area(piece.spec_from())
  prove every x in piece.target.left..piece.target.right {
    layout.across.spec_source(x) == piece.spec_source_x(x)
      and from.left <= piece.spec_source_x(x) < from.right
  } by {
    span_shows_source(layout.across, column.spans[across], x)
  }

  prove every y in piece.target.top..piece.target.bottom {
    layout.down.spec_source(y) == piece.spec_source_y(y)
      and from.top <= piece.spec_source_y(y) < from.bottom
  } by {
    span_shows_source(layout.down, row.spans[down], y)
  }
}

// The two spans that cross at a piece.
spec fn Plan.spans_of(self, piece: Piece) -> (Int, Int) {
  claim if @has(piece) { @is_crossing(piece, result.0, result.1) }

  width = max(@columns.get(piece.to.column)?.spans.size else 0, 1)
  (piece.number % width, piece.number / width)
}

// A span lies within the halo's reach, and only the band's own span has any of the band's cells.
proof fn span_is_placed(band: Band, axis: Axis, halo: HaloWidth, at: Int, span: Int) {
  spec start = axis.spec_band_start(at) - halo
  spec end = axis.spec_band_end(at) + halo

  require band.is_cut_right(axis, halo, at), 0 <= span < band.spans.size

  claim axis.follows_rules(band.spans[span]), band.spans[span].size > 0
  claim start <= band.spans[span].start, band.spans[span].start + band.spans[span].size <= end
  claim span == band.own
    or band.spans[span].start + band.spans[span].size <= axis.spec_band_start(at)
    or axis.spec_band_end(at) <= band.spans[span].start
}

proof fn spans_are_apart(band: Band, axis: Axis, halo: HaloWidth, at: Int, a: Int, b: Int) {
  require band.is_cut_right(axis, halo, at), 0 <= a < band.spans.size, 0 <= b < band.spans.size
  claim if a < b {
    band.spans[a].start + band.spans[a].size <= band.spans[b].start
  }

  claim if b < a {
    band.spans[b].start + band.spans[b].size <= band.spans[a].start
  }
}

// Two pieces of one halo share neither a cell nor a number.
internal proof fn pieces_are_apart(plan: Plan, a: Piece, b: Piece) {
  claim if plan.has(a) and plan.has(b) and a.to == b.to and a != b {
    a.number != b.number and a.target.is_apart_from(b.target)
  }

  if plan.has(a) and plan.has(b) and a.to == b.to {
    (layout, of_a, of_b) = (plan.layout, plan.spans_of(a), plan.spans_of(b))
    spans_are_apart(
      plan.columns[a.to.column],
      layout.across,
      layout.halo,
      a.to.column,
      of_a.0,
      of_b.0,
    )
    spans_are_apart(plan.rows[a.to.row], layout.down, layout.halo, a.to.row, of_a.1, of_b.1)
  }
}

internal proof fn numbers_follow_reading_order(plan: Plan, a: Piece, b: Piece) {
  require plan.has(a), plan.has(b), a.to == b.to, a.number < b.number
  claim a.target.precedes(b.target)

  (layout, of_a, of_b) = (plan.layout, plan.spans_of(a), plan.spans_of(b))
  spans_are_apart(
    plan.columns[a.to.column],
    layout.across,
    layout.halo,
    a.to.column,
    of_a.0,
    of_b.0,
  )
  spans_are_apart(plan.rows[a.to.row], layout.down, layout.halo, a.to.row, of_a.1, of_b.1)
}

// The piece that has a position. Every cell of a halo is in one, unless it's a constant.
internal spec fn Plan.piece_at(self, to: TileId, x: Int, y: Int) -> Piece? {
  opaque
  column = try @columns.get(to.column)
  row = try @rows.get(to.row)
  (across_span, down_span) = (span_at(column.spans, x), span_at(row.spans, y))
  (across, down) = (try column.spans.get(across_span), try row.spans.get(down_span))
  Piece {
    to,
    number: try fitted(down_span * column.spans.size + across_span),
    target: Area {
      left: across.start,
      top: down.start,
      right: try fitted(across.start + across.size),
      bottom: try fitted(down.start + down.size),
    },
    across: try across.source,
    down: try down.source,
  }
}

spec fn fitted(n: Int) -> Int? {
  if Int.min_value() <= n <= Int.max_value() { n } else { none }
}

internal proof fn halo_is_covered(plan: Plan, to: TileId, x: Int, y: Int) {
  spec layout = plan.layout

  require layout.is_in_halo(to, x, y), plan.spec_number_limit(to) <= Int.max_value()
  require not layout.shows_constant(x, y)

  claim plan.piece_at(to, x, y) is some(piece)
    and plan.has(piece)
    and piece.to == to
    and piece.target.spec_has(x, y)

  (column, row) = (plan.columns[to.column], plan.rows[to.row])
  span_is_found(column, layout.across, layout.halo, to.column, x)
  span_is_found(row, layout.down, layout.halo, to.row, y)
  (across, down) = (span_at(column.spans, x), span_at(row.spans, y))
  prove 0 <= down * column.spans.size + across < plan.spec_number_limit(to)
}

proof fn span_is_found(band: Band, axis: Axis, halo: HaloWidth, at: Int, position: Int) {
  spec found = span_at(band.spans, position)

  require band.is_cut_right(axis, halo, at)
  require axis.spec_band_start(at) - halo <= position < axis.spec_band_end(at) + halo

  claim band.spans.get(found) is some(span)
    and span.start <= position < span.start + span.size <= axis.spec_band_end(at) + halo
    and (span.source is none) == (axis.spec_source(position) is none)
  claim if found == band.own {
    axis.spec_band_start(at) <= position < axis.spec_band_end(at)
  }
}
