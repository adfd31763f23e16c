// The pieces that halos are made of. A piece is a rectangle that copies from a single tile, and it
// goes stale and is refreshed as a whole.
//
// `spec_f` is the twin of `f` that claims use. Each keeps its own body, so that a claim can't share
// a slip with the code.

part proofs/pieces

import ./axis {
  Axis, HaloWidth, Source, Span, are_laid_end_to_end, span_at, span_shows_source,
  spans_are_in_order,
}
import ./geometry { Area, TileId }
import ./layout { Layout }

// `number` tells the piece apart from the others in the halo of tile `to`.
internal data Piece { to: TileId, number: Int, target: Area, across: Source, down: Source }

internal fn Piece.from(self) -> TileId {
  claim result == @spec_from()

  TileId { column: @across.band, row: @down.band }
}

internal spec fn Piece.spec_from(self) -> TileId {
  TileId { column: @across.band, row: @down.band }
}

// Returns the column of the cell that the piece shows at a position.
internal fn Piece.source_x(self, x: Int) -> Int {
  @across.first + (x - @target.left) * @across.direction
}

internal spec fn Piece.spec_source_x(self, x: Int) -> Int {
  @across.first + (x - @target.left) * @across.direction
}

internal fn Piece.source_y(self, y: Int) -> Int {
  @down.first + (y - @target.top) * @down.direction
}

internal spec fn Piece.spec_source_y(self, y: Int) -> Int {
  @down.first + (y - @target.top) * @down.direction
}

// Every cell that the piece shows is in this area.
internal spec fn Piece.copies_from(self, area: Area) -> Bool {
  (every x in @target.left..@target.right { area.left <= @spec_source_x(x) < area.right })
    and every y in @target.top..@target.bottom { area.top <= @spec_source_y(y) < area.bottom }
}

// And no smaller area has them all.
internal spec fn Piece.copies_just(self, area: Area) -> Bool {
  (first_x, last_x) = (@spec_source_x(@target.left), @spec_source_x(@target.right - 1))
  (first_y, last_y) = (@spec_source_y(@target.top), @spec_source_y(@target.bottom - 1))
  @copies_from(area)
    and area.left == min(first_x, last_x)
    and area.right - 1 == max(first_x, last_x)
    and area.top == min(first_y, last_y)
    and area.bottom - 1 == max(first_y, last_y)
}

// The piece lies in its tile's halo, and shows just what the boundary rules put there, from among
// the own cells of the tile that it names.
internal spec fn Piece.follows_layout(self, layout: Layout) -> Bool {
  layout.spec_has_tile(@to)
    and layout.spec_has_tile(@spec_from())
    and @target.has_cells()
    and layout.padded_area(@to).spec_covers(@target)
    and layout.spec_own_area(@to).is_apart_from(@target)
    and @copies_from(layout.spec_own_area(@spec_from()))
    and (every x in @target.left..@target.right {
      layout.across.spec_source(x) == @spec_source_x(x)
    })
    and (every y in @target.top..@target.bottom { layout.down.spec_source(y) == @spec_source_y(y) })
}

// Returns the cells that the piece copies. At a repeating edge, they're fewer than it has.
internal fn Piece.source(self) -> Area {
  claim if @target.has_cells() { @copies_just(result) }

  last_x = @source_x(@target.right - 1)
  last_y = @source_y(@target.bottom - 1)
  Area {
    left: min(@across.first, last_x),
    top: min(@down.first, last_y),
    right: max(@across.first, last_x) + 1,
    bottom: max(@down.first, last_y) + 1,
  }
}

// Says who copies from whom. It's kept for each column and row of tiles, and not for each tile, so
// it stays small.
internal type Plan {
  internal readonly layout: ProofOnly<Layout>,
  columns: List<Band>,
  rows: List<Band>,
}
  claim are_bands_of(@columns, @layout.across, @layout.halo),
    are_bands_of(@rows, @layout.down, @layout.halo)

// `own` is the span of the band's own cells, and `readers` are all the spans that show them.
type Band { spans: List<Span>, own: Int, readers: List<Reader> = [] }
type Reader { band: Int, span: Int }

internal fn Plan.new(layout: Layout) -> Plan {
  claim result.layout == layout

  Plan {
    layout: proof_only(layout),
    columns: bands_of(layout.across, layout.halo),
    rows: bands_of(layout.down, layout.halo),
  }
}

fn bands_of(axis: Axis, halo: HaloWidth) -> List<Band> {
  claim are_bands_of(result, axis, halo)

  var bands = List.filled_by(axis.band_count(), band => Band.new(axis, halo, band))
  spec cut = bands
  for band in 0..bands.size {
    invariant have_same_spans(bands, cut), has_only_readers(bands), has_readers_before(bands, band)

    for span in 0..bands[band].spans.size {
      invariant have_same_spans(bands, cut),
        has_only_readers(bands),
        has_readers_before(bands, band)
      invariant every done in 0..span { has_reader(bands, band, done) }

      source = bands[band].spans[span].source else continue
      bands[source.band].readers.push(Reader { band, span })
    }
  }

  bands
}

fn Band.new(axis: Axis, halo: HaloWidth, band: Int) -> Band {
  require 0 <= band < axis.band_count()

  claim result.is_cut_right(axis, halo, band) and result.readers.is_empty()

  spans = axis.spans(band, halo)
  own = spans.find_where(span => span.start == axis.band_start(band))
    else panic("a span starts where its band does")
  proof if spans.find_where(
    span => span.start == axis.spec_band_start(band)
      and span.start + span.size == axis.spec_band_end(band)
  ) is some(whole) {
    spans_are_in_order(
      spans,
      axis.spec_band_start(band) - halo,
      axis.spec_band_end(band) + halo,
      own,
      whole,
    )
  }

  Band { spans, own }
}

// Whether this is one of the pieces of the grid's halos.
internal spec fn Plan.has(self, piece: Piece) -> Bool {
  opaque
  column = @columns.get(piece.to.column) else return false
  row = @rows.get(piece.to.row) else return false
  any down in 0..row.spans.size {
    any across in 0..column.spans.size { @is_crossing(piece, across, down) }
  }
}

// The pieces of a tile's halo have numbers below this one.
internal fn Plan.number_limit(self, to: TileId) -> Int {
  claim result == @spec_number_limit(to)

  @columns[to.column].spans.size * @rows[to.row].spans.size
}

internal spec fn Plan.spec_number_limit(self, to: TileId) -> Int {
  opaque
  column = @columns.get(to.column) else return 0
  row = @rows.get(to.row) else return 0
  column.spans.size * row.spans.size
}

// Lists the pieces of a tile's halo, row by row.
internal fn Plan.pieces_of(self, to: TileId) -> List<Piece> {
  claim every piece in result { @has(piece) and piece.to == to }
  claim every piece: Piece {
    if @has(piece) and piece.to == to { result.has(piece) }
  }

  claim are_in_order(result)

  spec width = @columns.get(to.column)?.spans.size else 0
  var pieces = List<Piece>()
  pieces.reserve_exact(@number_limit(to))
  for down in 0..@rows[to.row].spans.size {
    for across in 0..@columns[to.column].spans.size {
      invariant @lists_before(pieces, to, down * width + across), are_in_order(pieces)

      if @piece(to, across, down) is some(piece) { pieces.push(piece) }
    }
  }

  pieces
}

internal spec fn are_in_order(pieces: [Piece]) -> Bool {
  every j in 0..pieces.size {
    every i in 0..j { pieces[i].number < pieces[j].number }
  }
}

// Lists the pieces that copy from a tile, in any halo, including its own.
internal fn Plan.pieces_from(self, from: TileId) -> List<Piece> {
  claim every piece in result { @has(piece) and piece.spec_from() == from }
  claim every piece: Piece {
    if @has(piece) and piece.spec_from() == from { result.has(piece) }
  }

  columns = @columns[from.column].readers
  rows = @rows[from.row].readers
  var pieces = List<Piece>()
  pieces.reserve_exact(columns.size * rows.size)
  for row, down in rows {
    invariant every piece in pieces { @has(piece) and piece.spec_from() == from }
    invariant every done in rows[..row] { @lists_crossings(pieces, columns, done) }

    for across in columns {
      invariant every piece in pieces { @has(piece) and piece.spec_from() == from }
      invariant every done in rows[..row] { @lists_crossings(pieces, columns, done) }

      to = TileId { column: across.band, row: down.band }
      if @piece(to, across.span, down.span) is some(piece) { pieces.push(piece) }
    }
  }

  pieces
}

// Returns the piece where two spans cross. There's none for the tile's own cells, or for a
// constant, since neither is ever copied.
inline fn Plan.piece(self, to: TileId, across_span: Int, down_span: Int) -> Piece? {
  claim if result is some(piece) {
    piece.to == to and @is_crossing(piece, across_span, down_span) and @has(piece)
  }

  claim every piece: Piece {
    if piece.to == to and @is_crossing(piece, across_span, down_span) { result == piece }
  }

  claim every piece: Piece {
    if piece.to == to
        and @has(piece)
        and piece.number == down_span * @columns[to.column].spans.size + across_span {
      result == piece
    }
  }

  column = @columns[to.column]
  row = @rows[to.row]
  across = column.spans[across_span]
  down = row.spans[down_span]
  if across_span == column.own and down_span == row.own { return none }
  Piece {
    to,
    number: down_span * column.spans.size + across_span,
    target: Area {
      left: across.start,
      top: down.start,
      right: across.start + across.size,
      bottom: down.start + down.size,
    },
    across: try across.source,
    down: try down.source,
  }
}
