// The pieces that halos are made of. A piece is a rectangle that copies from a single tile, and it
// goes stale and is refreshed as a whole.

import ./axis { Axis, Run, Source }
import ./geometry { Area, TileId }
import ./layout { Layout }

// `number` tells the piece apart from the others in the halo of tile `to`.
internal data Piece { to: TileId, number: Int, target: Area, across: Source, down: Source }

internal fn Piece.from(self) -> TileId { TileId { column: @across.band, row: @down.band } }

internal fn Piece.source_x(self, x: Int) -> Int {
  @across.first + (x - @target.left) * @across.step
}

internal fn Piece.source_y(self, y: Int) -> Int { @down.first + (y - @target.top) * @down.step }

// The column and the row of the cell that the piece shows at a position.
internal spec fn Piece.column_for(self, x: Int) -> Int {
  @across.first + (x - @target.left) * @across.step
}

internal spec fn Piece.row_for(self, y: Int) -> Int { @down.first + (y - @target.top) * @down.step }

// Every cell that the piece shows is in this area.
internal spec fn Piece.copies_from(self, area: Area) -> Bool {
  (every x in @target.left..@target.right { area.left <= @column_for(x) < area.right })
    and every y in @target.top..@target.bottom { area.top <= @row_for(y) < area.bottom }
}

// Returns the cells that the piece copies. At a repeating edge, they're fewer than it has.
internal fn Piece.source(self) -> Area {
  last_x = @source_x(@target.right - 1)
  last_y = @source_y(@target.bottom - 1)
  Area {
    left: min(@across.first, last_x),
    top: min(@down.first, last_y),
    right: max(@across.first, last_x) + 1,
    bottom: max(@down.first, last_y) + 1,
  }
}

// Says who copies from whom. It's kept for each column and row of tiles, and not for each tile, so
// it stays small.
internal type Plan { columns: List<Band>, rows: List<Band> }

// `own` is the run that holds the band's own cells, and `readers` are all the runs that show them.
type Band { runs: List<Run>, own: Int, readers: List<Reader> = [] }
type Reader { band: Int, run: Int }

internal fn Plan.new(layout: Layout) -> Plan {
  Plan { columns: bands_of(layout.across), rows: bands_of(layout.down) }
}

fn bands_of(axis: Axis) -> List<Band> {
  var bands = List.filled_by(axis.band_count(), band => {
    runs = axis.runs(band)
    own = runs.count(run => run.start < axis.band_start(band))
    Band { runs, own }
  })

  for band in 0..bands.size {
    for run in 0..bands[band].runs.size {
      source = bands[band].runs[run].source else continue
      bands[source.band].readers.push(Reader { band, run })
    }
  }

  bands
}

// The pieces of a tile's halo have numbers below this one.
internal fn Plan.number_limit(self, to: TileId) -> Int {
  @columns[to.column].runs.size * @rows[to.row].runs.size
}

// Visits the pieces of a tile's halo, row by row.
internal fn Plan.each_piece_of(self, to: TileId, visit: fn(Piece)) {
  for down in 0..@rows[to.row].runs.size {
    for across in 0..@columns[to.column].runs.size {
      if @piece(to, across, down) is some(piece) { visit(piece) }
    }
  }
}

// Visits the pieces that copy from a tile, in any halo, including its own.
internal fn Plan.each_piece_from(self, from: TileId, visit: fn(Piece)) {
  for down in @rows[from.row].readers {
    for across in @columns[from.column].readers {
      to = TileId { column: across.band, row: down.band }
      if @piece(to, across.run, down.run) is some(piece) { visit(piece) }
    }
  }
}

// Returns the piece where two runs cross. There's none for the tile's own cells, or for a constant,
// since neither is ever copied.
inline fn Plan.piece(self, to: TileId, across_run: Int, down_run: Int) -> Piece? {
  column = @columns[to.column]
  row = @rows[to.row]
  if across_run == column.own and down_run == row.own { return none }
  across = column.runs[across_run]
  down = row.runs[down_run]
  Piece {
    to,
    number: down_run * column.runs.size + across_run,
    target: Area {
      left: across.start,
      top: down.start,
      right: across.start + across.size,
      bottom: down.start + down.size,
    },
    across: try across.source,
    down: try down.source,
  }
}
