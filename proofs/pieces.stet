// What makes a plan right, and what follows for its pieces.

part of pieces

spec fn are_bands_of(bands: [Band], axis: Axis) -> Bool {
  opaque
  bands.size == axis.band_count()
    and (every at, band in bands { band.is_cut_right(axis, at) })
    and has_only_readers(bands)
    and has_readers_before(bands, bands.size)
}

spec fn Band.is_cut_right(self, axis: Axis, band: Int) -> Bool {
  opaque
  are_laid_end_to_end(@runs, axis.start_of(band) - axis.halo, axis.end_of(band) + axis.halo)
    and (every run in @runs { axis.follows_rules(run) })
    and @runs.get(@own) is some(own)
    and own.start == axis.start_of(band)
    and own.start + own.size == axis.end_of(band)
}

// The band that a run copies from, if there's such a run and it isn't a constant.
spec fn source_band(bands: [Band], band: Int, run: Int) -> Int? {
  (try (try (try bands.get(band)).runs.get(run)).source).band
}

spec fn has_only_readers(bands: [Band]) -> Bool {
  every at, band in bands {
    every reader in band.readers { source_band(bands, reader.band, reader.run) == at }
  }
}

spec fn has_reader(bands: [Band], band: Int, run: Int) -> Bool {
  source = source_band(bands, band, run) else return true
  bands.get(source) is some(found)
    and any reader in found.readers { reader.band == band and reader.run == run }
}

spec fn has_readers_before(bands: [Band], end: Int) -> Bool {
  every at, band in bands {
    at >= end or every run in 0..band.runs.size { has_reader(bands, at, run) }
  }
}

spec fn have_same_runs(a: [Band], b: [Band]) -> Bool {
  a.size == b.size and every at in 0..a.size { a[at].runs == b[at].runs and a[at].own == b[at].own }
}

spec fn Plan.is_crossing(self, piece: Piece, across_run: Int, down_run: Int) -> Bool {
  column = @columns.get(piece.to.column) else return false
  row = @rows.get(piece.to.row) else return false
  across = column.runs.get(across_run) else return false
  down = row.runs.get(down_run) else return false
  (across_run != column.own or down_run != row.own)
    and piece.number == down_run * column.runs.size + across_run
    and (piece.target.left == across.start and piece.target.right == across.start + across.size)
    and (piece.target.top == down.start and piece.target.bottom == down.start + down.size)
    and (across.source == piece.across and down.source == piece.down)
}

spec fn Plan.lists_before(self, pieces: [Piece], to: TileId, limit: Int) -> Bool {
  (every piece in pieces { @has(piece) and piece.to == to and piece.number < limit })
    and every piece: Piece {
      if @has(piece) and piece.to == to and piece.number < limit { pieces.has(piece) }
    }
}

spec fn Plan.lists_crossings(self, pieces: [Piece], columns: [Reader], down: Reader) -> Bool {
  every across in columns {
    every piece: Piece {
      if piece.to.column == across.band
          and piece.to.row == down.band
          and @is_crossing(piece, across.run, down.run) {
        pieces.has(piece)
      }
    }
  }
}
