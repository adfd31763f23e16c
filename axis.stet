// The geometry of one direction of a grid. The two directions are independent, so each piece of a
// halo is a span across, crossed with a span down.
//
// `spec_f` is the twin of `f` that claims use. Each keeps its own body, so that a claim can't share
// a slip with the code.

part proofs/axis

import ./edges { Extent, Rule, max_cells, one_cell_is_allowed }

internal type HaloWidth = Int where 0 <= it <= max_cells

// A line of cells, cut into bands. A band is a column of tiles, or a row of them.
internal data Axis { size: Extent, tile_size: Extent, before: Rule, after: Rule }

// Consecutive positions that all get their values from one band, or all hold a constant.
internal data Span { start: Int, size: Int, source: Source? }

// A span's first position shows the cell at `first`, and each later one adds `direction` to that.
internal data Source { band: Int, first: Int, direction: Direction }

internal type Direction = Int where -1 <= it <= 1

internal fn Axis.band_count(self) -> Int {
  claim result == @spec_band_count()

  @size.ceil_div(@tile_size)
}

internal spec fn Axis.spec_band_count(self) -> Int {
  opaque

  claim 1 <= result <= @size
  claim every band: Int { (0 <= band < result) == @has_band(band) }

  (@size - 1) / @tile_size + 1
}

// A band exists if it starts inside the line.
internal spec fn Axis.has_band(self, band: Int) -> Bool {
  0 <= band and @spec_band_start(band) < @size
}

internal fn Axis.band_at(self, position: Int) -> Int { position / @tile_size }

internal fn Axis.band_start(self, band: Int) -> Int { band * @tile_size }

internal spec fn Axis.spec_band_start(self, band: Int) -> Int { band * @tile_size }

// The last band is narrower if the tile size doesn't divide the line.
internal fn Axis.band_end(self, band: Int) -> Int { min((band + 1) * @tile_size, @size) }

internal spec fn Axis.spec_band_end(self, band: Int) -> Int {
  min(@spec_band_start(band) + @tile_size, @size)
}

// Returns a range of bands that has each one with a cell in `start..end`, which may run off the
// line.
internal fn Axis.bands_near(self, start: Int, end: Int) -> (Int, Int) {
  claim 0 <= result.0 and result.1 <= @spec_band_count()
  claim every band: Int {
    if @has_band(band) and start < @spec_band_end(band) and @spec_band_start(band) < end {
      result.0 <= band < result.1
    }
  }

  (@band_at(max(start, 0)), @band_at((end - 1).clamp(0, @size - 1)) + 1)
}

fn Axis.rule_at(self, position: Int) -> Rule {
  if position < 0 { @before } else { @after }
}

// Returns the cell whose value appears at a position, or none if a constant does.
internal fn Axis.source(self, position: Int) -> Int? {
  claim result == @spec_source(position)

  @rule_at(position).source(position, @size)
}

// It's the one cell that the edge's rule allows.
internal spec fn Axis.spec_source(self, position: Int) -> Int? {
  opaque
  spec rule = if position < 0 { @before } else { @after }

  claim (result is none) == (rule is :constant and not 0 <= position < @size)
  claim if result is some(cell) { 0 <= cell < @size and rule.allows(position, cell, @size) }

  if 0 <= position < @size { return position }
  (laps, offset) = (position.floor_div(@size), position.floor_mod(@size))
  match if position < 0 { @before } else { @after } {
    :wrap => offset
    :mirror => if laps % 2 == 0 { offset } else { @size - 1 - offset }
    :repeat => if laps < 0 { 0 } else { @size - 1 }
    :constant => none
  }
}

// Cuts a band and its halo into spans, in order. The band's own cells are one of them.
internal fn Axis.spans(self, band: Int, halo: HaloWidth) -> List<Span> {
  require 0 <= band < @band_count()

  claim are_laid_end_to_end(result, @spec_band_start(band) - halo, @spec_band_end(band) + halo)
  claim every span in result { @follows_rules(span) }
  claim any span in result {
    span.start == @spec_band_start(band) and span.start + span.size == @spec_band_end(band)
  }

  end = @band_end(band) + halo
  var spans = List<Span>(), position = @band_start(band) - halo
  while position < end {
    invariant position <= @spec_band_start(band) or any span in spans {
      span.start == @spec_band_start(band) and span.start + span.size == @spec_band_end(band)
    }

    decreases end - position

    span = @span_from(position, if position < 0 { 0 } else { end })
    spans.push(span)
    position += span.size
  }

  spans
}

// Returns the longest span that begins at `start` and goes no further than `limit`.
fn Axis.span_from(self, start: Int, limit: Int) -> Span {
  require start < limit, start >= 0 or limit <= 0

  claim result.start == start and 0 < result.size <= limit - start
  claim @follows_rules(result)
  claim if 0 <= start < @size {
    start + result.size == min(limit, @spec_band_end(start / @tile_size))
  }

  first = @source(start) else return Span { start, size: limit - start, source: none }
  band = @band_at(first)
  direction = @direction_at(start)
  available = match direction {
    1 => @band_end(band) - first
    -1 => first - @band_start(band) + 1
    else => limit - start
  }

  Span { start, size: min(available, limit - start), source: Source { band, first, direction } }
}

// Returns which way the source moves as the position goes up.
fn Axis.direction_at(self, position: Int) -> Direction {
  if 0 <= position < @size { return 1 }
  match @rule_at(position) {
    :wrap => 1
    :mirror => if position.floor_mod(2 * @size) < @size { 1 } else { -1 }
    :repeat | :constant => 0
  }
}

// The spans cover each position from `start` up to `end` exactly once.
internal spec fn are_laid_end_to_end(spans: [Span], start: Int, end: Int) -> Bool {
  last = spans.last() else return start == end
  spans[0].start == start
    and last.start + last.size == end
    and (every span in spans { span.size > 0 })
    and every i in 1..spans.size { spans[i].start == spans[i - 1].start + spans[i - 1].size }
}

// Each position of the span shows what the boundary rules put there, from the band that owns it.
internal spec fn Axis.follows_rules(self, span: Span) -> Bool {
  every position in span.start..span.start + span.size { @is_right_at(span, position) }
}

spec fn Axis.is_right_at(self, span: Span, position: Int) -> Bool {
  rule = if position < 0 { @before } else { @after }
  source = span.source else return rule is :constant and not 0 <= position < @size
  cell = source.first + (position - span.start) * source.direction
  0 <= cell < @size
    and rule.allows(position, cell, @size)
    and source.band * @tile_size <= cell < (source.band + 1) * @tile_size
}
