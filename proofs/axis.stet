// What follows from a band's spans being laid end to end, and following the rules.

part of axis

// What a span shows is what `spec_source` says, and is among its band's own cells.
internal proof fn span_shows_source(axis: Axis, span: Span, position: Int) {
  require axis.follows_rules(span), span.start <= position < span.start + span.size
  claim (axis.spec_source(position) is none) == (span.source is none)
  claim if span.source is some(source) {
    cell = source.first + (position - span.start) * source.direction
    axis.spec_source(position) == cell
      and axis.has_band(source.band)
      and axis.spec_band_start(source.band) <= cell < axis.spec_band_end(source.band)
  }

  if span.source is some(source) and axis.spec_source(position) is some(cell) {
    rule = if position < 0 { axis.before } else { axis.after }
    one_cell_is_allowed(
      rule,
      position,
      cell,
      source.first + (position - span.start) * source.direction,
      axis.size,
    )
  }
}

internal proof fn spans_are_in_order(spans: [Span], start: Int, end: Int, i: Int, j: Int) {
  require are_laid_end_to_end(spans, start, end), 0 <= i <= j < spans.size
  claim i == j or spans[i].start + spans[i].size <= spans[j].start

  if i < j { spans_are_in_order(spans, start, end, i, j - 1) }
}

// The span that has a position, if they're laid end to end.
internal spec fn span_at(spans: [Span], position: Int) -> Int {
  claim if spans.size > 0 and spans[0].start <= position {
    0 <= result < spans.size
      and spans[result].start <= position
      and (result == spans.size - 1 or position < spans[result + 1].start)
  }

  if spans.size <= 1 or spans[spans.size - 1].start <= position { return spans.size - 1 }
  span_at(spans[..spans.size - 1], position)
}
