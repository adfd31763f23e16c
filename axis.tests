fn copied(start: Int, size: Int, band: Int, first: Int, direction: Direction) -> Span {
  Span { start, size, source: Source { band, first, direction } }
}

test "a halo is cut where its source moves to another band" {
  axis = Axis { size: 7, tile_size: 3, before: :wrap, after: :mirror }
  expect axis.band_count() == 3

  // The last band has one cell, so a halo of two reaches past it.
  expect axis.spans(0, halo: 2) == [
    copied(-2, 1, 1, 5, 1),
    copied(-1, 1, 2, 6, 1),
    copied(0, 3, 0, 0, 1),
    copied(3, 2, 1, 3, 1),
  ]
  expect axis.spans(2, halo: 2) == [
    copied(4, 2, 1, 4, 1),
    copied(6, 1, 2, 6, 1),
    copied(7, 1, 2, 6, -1),
    copied(8, 1, 1, 5, -1),
  ]
}

test "a repeated or constant edge is one span" {
  axis = Axis { size: 2, tile_size: 9, before: :repeat, after: :constant }
  expect axis.spans(0, halo: 5)
    == [copied(-5, 5, 0, 0, 0), copied(0, 2, 0, 0, 1), Span { start: 2, size: 5, source: none }]
}

test "in every small line, the spans cover a band and its halo, and follow the rules" (
  before: Rule,
  after: Rule,
) {
  for size in 1..7 {
    for tile_size in 1..8 {
      for halo in 0..15 {
        axis = Axis { size, tile_size, before, after }
        for band in 0..axis.band_count() { expect_spans_follow_rules(axis, halo, band) }
      }
    }
  }
}

fn expect_spans_follow_rules(axis: Axis, halo: HaloWidth, band: Int) {
  var position = axis.band_start(band) - halo
  for span in axis.spans(band, halo) {
    expect span.start == position and span.size > 0
    for offset in 0..span.size {
      cell = axis.source(position + offset)
      expect cell == span.source.map(source => source.first + offset * source.direction)
      expect cell.map(at => axis.band_at(at)) == span.source?.band
    }

    position += span.size
  }

  expect position == axis.band_end(band) + halo
}
