// What follows from a band's runs being laid end to end, and following the rules.

part of axis

// What a run shows is what `cell_for` says, and is among its band's own cells.
internal proof fn run_shows_source(axis: Axis, run: Run, position: Int) {
  require axis.follows_rules(run), run.start <= position < run.start + run.size
  claim (axis.cell_for(position) is none) == (run.source is none)
  claim if run.source is some(source) {
    cell = source.first + (position - run.start) * source.step
    axis.cell_for(position) == cell
      and axis.has_band(source.band)
      and axis.start_of(source.band) <= cell < axis.end_of(source.band)
  }

  if run.source is some(source) and axis.cell_for(position) is some(cell) {
    rule = if position < 0 { axis.before } else { axis.after }
    one_cell_is_allowed(
      rule,
      position,
      cell,
      source.first + (position - run.start) * source.step,
      axis.size,
    )
  }
}

internal proof fn runs_are_in_order(runs: [Run], start: Int, end: Int, i: Int, j: Int) {
  require are_laid_end_to_end(runs, start, end), 0 <= i <= j < runs.size
  claim i == j or runs[i].start + runs[i].size <= runs[j].start

  if i < j { runs_are_in_order(runs, start, end, i, j - 1) }
}

// The run that has a position, if they're laid end to end.
internal spec fn run_at(runs: [Run], position: Int) -> Int {
  claim if runs.size > 0 and runs[0].start <= position {
    0 <= result < runs.size
      and runs[result].start <= position
      and (result == runs.size - 1 or position < runs[result + 1].start)
  }

  if runs.size <= 1 or runs[runs.size - 1].start <= position { return runs.size - 1 }
  run_at(runs[..runs.size - 1], position)
}
