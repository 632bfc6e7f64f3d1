// The terms and lemmas that the proofs in passes.stet use.
part of passes

// The same for the rows `lowest..=highest`, which needn't be on the chart.
spec fn has_stable_rows(job: Job, chart: Chart, column: Int, lowest: Int, highest: Int) -> Bool {
  opaque
  every beside, rpm in chart.speeds {
    every row: Int {
      if -1 <= beside - column <= 1 and lowest <= row <= highest {
        firmness.is_stable_nearby(job, Setting { rpm, depth: job.depths_mm.from }, 0, row)
      }
    }
  }
}

proof fn neighbors_are_on_or_below(job: Job, chart: Chart, depth: Millimeters, rows: Span) {
  require rows == span.rows_near(depth, job.depths_mm)

  claim every column: Int {
    has_stable_neighbors(job, chart, column, depth)
      == (has_stable_rows(job, chart, column, rows.first, min(rows.last, -1))
        and has_stable_rows(
          job,
          chart,
          column,
          max(rows.first, 0),
          min(rows.last, chart.depths.size - 1),
        ))
  }
}

// `piece` has the chart's steps, and starts at its column `left` and row `bottom`. It tells whether
// its own `rows` are stable, for each column whose neighbors it has.
proof fn piece_decides(job: Job, chart: Chart, piece: Chart, left: Int, bottom: Int, rows: Span) {
  spec (from, end) = (job.depths_mm.from, left + piece.speeds.size)
  spec (lowest, highest) =
    (bottom + max(rows.first, 0), bottom + min(rows.last, piece.depths.size - 1))

  require piece.has_labels_of(job), 0 <= left, end <= chart.speeds.size
  require piece.speeds == chart.speeds[left..end]
  require every row, depth in piece.depths {
    depth.units == from.units + (bottom + row) * job.depths_mm.step.units
  }

  claim every column: Int {
    if left <= max(column - 1, 0) and min(column + 2, chart.speeds.size) <= end {
      piece.is_stable_patch(column - left, rows)
        == has_stable_rows(job, chart, column, lowest, highest)
    }
  }

  prove every column in 0..piece.speeds.size {
    every row in 0..piece.depths.size {
      firmness.is_stable_nearby(
        job,
        Setting { rpm: chart.speeds[left + column], depth: from },
        0,
        bottom + row,
      ) == (piece.label(column, row) == :stable)
    }
  }
}
