// The terms and lemmas that the proofs in firmness.stet use.
part of firmness

import ../model

// The block lies within `wide`, and all of its cells are stable.
spec fn is_stable_block(wide: Chart, across: Span, up: Span) -> Bool {
  across.is_within(wide.speeds.size)
    and up.is_within(wide.depths.size)
    and every column in across.first..=across.last {
      every row in up.first..=up.last { wide.label(column, row) == :stable }
    }
}

// The block of `wide` that a setting's spans mark out is stable just if the setting is firm.
proof fn block_decides(
  job: Job,
  tolerance: Tolerance,
  wide: Chart,
  cell: Cell,
  setting: Setting,
  across: Span,
  up: Span,
) {
  spec speeds = span.speed_cover(job.speeds_rpm, tolerance)
  spec depths = span.depth_cover(job.depths_mm, tolerance)
  spec (rpm, depth) = (setting.rpm, setting.depth.units)
  spec (speed_step, depth_step) = (job.speeds_rpm.step, job.depths_mm.step.units)

  require is_wide_map(wide, job, tolerance)
  require 0 <= cell.column < job.speeds_rpm.count(), 0 <= cell.row < job.depths_mm.count()
  require rpm == job.speeds_rpm.from + cell.column * speed_step
  require depth == job.depths_mm.from.units + cell.row * depth_step
  require across.counted_from(-speeds.first)
    .is_of_speed(job.speeds_rpm, tolerance, speeds, cell.column)
  require up.counted_from(-depths.first).is_of_depth(job.depths_mm, tolerance, depths, cell.row)

  claim is_stable_block(wide, across, up) == is_firm(job, tolerance, setting)

  // The setting is at (x, y) in `wide`, so each cell there is a whole number of steps from it.
  spec (x, y) = (cell.column - speeds.first, cell.row - depths.first)
  prove every column in 0..wide.speeds.size {
    every row in 0..wide.depths.size {
      is_stable_nearby(job, setting, column - x, row - y) == (wide.label(column, row) == :stable)
    }
  }

  // A firm setting's top corners are stable, so they're within the limits, and `wide` has them.
  if is_firm(job, tolerance, setting) {
    prove span.has_speed(rpm, speed_step, tolerance, across.first - x)
    prove span.has_speed(rpm, speed_step, tolerance, across.last - x)
    prove span.has_depth(depth, depth_step, tolerance, up.last - y)
    prove is_stable_nearby(job, setting, across.first - x, up.last - y)
    prove is_stable_nearby(job, setting, across.last - x, up.last - y)
    prove across.is_within(wide.speeds.size) and up.is_within(wide.depths.size)
  }
}

// The same for a cut at the `i`th of `speeds`, where `wide` has just the depths in its span.
proof fn strip_decides(
  job: Job,
  tolerance: Tolerance,
  wide: Chart,
  speeds: Speeds,
  i: Int,
  cut: Setting,
  across: Span,
) {
  spec cover = span.speed_cover(speeds, tolerance)
  spec up = Span { first: 0, last: wide.depths.size - 1 }

  require is_strip_map(wide, job, tolerance, speeds, cut.depth)
  require 0 <= i < speeds.count(), cut.rpm == speeds.from + i * speeds.step
  require across.counted_from(-cover.first).is_of_speed(speeds, tolerance, cover, i)

  claim is_stable_block(wide, across, up) == is_firm_cut(job, tolerance, cut)

  // The chart's first depth, at the cut's speed, would be at (x, y) in `wide`.
  spec (x, y) = (i - cover.first, -span.rows_around(cut.depth, job.depths_mm, tolerance).first)
  spec origin = Setting { rpm: cut.rpm, depth: job.depths_mm.from }
  prove every column in 0..wide.speeds.size {
    every row in 0..wide.depths.size {
      is_stable_nearby(job, origin, column - x, row - y) == (wide.label(column, row) == :stable)
    }
  }

  if is_firm_cut(job, tolerance, cut) {
    prove span.has_speed(cut.rpm, speeds.step, tolerance, across.first - x)
    prove span.has_speed(cut.rpm, speeds.step, tolerance, across.last - x)
    prove span.has_row(cut.depth, job.depths_mm, tolerance, -y)
  }
}

// `line` is true all along `first..end`, and that run starts no sooner.
spec fn is_run(line: [Bool], first: Int, end: Int) -> Bool {
  0 <= first <= end <= line.size
    and (first == 0 or not line[first - 1])
    and every at in first..end { line[at] }
}

proof fn crop_keeps_labels(job: Job, wide: Chart, cropped: Chart, left: Int, bottom: Int) {
  spec (columns, rows) = (cropped.speeds.size, cropped.depths.size)

  require wide.has_labels_of(job)
  require 0 <= left <= wide.speeds.size - columns, 0 <= bottom <= wide.depths.size - rows
  require every column, rpm in cropped.speeds { wide.speeds[left + column] == rpm }
  require every row, depth in cropped.depths { wide.depths[bottom + row] == depth }
  require every cell in 0..cropped.labels.size {
    cropped.labels.get(cell) == wide.label(left + cell / rows, bottom + cell % rows)
  }

  claim cropped.has_labels_of(job)
}
