// Finds the firm settings, which have only stable cells in their spans. Spans go past the chart's
// edges, so this works from a wide chart that covers them all.
part proofs/firmness

import parallel
import ./chart { Cell, Chart }
import ./job { Depths, Job, Millimeters, Speeds, Thousandths, Tolerance }
import ./labels { Labels }
import ./mechanics { Setting }
import ./span { Span }
import ./vetting

// Whether the cell that's this many steps from `setting` counts as stable, on the chart or off it.
pub spec fn is_stable_nearby(job: Job, setting: Setting, right: Int, above: Int) -> Bool {
  spec rpm = setting.rpm + right * job.speeds_rpm.step
  spec depth = setting.depth.units + above * job.depths_mm.step.units
  depth <= 0
    or (100 <= rpm <= 500_000
      and depth <= 1_000_000
      and vetting.label(job, Setting { rpm, depth: Thousandths.units(depth) }) == :stable)
}

// Every cell in the setting's span is stable. Of the chart's ranges, this only uses the steps.
pub spec fn is_firm(job: Job, tolerance: Tolerance, setting: Setting) -> Bool {
  every right: Int {
    every above: Int {
      if span.has_speed(setting.rpm, job.speeds_rpm.step, tolerance, right)
          and span.has_depth(setting.depth.units, job.depths_mm.step.units, tolerance, above) {
        is_stable_nearby(job, setting, right, above)
      }
    }
  }
}

// The same for a cut whose depth needn't be one of the chart's. Its span still keeps to their
// steps.
pub spec fn is_firm_cut(job: Job, tolerance: Tolerance, cut: Setting) -> Bool {
  every right: Int {
    every row: Int {
      if span.has_speed(cut.rpm, job.speeds_rpm.step, tolerance, right)
          and span.has_row(cut.depth, job.depths_mm, tolerance, row) {
        is_stable_nearby(job, Setting { rpm: cut.rpm, depth: job.depths_mm.from }, right, row)
      }
    }
  }
}

// At one of the chart's own depths, the two rules agree.
pub proof fn cuts_on_a_step_agree(job: Job, tolerance: Tolerance, cut: Setting, row: Int) {
  spec step = job.depths_mm.step.units

  require cut.depth.units == job.depths_mm.from.units + row * step

  claim is_firm_cut(job, tolerance, cut) == is_firm(job, tolerance, cut)

  prove every above: Int {
    span.has_row(cut.depth, job.depths_mm, tolerance, row + above)
      == span.has_depth(cut.depth.units, step, tolerance, above)
  }
}

// `wide` has the speeds and depths that the job's spans cover, and each cell has its own label.
pub spec fn is_wide_map(wide: Chart, job: Job, tolerance: Tolerance) -> Bool {
  span.speed_cover(job.speeds_rpm, tolerance).has_speeds(job.speeds_rpm, wide.speeds)
    and span.depth_cover(job.depths_mm, tolerance).has_depths(job.depths_mm, wide.depths)
    and wide.has_labels_of(job)
}

// The same for the spans of one depth, at some of the job's speeds.
pub spec fn is_strip_map(
  wide: Chart,
  job: Job,
  tolerance: Tolerance,
  speeds: Speeds,
  depth: Millimeters,
) -> Bool {
  speeds.step == job.speeds_rpm.step
    and span.speed_cover(speeds, tolerance).has_speeds(speeds, wide.speeds)
    and span.rows_around(depth, job.depths_mm, tolerance).has_depths(job.depths_mm, wide.depths)
    and wide.has_labels_of(job)
}

// The span of each of these speeds, as columns of the wide chart that covers them.
fn wide_columns(speeds: Speeds, tolerance: Tolerance) -> List<Span> {
  start = span.speed_cover(speeds, tolerance).first
  List.filled_by(speeds.count(), i => span.speed_span(speeds, tolerance, i).counted_from(start))
}

// The span of each of these depths, as its rows.
fn wide_rows(depths: Depths, tolerance: Tolerance) -> List<Span> {
  start = span.depth_cover(depths, tolerance).first
  List.filled_by(depths.count(), i => span.depth_span(depths, tolerance, i).counted_from(start))
}

// For each span, whether it lies within `line` and is true all along. This takes no longer for long
// spans than for short ones.
fn hold_throughout(line: [Bool], spans: [Span]) -> List<Bool> {
  proved require every span in spans { span.first <= span.last }

  claim result.size == spans.size
  claim every i, span in spans {
    result[i] == (span.is_within(line.size) and every at in span.first..=span.last { line[at] })
  }

  // Where the unbroken run that ends at each position starts.
  var run_starts = List<Int>(), start = 0
  for at, holds in line {
    invariant run_starts.size == at and is_run(line, start, at)
    invariant every last, first in run_starts { is_run(line, first, last + 1) }

    if not holds { start = at + 1 }
    run_starts.push(start)
  }

  spans.map(span => span.last < line.size and run_starts[span.last] <= span.first)
}

// For each pair of spans, whether all of that block of `wide` is stable. A block is a rectangle, so
// it's checked across the speeds first, and then up the depths.
fn find_stable_blocks(wide: Chart, speed_spans: [Span], depth_spans: [Span]) -> List<List<Bool>> {
  proved require every span in speed_spans { span.first <= span.last }
  proved require every span in depth_spans { span.first <= span.last }

  claim result.size == speed_spans.size
  claim every column, firm in result {
    firm.size == depth_spans.size and every row in 0..firm.size {
      firm[row] == is_stable_block(wide, speed_spans[column], depth_spans[row])
    }
  }

  across = parallel.filled_by(wide.depths.size, row => {
    is_stable = List.filled_by(wide.speeds.size, column => wide.label(column, row) == :stable)
    hold_throughout(is_stable, speed_spans)
  })

  prove every row, line in across {
    line.size == speed_spans.size and every i, span in speed_spans {
      line[i]
        == (span.is_within(wide.speeds.size)
          and every at in span.first..=span.last { wide.label(at, row) == :stable })
    }
  }

  parallel.filled_by(speed_spans.size, column => {
    hold_throughout(across.map(line => line[column]), depth_spans)
  })
}

// The labels of a block of `wide`'s cells, `columns` by `rows`, that starts at `left` and `bottom`.
fn crop(wide: Chart, left: Int, bottom: Int, columns: Size, rows: Size) -> Labels {
  require 0 <= left <= wide.speeds.size - columns, 0 <= bottom <= wide.depths.size - rows

  claim result.size == columns * rows
  claim every cell in 0..result.size {
    result.get(cell) == wide.label(left + cell / rows, bottom + cell % rows)
  }

  var labels = Labels(columns * rows)
  for column in 0..columns {
    for row in 0..rows {
      invariant every cell in 0..column * rows + row {
        labels.get(cell) == wide.label(left + cell / rows, bottom + cell % rows)
      }

      labels.set(column * rows + row, wide.label(left + column, bottom + row))
    }
  }

  labels
}

// Returns the job's own part of `wide`, which has the speeds and depths that its spans cover.
pub fn job_chart(job: Job, tolerance: Tolerance, wide: Chart) -> Chart {
  proved require job.tolerance == tolerance, is_wide_map(wide, job, tolerance)

  claim result.is_map_of(job) and result.is_in_order()

  // The job's chart starts at this column and row of `wide`.
  left = -span.speed_cover(job.speeds_rpm, tolerance).first
  bottom = -span.depth_cover(job.depths_mm, tolerance).first
  speed_spans = wide_columns(job.speeds_rpm, tolerance)
  depth_spans = wide_rows(job.depths_mm, tolerance)
  chart = Chart {
    speeds: job.speeds_rpm.list(),
    depths: job.depths_mm.list(),
    labels: crop(wide, left, bottom, speed_spans.size, depth_spans.size),
    firm: find_stable_blocks(wide, speed_spans, depth_spans),
  }

  // Each of the chart's cells has the same speed as the one that it was copied from.
  prove every column, rpm in chart.speeds { wide.speeds[left + column] == rpm }

  // It has the same depth too, and so the right label.
  prove every row, depth in chart.depths { wide.depths[bottom + row] == depth }
  proof crop_keeps_labels(job, wide, chart, left, bottom)
  prove every column, rpm in chart.speeds {
    every row, depth in chart.depths {
      chart.is_firm(column, row) == is_firm(job, tolerance, Setting { rpm, depth })
    }
  } by {
    block_decides(
      job,
      tolerance,
      wide,
      Cell { column, row },
      Setting { rpm, depth },
      speed_spans[column],
      depth_spans[row],
    )
  }

  chart
}

// For each of `speeds`, whether a cut of one depth is firm. `wide` has the speeds that their spans
// cover, and just the depths in that cut's span.
pub fn find_firm_speeds(speeds: Speeds, tolerance: Tolerance, wide: Chart) -> List<Bool> {
  claim result.size == speeds.count()
  claim every job: Job {
    every depth: Millimeters {
      if is_strip_map(wide, job, tolerance, speeds, depth) {
        every i, firm in result {
          firm == is_firm_cut(job, tolerance, Setting { rpm: speeds.from + i * speeds.step, depth })
        }
      }
    }
  }

  speed_spans = wide_columns(speeds, tolerance)
  all_depths = Span { first: 0, last: wide.depths.size - 1 }
  prove every job: Job {
    every depth: Millimeters {
      every i, across in speed_spans {
        if is_strip_map(wide, job, tolerance, speeds, depth) {
          is_stable_block(wide, across, all_depths)
            == is_firm_cut(job, tolerance, Setting { rpm: speeds.from + i * speeds.step, depth })
        }
      }
    }
  } by {
    strip_decides(
      job,
      tolerance,
      wide,
      speeds,
      i,
      Setting { rpm: speeds.from + i * speeds.step, depth },
      across,
    )
  }

  find_stable_blocks(wide, speed_spans, [all_depths]).map(firm => firm[0])
}
