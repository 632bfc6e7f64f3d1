// Finds the firm settings, which have only stable cells in their spans. Spans go past the chart's
// edges, so this works from a wide chart that covers them all.
import parallel
import ./chart { Chart }
import ./job { Job, Tolerance }
import ./labels { Labels }
import ./span { Span }

// For each span, whether it lies within `line` and is true all along. This takes no longer for long
// spans than for short ones.
fn hold_throughout(line: [Bool], spans: [Span]) -> List<Bool> {
  // Where the unbroken run that ends at each position starts.
  var run_starts = List<Int>(), start = 0
  for at, holds in line {
    if not holds { start = at + 1 }
    run_starts.push(start)
  }

  spans.map(span => span.last < line.size and run_starts[span.last] <= span.first)
}

// A span is a rectangle, so it's checked across the speeds first, and then up the depths.
fn find_firm(wide: Chart, speed_spans: [Span], depth_spans: [Span]) -> List<List<Bool>> {
  across = parallel.filled_by(wide.depths.size, row => {
    is_stable = List.filled_by(wide.speeds.size, column => wide.label(column, row) == :stable)
    hold_throughout(is_stable, speed_spans)
  })

  parallel.filled_by(speed_spans.size, column => {
    hold_throughout(across.map(line => line[column]), depth_spans)
  })
}

// The labels of a block of `wide`'s cells, `columns` by `rows`, that starts at `left` and `bottom`.
fn crop(wide: Chart, left: Int, bottom: Int, columns: Size, rows: Size) -> Labels {
  var labels = Labels(columns * rows)
  for column in 0..columns {
    for row in 0..rows {
      labels.set(column * rows + row, wide.label(left + column, bottom + row))
    }
  }

  labels
}

// Returns the job's own part of `wide`, which has the speeds and depths that its spans cover.
pub fn job_chart(job: Job, tolerance: Tolerance, wide: Chart) -> Chart {
  left = span.speed_cover(job.speeds_rpm, tolerance).before
  bottom = span.depth_cover(job.depths_mm, tolerance).before
  speed_spans = span.speed_spans(job.speeds_rpm, tolerance)
  depth_spans = span.depth_spans(job.depths_mm, tolerance)
  Chart {
    speeds: job.speeds_rpm.list(),
    depths: job.depths_mm.list(),
    labels: crop(wide, left, bottom, speed_spans.size, depth_spans.size),
    firm: find_firm(wide, speed_spans, depth_spans),
  }
}
