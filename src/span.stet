// A setting's span: the cells that it could act like, if the measurements are off by up to the
// tolerance. Shifted modes act like another speed, and harder metal like a deeper cut. It's all
// worked out in whole numbers, so an end that's exactly on a step stays there.
part proofs/span

import ./job {
  Depths, Millimeters, Rpm, RpmStep, Speeds, Tolerance, max_depth_um, max_rpm, min_rpm,
}

// 100%, in the units of a tolerance.
pub const whole = 100_000

// A run of steps along a chart's speeds or its depths, with both of its ends. The chart's first is
// step 0, so those before it are negative.
pub data Span { first: Int, last: Int }

pub fn Span.size(self) -> Int { @last - @first + 1 }

pub spec fn Span.is_within(self, size: Int) -> Bool { 0 <= @first and @last < size }

// The same run on another chart, which starts at this one's step `start`.
pub fn Span.counted_from(self, start: Int) -> Span {
  Span { first: @first - start, last: @last - start }
}

pub spec fn Span.has_speeds(self, speeds: Speeds, list: [Rpm]) -> Bool {
  list.size == @last - @first + 1
    and every at, rpm in list { rpm == speeds.from + (@first + at) * speeds.step }
}

pub spec fn Span.has_depths(self, depths: Depths, list: [Millimeters]) -> Bool {
  list.size == @last - @first + 1 and every at, depth in list {
    depth.units == depths.from.units + (@first + at) * depths.step.units
  }
}

pub fn Span.speeds(self, speeds: Speeds) -> List<Rpm> {
  claim @has_speeds(speeds, result)

  List.filled_by(@size(), i => Rpm(speeds.from + (@first + i) * speeds.step))
}

pub fn Span.depths(self, depths: Depths) -> List<Millimeters> {
  claim @has_depths(depths, result)

  List.filled_by(@size(), i => Millimeters(depths.from + depths.step * (@first + i)))
}

// Whether the speed that's `steps` away from `rpm` is in its span. It is unless a step nearer
// already reaches rpm / (1 + f) or rpm / (1 - f).
pub spec fn has_speed(rpm: Int, step: Int, tolerance: Tolerance, steps: Int) -> Bool {
  opaque
  spec off = tolerance.frequency_percent.units
  -1 <= steps <= 1
    or ((rpm + (steps + 1) * step) * (100_000 + off) > rpm * 100_000
      and (rpm + (steps - 1) * step) * (100_000 - off) < rpm * 100_000)
}

// The same for depths, in micrometers, out to depth * (1 - m) and depth * (1 + m).
pub spec fn has_depth(depth: Int, step: Int, tolerance: Tolerance, steps: Int) -> Bool {
  opaque
  spec off = tolerance.material_percent.units
  -1 <= steps <= 1
    or ((depth + (steps + 1) * step) * 100_000 > depth * (100_000 - off)
      and (depth + (steps - 1) * step) * 100_000 < depth * (100_000 + off))
}

// How many steps a span goes from its setting, each way.
pub data Reach { down: Int, up: Int }

// An end moves outward to the next step, and is always at least one step away.
fn steps_to(distance: Int, step: Int) -> Int { max(distance.ceil_div(step), 1) }

pub fn speed_reach(rpm: Rpm, step: RpmStep, tolerance: Tolerance) -> Reach {
  claim result.down >= 1 and result.up >= 1
  claim every steps: Int {
    has_speed(rpm, step, tolerance, steps) == (-result.down <= steps <= result.up)
  }

  // No drift within the tolerance takes a setting past an end of its span.
  claim every drift in -tolerance.frequency_percent.units..=tolerance.frequency_percent.units {
    (rpm - result.down * step) * (100_000 + drift) <= rpm * 100_000
      and rpm * 100_000 <= (rpm + result.up * step) * (100_000 + drift)
  }

  off = tolerance.frequency_percent.units
  down = steps_to(rpm * off, step * (whole + off))
  up = steps_to(rpm * off, step * (whole - off))
  prove (rpm - down * step) * (whole + off) <= rpm * whole
  prove rpm * whole <= (rpm + up * step) * (whole - off)
  prove every drift in -off..=off { (rpm - down * step) * (100_000 + drift) <= rpm * 100_000 }

  Reach { down, up }
}

pub fn depth_reach(depth: Millimeters, step: Millimeters, tolerance: Tolerance) -> Reach {
  claim result.down >= 1 and result.up >= 1
  claim every steps: Int {
    has_depth(depth.units, step.units, tolerance, steps) == (-result.down <= steps <= result.up)
  }

  // Nor does any material within the tolerance.
  claim every harder in -tolerance.material_percent.units..=tolerance.material_percent.units {
    (depth.units - result.down * step.units) * 100_000 <= depth.units * (100_000 + harder)
      and depth.units * (100_000 + harder) <= (depth.units + result.up * step.units) * 100_000
  }

  steps = steps_to(depth.units * tolerance.material_percent.units, step.units * whole)
  Reach { down: steps, up: steps }
}

// The speeds that a chart's spans cover together, within the limits of what can be simulated.
pub fn speed_cover(speeds: Speeds, tolerance: Tolerance) -> Span {
  claim never panics
  claim result.first <= 0 and result.last >= speeds.count() - 1

  (first, last, step) = (speeds.from, speeds.last(), speeds.step)
  before = min(speed_reach(first, step, tolerance).down, (first - min_rpm) / step)
  after = min(speed_reach(last, step, tolerance).up, (max_rpm - last) / step)
  Span { first: -before, last: speeds.count() - 1 + after }
}

// The same for its depths.
pub fn depth_cover(depths: Depths, tolerance: Tolerance) -> Span {
  claim never panics
  claim result.first <= 0 and result.last >= depths.count() - 1

  (first, last, step) = (depths.from, depths.last(), depths.step)
  before = min(depth_reach(first, step, tolerance).down, (first.units - 1) / step.units)
  after = min(depth_reach(last, step, tolerance).up, (max_depth_um - last.units) / step.units)
  Span { first: -before, last: depths.count() - 1 + after }
}

// These are the ends of the span of the chart's speed `i`, and the cover has all of that span
// that's within the limits.
pub spec fn Span.is_of_speed(
  self,
  speeds: Speeds,
  tolerance: Tolerance,
  cover: Span,
  i: Int,
) -> Bool {
  spec rpm = speeds.from + i * speeds.step
  -max_rpm <= @first < i < @last
    and (every steps: Int {
      has_speed(rpm, speeds.step, tolerance, steps) == (@first <= i + steps <= @last)
    })
    and (@first >= cover.first) == (rpm + (@first - i) * speeds.step >= 100)
    and (@last <= cover.last) == (rpm + (@last - i) * speeds.step <= 500_000)
}

// The same for the chart's depth `i`, apart from depths of zero or less.
pub spec fn Span.is_of_depth(
  self,
  depths: Depths,
  tolerance: Tolerance,
  cover: Span,
  i: Int,
) -> Bool {
  spec step = depths.step.units
  spec depth = depths.from.units + i * step
  cover.first <= @first <= i < @last
    and (every steps: Int {
      (has_depth(depth, step, tolerance, steps) and depth + steps * step > 0)
        == (@first <= i + steps <= @last)
    })
    and (@last <= cover.last) == (depth + (@last - i) * step <= 1_000_000)
}

pub fn speed_span(speeds: Speeds, tolerance: Tolerance, i: Int) -> Span {
  require 0 <= i < speeds.count()

  claim result.is_of_speed(speeds, tolerance, speed_cover(speeds, tolerance), i)

  rpm = Rpm(speeds.from + i * speeds.step)
  reach = speed_reach(rpm, speeds.step, tolerance)

  // This span starts no lower than the first speed's, and ends no higher than the last's.
  proof {
    spec (first, last, step, above) =
      (speeds.from, speeds.last(), speeds.step, speeds.count() - 1 - i)
    speed_spans_rise(first, rpm, step, tolerance, i)
    speed_spans_rise(rpm, last, step, tolerance, above)
    steps_that_fit(first - min_rpm, step, reach.down - i)
    steps_that_fit(max_rpm - last, step, reach.up - above)
  }

  Span { first: i - reach.down, last: i + reach.up }
}

// This leaves out depths of zero or less, which count as stable.
pub fn depth_span(depths: Depths, tolerance: Tolerance, i: Int) -> Span {
  require 0 <= i < depths.count()

  claim result.is_of_depth(depths, tolerance, depth_cover(depths, tolerance), i)

  depth = Millimeters(depths.from + depths.step * i)
  reach = depth_reach(depth, depths.step, tolerance)

  // This span starts no lower than the first depth's, and ends no higher than the last's.
  proof {
    spec (first, last, step, above) =
      (depths.from, depths.last(), depths.step, depths.count() - 1 - i)
    depth_spans_rise(first, depth, step, tolerance, i)
    depth_spans_rise(depth, last, step, tolerance, above)
    steps_that_fit(max_depth_um - last.units, step.units, reach.up - above)
    prove every steps: Int {
      (depth.units + steps * step.units > 0) == (-steps - i <= (first.units - 1) / step.units)
    }
  }

  Span { first: max(i - reach.down, depth_cover(depths, tolerance).first), last: i + reach.up }
}

// Whether the depth that's `row` steps above the chart's first is in the span of `depth`, which
// needn't be on a step. It is unless a step nearer is already a full step away, and far enough.
pub spec fn has_row(depth: Millimeters, depths: Depths, tolerance: Tolerance, row: Int) -> Bool {
  opaque
  spec (off, step) = (tolerance.material_percent.units, depths.step.units)
  spec other = depths.from.units + row * step
  depth.units - 2 * step < other < depth.units + 2 * step
    or ((other + step) * 100_000 > depth.units * (100_000 - off)
      and (other - step) * 100_000 < depth.units * (100_000 + off))
}

// The rows of that span, apart from depths of zero or less.
pub fn rows_around(depth: Millimeters, depths: Depths, tolerance: Tolerance) -> Span {
  claim never panics
  claim result.first <= result.last
  claim every row: Int {
    (has_row(depth, depths, tolerance, row) and depths.from.units + row * depths.step.units > 0)
      == (result.first <= row <= result.last)
  }

  (from, step) = (depths.from.units, depths.step.units)
  reach = max((depth.units * tolerance.material_percent.units).ceil_div(whole), step)
  Span {
    first: max((depth.units - reach - from).floor_div(step), (1 - from).ceil_div(step)),
    last: (depth.units + reach - from).ceil_div(step),
  }
}

// The depths in the span of one that may be between the chart's steps, or below them all. This is
// none if the span is too deep to be simulated.
pub fn depths_around(
  depth: Millimeters,
  depths: Depths,
  tolerance: Tolerance,
) -> List<Millimeters>? {
  spec ends = rows_around(depth, depths, tolerance)
  claim (result is none) == (depths.from.units + ends.last * depths.step.units > 1_000_000)
  claim if result is some(list) { ends.has_depths(depths, list) }

  rows = rows_around(depth, depths, tolerance)
  if depths.from.units + rows.last * depths.step.units > max_depth_um { return none }

  rows.depths(depths)
}

// The rows within one step of this depth, apart from depths of zero or less.
pub fn rows_near(depth: Millimeters, depths: Depths) -> Span {
  claim never panics
  claim result.last - result.first <= 2
  claim every row: Int {
    spec other = depths.from.units + row * depths.step.units
    (other > 0 and (other - depth.units).abs() <= depths.step.units)
      == (result.first <= row <= result.last)
  }

  (from, step) = (depths.from.units, depths.step.units)
  Span {
    first: (max(depth.units - step, 1) - from).ceil_div(step),
    last: (depth.units + step - from).floor_div(step),
  }
}
