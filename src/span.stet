// A setting's span: the cells that it could act like, if the measurements are off by up to the
// tolerance. Shifted modes act like another speed, and harder metal like a deeper cut. It's all
// worked out in whole numbers, so an end that's exactly on a step stays there.
import ./job {
  Depths, Millimeters, Rpm, RpmStep, Speeds, Tolerance, max_depth_um, max_rpm, min_rpm,
}

// 100%, in the units of a tolerance.
pub const whole = 100_000

// How many steps a span goes from its setting, each way.
pub data Reach { down: Int, up: Int }

// An end moves outward to the next step, and is always at least one step away.
fn steps_to(distance: Int, step: Int) -> Int { max(distance.ceil_div(step), 1) }

// From rpm / (1 + f) to rpm / (1 - f).
pub fn speed_reach(rpm: Rpm, step: RpmStep, tolerance: Tolerance) -> Reach {
  off = tolerance.frequency_percent.units
  Reach {
    down: steps_to(rpm * off, step * (whole + off)),
    up: steps_to(rpm * off, step * (whole - off)),
  }
}

// From depth * (1 - m) to depth * (1 + m).
pub fn depth_reach(depth: Millimeters, step: Millimeters, tolerance: Tolerance) -> Reach {
  steps = steps_to(depth.units * tolerance.material_percent.units, step.units * whole)
  Reach { down: steps, up: steps }
}

// The speeds or the depths that a chart's spans cover together, within the limits of what can be
// simulated. There are `size` of them, of which `before` come before the chart's first.
pub data Cover { before: Int, size: Int }

pub fn speed_cover(speeds: Speeds, tolerance: Tolerance) -> Cover {
  (first, step) = (speeds.from, speeds.step)
  last = Rpm(first + (speeds.count() - 1) * step)
  before = min(speed_reach(first, step, tolerance).down, (first - min_rpm) / step)
  after = min(speed_reach(last, step, tolerance).up, (max_rpm - last) / step)
  Cover { before, size: before + speeds.count() + after }
}

pub fn depth_cover(depths: Depths, tolerance: Tolerance) -> Cover {
  (first, step) = (depths.from, depths.step)
  last = Millimeters(first + step * (depths.count() - 1))
  before = min(depth_reach(first, step, tolerance).down, (first.units - 1) / step.units)
  after = min(depth_reach(last, step, tolerance).up, (max_depth_um - last.units) / step.units)
  Cover { before, size: before + depths.count() + after }
}

pub fn covered_speeds(speeds: Speeds, tolerance: Tolerance) -> List<Rpm> {
  cover = speed_cover(speeds, tolerance)
  List.filled_by(cover.size, i => Rpm(speeds.from + (i - cover.before) * speeds.step))
}

pub fn covered_depths(depths: Depths, tolerance: Tolerance) -> List<Millimeters> {
  cover = depth_cover(depths, tolerance)
  List.filled_by(cover.size, i => Millimeters(depths.from + depths.step * (i - cover.before)))
}

// A span's ends, as positions in the cover. An end that's beyond the limits is outside it.
pub data Span { first: Int, last: Int }

// The span of each of the chart's speeds.
pub fn speed_spans(speeds: Speeds, tolerance: Tolerance) -> List<Span> {
  before = speed_cover(speeds, tolerance).before
  List.filled_by(speeds.count(), i => {
    reach = speed_reach(Rpm(speeds.from + i * speeds.step), speeds.step, tolerance)
    Span { first: before + i - reach.down, last: before + i + reach.up }
  })
}

// The span of each of the chart's depths. It leaves out depths of zero or less, which are stable.
pub fn depth_spans(depths: Depths, tolerance: Tolerance) -> List<Span> {
  before = depth_cover(depths, tolerance).before
  List.filled_by(depths.count(), i => {
    reach = depth_reach(Millimeters(depths.from + depths.step * i), depths.step, tolerance)
    Span { first: max(before + i - reach.down, 0), last: before + i + reach.up }
  })
}
