// The job file: the machine, the cut, and the speeds and depths to chart. Every number's range is
// checked here, as it's read. Lengths and power are exact decimals, so a setting that's printed is
// the one that was simulated, and nothing is rounded when it's compared with the power limit.
import json { Json }
import ./span

// The most speeds, and the most depths, that a chart may have.
pub const max_chart_side = 2000

// The most that its spans may cover, and so the most that are simulated.
pub const max_covered_side = 4000

pub const min_rpm = 100
pub const max_rpm = 500_000
pub const max_depth_um = 1_000_000

pub type Thousandths = Decimal(3)
pub type Millimeters = Thousandths where 0.001 <= it <= 1000
pub type Feed = Thousandths where 0.001 <= it <= 10
pub type Kilowatts = Thousandths where 0.001 <= it <= 10_000
pub type Rpm = Int where min_rpm <= it <= max_rpm
pub type RpmStep = Int where 1 <= it <= 500_000
pub type Teeth = Int where 1 <= it <= 100
pub type TangentialStiffness = Int where 1 <= it <= 100_000
pub type RadialStiffness = Int where 0 <= it <= 100_000
pub type Hertz = F64 where 10.0 <= it <= 50_000.0, "must be 10 to 50000"
pub type DampingRatio = F64 where 0.001 <= it <= 0.5, "must be 0.001 to 0.5"
pub type ModalStiffness = F64 where 0.001 <= it <= 1e6, "must be 0.001 to 1000000"
pub type FrequencyPercent = Thousandths where 0 <= it <= 20
pub type MaterialPercent = Thousandths where 0 <= it <= 50
pub type Modes = List<Mode> where it.size > 0, "needs at least one mode"

// The cutter feeds along x, and y is across the feed.
pub type Axis = x | y

// Up milling is also called conventional milling, and down milling is climb milling.
pub type Milling = up | down

pub data Mode {
  axis: Axis,
  frequency_hz: Hertz,
  damping_ratio: DampingRatio,
  stiffness_n_per_um: ModalStiffness,
}

pub data Spindle { power_limit_kw: Kilowatts, modes: Modes }
pub data Cutter { teeth: Teeth, diameter_mm: Millimeters }

// The force on a tooth for each square millimeter of its chip's cross section.
pub data Material { tangential_n_per_mm2: TangentialStiffness, radial_n_per_mm2: RadialStiffness }

pub data Cut { milling: Milling, width_mm: Millimeters, feed_per_tooth_mm: Feed }

pub data Speeds { from: Rpm, to: Rpm, step: RpmStep }
  where from <= to, "starts above its end",
    (to - from) / step < max_chart_side, "has more than 2000 speeds"

pub data Depths { from: Millimeters, to: Millimeters, step: Millimeters }
  where from <= to, "starts above its end",
    (to.units - from.units) / step.units < max_chart_side, "has more than 2000 depths"

// How far off all the modes' frequencies may be together, and both cutting stiffnesses, either way.
pub data Tolerance { frequency_percent: FrequencyPercent, material_percent: MaterialPercent }

pub data Job {
  spindle: Spindle,
  cutter: Cutter,
  material: Material,
  cut: Cut,
  speeds_rpm: Speeds,
  depths_mm: Depths,
  tolerance: Tolerance? = none,
}
  where cut.width_mm <= cutter.diameter_mm, "the cut is wider than the cutter",
    tolerance.map(off => span.speed_cover(speeds_rpm, off).size() <= max_covered_side) else true,
    "the tolerance's spans cover more than 4000 speeds",
    tolerance.map(off => span.depth_cover(depths_mm, off).size() <= max_covered_side) else true,
    "the tolerance's spans cover more than 4000 depths"

pub Job is Json { null_is_none = false }

// The JSON reader takes a Decimal with or without quotes, and a Job doesn't show which it was. A
// length may have them, but a tolerance has to be plain numbers, so this goes back to the text.
fn refuse_quoted_tolerance(text: [u8]) {
  document = json.parse(text)
  tolerance = document.at("tolerance")

  // An error only names a field that `at` found. Sorting keeps the file's order from choosing it.
  for name in tolerance.entries().map(field => field.name).sorted() {
    _ = tolerance.at(name).float()
  }
}

pub fn parse(text: [u8]) -> Job {
  job = json.decode_strict<Job>(text, accepts_non_finite: false)
  if job.tolerance is not none { refuse_quoted_tolerance(text) }
  job
}

pub fn Job.without_tolerance(self) -> Job { Job { ..self, tolerance: none } }

// The list starts at `from`, goes up a step at a time, and ends at the last that isn't past `to`.
pub spec fn Speeds.is_listed_by(self, list: [Rpm]) -> Bool {
  (every i, rpm in list { rpm == @from + i * @step })
    and @from + (list.size - 1) * @step <= @to < @from + list.size * @step
}

pub spec fn Depths.is_listed_by(self, list: [Millimeters]) -> Bool {
  spec (from, to, step) = (@from.units, @to.units, @step.units)
  (every i, depth in list { depth.units == from + i * step })
    and from + (list.size - 1) * step <= to < from + list.size * step
}

pub fn Speeds.count(self) -> Int { (@to - @from) / @step + 1 }
pub fn Depths.count(self) -> Int { (@to.units - @from.units) / @step.units + 1 }

pub fn Speeds.last(self) -> Rpm { Rpm(@from + (@count() - 1) * @step) }
pub fn Depths.last(self) -> Millimeters { Millimeters(@from + @step * (@count() - 1)) }

pub fn Speeds.list(self) -> List<Rpm> {
  claim never panics
  claim @is_listed_by(result)

  List.filled_by(@count(), i => Rpm(@from + i * @step))
}

pub fn Depths.list(self) -> List<Millimeters> {
  claim never panics
  claim @is_listed_by(result)

  List.filled_by(@count(), i => Millimeters(@from + @step * i))
}
