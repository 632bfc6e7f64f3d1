// The job file: the machine, the cut, and the speeds and depths to chart. Every number's range is
// checked here, as it's read. Lengths and power are exact decimals, so a setting that's printed is
// the one that was simulated, and nothing is rounded when it's compared with the power limit.
import json { Json }

// The most speeds, and the most depths, that a chart may have.
pub const max_chart_side = 2000

pub type Thousandths = Decimal(3)
pub type Millimeters = Thousandths where 0.001 <= it <= 1000
pub type Feed = Thousandths where 0.001 <= it <= 10
pub type Kilowatts = Thousandths where 0.001 <= it <= 10_000
pub type Rpm = Int where 100 <= it <= 500_000
pub type RpmStep = Int where 1 <= it <= 500_000
pub type Teeth = Int where 1 <= it <= 100
pub type TangentialStiffness = Int where 1 <= it <= 100_000
pub type RadialStiffness = Int where 0 <= it <= 100_000
pub type Hertz = F64 where 10.0 <= it <= 50_000.0, "must be 10 to 50000"
pub type DampingRatio = F64 where 0.001 <= it <= 0.5, "must be 0.001 to 0.5"
pub type ModalStiffness = F64 where 0.001 <= it <= 1e6, "must be 0.001 to 1000000"
pub type Modes = List<Mode> where it.size > 0, "needs at least one mode"

// The cutter feeds along x, and y is across the feed.
pub type Axis = x | y

// Up milling is also called conventional milling, and down milling is climb milling.
pub type Milling = up | down

pub data Mode {
  axis: Axis,
  frequency_hz: Hertz,
  damping_ratio: DampingRatio,
  stiffness_n_per_um: ModalStiffness,
}

pub data Spindle { power_limit_kw: Kilowatts, modes: Modes }
pub data Cutter { teeth: Teeth, diameter_mm: Millimeters }

// The force on a tooth for each square millimeter of its chip's cross section.
pub data Material { tangential_n_per_mm2: TangentialStiffness, radial_n_per_mm2: RadialStiffness }

pub data Cut { milling: Milling, width_mm: Millimeters, feed_per_tooth_mm: Feed }

pub data Speeds { from: Rpm, to: Rpm, step: RpmStep }
  where from <= to, "starts above its end",
    (to - from) / step < max_chart_side, "has more than 2000 speeds"

pub data Depths { from: Millimeters, to: Millimeters, step: Millimeters }
  where from <= to, "starts above its end",
    (to.units - from.units) / step.units < max_chart_side, "has more than 2000 depths"

pub data Job {
  spindle: Spindle,
  cutter: Cutter,
  material: Material,
  cut: Cut,
  speeds_rpm: Speeds,
  depths_mm: Depths,
} where cut.width_mm <= cutter.diameter_mm, "the cut is wider than the cutter"

pub Job is Json

pub fn parse(text: [u8]) -> Job { json.decode_strict<Job>(text, accepts_non_finite: false) }

// The list starts at `from`, goes up a step at a time, and ends at the last that isn't past `to`.
pub spec fn Speeds.is_listed_by(self, list: [Rpm]) -> Bool {
  (every i, rpm in list { rpm == @from + i * @step })
    and @from + (list.size - 1) * @step <= @to < @from + list.size * @step
}

pub spec fn Depths.is_listed_by(self, list: [Millimeters]) -> Bool {
  spec (from, to, step) = (@from.units, @to.units, @step.units)
  (every i, depth in list { depth.units == from + i * step })
    and from + (list.size - 1) * step <= to < from + list.size * step
}

pub fn Speeds.list(self) -> List<Rpm> {
  claim never panics
  claim @is_listed_by(result)

  List.filled_by((@to - @from) / @step + 1, i => Rpm(@from + i * @step))
}

pub fn Depths.list(self) -> List<Millimeters> {
  claim never panics
  claim @is_listed_by(result)

  count = (@to.units - @from.units) / @step.units + 1
  List.filled_by(count, i => Millimeters(@from + @step * i))
}
