// Turns a job into the numbers that a simulation steps through: how a tooth pass is divided into
// steps, where the teeth meet the metal, and how each vibration mode moves in one step.
//
// Angles are measured from the y axis, the way that the cutter turns. Distances are in feeds per
// tooth. Forces grow in proportion to the chip, so the feed itself has no effect on chatter.
import math { pi, tau }
import ./job { Job, Millimeters, Mode, Rpm }

const steps_per_vibration = 24.0
const min_steps_in_metal = 16.0
const min_fine_steps_in_metal = 96.0
const min_passes_per_window = 8.0

// A window is long enough for the slowest mode's free vibration to shrink by this power of e.
const decay_per_window = 3.0

// Every mode starts away from rest, by this share of the thickest chip, so that each has a
// vibration that can grow or die out.
const tap_share = 0.1

// One cell of the chart.
pub data Setting { rpm: Rpm, depth: Millimeters }

// A pass is the turn from one tooth to the next, which is also the delay until a tooth meets the
// surface that the last one left. A cut is judged after each window of passes.
pub data Pace { steps_per_pass: Count, passes_per_window: Count }

pub type Count = Int where 1 <= it <= 1 << 40

// A place where the teeth meet the metal.
pub data Contact {
  // The direction in which a tooth points there. The sine is also the chip's nominal thickness.
  sine: F32,
  cosine: F32,
  // The force on the cutter for each unit of the chip's thickness and depth.
  force_x: F32,
  force_y: F32,
} where force_x.is_finite(), force_y.is_finite()

// The contacts are one step apart, from where a tooth enters the metal to where it leaves. So at
// step s of a pass, there are teeth at s, s + steps_per_pass, s + 2 * steps_per_pass and so on.
pub data Sweep {
  pace: Pace,
  contacts: List<Contact>,
  tap: F32,             // where each mode starts
  squares_in_air: F64,  // the squared errors of a pass that misses the metal altogether
}

pub spec fn Sweep.has_tooth_at(self, step: Int, at: Int) -> Bool {
  (at - step) % @pace.steps_per_pass == 0
}

// The steps of a pass that have a tooth at a contact. They come first, and then the cutter coasts.
pub fn Sweep.busy_steps(self) -> Int { min(@contacts.size, @pace.steps_per_pass) }

// Turns the sum of a window's squared chip errors into its ripple. Each error is weighted by the
// chip's nominal thickness. Where that's nearly nothing, a scratch from the start of the cut takes
// thousands of passes to be fed away, and mustn't be taken for chatter.
pub fn Sweep.ripple(self, squares: F64) -> F64 {
  (squares / (@squares_in_air * F64(@pace.passes_per_window))).sqrt()
}

// The sum of squares that gives a window this ripple, apart from rounding.
pub fn Sweep.squares_for(self, ripple: F64) -> F64 {
  ripple * ripple * @squares_in_air * F64(@pace.passes_per_window)
}

// One mode at one setting. Its state is a position, and a motion, which is how far it moved in the
// last step. A step adds `push * force - pull * position - drag * motion` to the motion, and then
// adds that to the position. This is exact for a force that acts as one impulse in each step.
pub data Oscillator { push: F32, pull: F32, drag: F32, coast: Coast }

// The matrix that moves an Oscillator through all of a pass's idle steps at once.
pub data Coast {
  position_from_position: F32,
  position_from_motion: F32,
  motion_from_position: F32,
  motion_from_motion: F32,
}

// One mode at one speed: the part of its Oscillator that's slow to work out, and is the same at
// every depth.
pub type Response {
  pull: F32,
  drag: F32,
  coast: Coast,
  // These make up the push.
  stiffness: F64,
  natural_angle: F64,
  angle: F64,
  sine: F64,
  shrink: F64,
}

// The angle through which a tooth cuts.
fn cutting_arc(job: Job) -> F64 {
  (1.0 - 2.0 * F64(job.cut.width_mm.units) / F64(job.cutter.diameter_mm.units)).acos()
}

fn tooth_pitch(job: Job) -> F64 { tau / F64(job.cutter.teeth) }
pub fn passes_per_second(job: Job, rpm: Int) -> F64 { F64(rpm * job.cutter.teeth) / 60.0 }
fn decay_per_second(mode: Mode) -> F64 { mode.damping_ratio * tau * mode.frequency_hz }

// The power of e by which the mode that fades fastest shrinks in a pass, if it's left alone.
pub fn fade_per_pass(job: Job, rpm: Rpm) -> F64 {
  fastest = job.spindle.modes.map(decay_per_second).max() else panic("a job has a mode")
  fastest / passes_per_second(job, rpm)
}

// A cut's give is how far the teeth's steady force could bend the tool along its softer axis, as a
// share of the chip's thickness. This is the give for each micrometer of depth.
pub fn give_per_um(job: Job) -> F64 {
  var x = 0.0, y = 0.0
  for mode in job.spindle.modes {
    um_per_newton = 1.0 / mode.stiffness_n_per_um
    if mode.axis == :x { x += um_per_newton } else { y += um_per_newton }
  }

  teeth_cutting = max(1.0, cutting_arc(job) / tooth_pitch(job))
  n_per_mm2 = F64(job.material.tangential_n_per_mm2).hypot(F64(job.material.radial_n_per_mm2))
  teeth_cutting * n_per_mm2 / 1e6 * max(x, y)
}

// The ends of the band that a speed is in. The bands start at 96, 128, 192, 256, 384 and so on.
pub fn speed_band(rpm: Rpm) -> (Int, Int) {
  var width = 1
  while rpm >= 4 * width { width *= 2 }
  low = rpm - rpm % width
  (low, low + width)
}

fn round_up(amount: F64) -> Count {
  Count(amount.ceil().to_int() else panic("a job's ranges keep its counts finite"))
}

// The steps that a pass needs, for this many of them to have a tooth in the metal.
fn steps_to_have_in_metal(job: Job, busy_steps: F64) -> F64 {
  busy_steps * max(1.0, tooth_pitch(job) / cutting_arc(job))
}

// All the speeds in a band have one pace, so that they can be simulated side by side. The bands are
// fixed, so a cell's label doesn't depend on what else is on the chart.
pub fn pace_for(job: Job, rpm: Rpm) -> Pace { pace_for_band(job, speed_band(rpm)) }

pub fn pace_for_band(job: Job, band: (Int, Int)) -> Pace {
  (slowest, fastest) = band
  var steps = steps_to_have_in_metal(job, min_steps_in_metal)
  var passes = min_passes_per_window
  for mode in job.spindle.modes {
    steps = max(steps, steps_per_vibration * mode.frequency_hz / passes_per_second(job, slowest))
    passes =
      max(passes, decay_per_window / decay_per_second(mode) * passes_per_second(job, fastest))
  }

  Pace { steps_per_pass: round_up(steps), passes_per_window: round_up(passes) }
}

// A pace for the linear theory, which has to place the edge of chatter better than the simulation.
// A deeper cut gets shorter steps, since its stiffness makes the tool vibrate faster.
pub fn fine_pace_for(job: Job, setting: Setting) -> Pace {
  pace = pace_for_band(job, (setting.rpm, setting.rpm))
  speedup = (1.0 + give_per_um(job) * F64(setting.depth.units)).sqrt()
  fewest = steps_to_have_in_metal(job, min_fine_steps_in_metal)
  Pace { ..pace, steps_per_pass: round_up(max(speedup * F64(pace.steps_per_pass), fewest)) }
}

pub fn Sweep.new(job: Job, pace: Pace) -> Sweep {
  arc = cutting_arc(job)
  entry = match job.cut.milling {
    :up => 0.0
    :down => pi - arc
  }

  step = tooth_pitch(job) / F64(pace.steps_per_pass)
  tangential = F64(job.material.tangential_n_per_mm2)
  radial = F64(job.material.radial_n_per_mm2)
  contacts = List.filled_by(round_up(arc / step), i => {
    share = min(arc / step - F64(i), 1.0)  // The tooth leaves partway through its last step.
    angle = entry + (F64(i) + share / 2.0) * step
    (sine, cosine) = (angle.sin(), angle.cos())
    Contact {
      sine: F32(sine),
      cosine: F32(cosine),
      force_x: F32(share * (-tangential * cosine - radial * sine)),
      force_y: F32(share * (tangential * sine - radial * cosine)),
    }
  })

  thickest_chip = min(arc, pi / 2.0).sin()
  squares_in_air = contacts.sum(contact => F64(contact.sine).powi(4))
  Sweep { pace, contacts, tap: F32(tap_share * thickest_chip), squares_in_air }
}

pub fn Response.new(job: Job, sweep: Sweep, mode: Mode, rpm: Rpm) -> Response {
  steps_per_second = passes_per_second(job, rpm) * F64(sweep.pace.steps_per_pass)
  natural_angle = tau * mode.frequency_hz / steps_per_second
  decay = mode.damping_ratio * natural_angle
  angle = natural_angle * (1.0 - mode.damping_ratio * mode.damping_ratio).sqrt()
  shrink = (-decay).exp()
  sine = angle.sin()

  // Written this way, `pull` and `drag` keep their digits however short a step is.
  pull = (-decay).expm1().powi(2) + 4.0 * shrink * (angle / 2.0).sin().powi(2)
  drag = -(-2.0 * decay).expm1()

  // This is the closed form of the matrix for one step, raised to the power `idle_steps`.
  idle_steps = F64(sweep.pace.steps_per_pass - sweep.busy_steps())
  fade = (-decay * idle_steps).exp()
  swing = fade * (angle * idle_steps).sin() / (shrink * sine)
  even_part = fade * (angle * idle_steps).cos()
  odd_part = swing * (drag - pull) / 2.0
  coast = Coast {
    position_from_position: F32(even_part + odd_part),
    position_from_motion: F32(swing * (1.0 - drag)),
    motion_from_position: F32(-swing * pull),
    motion_from_motion: F32(even_part - odd_part),
  }

  stiffness = 1e6 * mode.stiffness_n_per_um
  Response {
    pull: F32(pull),
    drag: F32(drag),
    coast,
    stiffness,
    natural_angle,
    angle,
    sine,
    shrink,
  }
}

pub fn Response.at_depth(self, depth: Millimeters) -> Oscillator {
  push = F64(depth.units) / @stiffness * @natural_angle * @natural_angle * @shrink * @sine / @angle
  Oscillator { push: F32(push), pull: @pull, drag: @drag, coast: @coast }
}

pub fn Oscillator.new(job: Job, sweep: Sweep, mode: Mode, setting: Setting) -> Oscillator {
  Response(job, sweep, mode, setting.rpm).at_depth(setting.depth)
}
