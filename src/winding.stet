// Tells whether a polynomial has a root inside the unit circle, by following its value around the
// circle. Coefficients won't do for that, since rounding them scatters roots that are close
// together.
import math { pi, tau }
import ./complex { Polar, Values, points_per_row }

// From one sample to the next, the logarithm of the value may change by this much. That's far short
// of the half turn at which its direction would be in doubt.
const max_change = 1.0

// The first samples are at most this share of the distance to the nearest pole apart.
const pole_clearance = 0.7

// A last step that falls short of pi by less than this has only done so by rounding.
const min_last_gap = 1e-12

// The search gives up once it has this many times the samples that it started with.
const max_refinement = 64

// This takes the shorter way around.
fn turn_between(from: Polar, to: Polar) -> F64 {
  turn = to.angle - from.angle
  turn - tau * (turn / tau).round()
}

// The distance between two numbers' logarithms.
fn distance(from: Polar, to: Polar) -> F64 {
  (to.log_size - from.log_size).hypot(turn_between(from, to))
}

// The value at the point of the unit circle whose angle is `at`.
data Sample { at: F64, value: Polar }

// Angles from 0 to pi, which crowd together wherever a pole is close to the circle. No term of
// the polynomial makes more than half a turn between two, since a whole turn would go unseen.
fn first_angles(degree: Int, poles: [Polar]) -> List<F64> {
  var angles = List<F64>(), angle = 0.0
  while angle < pi - min_last_gap {
    angles.push(angle)
    point = Polar { log_size: 0.0, angle }
    var step = pi / F64(degree)
    for pole in poles { step = min(step, pole_clearance * distance(point, pole)) }
    angle += step
  }

  angles + [pi]
}

fn add_samples(edit samples: List<Sample>, angles: [F64], values_at: fn(Values) -> Values) {
  for row in angles.chunks(points_per_row) {
    values = values_at(complex.on_circle(row))
    for k, at in row {
      angle = values.imaginary[k].atan2(values.real[k])
      value = Polar { log_size: values.size_at(k).ln(), angle }
      samples.push(Sample { at, value })
    }
  }

  samples.sort_by(sample => sample.at)
}

// Angles that split the gaps which are too wide to follow the value across. Two roots in the middle
// of a gap can leave its ends alike, so it's also judged by the slopes on either side.
fn finer_angles(samples: [Sample]) -> List<F64> {
  widths = List.filled_by(samples.size - 1, i => samples[i + 1].at - samples[i].at)
  slopes =
    List.filled_by(widths.size, i => distance(samples[i].value, samples[i + 1].value) / widths[i])
  var wide = List<Int>()
  for i, width in widths {
    nearby = slopes[max(i - 1, 0)..min(i + 2, slopes.size)]
    if not nearby.all(slope => slope * width < max_change) { wide.push(i) }
  }

  wide.flat_map(i => {
    cuts = max(points_per_row / wide.size, 1)  // A full row costs no more than one point.
    List.filled_by(cuts, cut => samples[i].at + widths[i] * F64(cut + 1) / F64(cuts + 1))
  })
}

// Whether every root of a real polynomial is outside the unit circle. It's false where it can't
// tell. `values_at` gives the polynomial divided by one whose roots are `poles`, and is 1 at zero.
//
// That value goes around zero once for each root inside, and does half of that on the top half.
pub fn has_only_roots_outside(
  degree: Int,
  poles: [Polar],
  values_at: fn(Values) -> Values,
) -> Bool {
  require degree > 0, poles.all(pole => pole.log_size > 0.0)

  var angles = first_angles(degree, poles), samples = List<Sample>()
  max_samples = max_refinement * angles.size
  while not angles.is_empty() {
    if samples.size > max_samples { return false }
    add_samples(edit samples, angles, values_at)
    if not samples.all(sample => sample.value.log_size.is_finite()) { return false }
    angles = finer_angles(samples)
  }

  var turn = 0.0
  for i in 1..samples.size { turn += turn_between(samples[i - 1].value, samples[i].value) }
  turn.abs() < pi / 2.0
}
