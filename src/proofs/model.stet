// Facts about the model.
part of model

pub proof fn add_positions_reads_prefix(total: F32, a: [Vibration], b: [Vibration], count: Int) {
  require 0 <= count <= min(a.size, b.size), every i in 0..count { identical(a[i], b[i]) }
  claim identical(add_positions(total, a, count), add_positions(total, b, count))

  if count > 0 { add_positions_reads_prefix(total, a, b, count - 1) }
}

pub proof fn add_positions_splits(
  total: F32,
  all: [Vibration],
  rest: [Vibration],
  first: Int,
  count: Int,
) {
  require 0 <= first, 0 <= count <= rest.size, first + count <= all.size
  require every i in 0..count { identical(rest[i], all[first + i]) }
  claim identical(
    add_positions(add_positions(total, all, first), rest, count),
    add_positions(total, all, first + count),
  )

  if count > 0 { add_positions_splits(total, all, rest, first, count - 1) }
}

// A sum of squares has grown from `before` to `after`. One that has overflowed to NaN stays so.
spec fn has_grown(before: F64, after: F64) -> Bool { after.is_nan() or 0.0 <= before <= after }

pub proof fn squares_stay_positive(sweep: Sweep, window: Window) {
  require not (window.squares < 0.0)
  claim not (window.passed(sweep).squares < 0.0)
}

proof fn squares_only_grow(sweep: Sweep, window: Window, passes: Int) {
  require not (window.squares < 0.0)
  decreases passes
  claim has_grown(window.squares, window.after_passes(sweep, passes).squares)

  if passes > 0 { squares_only_grow(sweep, window.passed(sweep), passes - 1) }
}

// This is about `Sweep.ripple`. It covers infinities and NaNs too.
proof fn root_stays_above(before: F64, after: F64, divisor: F64, ceiling: F64) {
  require has_grown(before, after), 0.0 <= ceiling <= 100.0
  require not ((before / divisor).sqrt() <= ceiling)
  claim not ((after / divisor).sqrt() <= ceiling)

  if after.is_finite() and divisor.is_finite() {
    if divisor > 0.0 {
      prove 0.0 <= before / divisor <= after / divisor
      prove (before / divisor).sqrt() <= (after / divisor).sqrt()
    } else if divisor < 0.0 {
      prove after / divisor <= before / divisor < 0.0
    }
  }
}

// The rest of a window can't lower its ripple. So a cut that's above its ceiling partway through a
// window would have been called unstable at the end of it.
pub proof fn early_stop_is_right(sweep: Sweep, window: Window, passes_left: Int, watch: Watch) {
  require watch.windows_left() > 0, not (window.squares < 0.0)
  require not (sweep.ripple(window.squares) <= watch.ceiling())
  claim label_from(sweep, window, passes_left, watch) == :unstable

  spec end = window.after_passes(sweep, passes_left)
  spec divisor = sweep.squares_in_air * F64(sweep.pace.passes_per_window)
  squares_only_grow(sweep, window, passes_left)
  root_stays_above(window.squares, end.squares, divisor, watch.ceiling())
}
