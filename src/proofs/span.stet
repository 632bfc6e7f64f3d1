// The lemmas that the proofs in span.stet use.
part of span

proof fn steps_that_fit(room: Int, step: Int, steps: Int) {
  require room >= 0, step > 0
  claim (steps <= room / step) == (steps * step <= room)
}

// A faster speed's span neither starts nor ends lower. So a chart's first and last speeds have the
// spans that reach furthest.
proof fn speed_spans_rise(slow: Rpm, fast: Rpm, step: RpmStep, tolerance: Tolerance, apart: Int) {
  require apart >= 0, fast == slow + apart * step

  claim speed_reach(fast, step, tolerance).down <= speed_reach(slow, step, tolerance).down + apart
  claim speed_reach(slow, step, tolerance).up <= speed_reach(fast, step, tolerance).up
}

proof fn depth_spans_rise(
  light: Millimeters,
  deep: Millimeters,
  step: Millimeters,
  tolerance: Tolerance,
  apart: Int,
) {
  require apart >= 0, deep.units == light.units + apart * step.units

  claim depth_reach(deep, step, tolerance).down <= depth_reach(light, step, tolerance).down + apart
  claim depth_reach(light, step, tolerance).up <= depth_reach(deep, step, tolerance).up
}
