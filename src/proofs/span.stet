// The lemmas that the proofs in span.stet use.
part of span

proof fn products_keep_order(low: Int, high: Int, factor: Int) {
  require low <= high, factor >= 0
  claim low * factor <= high * factor
}

proof fn steps_that_fit(room: Int, step: Int, steps: Int) {
  require room >= 0, step > 0
  claim (steps <= room / step) == (steps * step <= room)
}

// A faster speed's span neither starts nor ends lower. So a chart's first and last speeds have the
// spans that reach furthest.
proof fn speed_spans_rise(slow: Rpm, fast: Rpm, step: RpmStep, tolerance: Tolerance, apart: Int) {
  require apart >= 0, fast == slow + apart * step

  claim speed_reach(fast, step, tolerance).down <= speed_reach(slow, step, tolerance).down + apart
  claim speed_reach(slow, step, tolerance).up <= speed_reach(fast, step, tolerance).up

  spec (of_slow, of_fast) = (speed_reach(slow, step, tolerance), speed_reach(fast, step, tolerance))
  spec off = tolerance.frequency_percent.units
  prove slow <= fast
  prove (slow - of_slow.down * step) * (100_000 + off) <= slow * 100_000
  prove not has_speed(fast, step, tolerance, -of_slow.down - apart - 1)
  products_keep_order(slow, fast, off)
  prove fast * off <= of_fast.up * step * (100_000 - off)
  prove not has_speed(slow, step, tolerance, of_fast.up + 1)
}

proof fn depth_spans_rise(
  light: Millimeters,
  deep: Millimeters,
  step: Millimeters,
  tolerance: Tolerance,
  apart: Int,
) {
  require apart >= 0, deep.units == light.units + apart * step.units

  claim depth_reach(deep, step, tolerance).down <= depth_reach(light, step, tolerance).down + apart
  claim depth_reach(light, step, tolerance).up <= depth_reach(deep, step, tolerance).up

  spec off = tolerance.material_percent.units
  prove light.units <= deep.units
  products_keep_order(light.units, deep.units, off)
  products_keep_order(light.units, deep.units, 100_000 - off)
  prove not has_depth(
    deep.units,
    step.units,
    tolerance,
    -depth_reach(light, step, tolerance).down - apart - 1,
  )
  prove not has_depth(light.units, step.units, tolerance, depth_reach(deep, step, tolerance).up + 1)
}
