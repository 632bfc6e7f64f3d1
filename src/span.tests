fn off_by(
  frequency_percent: job.FrequencyPercent,
  material_percent: job.MaterialPercent,
) -> Tolerance {
  Tolerance { frequency_percent, material_percent }
}

test "a span reaches further up in speed than down" {
  // From 14,181.8 to 17,333.3 rpm.
  expect speed_reach(15_600, 100, off_by(10, 0)) == Reach { down: 15, up: 18 }
}

test "an end that's exactly on a step stays there" {
  expect speed_reach(12_000, 100, off_by(20, 0)) == Reach { down: 20, up: 30 }
  expect speed_reach(12_001, 100, off_by(20, 0)) == Reach { down: 21, up: 31 }
  expect depth_reach(7, 0.1, off_by(0, 10)) == Reach { down: 7, up: 7 }
  expect depth_reach(7, 0.1, off_by(0, 10.001)) == Reach { down: 8, up: 8 }
}

test "a span reaches at least one step each way" {
  expect speed_reach(12_000, 100, off_by(0, 50)) == Reach { down: 1, up: 1 }
  expect depth_reach(7, 0.1, off_by(20, 0)) == Reach { down: 1, up: 1 }
}

test "the spans go on past the chart's edges, from its last step and not from `to`" {
  expect speed_cover(Speeds { from: 6000, to: 8099, step: 100 }, off_by(20, 0))
    == Span { first: -10, last: 40 }
  expect depth_cover(Depths { from: 2, to: 4.09, step: 0.1 }, off_by(0, 10))
    == Span { first: -2, last: 24 }
}

test "the cover stops at the limits" {
  wide = off_by(20, 50)
  expect speed_cover(Speeds { from: 110, to: 110, step: 5 }, wide) == Span { first: -2, last: 6 }
  expect speed_cover(Speeds { from: 450_000, to: 450_000, step: 50_000 }, wide)
    == Span { first: -2, last: 1 }
  expect depth_cover(Depths { from: 1, to: 1, step: 1 }, wide) == Span { first: 0, last: 1 }
  expect depth_cover(Depths { from: 1.001, to: 2, step: 1 }, wide) == Span { first: -1, last: 1 }
  expect depth_cover(Depths { from: 900, to: 900, step: 100 }, wide) == Span { first: -5, last: 1 }
}

fn ends_around(depth: Millimeters, depths: Depths, material_percent: job.MaterialPercent) -> Text {
  around = depths_around(depth, depths, off_by(0, material_percent)) else return "too deep"
  "{around.size} from {around[0]} to {around[around.size - 1]}"
}

test "a depth between the chart's steps has a span that's rounded outward to them" {
  depths = Depths { from: 4, to: 10, step: 0.5 }
  expect ends_around(8.501, depths, 10) == "5 from 7.500 to 9.500"
  expect ends_around(6.25, depths, 20) == "6 from 5.000 to 7.500"
  expect ends_around(6.25, depths, 20.001) == "8 from 4.500 to 8.000"

  // Each end is at least a full step away.
  expect ends_around(5, depths, 0) == "3 from 4.500 to 5.500"
  expect ends_around(5.001, depths, 0) == "4 from 4.500 to 6.000"
}

test "the span of a depth below the chart keeps to its steps, and stops at the limits" {
  expect ends_around(2, Depths { from: 4.1, to: 10, step: 0.5 }, 10) == "4 from 1.100 to 2.600"
  expect ends_around(0.001, Depths { from: 4, to: 10, step: 0.5 }, 50) == "2 from 0.500 to 1.000"
  deep = Depths { from: 900, to: 1000, step: 100 }
  expect ends_around(900, deep, 0) == "3 from 800.000 to 1000.000"
  expect ends_around(900.001, deep, 0) == "too deep"
}

test "a cut's neighbors go on below the chart, down to the last that's above zero" {
  depths = Depths { from: 5, to: 9, step: 1 }
  expect rows_near(5, depths) == Span { first: -1, last: 1 }
  expect rows_near(2.5, depths) == Span { first: -3, last: -2 }
  expect rows_near(1, depths) == Span { first: -4, last: -3 }
  expect rows_near(0.001, depths) == Span { first: -4, last: -4 }
}
