#!/bin/sh
# Runs machines whose modes are far slower than their teeth. These ring for too long to be tested
# without optimizing.
set -eu
. "$(dirname "$0")/helpers.sh"

# At 0.98 mm, this slow mode goes quiet at every speed, although it chatters in theory.
cat > stripe.json <<JOB
{
  "spindle": {
    "power_limit_kw": 7.5,
    "modes": [{ "axis": "x", "frequency_hz": 12, "damping_ratio": 0.001, "stiffness_n_per_um": 4 }]
  },
  "cutter": { "teeth": 12, "diameter_mm": 20 },
  "material": { "tangential_n_per_mm2": 800, "radial_n_per_mm2": 240 },
  "cut": { "milling": "down", "width_mm": 10, "feed_per_tooth_mm": 0.1 },
  "speeds_rpm": { "from": 15400, "to": 17500, "step": 350 },
  "depths_mm": { "from": 0.26, "to": 0.98, "step": 0.24 }
}
JOB

expect_exit 0 "$PROGRAM" stripe.json -n 3
diff - out <<REPORT
      mm
   0.980 |???????
   0.740 |.......
   0.500 |.......
   0.260 |.......
          +------
     rpm  15400

. 21 stable   ? 7 unclear   # 0 unstable

The fastest settings that have only stable neighbors and need at most 7.5 kW:
     rpm  depth mm  feed mm/min  cm3/min     kW
1  17500     0.500      21000.0   105.00  1.400  edge
2  17150     0.500      20580.0   102.90  1.372
3  16800     0.500      20160.0   100.80  1.344
edge: on the chart's edge, so chatter could start just beyond it
REPORT

# Dozens of slow modes, under 12 teeth at 30,000 rpm and more. All of these cuts are smooth.
for count in 24 60; do
  modes=
  for hz in $(seq 10 $((9 + count / 2))); do
    for axis in x y; do
      modes="$modes, { \"axis\": \"$axis\", \"frequency_hz\": $hz,"
      modes="$modes \"damping_ratio\": 0.05, \"stiffness_n_per_um\": 2 }"
    done
  done

  cat > robot.json <<JOB
{
  "spindle": { "power_limit_kw": 20, "modes": [${modes#,}] },
  "cutter": { "teeth": 12, "diameter_mm": 16 },
  "material": { "tangential_n_per_mm2": 800, "radial_n_per_mm2": 240 },
  "cut": { "milling": "down", "width_mm": 4, "feed_per_tooth_mm": 0.1 },
  "speeds_rpm": { "from": 30000, "to": 40000, "step": 10000 },
  "depths_mm": { "from": 1, "to": 3, "step": 1 }
}
JOB

  expect_exit 0 "$PROGRAM" robot.json
  grep -q '^\. 6 stable ' out
done
