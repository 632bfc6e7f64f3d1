#!/bin/sh
# Runs the largest chart that a job may ask for, 2,000 speeds by 2,000 depths, with every output.
# High speeds and heavy damping keep each cell's simulation short.
set -eu

cat > job.json <<JOB
{
  "spindle": {
    "power_limit_kw": 20,
    "modes": [{ "axis": "y", "frequency_hz": 900, "damping_ratio": 0.2, "stiffness_n_per_um": 1 }]
  },
  "cutter": { "teeth": 2, "diameter_mm": 16 },
  "material": { "tangential_n_per_mm2": 800, "radial_n_per_mm2": 240 },
  "cut": { "milling": "down", "width_mm": 4, "feed_per_tooth_mm": 0.1 },
  "speeds_rpm": { "from": 20000, "to": 39990, "step": 10 },
  "depths_mm": { "from": 0.01, "to": 20, "step": 0.01 }
}
JOB

"$PROGRAM" job.json --csv cells.csv --svg chart.svg > out
test "$(wc -l < cells.csv)" -eq 4000001
grep -q ',unstable$' cells.csv
grep -q 'worst of 20 by 80 cells' out
grep -q '^10  ' out
tail -n 1 chart.svg | grep -q '</svg>'
