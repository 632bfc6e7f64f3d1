#!/bin/sh
# Runs the largest chart that a job may ask for, 2,000 speeds by 2,000 depths, with every output,
# and then the largest spans and their passes. High speeds and heavy damping keep each cell's
# simulation short.
set -eu

cat > job.json <<JOB
{
  "spindle": {
    "power_limit_kw": 20,
    "modes": [{ "axis": "y", "frequency_hz": 900, "damping_ratio": 0.2, "stiffness_n_per_um": 1 }]
  },
  "cutter": { "teeth": 2, "diameter_mm": 16 },
  "material": { "tangential_n_per_mm2": 800, "radial_n_per_mm2": 240 },
  "cut": { "milling": "down", "width_mm": 4, "feed_per_tooth_mm": 0.1 },
  "speeds_rpm": { "from": 20000, "to": 39990, "step": 10 },
  "depths_mm": { "from": 0.01, "to": 20, "step": 0.01 }
}
JOB

"$PROGRAM" job.json --csv cells.csv --svg chart.svg > out
test "$(wc -l < cells.csv)" -eq 4000001
grep -q ',unstable$' cells.csv
grep -q 'worst of 20 by 80 cells' out
grep -q '^10  ' out
tail -n 1 chart.svg | grep -q '</svg>'

# The same with the largest tolerance, whose spans cover 4,000 speeds by 4,000 depths.
sed 's/"from": 20000, "to": 39990/"from": 36000, "to": 55990/
  s/"from": 0.01, "to": 20, "step": 0.01/"from": 2, "to": 5.998, "step": 0.002/
  s/"cutter"/"tolerance": { "frequency_percent": 20, "material_percent": 50 }, &/' job.json > wide.json

"$PROGRAM" wide.json --csv cells.csv --svg chart.svg > out
test "$(wc -l < cells.csv)" -eq 4000001
grep -q ',stable,yes$' cells.csv
grep -q ',stable,no$' cells.csv
grep -q '^10  ' out
tail -n 1 chart.svg | grep -q '</svg>'

# Its passes, whose spans are simulated too.
"$PROGRAM" wide.json --stock 200 > out
grep -q '^ 1  48870     3.348 .*  60    3.334$' out

# A pass that's between two steps can span one more depth than its row. Here that makes 4,000.
sed 's/"stiffness_n_per_um": 1 /"stiffness_n_per_um": 1000 /
  s/"from": 36000, "to": 55990, "step": 10/"from": 36000, "to": 36000, "step": 1000/
  s/"from": 2, "to": 5.998/"from": 7.996, "to": 7.996/' wide.json > deep.json

"$PROGRAM" deep.json --stock 7.995 > out
grep -q '^1  36000     7.996 .*  1    7.995  coarse$' out
