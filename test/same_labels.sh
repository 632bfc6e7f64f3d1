#!/bin/sh
# The other tests run vector code a lane at a time. This one checks that the processor's own vector
# instructions give every cell its plain label, on variations of the example.
set -eu

examples=$(dirname "$0")/../examples
example=$examples/aluminum.json

compare() {
  sed "$2" "$example" > job.json
  if [ -n "$2" ] && cmp -s job.json "$example"; then echo "$1: the edit did nothing"; exit 1; fi
  "$PROGRAM" job.json --csv lanes.csv > lanes.out
  "$PROGRAM" job.json --csv plain.csv --plain > plain.out
  cmp lanes.csv plain.csv || { echo "$1: the labels differ"; exit 1; }
  cmp lanes.out plain.out
  grep -q ',stable$' lanes.csv
  grep -q ',unstable$' lanes.csv
}

compare 'the example' ''
compare 'a narrow up cut' 's/"down", "width_mm": 10/"up", "width_mm": 1.5/'
compare 'a slot with eight teeth' 's/"teeth": 3/"teeth": 8/; s/"width_mm": 10/"width_mm": 16/'
compare 'one rigid axis' 's/"axis": "x"/"axis": "y"/'
compare 'the slowest speeds' 's/"from": 4000, "to": 24000/"from": 100, "to": 1000/'
compare 'depths that overflow' 's/"to": 10, "step": 0.1/"to": 1000, "step": 10/'

# Each number of modes that an axis may hold in registers has its own machine code.
compare 'three modes and one' 's/"x", "frequency_hz": 1450/"y", "frequency_hz": 1450/'
coarse='s/"step": [12]0 /"step": 500 /; s/"step": 0.02/"step": 0.5/'
example=$examples/fine_aluminum.json
compare 'eight modes in aluminum' "$coarse"
compare 'five modes and three' "$coarse"'; s/"y", "frequency_hz": 870/"x", "frequency_hz": 870/'
example=$examples/fine_steel.json
compare 'eight modes in steel' "$coarse"
