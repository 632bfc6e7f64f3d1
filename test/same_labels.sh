#!/bin/sh
# The other tests run vector code a lane at a time. This one checks that the processor's own vector
# instructions give every cell its plain label, on variations of the example.
set -eu

example=$(dirname "$0")/../examples/aluminum.json

compare() {
  sed "$2" "$example" > job.json
  if [ -n "$2" ] && cmp -s job.json "$example"; then echo "$1: the edit did nothing"; exit 1; fi
  "$PROGRAM" job.json --csv lanes.csv > lanes.out
  "$PROGRAM" job.json --csv plain.csv --plain > plain.out
  cmp lanes.csv plain.csv || { echo "$1: the labels differ"; exit 1; }
  cmp lanes.out plain.out
  grep -q ',stable$' lanes.csv
  grep -q ',unstable$' lanes.csv
}

compare 'the example' ''
compare 'a narrow up cut' 's/"down", "width_mm": 10/"up", "width_mm": 1.5/'
compare 'a slot with eight teeth' 's/"teeth": 3/"teeth": 8/; s/"width_mm": 10/"width_mm": 16/'
compare 'one rigid axis' 's/"axis": "x"/"axis": "y"/'
compare 'the slowest speeds' 's/"from": 4000, "to": 24000/"from": 100, "to": 1000/'
compare 'depths that overflow' 's/"to": 10, "step": 0.1/"to": 1000, "step": 10/'
