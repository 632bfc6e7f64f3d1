#!/bin/sh
# Tests the output and exit codes of the built program, $PROGRAM. It runs in an empty folder.
set -eu
. "$(dirname "$0")/helpers.sh"

expect_exit 2 "$PROGRAM" missing
expect_text err 'no such file or folder'

expect_exit 0 "$PROGRAM" --help
expect_text out usage
expect_text out '--stock MM'

example=$(dirname "$0")/../examples/aluminum.json
expect_exit 0 "$PROGRAM" "$example" --svg chart.svg
expect_text out ' 1  15600    10.000       5616.0   561.60  7.488  edge'
expect_text chart.svg '<title>1: 15600 rpm, 10.000 mm</title>'

# This example's best settings are deep enough for the linear theory to have to confirm them.
sed 's/"from": 1000,/"from": 7500,/' "$(dirname "$example")/fine_steel.json" > steel.json
expect_exit 0 "$PROGRAM" steel.json
expect_text out ' 1  7690     7.080       2460.8    27.88  0.976'

# A tolerance changes no label, shows no more cells, and gives the same answers with --plain.
warm=$(dirname "$example")/warm_aluminum.json
expect_exit 0 "$PROGRAM" "$warm" --csv warm.csv --svg chart.svg
expect_text out ' 1  15500     9.100       5580.0   507.78  7.447'
expect_text out 'Without the tolerance: 15600 rpm, 10.000 mm, 561.60 cm3/min'
expect_text chart.svg '<title>1: 15500 rpm, 9.100 mm</title>'
"$PROGRAM" "$warm" --csv plain.csv --plain | cmp - out
cmp plain.csv warm.csv
expect_exit 0 "$PROGRAM" "$example" --csv cells.csv
cut -d , -f 1-3 warm.csv | cmp - cells.csv

# A chart that's too large for a character a cell, with a tolerance.
sed 's/"from": 4000, "to": 24000, "step": 100/"from": 12000, "to": 17100, "step": 50/
  s/"from": 0.1, "to": 10, "step": 0.1/"from": 0.2, "to": 10.2, "step": 0.2/
  s/"cutter"/"tolerance": { "frequency_percent": 1, "material_percent": 5 }, &/' "$example" > large.json
expect_exit 0 "$PROGRAM" large.json
diff - out <<REPORT
      mm
  10.200 |##############################?::...:::#############
   9.600 |#############################?:::....:::############
   9.000 |#############################?::......::?###########
   8.400 |############################?::.......:::###########
   7.800 |###########################?::.........:::?#########
   7.200 |##########################?::............:::::######
   6.600 |#########################?::.................::::?##
   6.000 |#######################?:::.....................::::
   5.400 |#####################?:::...........................
   4.800 |###################?:::.............................
   4.200 |################?::::...............................
   3.600 |##?########??:::....................................
   3.000 |##:::##::...........................................
   2.400 |?::.................................................
   1.800 |....................................................
   1.200 |....................................................
   0.600 |....................................................
          +---------+---------+---------+---------+---------+-
     rpm  12000     13000     14000     15000     16000     17000

. 2,805 firm   : 384 marginal   ? 93 unclear   # 1,971 unstable
Each character shows the worst of 2 by 3 cells.

Tolerance: 1% in frequency, 5% in material
The fastest settings that are firm and need at most 7.5 kW:
      rpm  depth mm  feed mm/min  cm3/min     kW
 1  15500     9.600       5580.0   535.68  7.500
 2  15450     9.600       5562.0   533.95  7.475
 3  15400     9.600       5544.0   532.22  7.451
 4  15700     9.400       5652.0   531.29  7.438
 5  15350     9.600       5526.0   530.50  7.427
 6  15650     9.400       5634.0   529.60  7.414
 7  15300     9.600       5508.0   528.77  7.403
 8  15600     9.400       5616.0   527.90  7.391
 9  15250     9.600       5490.0   527.04  7.379
10  15550     9.400       5598.0   526.21  7.367
Without the tolerance: 15300 rpm, 10.200 mm, 561.82 cm3/min
REPORT

# At this speed, 4.36 mm is smooth and 4 mm isn't, so 8 mm can't come off in two passes.
sed 's/"speeds_rpm": .*/"speeds_rpm": { "from": 18980, "to": 18980, "step": 20 },/' \
  "$(dirname "$example")/fine_aluminum.json" > pocket.json
expect_exit 0 "$PROGRAM" --stock 8 pocket.json
grep -q '^ 1  18980     4.360 .*  3    2.667  edge$' out
"$PROGRAM" pocket.json --stock 8 --plain | cmp - out

expect_exit 2 "$PROGRAM" "$example" --top 0
expect_text err '1 to 4000000'

expect_exit 3 "$PROGRAM" "$example" --csv no/such/folder.csv
