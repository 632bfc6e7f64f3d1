#!/bin/sh
# Tests the output and exit codes of the built program, $PROGRAM. It runs in an empty folder.
set -eu
. "$(dirname "$0")/helpers.sh"

expect_exit 2 "$PROGRAM" missing
expect_text err 'no such file or folder'

expect_exit 0 "$PROGRAM" --help
expect_text out usage
expect_text out '--stock MM'

example=$(dirname "$0")/../examples/aluminum.json
expect_exit 0 "$PROGRAM" "$example" --svg chart.svg
expect_text out ' 1  15600    10.000       5616.0   561.60  7.488  edge'
expect_text chart.svg '<title>1: 15600 rpm, 10.000 mm</title>'

# This example's best settings are deep enough for the linear theory to have to confirm them.
sed 's/"from": 1000,/"from": 7500,/' "$(dirname "$example")/fine_steel.json" > steel.json
expect_exit 0 "$PROGRAM" steel.json
expect_text out ' 1  7690     7.080       2460.8    27.88  0.976'

# A tolerance changes no label, shows no more cells, and gives the same answers with --plain.
warm=$(dirname "$example")/warm_aluminum.json
expect_exit 0 "$PROGRAM" "$warm" --csv warm.csv --svg chart.svg
expect_text out ' 1  15500     9.100       5580.0   507.78  7.447'
expect_text out 'Without the tolerance: 15600 rpm, 10.000 mm, 561.60 cm3/min'
expect_text chart.svg '<title>1: 15500 rpm, 9.100 mm</title>'
"$PROGRAM" "$warm" --csv plain.csv --plain | cmp - out
cmp plain.csv warm.csv
expect_exit 0 "$PROGRAM" "$example" --csv cells.csv
cut -d , -f 1-3 warm.csv | cmp - cells.csv

# At this speed, 4.36 mm is smooth and 4 mm isn't, so 8 mm can't come off in two passes.
sed 's/"speeds_rpm": .*/"speeds_rpm": { "from": 18980, "to": 18980, "step": 20 },/' \
  "$(dirname "$example")/fine_aluminum.json" > pocket.json
expect_exit 0 "$PROGRAM" --stock 8 pocket.json
grep -q '^ 1  18980     4.360 .*  3    2.667  edge$' out
"$PROGRAM" pocket.json --stock 8 --plain | cmp - out

expect_exit 2 "$PROGRAM" "$example" --top 0
expect_text err '1 to 4000000'

expect_exit 3 "$PROGRAM" "$example" --csv no/such/folder.csv
