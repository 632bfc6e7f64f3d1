#!/bin/sh
# Runs each command that README.md shows after a $, and checks that it prints just what's shown.
set -eu

project=$(dirname "$0")/..
mkdir tmp
ln -s "$PROGRAM" tmp/chatter
ln -s "$project/examples" examples

# An example goes on until a line isn't indented, so it ends with a blank one.
awk '/^[^ ]/ { is_example = 0 } /^    \$ / { is_example = 1 } is_example { print substr($0, 5) }' \
  "$project/README.md" > shown
test -s shown

sed -n 's/^\$ //p' shown | while read -r command; do
  echo "\$ $command"
  sh -c "$command"
  echo
done > printed

diff shown printed
