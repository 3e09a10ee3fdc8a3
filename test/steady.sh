#!/bin/sh
set -e
# Runs the built program on two moons that keep the same gap for good.
. "$(dirname "$0")/helpers.sh"

# The sky of skies/one-moon.sky, with a place, a threshold of $1, and a twin of Sela at phase $2.
twins() {
  printf 'almanac\nhome Ilmere\nconjunction %s\n' "$1"
  printf 'calendar\nmonth Light 182\nmonth Dark 182\nsun Aurel\nradius 696000\n'
  printf 'planet Ilmere\nradius 6500\ndistance 1 au\nperiod 364\nplace X\nlatitude 40\n'
  for name in Sela Twin; do
    printf 'moon %s\norbits Ilmere\nradius 1790\ndistance 388000\nperiod 27.8\ninclination 5\n' $name
  done
  printf 'phase %s\n' "$2"
}

entries() { "$PROGRAM" twins.sky --only conjunctions "$@" | grep '^  ' || true; }

start='    1 Light 1  00:00  Conjunction of Sela and Twin,'
endless='(before this almanac to after this almanac)'

# README.md promises 2,300 years.
for gap in 0.5 1 2 5 10 60 90; do
  twins $gap $gap > twins.sky
  expected="$start $(printf %.2f $gap)° apart, 180° from Aurel $endless"
  test "$(entries)" = "$expected"
  test "$(entries --years 2300)" = "$expected"
done
agree twins.sky --only conjunctions

twins 1 1.001 > twins.sky
test -z "$(entries)"

twins 1 0.9 > twins.sky
test "$(entries)" = "$start 0.90° apart, 180° from Aurel $endless"
test "$(entries --at X)" = \
  "$start 0.90° apart, 180° from Aurel, 49° up in the S (before this almanac to 182 Dark 100 14:17)"
test "$(entries --at X --from 2 --years 1)" = \
  "    1 Light 2  00:00  Conjunction of Sela and Twin, 0.90° apart, 146° from Aurel, 41° up in the SE $endless"
agree twins.sky --only conjunctions --at X --from 2 --years 1
