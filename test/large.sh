#!/bin/sh
set -e
# Runs the built program on more than an author is likely to ask for.
. "$(dirname "$0")/helpers.sh"

# A century that's cut from a longer almanac is the same as one that's asked for alone, apart from
# the events at its ends.
"$PROGRAM" "$sample" --from 101 --years 500 > long
"$PROGRAM" "$sample" > century
test "$(grep -c '^Year ' long)" = 500
sed -n '/^Year 402 /,/^Year 500 /p' long > expected
sed -n '/^Year 402 /,/^Year 500 /p' century | cmp - expected

# Checking every minute finds each eclipse that checking every hour does, at the same times, and
# some short ones too.
"$PROGRAM" "$sample" --years 20 --only eclipses | grep '^  ' | sort > hourly
"$PROGRAM" "$sample" --years 20 --only eclipses --step 1 | grep '^  ' | sort > all
test -z "$(comm -23 hourly all)"
test -n "$(comm -13 hourly all)"

# 200 more planets make over 20,000 pairs.
cp "$sample" crowded.sky
awk 'BEGIN {
  for (n = 1; n <= 200; n++) {
    printf "planet P%d\nradius 1000\ndistance %d au\nperiod %d\n", n, n + 1, 364 * (n + 1) ^ 1.5
    printf "eccentricity %f\ninclination %d\nphase %d\n", n / 250, n % 7, n * 137 % 360
  }
}' >> crowded.sky
agree crowded.sky --years 1

# The longest year, with a month for each day.
sed '/^  month /d; /^  leap /d; /^calendar/d; /^  era /d; /^  hours /d' "$sample" |
  sed 's/midsummer .*/midsummer 1 M100000/' > months.sky
awk 'BEGIN { print "calendar"; for (n = 1; n <= 100000; n++) print "month M" n " 1" }' >> months.sky
"$PROGRAM" months.sky --from 1000000 --years 1 > long
grep -q '^Year 1000000$' long

# Ten thousand years are the bytes that checking every step with the plain arithmetic gave, and their
# last twenty, where rounding matters most, are what `--plain` gives now.
"$PROGRAM" "$sample" --years 10000 > long
test "$(cksum < long)" = "2966976875 46621545"
"$PROGRAM" "$sample" --from 10380 --years 21 --plain | sed -n '/^Year 10381 /,/^Year 10400 /p' > expected
sed -n '/^Year 10381 /,/^Year 10400 /p' long | cmp - expected
