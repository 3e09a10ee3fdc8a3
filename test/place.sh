#!/bin/sh
set -e
# Runs the built program on the sample, as it's seen from Greyford.
. "$(dirname "$0")/helpers.sh"

# Of the century's 766 eclipses of the sun, Greyford sees 83, and none is total.
agree "$sample" --at Greyford
test "$("$PROGRAM" "$sample" | grep -c 'eclipse of Aurel by')" = 766
test "$(grep -c 'eclipse of Aurel by' fast)" = 83
test -z "$(grep 'Total eclipse of Aurel by' fast)"

# A longer almanac has its seams elsewhere, and the same entries.
"$PROGRAM" "$sample" --at Greyford --from 101 --years 2000 | sed -n '/^Year 402 /,/^Year 500 /p' > expected
sed -n '/^Year 402 /,/^Year 500 /p' fast | cmp - expected

agree "$sample" --at Greyford --years 1 --step 1
agree "$sample" --at Greyford --years 300 --step 100000
agree "$sample" --at Greyford --from 999991 --years 10
for change in \
  's/conjunction 1 /conjunction 40 /; s/full 99/full 60/' \
  '/inclination/d; s/tilt 23/tilt 90/; s/latitude 48/latitude -89.9/' \
  's/eccentricity 0.12/eccentricity 0.7/; s/period 11.479/period 1.3/; s/hours 24/hours 1/'
do
  sed "$change" "$sample" > changed.sky
  agree changed.sky --at Greyford --years 3
done
