#!/bin/sh
set -e
# Runs the built program on the sample's whole century.
. "$(dirname "$0")/helpers.sh"

agree "$sample"

test "$(grep -c '^Year ' fast)" = 100
grep -q 'Events shorter than that may be missed' fast
for sight in 'Total eclipse of Aurel' 'Total eclipse of Sela' 'Double full moon' 'Conjunction of'; do
  grep -q "$sight" fast
done

# No entry is there twice.
test -z "$(grep '^  ' fast | sort | uniq -d)"

# The most elongated orbit that's allowed makes neighboring dates take different numbers of steps.
sed 's/eccentricity 0.85/eccentricity 0.99/; s/period 15141.6/period 31.7/' "$sample" > comet.sky
agree comet.sky --years 10

# Each of these sends the fast search down another path: short and long steps, dates so far from the
# epoch that they're noisy, wide thresholds, moons in one plane, and quick, elongated moons.
agree "$sample" --years 1 --step 1
agree "$sample" --years 200 --step 1440
agree "$sample" --years 3000 --step 100000
agree "$sample" --from 999000 --years 10
for change in \
  's/conjunction 1 /conjunction 40 /; s/full 99/full 60/' \
  '/inclination/d' \
  's/eccentricity 0.12/eccentricity 0.7/; s/period 11.479/period 1.3/'
do
  sed "$change" "$sample" > changed.sky
  agree changed.sky --years 10
done

code=0
printf 'sun \377\n' > binary.sky
"$PROGRAM" binary.sky 2> err || code=$?
test "$code" = 1
grep -q "isn't UTF-8" err
