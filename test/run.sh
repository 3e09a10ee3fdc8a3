#!/bin/sh
set -e
# Runs the built program on the sample's whole century.
sample=$(dirname "$0")/../skies/ilmere.sky

"$PROGRAM" "$sample" > fast
"$PROGRAM" "$sample" --plain > plain
cmp fast plain

test "$(grep -c '^Year ' fast)" = 100
grep -q 'Events shorter than that may be missed' fast
for sight in 'Total eclipse of Aurel' 'Total eclipse of Sela' 'Double full moon' 'Conjunction of'; do
  grep -q "$sight" fast
done

# No entry is there twice.
test -z "$(grep '^  ' fast | sort | uniq -d)"

# The most elongated orbit that's allowed makes neighboring dates take different numbers of steps.
sed 's/eccentricity 0.85/eccentricity 0.99/; s/period 15141.6/period 31.7/' "$sample" > comet.sky
"$PROGRAM" comet.sky --years 10 > fast
"$PROGRAM" comet.sky --years 10 --plain > plain
cmp fast plain

code=0
printf 'sun \377\n' > binary.sky
"$PROGRAM" binary.sky 2> err || code=$?
test "$code" = 1
grep -q "isn't UTF-8" err
