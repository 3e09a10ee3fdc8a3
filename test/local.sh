#!/bin/sh
set -e
# Runs the built program on a place's own clock.
. "$(dirname "$0")/helpers.sh"

# Leaves Greyford's almanac in the files `usual` and `local`.
on_both_clocks() {
  "$PROGRAM" "$@" --at Greyford > usual
  agree "$@" --at Greyford --local
  mv fast local

  # Without their dates and times, the entries are the same.
  for name in usual local; do
    sed -n 's/^  [^:]*:[0-9][0-9]  \(.*\) (.*/\1/p' $name > $name.sights
  done
  test -s local.sights
  cmp usual.sights local.sights
}

at_night() { grep 'eclipse of Aurel by' "$1" | grep -cE '  (2[123]|0[012]):[0-9]{2}  ' || true; }

# Far to the west, 35 of the century's eclipses of the sun seem to be at night, and none is. Of its
# 1,627 entries, 795 move to the day before.
sed 's/latitude 48/latitude -35/; s/longitude 10/longitude -150/' "$sample" > west.sky
on_both_clocks west.sky
test "$(grep -c 'eclipse of Aurel by' local)" = 81
test "$(at_night usual)" = 35
test "$(at_night local)" = 0
for name in usual local; do grep '^  ' $name | cut -c 1-19 > $name.dates; done
test "$(wc -l < local.dates)" -eq 1627
test "$(paste usual.dates local.dates | awk -F '\t' '$1 != $2' | wc -l)" -eq 795

# The longest calendar, with its moon eclipsed in just the first minute or just the last. Those are
# on the day before year 1 in the west, and in the year after the last in the east.
longest() {
  printf 'almanac\nhome Home\nepoch %s\n' "$1"
  printf 'calendar\nhours 1000\nmonth Only 100000\nleap Only every 1\n'
  printf 'sun Sun\nradius 696000\nplanet Home\nradius 6400\ndistance 1 au\nperiod 1e12\n'
  printf 'moon Moon\norbits Home\nradius 1600\ndistance 390000\nperiod 2\nphase %s\n' "$2"
  printf 'place Greyford\nlatitude 0\nlongitude %s\n' "$3"
}
longest 1 0 -72 > first.sky
on_both_clocks first.sky --years 1 --step 6000060000
grep -q '^Before year 1$' local
grep -q '^  day before year 1  800:00  Total eclipse of Moon' local
longest 1000000 180 72 > last.sky
on_both_clocks last.sky --years 1 --step 6000060000
grep -q '^Year 1000001$' local
grep -q '^ *1 Only 1000001  199:59  Total eclipse of Moon' local
