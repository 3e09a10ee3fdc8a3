# Notes

## Rules that must always hold
1. Every time and figure in the almanac is the one that solutions of Kepler's equation give, within
   the tolerance that the almanac states. A rougher estimate may rule out a date, or decide anything
   else that its error can't change.
2. An orbit that's too elongated to solve reliably is refused, and I'm told why.
3. The fast search finds exactly the events that the plain one does, and `--plain` writes the same
   almanac, whatever the other options.
4. Each event is listed once, however long it lasts, and however often it rises and sets. A gap that
   equals the threshold is within it. README.md's "The allowance for rounding" has the limits of this
   rule, one of which is that a double full moon gets no allowance.
5. An event that's listed really happens in my sky, and none that lasts a whole time step is missed.
   The almanac warns me that shorter ones may be.
6. Every date exists in my calendar, and is the right one. With `--local`, it names the very same
   moment as it does without, and the entries are otherwise the same, in the same order.
7. A mistake in my description is pointed out, and never silently ignored.
8. With `--at`, an entry is really seen from that place at all three of its times, and no event of the
   whole almanac that's seen there is left out.
9. An event is dated at its greatest minute, however many peaks it has, if it grows for two steps up
   to that minute and shrinks for two steps after, or as far as the event goes. But a conjunction whose
   gap changes by no more than the allowance is dated at its first minute, or its first seen one.

## Other rules
### What's listed
- Without `--at`, an eclipse of the sun is listed if it can be seen from anywhere on the home world,
  and everything else is measured from the world's center.
- An eclipse lasts while any of the shadow's penumbra touches the eclipsed world. Only the home
  world's moons make or suffer eclipses, so transits of planets and one moon's shadow on another
  aren't listed.
- Two bodies are in conjunction while their centers are within the threshold, even if they're in the
  sun's glare or pass each other more than once in that time. The sun is in no conjunction, and nor
  is another planet's moon with its own planet or that planet's other moons.
- A double full moon is at its height when the less lit of the two is fullest. Three moons that are
  full together are listed as three pairs. An eclipsed moon counts as full, so an entry can say
  "100.0% lit" beside a total eclipse of both moons.
- An event that's cut off by the first or last minute is listed and says so. Its height and kind are
  those of the part that's in the almanac.
- Entries whose heights are in the same minute come in a fixed order, by their bodies and kinds, with
  or without `--at`.

### The description
- Periods needn't obey gravity, and light takes no time.
- A planet that would hit the sun is refused, and so is a moon that would hit its planet or could
  reach the sun. Other bodies pass through each other.
- `full 100` means exactly full, which a moon almost never is.
- A `midsummer` has to exist in the epoch year even if there's no tilt, or no place.
- Lines end with LF or CR LF. Any other line break in the middle of one is refused, even in a comment.

### Places
- `--at` takes a place's name exactly, with its capitals, and with one space between its words.
- A body that's just above the horizon is "0° up". One that's straight overhead still gets a compass
  point, which then means nothing.
- A place's clock is rounded from its longitude as it's written, to 15 digits, so 4.1 in a day of 30
  hours is 20.5 minutes and rounds to 21.

### Sizes
- To keep the arithmetic exact or finite, years run from 1 to 1,000,000, a year has up to 100,000
  days and a leap day, and a day has up to 1,000 hours. A length is from 0.001 to 1e15 km, and a
  period is from 0.001 to 1e12 days. East of longitude 0, `--local` can date the last hours of the
  year 1,000,000 in 1,000,001.
- No almanac is refused as too large. Memory grows slowly with its length, and some 1e14 steps with
  a quick moon run out of it at once (exit code 102).
