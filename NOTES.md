# Notes

## Open questions about the spec
- "As seen from the home world" names no place on it. An eclipse of the sun is listed if it can be
  seen from anywhere on the home world, and everything else is measured from the world's center.
- The spec doesn't say whether the home world may be a moon. It has to be a planet.
- "Too elongated to solve reliably" has no number. It's an eccentricity above 0.99.
- "Every solution satisfies the equation within a stated tolerance" is taken to mean the solutions
  that the almanac rests on. Rougher ones rule out the dates at which nothing can happen, so the sky
  isn't solved at every step unless you pass `--plain`. The almanac is the same either way.
- Is an eclipsed moon full? It counts as full, so a double full moon can say "100.0% lit" beside a
  total eclipse of both moons. It could instead be left out, or mention the eclipse.
- `full 100` is accepted, but a moon is almost never exactly full, so the sample then has no double
  full moon in 10,000 years. It could be refused, or mean whatever prints as 100.0%.
- The spec has no limit on an almanac's size, so none is refused as too large. Memory grows slowly
  with the number of spans, and some 1e14 steps with a quick moon run out of it at once (exit code 102).

## Rules that must always hold
1. Every time and figure in the almanac is the one that solutions of Kepler's equation give, within
   the tolerance that the almanac states. A rougher estimate may only decide what its error can't
   change.
2. An orbit that's too elongated to solve reliably is refused, and I'm told why.
3. The fast search finds exactly the events that the plain one does.
4. Each event is listed once, however long it lasts.
5. An event that's listed really happens in my sky, and none that lasts a whole time step is missed.
   The almanac warns me that shorter ones may be.
6. Every date exists in my calendar, and is the right one.
7. A mistake in my description is pointed out, and never silently ignored.

## Other rules
- An eclipse lasts while any of the shadow's penumbra touches the eclipsed world, and is named for
  how deep it is at its height. Only the home world's moons make or suffer eclipses, so transits of
  planets and one moon's shadow on another aren't listed.
- Two bodies are in conjunction while their centers are within the threshold, even if they're in the
  sun's glare or pass each other more than once in that time. The sun is in no conjunction, and nor
  is another planet's moon with its own planet or that planet's other moons.
- A double full moon is at its height when the less lit of the two is fullest. Three moons that are
  full together are listed as three pairs.
- An event that's cut off by the first or last minute is listed and says so. Its height and kind are
  those of the part that's in the almanac.
- Orbits never precess, periods needn't obey gravity, and light takes no time.
- A planet that would hit the sun is refused, and so is a moon that would hit its planet or could
  reach the sun. Other bodies pass through each other, and one whose center is inside the home world
  is in no conjunction for that time.
- Lines end with LF or CR LF. Any other line break in the middle of one is refused, even in a comment.
- To keep the arithmetic exact or finite, years run from 1 to 1,000,000, a year has up to 100,000
  days and a leap day, and a day has up to 1,000 hours. A length is from 0.001 to 1e15 km, and a
  period is from 0.001 to 1e12 days.
