# Notes

## Open questions about the spec
- "As seen from the home world" names no place on it. An eclipse of the sun is listed if it can be
  seen from anywhere on the home world, and everything else is measured from the world's center.
- The spec doesn't say whether the home world may be a moon. It has to be a planet.
- "Too elongated to solve reliably" has no number. It's an eccentricity above 0.99.

## Rules that must always hold
1. Every position in the almanac comes from a solution of Kepler's equation that's within the
   tolerance that the almanac states.
2. An orbit that's too elongated to solve reliably is refused, and I'm told why.
3. The fast search finds exactly the events that the plain one does.
4. Each event is listed once, however long it lasts.
5. An event that's listed really happens in my sky, and none that lasts a whole time step is missed.
   The almanac warns me that shorter ones may be.
6. Every date exists in my calendar, and is the right one.
7. A mistake in my description is pointed out, and never silently ignored.
