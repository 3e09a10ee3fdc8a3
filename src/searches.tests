// Helpers for the tests that run both searches.
import ./description
import ./events { Event }
import ./globe { Place }
import ./sighting
import ./sky { Sky }
import ./spans { SpanSize }
import ./timeline { Timeline }
import ./watch

// Returns the events, once both searches have agreed on every one of them. With the name of a place
// to be `at`, they're as it sees them.
pub fn agreed_events(
  text: Str,
  times: Timeline,
  size: SpanSize = 3000,
  at: Str? = none,
) -> List<Event> {
  sky = description.parse(text)
  watches = watch.all_in(sky)
  place: Place? = if at is some(name) { place_named(sky, name) } else { none }
  found = spans.find(sky, watches, times, place, size)
  expect found == sighting.find(sky, watches, times, place)
  found
}

pub fn place_named(sky: Sky, name: Str) -> Place {
  sky.places.first_where(place => place.name == name) else panic("the test's sky has that place")
}

pub fn conjunctions(found: [Event]) -> List<Event> {
  found.filter(event => event.watched.topic() == :conjunctions)
}
