// What a place sees of the almanac's events. This has the rule for a seen minute, and the plain way
// to apply it, one minute at a time.
import parallel
import ./calendar { Minute }
import ./disks { Disks }
import ./events { Event }
import ./globe { Horizon, Place }
import ./sky { Sky, sun_index }
import ./space { Vector }
import ./steady
import ./timeline { Timeline }
import ./watch { Watch, happens }

// Each minute of an event has a score, which is greatest at its height. A minute is seen if its
// score is more than this.
pub const unseen = -F64.infinity()

// A watch's margin in one minute, with where the sun, its two `bodies` and the place then are. An
// eclipse has only a second body, its moon.
pub data View { margin: F64, sun: Vector, first: Vector, second: Vector, horizon: Horizon }

// Passes `search` the function that scores a watch's minutes, which is the arithmetic that the fast
// and plain searches have in common. Each kind of watch gets its own copy of the search.
pub inline fn with_scores(sky: Sky, watched: Watch, search: fn(fn(View) -> F64)) {
  match watched {
    :solar_eclipse(moon) => search(view => {
      if not (view.margin >= 0.0 and view.horizon.is_up(view.sun)) { return unseen }
      both = disks_from(view.horizon, sky, moon, view.sun, view.second)
      if both.overlap() { -both.apart } else { unseen }
    })
    :lunar_eclipse(_) => search(view => view.margin_if(view.horizon.is_up(view.second)))
    :double_full_moon(a, b) | :conjunction(a, b) => {
      show_by_day = watched.topic() == :full_moons
        or (sky.bodies[a].role == :home_moon and sky.bodies[b].role == :home_moon)
      search(view => {
        are_up = view.horizon.is_up(view.first) & view.horizon.is_up(view.second)
        view.margin_if(are_up & (show_by_day | view.horizon.is_dark(view.sun)))
      })
    }
  }
}

inline fn View.margin_if(self, is_in_sight: Bool) -> F64 {
  if is_in_sight & (@margin >= 0.0) { @margin } else { unseen }
}

// Returns the disks of the sun and of the moon that has this index, given their positions.
pub fn disks_from(horizon: Horizon, sky: Sky, index: Size, sun: Vector, moon: Vector) -> Disks {
  Disks(sky.bodies[sun_index].at(horizon.toward(sun)), sky.bodies[index].at(horizon.toward(moon)))
}

// Returns none if the minute isn't seen.
fn score_at(sky: Sky, place: Place, watched: Watch, minute: Int) -> F64? {
  claim (result is not none) == meets_the_rule(sky, place, watched, minute)
  claim if result is some(score) {
    score > unseen and identical(score, greatness(sky, place, watched, minute))
  }

  (first, second) = watched.bodies()
  view = View {
    margin: watch.margin_at(sky, watched, minute),
    sun: sky.position(sun_index, minute),
    first: sky.position(first, minute),
    second: sky.position(second, minute),
    horizon: place.horizon(F64(minute)),
  }

  var score = unseen
  with_scores(sky, watched, score_for => { score = score_for(view) })
  if score > unseen { score } else { none }
}

// Returns the whole almanac's events, or with a place, the parts of them that it sees. They're in
// the order of their peaks, and those that tie are in the order of `watches`.
pub fn find(sky: Sky, watches: [Watch], times: Timeline, at: Place?) -> List<Event> {
  found = events.find(sky, watches, times)
  if at is some(place) { seen_parts(sky, watches, place, found) } else { found }
}

fn seen_parts(sky: Sky, watches: [Watch], place: Place, found: [Event]) -> List<Event> {
  claim every i in 1..result.size { result[i - 1].peak <= result[i].peak }

  // Nothing is made up, nothing that's seen is left out, and no event has two entries.
  claim every part in result {
    any event in found { is_seen_part(sky, place, event, part) }
  }

  claim every event in found {
    if is_ever_seen(sky, place, event) {
      any part in result { is_seen_part(sky, place, event, part) }
    }
  }

  claim result.size == found.count(event => is_ever_seen(sky, place, event))

  var parts = parallel.map(found, event => seen_part(sky, place, event)).filter_map(part => part)
  positions = Map.of_pairs(List.filled_by(watches.size, index => (watches[index], index)))
  parts.sort_by_int(part => positions.get(part.watched) else panic("an event is of a watch"))
  parts.sort_by_int(part => part.peak)
  parts
}

// Returns an event from its first seen minute to its last, or none if it has none.
fn seen_part(sky: Sky, place: Place, event: Event) -> Event? {
  claim (result is not none) == is_ever_seen(sky, place, event)
  claim if result is some(part) { is_seen_part(sky, place, event, part) }

  var begins: Minute? = none, peak = event.begins, ends = event.begins, best = unseen
  for minute in event.begins..event.ends + 1 {
    invariant if begins is some(first) {
      event.begins <= first <= peak <= ends < minute
        and is_seen(sky, place, event.watched, first)
        and is_seen(sky, place, event.watched, ends)
        and best > unseen
        and identical(best, score_of(sky, place, event.watched, peak))
    } else {
      best == unseen
    }

    invariant every earlier in event.begins..minute {
      if is_seen(sky, place, event.watched, earlier) {
        begins is some(first)
          and first <= earlier <= ends
          and is_outdone(sky, place, event.watched, earlier, peak)
      }
    }

    score = score_at(sky, place, event.watched, minute) else continue
    (begins, ends) = (begins else minute, minute)
    if score > best { (peak, best) = (minute, score) }
  }

  first = try begins
  is_steady = steady.is_steady(sky, event.extent(), event.peak, event.begins, 1)
  cut_to(sky, place, event, first, if is_steady { first } else { peak }, ends)
}

// Returns the part of an event that has these three minutes. It's cut off by the almanac only if
// it's seen on both sides of the cut.
pub fn cut_to(
  sky: Sky,
  place: Place,
  event: Event,
  begins: Minute,
  peak: Minute,
  ends: Minute,
) -> Event {
  claim (result.watched, result.begins, result.peak, result.ends)
    == (event.watched, begins, peak, ends)
  claim is_seen_at_its_times(sky, place, result) and is_rightly_cut_off(sky, place, event, result)

  watched = event.watched
  for minute in [begins, peak, ends] {
    if score_at(sky, place, watched, minute) is none {
      panic("whichever search chose a minute, it's seen by the plain arithmetic")
    }
  }

  Event {
    watched,
    begins,
    peak,
    ends,
    began_earlier: event.began_earlier
      and begins == event.begins
      and score_at(sky, place, watched, begins - 1) is not none,
    ends_later: event.ends_later
      and ends == event.ends
      and score_at(sky, place, watched, ends + 1) is not none,
  }
}

// What the claims above mean.

// README.md's rule for a seen minute.
spec fn meets_the_rule(sky: Sky, place: Place, watched: Watch, minute: Int) -> Bool {
  opaque
  if not Int.min_value() <= minute <= Int.max_value() { return false }
  (horizon, sun) = (place.horizon(F64(minute)), sky.position(sun_index, minute))
  happens(sky, watched, minute) and match watched {
    :solar_eclipse(moon) => {
      horizon.is_up(sun)
        and disks_from(horizon, sky, moon, sun, sky.position(moon, minute)).overlap()
    }
    :lunar_eclipse(moon) => horizon.is_up(sky.position(moon, minute))
    :double_full_moon(a, b) => {
      horizon.is_up(sky.position(a, minute)) and horizon.is_up(sky.position(b, minute))
    }
    :conjunction(a, b) => {
      horizon.is_up(sky.position(a, minute))
        and horizon.is_up(sky.position(b, minute))
        and (horizon.is_dark(sun)
          or (sky.bodies[a].role == :home_moon and sky.bodies[b].role == :home_moon))
    }
  }
}

// How great an event is in a seen minute.
spec fn greatness(sky: Sky, place: Place, watched: Watch, minute: Int) -> F64 {
  opaque
  if not Int.min_value() <= minute <= Int.max_value() { return unseen }
  :solar_eclipse(moon) = watched else return watch.margin_of(sky, watched, minute)
  (horizon, sun) = (place.horizon(F64(minute)), sky.position(sun_index, minute))
  -disks_from(horizon, sky, moon, sun, sky.position(moon, minute)).apart
}

// The score as claims speak of it. It's `score_at` that ties it to the two functions above.
spec fn score_of(sky: Sky, place: Place, watched: Watch, minute: Int) -> F64 {
  opaque
  if not Int.min_value() <= minute <= Int.max_value() { return unseen }
  score_at(sky, place, watched, minute) else unseen
}

spec fn is_seen(sky: Sky, place: Place, watched: Watch, minute: Int) -> Bool {
  score_of(sky, place, watched, minute) > unseen
}

spec fn is_ever_seen(sky: Sky, place: Place, event: Event) -> Bool {
  opaque
  any minute in event.begins..event.ends + 1 { is_seen(sky, place, event.watched, minute) }
}

// The part runs from the event's first seen minute to its last. It peaks at the greatest, or at the
// first if the event is a steady conjunction.
spec fn is_seen_part(sky: Sky, place: Place, event: Event, part: Event) -> Bool {
  opaque
  part.watched == event.watched
    and event.begins <= part.begins
    and part.ends <= event.ends
    and is_seen_at_its_times(sky, place, part)
    and is_rightly_cut_off(sky, place, event, part)
    and (not steady.keeps_its_gap(sky, event.extent()) or part.peak == part.begins)
    and every minute in event.begins..event.ends + 1 {
      if is_seen(sky, place, event.watched, minute) {
        part.begins <= minute <= part.ends
          and (steady.keeps_its_gap(sky, event.extent())
            or is_outdone(sky, place, event.watched, minute, part.peak))
      }
    }
}

pub spec fn is_seen_at_its_times(sky: Sky, place: Place, part: Event) -> Bool {
  is_seen(sky, place, part.watched, part.begins)
    and is_seen(sky, place, part.watched, part.peak)
    and is_seen(sky, place, part.watched, part.ends)
}

spec fn is_rightly_cut_off(sky: Sky, place: Place, event: Event, part: Event) -> Bool {
  goes_back = part.begins == event.begins and is_seen(sky, place, event.watched, event.begins - 1)
  goes_on = part.ends == event.ends and is_seen(sky, place, event.watched, event.ends + 1)
  part.began_earlier == (event.began_earlier and goes_back)
    and part.ends_later == (event.ends_later and goes_on)
}

// The minute is no greater than the peak, and is less if it's earlier.
spec fn is_outdone(sky: Sky, place: Place, watched: Watch, minute: Int, peak: Int) -> Bool {
  (score, best) = (score_of(sky, place, watched, minute), score_of(sky, place, watched, peak))
  if minute < peak { score < best } else { score <= best }
}
