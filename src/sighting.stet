// What a place sees of the almanac's events. This has the rule for a seen minute, and the plain way
// to apply it, one minute at a time.
import parallel
import ./calendar { Minute }
import ./disks { Disks }
import ./events { Event }
import ./globe { Horizon, Place }
import ./sky { Sky }
import ./space { Vector }
import ./steady
import ./timeline { Timeline }
import ./watch { Watch, happens }

// Each minute of an event has a score, which is greatest at its height. A minute is seen if its
// score is more than this.
pub const unseen = -F64.infinity()

// A watch's margin in one minute, with where the sun, its two `bodies` and the place then are. An
// eclipse has only a second body, its moon.
pub data View { margin: F64, sun: Vector, first: Vector, second: Vector, horizon: Horizon }

// Passes `search` the function that scores a watch's minutes, which is the arithmetic that the fast
// and plain searches have in common. Each kind of watch gets its own copy of the search.
pub inline fn with_scores(seen: Sky, watched: Watch, search: fn(fn(View) -> F64)) {
  match watched {
    :solar_eclipse(moon) => search(view => {
      if not (view.margin >= 0.0 and view.horizon.is_up(view.sun)) { return unseen }
      both = disks_from(view.horizon, seen, moon, view.sun, view.second)
      if both.overlap() { -both.apart } else { unseen }
    })
    :lunar_eclipse(_) => search(view => view.margin_if(view.horizon.is_up(view.second)))
    :double_full_moon(a, b) | :conjunction(a, b) => {
      show_by_day = watched.topic() == :full_moons
        or (seen.bodies[a].role == :home_moon and seen.bodies[b].role == :home_moon)
      search(view => {
        are_up = view.horizon.is_up(view.first) & view.horizon.is_up(view.second)
        view.margin_if(are_up & (show_by_day | view.horizon.is_dark(view.sun)))
      })
    }
  }
}

inline fn View.margin_if(self, is_in_sight: Bool) -> F64 {
  if is_in_sight & (@margin >= 0.0) { @margin } else { unseen }
}

// Returns the disks of the sun and of the moon that has this index, given their positions.
pub fn disks_from(horizon: Horizon, seen: Sky, index: Size, sun: Vector, moon: Vector) -> Disks {
  Disks(seen.bodies[sky.sun].at(horizon.toward(sun)), seen.bodies[index].at(horizon.toward(moon)))
}

// Returns none if the minute isn't seen.
fn score_at(seen: Sky, place: Place, watched: Watch, minute: Int) -> F64? {
  claim (result is not none) == meets_the_rule(seen, place, watched, minute)
  claim if result is some(score) {
    score > unseen and identical(score, greatness(seen, place, watched, minute))
  }

  (first, second) = watched.bodies()
  view = View {
    margin: watch.margin_at(seen, watched, minute),
    sun: seen.position(sky.sun, minute),
    first: seen.position(first, minute),
    second: seen.position(second, minute),
    horizon: place.horizon(F64(minute)),
  }

  var score = unseen
  with_scores(seen, watched, score_for => { score = score_for(view) })
  if score > unseen { score } else { none }
}

// Returns the whole almanac's events, or with a place, the parts of them that it sees. They're in
// the order of their peaks, and those that tie are in the order of `watches`.
pub fn find(seen: Sky, watches: [Watch], times: Timeline, at: Place?) -> List<Event> {
  found = events.find(seen, watches, times)
  if at is some(place) { seen_parts(seen, watches, place, found) } else { found }
}

fn seen_parts(seen: Sky, watches: [Watch], place: Place, found: [Event]) -> List<Event> {
  claim every i in 1..result.size { result[i - 1].peak <= result[i].peak }

  // Nothing is made up, nothing that's seen is left out, and no event has two entries.
  claim every part in result {
    any event in found { is_seen_part(seen, place, event, part) }
  }

  claim every event in found {
    if is_ever_seen(seen, place, event) {
      any part in result { is_seen_part(seen, place, event, part) }
    }
  }

  claim result.size == found.count(event => is_ever_seen(seen, place, event))

  var parts = parallel.map(found, event => seen_part(seen, place, event)).filter_map(part => part)
  positions = Map.of_pairs(List.filled_by(watches.size, index => (watches[index], index)))
  parts.sort_by_int(part => positions.get(part.watched) else panic("an event is of a watch"))
  parts.sort_by_int(part => part.peak)
  parts
}

// Returns an event from its first seen minute to its last, or none if it has none.
fn seen_part(seen: Sky, place: Place, event: Event) -> Event? {
  claim (result is not none) == is_ever_seen(seen, place, event)
  claim if result is some(part) { is_seen_part(seen, place, event, part) }

  var begins: Minute? = none, peak = event.begins, ends = event.begins, best = unseen
  for minute in event.begins..event.ends + 1 {
    invariant if begins is some(first) {
      event.begins <= first <= peak <= ends < minute
        and is_seen(seen, place, event.watched, first)
        and is_seen(seen, place, event.watched, ends)
        and best > unseen
        and identical(best, score_of(seen, place, event.watched, peak))
    } else {
      best == unseen
    }

    invariant every earlier in event.begins..minute {
      if is_seen(seen, place, event.watched, earlier) {
        begins is some(first)
          and first <= earlier <= ends
          and is_outdone(seen, place, event.watched, earlier, peak)
      }
    }

    score = score_at(seen, place, event.watched, minute) else continue
    (begins, ends) = (begins else minute, minute)
    if score > best { (peak, best) = (minute, score) }
  }

  first = try begins
  is_steady = steady.is_steady(seen, event.extent(), event.peak, event.begins, 1)
  cut_to(seen, place, event, first, if is_steady { first } else { peak }, ends)
}

// Returns the part of an event that has these three minutes. It's cut off by the almanac only if
// it's seen on both sides of the cut.
pub fn cut_to(
  seen: Sky,
  place: Place,
  event: Event,
  begins: Minute,
  peak: Minute,
  ends: Minute,
) -> Event {
  claim (result.watched, result.begins, result.peak, result.ends)
    == (event.watched, begins, peak, ends)
  claim is_seen_at_its_times(seen, place, result) and is_rightly_cut_off(seen, place, event, result)

  watched = event.watched
  for minute in [begins, peak, ends] {
    if score_at(seen, place, watched, minute) is none {
      panic("whichever search chose a minute, it's seen by the plain arithmetic")
    }
  }

  Event {
    watched,
    begins,
    peak,
    ends,
    began_earlier: event.began_earlier
      and begins == event.begins
      and score_at(seen, place, watched, begins - 1) is not none,
    ends_later: event.ends_later
      and ends == event.ends
      and score_at(seen, place, watched, ends + 1) is not none,
  }
}

// What the claims above mean.

// README.md's rule for a seen minute.
spec fn meets_the_rule(seen: Sky, place: Place, watched: Watch, minute: Int) -> Bool {
  opaque
  if not Int.min_value() <= minute <= Int.max_value() { return false }
  (horizon, sun) = (place.horizon(F64(minute)), seen.position(sky.sun, minute))
  happens(seen, watched, minute) and match watched {
    :solar_eclipse(moon) => {
      horizon.is_up(sun)
        and disks_from(horizon, seen, moon, sun, seen.position(moon, minute)).overlap()
    }
    :lunar_eclipse(moon) => horizon.is_up(seen.position(moon, minute))
    :double_full_moon(a, b) => {
      horizon.is_up(seen.position(a, minute)) and horizon.is_up(seen.position(b, minute))
    }
    :conjunction(a, b) => {
      horizon.is_up(seen.position(a, minute))
        and horizon.is_up(seen.position(b, minute))
        and (horizon.is_dark(sun)
          or (seen.bodies[a].role == :home_moon and seen.bodies[b].role == :home_moon))
    }
  }
}

// How great an event is in a seen minute.
spec fn greatness(seen: Sky, place: Place, watched: Watch, minute: Int) -> F64 {
  opaque
  if not Int.min_value() <= minute <= Int.max_value() { return unseen }
  :solar_eclipse(moon) = watched else return watch.margin_of(seen, watched, minute)
  (horizon, sun) = (place.horizon(F64(minute)), seen.position(sky.sun, minute))
  -disks_from(horizon, seen, moon, sun, seen.position(moon, minute)).apart
}

// The score as claims speak of it. It's `score_at` that ties it to the two functions above.
spec fn score_of(seen: Sky, place: Place, watched: Watch, minute: Int) -> F64 {
  opaque
  if not Int.min_value() <= minute <= Int.max_value() { return unseen }
  score_at(seen, place, watched, minute) else unseen
}

spec fn is_seen(seen: Sky, place: Place, watched: Watch, minute: Int) -> Bool {
  score_of(seen, place, watched, minute) > unseen
}

spec fn is_ever_seen(seen: Sky, place: Place, event: Event) -> Bool {
  opaque
  any minute in event.begins..event.ends + 1 { is_seen(seen, place, event.watched, minute) }
}

// The part runs from the event's first seen minute to its last. It peaks at the greatest, or at the
// first if the event is a steady conjunction.
spec fn is_seen_part(seen: Sky, place: Place, event: Event, part: Event) -> Bool {
  opaque
  part.watched == event.watched
    and event.begins <= part.begins
    and part.ends <= event.ends
    and is_seen_at_its_times(seen, place, part)
    and is_rightly_cut_off(seen, place, event, part)
    and (not steady.keeps_its_gap(seen, event.extent()) or part.peak == part.begins)
    and every minute in event.begins..event.ends + 1 {
      if is_seen(seen, place, event.watched, minute) {
        part.begins <= minute <= part.ends
          and (steady.keeps_its_gap(seen, event.extent())
            or is_outdone(seen, place, event.watched, minute, part.peak))
      }
    }
}

pub spec fn is_seen_at_its_times(seen: Sky, place: Place, part: Event) -> Bool {
  is_seen(seen, place, part.watched, part.begins)
    and is_seen(seen, place, part.watched, part.peak)
    and is_seen(seen, place, part.watched, part.ends)
}

spec fn is_rightly_cut_off(seen: Sky, place: Place, event: Event, part: Event) -> Bool {
  goes_back = part.begins == event.begins and is_seen(seen, place, event.watched, event.begins - 1)
  goes_on = part.ends == event.ends and is_seen(seen, place, event.watched, event.ends + 1)
  part.began_earlier == (event.began_earlier and goes_back)
    and part.ends_later == (event.ends_later and goes_on)
}

// The minute is no greater than the peak, and is less if it's earlier.
spec fn is_outdone(seen: Sky, place: Place, watched: Watch, minute: Int, peak: Int) -> Bool {
  (score, best) = (score_of(seen, place, watched, minute), score_of(seen, place, watched, peak))
  if minute < peak { score < best } else { score <= best }
}
