// What a place sees of the almanac's events. This has the rule for a seen minute, and the plain way
// to apply it, one minute at a time.
import parallel
import ./calendar { Minute }
import ./disks { Disks }
import ./events { Event }
import ./globe { Horizon, Place }
import ./sky { Sky }
import ./space { Vector }
import ./timeline { Timeline }
import ./watch { Watch, happens }

// Each minute of an event has a score, which is greatest at its height. A minute is seen if its
// score is more than this.
pub const unseen = -F64.infinity()

// A watch's margin in one minute, with where the sun, its two `bodies` and the place then are. An
// eclipse has only a second body, its moon.
pub data View { margin: F64, sun: Vector, first: Vector, second: Vector, horizon: Horizon }

// Passes `search` the function that scores a watch's minutes, which is the arithmetic that the fast
// and plain searches have in common. Each kind of watch gets its own copy of the search.
pub inline fn with_scores(seen: Sky, watched: Watch, search: fn(fn(View) -> F64)) {
  match watched {
    :solar_eclipse(moon) => search(view => {
      if not (view.margin >= 0.0 and view.horizon.is_up(view.sun)) { return unseen }
      both = disks_from(view.horizon, seen, moon, view.sun, view.second)
      if both.overlap() { -both.apart } else { unseen }
    })
    :lunar_eclipse(_) => search(view => view.margin_if(view.horizon.is_up(view.second)))
    :double_full_moon(a, b) | :conjunction(a, b) => {
      show_by_day = seen.bodies[a].role == :home_moon and seen.bodies[b].role == :home_moon
      search(view => {
        are_up = view.horizon.is_up(view.first) & view.horizon.is_up(view.second)
        view.margin_if(are_up & (show_by_day | view.horizon.is_dark(view.sun)))
      })
    }
  }
}

inline fn View.margin_if(self, is_in_sight: Bool) -> F64 {
  if is_in_sight & (@margin >= 0.0) { @margin } else { unseen }
}

// Returns the disks of the sun and of the moon that has this index, given their positions.
pub fn disks_from(horizon: Horizon, seen: Sky, index: Size, sun: Vector, moon: Vector) -> Disks {
  Disks(seen.bodies[sky.sun].at(horizon.toward(sun)), seen.bodies[index].at(horizon.toward(moon)))
}

fn score_at(seen: Sky, place: Place, watched: Watch, minute: Int) -> F64 {
  (first, second) = watched.bodies()
  view = View {
    margin: watch.margin_at(seen, watched, minute),
    sun: seen.position(sky.sun, minute),
    first: seen.position(first, minute),
    second: seen.position(second, minute),
    horizon: place.horizon(F64(minute)),
  }

  var score = unseen
  with_scores(seen, watched, score_for => { score = score_for(view) })
  score
}

// Returns the whole almanac's events, or with a place, the parts of them that it sees. They're in
// the order of their peaks, and those that tie are in the order of `watches`.
pub fn find(seen: Sky, watches: [Watch], times: Timeline, at: Place?) -> List<Event> {
  found = events.find(seen, watches, times)
  place = at else return found
  var parts = parallel.map(found, event => seen_part(seen, place, event)).filter_map(part => part)
  positions = Map.of_pairs(List.filled_by(watches.size, index => (watches[index], index)))
  parts.sort_by_int(part => positions.get(part.watched) else panic("an event is of a watch"))
  parts.sort_by_int(part => part.peak)
  parts
}

// Returns an event from its first seen minute to its last, or none if it has none.
pub fn seen_part(seen: Sky, place: Place, event: Event) -> Event? {
  var begins: Minute? = none, peak = event.begins, ends = event.begins, best = unseen
  for minute in event.begins..event.ends + 1 {
    score = score_at(seen, place, event.watched, minute)
    if score > unseen { (begins, ends) = (begins else minute, minute) }
    if score > best { (peak, best) = (minute, score) }
  }

  cut_to(seen, place, event, try begins, peak, ends)
}

// Returns the part of an event that has these three minutes. It's cut off by the almanac only if
// it's seen on both sides of the cut.
pub fn cut_to(
  seen: Sky,
  place: Place,
  event: Event,
  begins: Minute,
  peak: Minute,
  ends: Minute,
) -> Event {
  watched = event.watched
  Event {
    watched,
    begins,
    peak,
    ends,
    began_earlier: event.began_earlier
      and begins == event.begins
      and score_at(seen, place, watched, begins - 1) > unseen,
    ends_later: event.ends_later
      and ends == event.ends
      and score_at(seen, place, watched, ends + 1) > unseen,
  }
}
