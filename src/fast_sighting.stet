// What a place sees of the fast search's entries. Every minute is scored, a block at a time, with
// the plain arithmetic on vectors. So there's no shortcut here, and no error to allow for.
import ./calendar { Minute }
import ./events { Event }
import ./globe { Place }
import ./listing { Entry }
import ./rows { Count, Row, block_size }
import ./ruler { Ruler }
import ./sighting { View, unseen }
import ./sky { Sky }
import ./steady { Spread }
import ./watch { Gauge, Watch }

// Returns the entries themselves, or with a place, the parts of them that it sees.
pub fn seen_parts(
  sky: Sky,
  watches: [Watch],
  at: Place?,
  take entries: List<Entry>,
) -> List<Entry> {
  claim if at is none { result == old entries }
  claim if at is some(place) {
    every part in result {
      part.watch < watches.size and sighting.is_seen_at_its_times(sky, place, part.event(watches))
    }
  }

  claim every part in result {
    any entry in old entries { part.is_part_of(entry) }
  }

  claim if listing.are_apart(old entries) { listing.are_apart(result) }
  claim if listing.are_in_sequence(old entries) { listing.are_in_sequence(result) }

  place = at else return entries
  var parts = List<Entry>(), scorer = Scorer {}
  for entry in entries {
    if scorer.seen_part(sky, place, entry.event(watches)) is some(part) {
      parts.push(Entry.of(entry.watch, part))
    }
  }

  parts
}

// A block of minutes' scores, and room to work them out.
type Scorer { ruler: Ruler = Ruler(), scores: Row = rows.zeros }

fn Scorer.seen_part(edit self, sky: Sky, place: Place, event: Event) -> Event? {
  claim if result is some(part) {
    part.watched == event.watched
      and event.begins <= part.begins
      and part.ends <= event.ends
      and sighting.is_seen_at_its_times(sky, place, part)
  }

  gauge = Gauge(sky)
  var begins: Minute? = none, peak = event.begins, ends = event.begins, best = unseen

  // This is none once the event can't be steady. A steady one is already dated at its first minute,
  // as the steady module explains.
  var spread: Spread? = if event.peak == event.begins {
    steady.spread_of_times(sky, event.extent(), event.peak)
  } else {
    none
  }

  for first in event.begins..event.ends + 1 by block_size {
    count = min(event.ends + 1 - first, block_size)
    @score(sky, gauge, place, event.watched, first, count)
    for k, score in @scores[..count] {
      if score > unseen { (begins, ends) = (begins else (first + k), first + k) }
      if score > best { (peak, best) = (first + k, score) }
    }

    if edit spread is some(so_far) and not so_far.admits_all(@ruler.margins[..count]) {
      spread = none
    }
  }

  first_seen = try begins
  sighting.cut_to(
    sky,
    place,
    event,
    first_seen,
    if spread is none { peak } else { first_seen },
    ends,
  )
}

simd fn Scorer.score(
  edit self,
  sky: Sky,
  gauge: Gauge,
  place: Place,
  watched: Watch,
  first: Minute,
  count: Count,
) {
  @ruler.measure(sky, gauge, watched, count, k => F64(first + k))
  sighting.with_scores(sky, watched, score_for => rows.each(count, k => {
    @scores[k] = score_for(View {
      margin: @ruler.margins[k],
      sun: @ruler.stage.sun.at(k),
      first: @ruler.stage.first.at(k),
      second: @ruler.stage.second.at(k),
      horizon: place.horizon(@ruler.minutes[k]),
    })
  }))
}
