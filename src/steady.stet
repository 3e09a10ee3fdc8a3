// A conjunction is steady if its gap changes by no more than the allowance for rounding. All of its
// minutes then tie, so its height is the first.
import ./calendar { Minute }
import ./events { Event }
import ./sky { Sky }
import ./timeline { Stride }
import ./watch { Gauge, margin_of }

// The margins that a conjunction has had so far. `floor` is the greatest, less the leeway.
pub type Spread { leeway: F64, least: F64, floor: F64 }

// The margin is that of its first minute.
pub fn Spread.new(gauge: Gauge, margin: F64) -> Spread {
  leeway = gauge.leeway(margin)
  Spread { leeway, least: margin, floor: margin - leeway }
}

// Adds a margin, and says whether it's within the allowance of all the others.
pub inline fn Spread.admits(edit self, margin: F64) -> Bool {
  @least = min(@least, margin)
  @floor = max(@floor, margin - @leeway)
  @floor <= @least
}

pub fn Spread.admits_all(edit self, margins: [F64]) -> Bool {
  for margin in margins {
    if not @admits(margin) { return false }
  }

  true
}

// Judges an event by its three times, and by each `stride`th minute from `from` to its end.
pub fn is_steady(seen: Sky, event: Event, from: Minute, stride: Stride) -> Bool {
  require event.begins <= from

  claim if keeps_its_gap(seen, event) { result }
  claim if result and from == event.begins and stride == 1 { keeps_its_gap(seen, event) }
  claim if result {
    event.watched is :conjunction(_, _) and is_as_close(seen, event, event.peak, event.begins)
  }

  var spread = spread_of_times(seen, event) else return false
  var minute: Int = from
  while minute <= event.ends {
    invariant event.begins <= minute and spread.is_of(seen, event)
    invariant if from == event.begins and stride == 1 {
      every earlier in event.begins..minute { spread.has(seen, event, earlier) }
    }

    if not spread.admits(watch.margin_at(seen, event.watched, minute)) { return false }
    minute += stride
  }

  true
}

// Returns the spread at an event's three times, or none if that shows that it isn't steady.
pub fn spread_of_times(seen: Sky, event: Event) -> Spread? {
  claim if keeps_its_gap(seen, event) { result is not none }
  claim if result is some(spread) {
    event.watched is :conjunction(_, _)
      and spread.is_of(seen, event)
      and is_as_close(seen, event, event.peak, event.begins)
  }

  if event.watched is not :conjunction(_, _) { return none }
  var spread = Spread(Gauge(seen), watch.margin_at(seen, event.watched, event.begins))
  if not spread.admits(watch.margin_at(seen, event.watched, event.peak)) { return none }
  if not spread.admits(watch.margin_at(seen, event.watched, event.ends)) { return none }
  spread
}

// What the claims above mean.

// It's a conjunction, and no two of its minutes have gaps that differ by more than the allowance.
pub spec fn keeps_its_gap(seen: Sky, event: Event) -> Bool {
  event.watched is :conjunction(_, _) and every one in event.begins..event.ends + 1 {
    every other in event.begins..event.ends + 1 { is_as_close(seen, event, one, other) }
  }
}

// The gap in the `other` minute is no wider than in that `one`, but for the allowance.
pub spec fn is_as_close(seen: Sky, event: Event, one: Int, other: Int) -> Bool {
  margin_of(seen, event.watched, one) - leeway_of(seen, event)
    <= margin_of(seen, event.watched, other)
}

spec fn leeway_of(seen: Sky, event: Event) -> F64 {
  Gauge(seen).leeway(margin_of(seen, event.watched, event.begins))
}

// Both of its limits come from the event's own minutes, and they haven't crossed.
spec fn Spread.is_of(self, seen: Sky, event: Event) -> Bool {
  identical(@leeway, leeway_of(seen, event))
    and @floor <= @least
    and (any minute in event.begins..event.ends + 1 {
      identical(@least, margin_of(seen, event.watched, minute))
    })
    and any minute in event.begins..event.ends + 1 {
      identical(@floor, margin_of(seen, event.watched, minute) - @leeway)
    }
}

spec fn Spread.has(self, seen: Sky, event: Event, minute: Int) -> Bool {
  margin = margin_of(seen, event.watched, minute)
  @least <= margin and margin - @leeway <= @floor
}
