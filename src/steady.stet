// A conjunction is steady if its gap changes by no more than the allowance for rounding. All of its
// minutes then tie, so its height is the first.
//
// The plain search asks `is_steady` twice. It judges each event by its steps, and with a place it
// judges again by every minute. The fast search has to reach the same verdicts, in four places:
// 1. `fast_heights.is_steady` gives the first verdict. The two quicker ways to time an event never
//    call it steady, and only have to pass on any that might be.
// 2. `Passer.check_peaks`, the quickest, leaves a pass to the full search unless its peak beats the
//    minutes beside it by more than the allowance.
// 3. `Timer.maybe_steady_lanes`, in the full search, leaves an event to `fast_heights` if its first
//    minute is within the allowance of its peak.
// 4. `Scorer.seen_part` gives the second verdict. What's steady in every minute was steady at its
//    steps too, so it only has to judge the events that are already dated at their first minute.
import ./calendar { Minute }
import ./extents { Extent }
import ./sky { Sky }
import ./timeline { Stride }
import ./watch { Gauge, margin_of }

// The margins that a conjunction has had so far. `floor` is the greatest, less the leeway.
pub type Spread { leeway: F64, least: F64, floor: F64 }

// The margin is that of its first minute.
pub fn Spread.new(gauge: Gauge, margin: F64) -> Spread {
  leeway = gauge.leeway(margin)
  Spread { leeway, least: margin, floor: margin - leeway }
}

// Adds a margin, and says whether it's within the allowance of all the others.
pub inline fn Spread.admits(edit self, margin: F64) -> Bool {
  @least = min(@least, margin)
  @floor = max(@floor, margin - @leeway)
  @floor <= @least
}

pub fn Spread.admits_all(edit self, margins: [F64]) -> Bool {
  for margin in margins {
    if not @admits(margin) { return false }
  }

  true
}

// Judges an event by its beginning, its end and `peak`, and by each `stride`th minute from `from`.
pub fn is_steady(sky: Sky, extent: Extent, peak: Minute, from: Minute, stride: Stride) -> Bool {
  require extent.begins <= from, extent.begins <= peak <= extent.ends

  claim if keeps_its_gap(sky, extent) { result }
  claim if result and from == extent.begins and stride == 1 { keeps_its_gap(sky, extent) }
  claim if result {
    extent.watched is :conjunction(_, _) and is_as_close(sky, extent, peak, extent.begins)
  }

  var spread = spread_of_times(sky, extent, peak) else return false
  var minute: Int = from
  while minute <= extent.ends {
    invariant extent.begins <= minute and spread.is_of(sky, extent)
    invariant if from == extent.begins and stride == 1 {
      every earlier in extent.begins..minute { spread.has(sky, extent, earlier) }
    }

    if not spread.admits(watch.margin_at(sky, extent.watched, minute)) { return false }
    minute += stride
  }

  true
}

// Returns the spread at an event's beginning, its end and `peak`, or none if that shows that it
// isn't steady.
pub fn spread_of_times(sky: Sky, extent: Extent, peak: Minute) -> Spread? {
  require extent.begins <= peak <= extent.ends

  claim if keeps_its_gap(sky, extent) { result is not none }
  claim if result is some(spread) {
    extent.watched is :conjunction(_, _)
      and spread.is_of(sky, extent)
      and is_as_close(sky, extent, peak, extent.begins)
  }

  if extent.watched is not :conjunction(_, _) { return none }
  var spread = Spread(Gauge(sky), watch.margin_at(sky, extent.watched, extent.begins))
  if not spread.admits(watch.margin_at(sky, extent.watched, peak)) { return none }
  if not spread.admits(watch.margin_at(sky, extent.watched, extent.ends)) { return none }
  spread
}

// What the claims above mean.

// It's a conjunction, and no two of its minutes have gaps that differ by more than the allowance.
pub spec fn keeps_its_gap(sky: Sky, extent: Extent) -> Bool {
  extent.watched is :conjunction(_, _) and every one in extent.begins..extent.ends + 1 {
    every other in extent.begins..extent.ends + 1 { is_as_close(sky, extent, one, other) }
  }
}

// The gap in the `other` minute is no wider than in that `one`, but for the allowance.
pub spec fn is_as_close(sky: Sky, extent: Extent, one: Int, other: Int) -> Bool {
  margin_of(sky, extent.watched, one) - leeway_of(sky, extent)
    <= margin_of(sky, extent.watched, other)
}

spec fn leeway_of(sky: Sky, extent: Extent) -> F64 {
  Gauge(sky).leeway(margin_of(sky, extent.watched, extent.begins))
}

// Both of its limits come from the event's own minutes, and they haven't crossed.
spec fn Spread.is_of(self, sky: Sky, extent: Extent) -> Bool {
  identical(@leeway, leeway_of(sky, extent))
    and @floor <= @least
    and (any minute in extent.begins..extent.ends + 1 {
      identical(@least, margin_of(sky, extent.watched, minute))
    })
    and any minute in extent.begins..extent.ends + 1 {
      identical(@floor, margin_of(sky, extent.watched, minute) - @leeway)
    }
}

spec fn Spread.has(self, sky: Sky, extent: Extent, minute: Int) -> Bool {
  margin = margin_of(sky, extent.watched, minute)
  @least <= margin and margin - @leeway <= @floor
}
