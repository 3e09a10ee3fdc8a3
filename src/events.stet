// Turns the steps at which a search saw something into events, timed to the minute.
import parallel
import ./calendar { Minute }
import ./heights
import ./plain_search
import ./sky { Sky }
import ./steady
import ./timeline { Run, Timeline }
import ./watch { Watch, happens, margin_of }

// It's happening in the minutes `begins` and `ends`, and is at its height in `peak`.
pub data Event {
  watched: Watch,
  begins: Minute,
  peak: Minute,
  ends: Minute,
  began_earlier: Bool,  // it was under way before the timeline's first minute
  ends_later: Bool,     // it goes on after the timeline's last minute
} where begins <= peak <= ends

// Returns the events in the order of their peaks. Those that tie are in the order of `watches`.
// This is the plain way to find them, one date at a time.
pub fn find(seen: Sky, watches: [Watch], times: Timeline) -> List<Event> {
  claim every i in 1..result.size { result[i - 1].peak <= result[i].peak }

  // Nothing is made up.
  claim every event in result { watches.has(event.watched) and event.is_right(seen, times) }

  // Whatever is happening at a step is in exactly one event, if it's watched once.
  claim every watched: Watch {
    every step in 0..times.steps() {
      result.count(event => event.covers(watched, times.at(step)))
        == if happens(seen, watched, times.at(step)) { watches.count_of(watched) } else { 0 }
    }
  }

  var events = List<Event>()
  for index, runs in plain_search.search(seen, watches, times) {
    invariant every event in events { watches.has(event.watched) and event.is_right(seen, times) }

    events.append(sharpen_all(seen, watches[index], runs, times))
  }

  events.sort_by_int(event => event.peak)
  events
}

fn sharpen_all(seen: Sky, watched: Watch, runs: [Run], times: Timeline) -> List<Event> {
  proved require plain_search.are_runs_of(seen, watched, times, runs, times.steps())

  claim every event in result { event.watched == watched and event.is_right(seen, times) }
  claim every other: Watch {
    every step in 0..times.steps() {
      result.count(event => event.covers(other, times.at(step)))
        == Int(other == watched and happens(seen, watched, times.at(step)))
    }
  }

  events = events_of(seen, watched, runs, times)
  prove every i, event in events {
    every step in 0..times.steps() {
      event.covers(watched, times.at(step)) == (runs[i].first <= step <= runs[i].last)
    }
  }

  prove every j in 0..events.size {
    every i in 0..j { events[i].ends < events[j].begins }
  }

  events
}

fn events_of(seen: Sky, watched: Watch, runs: [Run], times: Timeline) -> List<Event> {
  proved require every run in runs { is_whole_run(seen, watched, times, run) }

  claim result.size == runs.size
  claim every i, event in result {
    event.watched == watched and times.takes_in(runs[i], event.begins, event.ends)
  }

  claim every event in result { event.is_right(seen, times) }

  parallel.filled_by(runs.size, i => {
    heights.settle(seen, sharpen(seen, watched, runs[i], times), runs[i], times)
  })
}

// Times a run's edges, and the peak beside its best step. `heights.settle` looks for a higher one.
pub fn sharpen(seen: Sky, watched: Watch, run: Run, times: Timeline) -> Event {
  require run.last < times.steps()

  claim result.watched == watched and times.takes_in(run, result.begins, result.ends)
  claim if is_whole_run(seen, watched, times, run) {
    result.is_real(seen, times) and result.tops_its_steps_at(seen, times, result.peak)
  }

  is_at_start = run.first == 0
  is_at_end = run.last + 1 == times.steps()
  begins = if is_at_start {
    times.first
  } else {
    edge(seen, watched, times.minute(run.first), times.minute(run.first - 1))
  }

  ends = if is_at_end {
    times.last
  } else {
    edge(seen, watched, times.minute(run.last), times.minute(run.last + 1))
  }

  prove every top in begins..ends + 1 {
    if is_whole_run(seen, watched, times, run) and is_top(seen, watched, begins, top, ends) {
      times.at(run.peak - 1) < top < times.at(run.peak + 1)
    }
  }

  Event {
    watched,
    begins,
    peak: climb(seen, watched, times.minute(run.peak), run.margin, times.stride, begins, ends),
    ends,
    began_earlier: is_at_start and watch.margin_at(seen, watched, begins - 1) >= 0.0,
    ends_later: is_at_end and watch.margin_at(seen, watched, ends + 1) >= 0.0,
  }
}

// Bisects between a minute that's inside an event and one that's outside it, on either side, and
// returns the event's outermost minute.
fn edge(seen: Sky, watched: Watch, inside: Minute, outside: Minute) -> Minute {
  require inside != outside

  claim inside <= result < outside or outside < result <= inside
  claim if happens(seen, watched, inside) and not happens(seen, watched, outside) {
    happens(seen, watched, result)
      and not happens(seen, watched, if inside < outside { result + 1 } else { result - 1 })
  }

  var near = inside, far = outside
  while (far - near).abs() > 1 {
    invariant inside <= near < far <= outside or outside <= far < near <= inside
    invariant far == outside or not happens(seen, watched, far)

    middle = (near + far) / 2
    if watch.margin_at(seen, watched, middle) >= 0.0 { near = middle } else { far = middle }
  }

  near
}

// Finds the top of a hump that's less than a stride from `start`.
pub fn climb(
  seen: Sky,
  watched: Watch,
  start: Minute,
  margin: F64,
  stride: Int,
  begins: Minute,
  ends: Minute,
) -> Minute {
  require begins <= start <= ends

  claim begins <= result <= ends
  claim result == start or margin_of(seen, watched, result) > margin
  claim if identical(margin, margin_of(seen, watched, start)) {
    every top in begins..ends + 1 {
      if is_hump(seen, watched, begins, top, ends, stride) and (top - start).abs() < stride {
        result == top
      }
    }
  }

  var peak = start, best = margin, reach = stride
  while reach > 1 {
    invariant begins <= peak <= ends
    invariant (peak == start and identical(best, margin))
      or (best > margin and identical(best, margin_of(seen, watched, peak)))
    invariant if identical(margin, margin_of(seen, watched, start)) {
      every top in begins..ends + 1 {
        if is_hump(seen, watched, begins, top, ends, stride) and (top - start).abs() < stride {
          (top - peak).abs() < reach
        }
      }
    }

    reach = reach.ceil_div(2)
    for minute in [peak - reach, peak + reach] {
      if not begins <= minute <= ends { continue }
      there = watch.margin_at(seen, watched, minute)
      if there > best { (peak, best) = (minute, there) }
    }
  }

  peak
}

// What the claims above mean.

pub spec fn Event.covers(self, watched: Watch, minute: Int) -> Bool {
  @watched == watched and @begins <= minute <= @ends
}

// It's in the timeline, has a step, and is rightly timed.
pub spec fn Event.is_right(self, seen: Sky, times: Timeline) -> Bool {
  opaque
  times.first <= @begins
    and @ends <= times.last
    and (any step in 0..times.steps() { @begins <= times.at(step) <= @ends })
    and @is_real(seen, times)
    and @is_rightly_dated(seen, times)
}

// It's happening at the three minutes that it gives. It isn't in the minute before it begins or the
// one after it ends, unless it says that the timeline cuts it off there.
pub spec fn Event.is_real(self, seen: Sky, times: Timeline) -> Bool {
  happens(seen, @watched, @begins)
    and happens(seen, @watched, @peak)
    and happens(seen, @watched, @ends)
    and @began_earlier == happens(seen, @watched, @begins - 1)
    and @ends_later == happens(seen, @watched, @ends + 1)
    and (not @began_earlier or @begins == times.first)
    and (not @ends_later or @ends == times.last)
}

// A steady conjunction peaks as it begins. Any other event peaks at its top, unless its first
// minute is within the allowance of the best that its steps lead to.
pub spec fn Event.is_rightly_dated(self, seen: Sky, times: Timeline) -> Bool {
  opaque
  is_tied = @watched is :conjunction(_, _)
    and @peak == @begins
    and any height in @begins..@ends + 1 {
      @tops_its_steps_at(seen, times, height) and steady.is_as_close(seen, self, height, @begins)
    }

  (not steady.keeps_its_gap(seen, self) or @peak == @begins)
    and (is_tied or @peaks_at_its_top(seen, times.stride))
}

// No step of the event is greater than this minute. If the margin has a single hump, it's the top.
pub spec fn Event.tops_its_steps_at(self, seen: Sky, times: Timeline, minute: Int) -> Bool {
  (every step in 0..times.steps() {
    if @begins <= times.at(step) <= @ends {
      margin_of(seen, @watched, times.at(step)) <= margin_of(seen, @watched, minute)
    }
  })
    and every top in @begins..@ends + 1 {
      if is_top(seen, @watched, @begins, top, @ends) { minute == top }
    }
}

// However many humps the margin has, the peak is as high as the top of each that's wide enough.
pub spec fn Event.peaks_at_its_top(self, seen: Sky, stride: Int) -> Bool {
  every top in @begins..@ends + 1 {
    if is_hump(seen, @watched, @begins, top, @ends, stride) {
      margin_of(seen, @watched, top) <= margin_of(seen, @watched, @peak)
    }
  }
}

// It grows for two strides up to `top` and shrinks for two after, or as far as the event goes.
pub spec fn is_hump(
  seen: Sky,
  watched: Watch,
  begins: Int,
  top: Int,
  ends: Int,
  stride: Int,
) -> Bool {
  is_top(seen, watched, max(begins, top - 2 * stride), top, min(ends, top + 2 * stride))
}

spec fn is_whole_run(seen: Sky, watched: Watch, times: Timeline, run: Run) -> Bool {
  opaque
  plain_search.is_run_of(seen, watched, times, run)
    and (run.first == 0 or not happens(seen, watched, times.at(run.first - 1)))
    and (run.last + 1 == times.steps() or not happens(seen, watched, times.at(run.last + 1)))
}

// From `begins`, the margin rises with every minute up to `top`, and then it falls until `ends`.
spec fn is_top(seen: Sky, watched: Watch, begins: Int, top: Int, ends: Int) -> Bool {
  every later in begins..ends + 1 {
    every earlier in begins..later {
      (a, b) = (margin_of(seen, watched, earlier), margin_of(seen, watched, later))
      (later > top or a < b) and (earlier < top or a > b)
    }
  }
}
