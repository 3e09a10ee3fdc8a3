// Turns the steps at which a search saw something into events, timed to the minute.
import parallel
import ./calendar { Minute }
import ./plain_search
import ./sky { Sky }
import ./timeline { Run, Timeline }
import ./watch { Watch }

// It's happening in the minutes `begins` and `ends`, and is at its height in `peak`.
pub data Event {
  watched: Watch,
  begins: Minute,
  peak: Minute,
  ends: Minute,
  began_earlier: Bool,  // it was under way before the timeline's first minute
  ends_later: Bool,     // it goes on after the timeline's last minute
} where begins <= peak <= ends

// Returns the events in the order of their peaks. Those that tie are in the order of `watches`.
// This is the plain way to find them, one date at a time.
pub fn find(seen: Sky, watches: [Watch], times: Timeline) -> List<Event> {
  claim every i in 1..result.size { result[i - 1].peak <= result[i].peak }

  found = plain_search.search(seen, watches, times)
  var events = List<Event>()
  for index, watched in watches {
    events.append(parallel.map(found[index], run => {
      sharpen(watched, run, times, minute => watch.margin_at(seen, watched, minute))
    }))
  }

  events.sort_by_int(event => event.peak)
  events
}

pub fn sharpen(watched: Watch, run: Run, times: Timeline, margin_at: fn(Int) -> F64) -> Event {
  require run.last < times.steps()

  // An event takes in all of its run's steps and no others, so two runs never make the same event.
  claim result.begins <= times.minute(run.first) and result.ends >= times.minute(run.last)
  claim if run.first > 0 { result.begins > times.minute(run.first - 1) }
  claim if run.last + 1 < times.steps() { result.ends < times.minute(run.last + 1) }
  claim times.first <= result.begins and result.ends <= times.last

  is_at_start = run.first == 0
  is_at_end = run.last + 1 == times.steps()
  begins = if is_at_start {
    times.first
  } else {
    edge(times.minute(run.first), times.minute(run.first - 1), margin_at)
  }

  ends = if is_at_end {
    times.last
  } else {
    edge(times.minute(run.last), times.minute(run.last + 1), margin_at)
  }

  Event {
    watched,
    begins,
    peak: climb(times.minute(run.peak), run.margin, times.stride, begins, ends, margin_at),
    ends,
    began_earlier: is_at_start and margin_at(begins - 1) >= 0.0,
    ends_later: is_at_end and margin_at(ends + 1) >= 0.0,
  }
}

// Bisects between a minute that's inside an event and one that's outside it, on either side, and
// returns the event's outermost minute.
fn edge(inside: Minute, outside: Minute, margin_at: fn(Int) -> F64) -> Minute {
  require inside != outside

  claim inside <= result < outside or outside < result <= inside

  var near = inside, far = outside
  while (far - near).abs() > 1 {
    invariant inside <= near < far <= outside or outside <= far < near <= inside

    middle = (near + far) / 2
    if margin_at(middle) >= 0.0 { near = middle } else { far = middle }
  }

  near
}

// Finds the minute with the greatest margin, which is less than a stride from the best step's.
fn climb(
  start: Minute,
  margin: F64,
  stride: Int,
  begins: Minute,
  ends: Minute,
  margin_at: fn(Int) -> F64,
) -> Minute {
  require begins <= start <= ends

  claim begins <= result <= ends

  var peak = start, best = margin, reach = stride
  while reach > 1 {
    reach = reach.ceil_div(2)
    for minute in [peak - reach, peak + reach] {
      if not begins <= minute <= ends { continue }
      there = margin_at(minute)
      if there > best { (peak, best) = (minute, there) }
    }
  }

  peak
}
