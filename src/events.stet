// Turns the steps at which a search saw something into events, timed to the minute. Each
// run of steps is given its extent, and then its height.
import parallel
import ./calendar { Minute }
import ./extents { Extent }
import ./heights
import ./plain_search
import ./sky { Sky }
import ./timeline { Run, Timeline }
import ./watch { Watch, happens }

// It's happening in the minutes `begins` and `ends`, and is at its height in `peak`.
pub data Event {
  watched: Watch,
  begins: Minute,
  peak: Minute,
  ends: Minute,
  began_earlier: Bool,  // it was under way before the timeline's first minute
  ends_later: Bool,     // it goes on after the timeline's last minute
} where begins <= peak <= ends

pub fn Event.new(extent: Extent, peak: Minute) -> Event {
  Extent { watched, begins, ends, began_earlier, ends_later } = extent
  Event { watched, begins, peak, ends, began_earlier, ends_later }
}

pub fn Event.extent(self) -> Extent {
  // The claims on an event speak of its extent, so that has to be the event's own.
  claim (result.watched, result.begins, result.ends) == (@watched, @begins, @ends)
  claim (result.began_earlier, result.ends_later) == (@began_earlier, @ends_later)

  Event { watched, begins, ends, began_earlier, ends_later, .. } = self
  Extent { watched, begins, ends, began_earlier, ends_later }
}

// Returns the events in the order of their peaks. Those that tie are in the order of `watches`.
// This is the plain way to find them, one date at a time.
pub fn find(sky: Sky, watches: [Watch], times: Timeline) -> List<Event> {
  claim every i in 1..result.size { result[i - 1].peak <= result[i].peak }

  // Nothing is made up.
  claim every event in result { watches.has(event.watched) and event.is_right(sky, times) }

  // Whatever is happening at a step is in exactly one event, if it's watched once.
  claim every watched: Watch {
    every step in 0..times.steps() {
      result.count(event => event.covers(watched, times.at(step)))
        == if happens(sky, watched, times.at(step)) { watches.count_of(watched) } else { 0 }
    }
  }

  var events = List<Event>()
  for index, runs in plain_search.search(sky, watches, times) {
    invariant every event in events { watches.has(event.watched) and event.is_right(sky, times) }

    events.append(events_of_watch(sky, watches[index], runs, times))
  }

  events.sort_by_int(event => event.peak)
  events
}

fn events_of_watch(sky: Sky, watched: Watch, runs: [Run], times: Timeline) -> List<Event> {
  proved require plain_search.are_runs_of(sky, watched, times, runs, times.steps())

  claim every event in result { event.watched == watched and event.is_right(sky, times) }
  claim every other: Watch {
    every step in 0..times.steps() {
      result.count(event => event.covers(other, times.at(step)))
        == Int(other == watched and happens(sky, watched, times.at(step)))
    }
  }

  events = events_of_runs(sky, watched, runs, times)
  prove every i, event in events {
    every step in 0..times.steps() {
      event.covers(watched, times.at(step)) == (runs[i].first <= step <= runs[i].last)
    }
  }

  prove every j in 0..events.size {
    every i in 0..j { events[i].ends < events[j].begins }
  }

  events
}

fn events_of_runs(sky: Sky, watched: Watch, runs: [Run], times: Timeline) -> List<Event> {
  proved require every run in runs { plain_search.is_whole_run(sky, watched, times, run) }

  claim result.size == runs.size
  claim every i, event in result {
    event.watched == watched and times.takes_in(runs[i], event.begins, event.ends)
  }

  claim every event in result { event.is_right(sky, times) }

  parallel.filled_by(runs.size, i => {
    extent = Extent.of(sky, watched, runs[i], times)
    Event(extent, heights.choose(sky, extent, runs[i], times))
  })
}

// What the claims above mean.

pub spec fn Event.covers(self, watched: Watch, minute: Int) -> Bool {
  @watched == watched and @begins <= minute <= @ends
}

// It's in the timeline, has a step, and is rightly timed.
pub spec fn Event.is_right(self, sky: Sky, times: Timeline) -> Bool {
  opaque
  times.first <= @begins
    and @ends <= times.last
    and (any step in 0..times.steps() { @begins <= times.at(step) <= @ends })
    and @extent().is_real(sky, times)
    and happens(sky, @watched, @peak)
    and heights.is_rightly_dated(sky, @extent(), times, @peak)
}
