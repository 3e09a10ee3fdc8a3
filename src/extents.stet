// When an event begins and ends, to the minute. This is the plain way to find that, from the steps
// at which it was happening.
import ./calendar { Minute }
import ./plain_search
import ./sky { Sky }
import ./timeline { Run, Timeline }
import ./watch { Watch, happens }

// An event whose height hasn't been chosen. It's happening in the minutes `begins` and `ends`.
pub data Extent {
  watched: Watch,
  begins: Minute,
  ends: Minute,
  began_earlier: Bool,  // it was under way before the timeline's first minute
  ends_later: Bool,     // it goes on after the timeline's last minute
} where begins <= ends

pub fn Extent.of(sky: Sky, watched: Watch, run: Run, times: Timeline) -> Extent {
  require run.last < times.steps()

  claim result.watched == watched and times.takes_in(run, result.begins, result.ends)
  claim if plain_search.is_whole_run(sky, watched, times, run) { result.is_real(sky, times) }

  is_at_start = run.first == 0
  is_at_end = run.last + 1 == times.steps()
  begins = if is_at_start {
    times.first
  } else {
    edge(sky, watched, times.minute(run.first), times.minute(run.first - 1))
  }

  ends = if is_at_end {
    times.last
  } else {
    edge(sky, watched, times.minute(run.last), times.minute(run.last + 1))
  }

  Extent {
    watched,
    begins,
    ends,
    began_earlier: is_at_start and watch.margin_at(sky, watched, begins - 1) >= 0.0,
    ends_later: is_at_end and watch.margin_at(sky, watched, ends + 1) >= 0.0,
  }
}

// Bisects between a minute that's inside an event and one that's outside it, on either side, and
// returns the event's outermost minute.
fn edge(sky: Sky, watched: Watch, inside: Minute, outside: Minute) -> Minute {
  require inside != outside

  claim inside <= result < outside or outside < result <= inside
  claim if happens(sky, watched, inside) and not happens(sky, watched, outside) {
    happens(sky, watched, result)
      and not happens(sky, watched, if inside < outside { result + 1 } else { result - 1 })
  }

  var near = inside, far = outside
  while (far - near).abs() > 1 {
    invariant inside <= near < far <= outside or outside <= far < near <= inside
    invariant far == outside or not happens(sky, watched, far)

    middle = (near + far) / 2
    if watch.margin_at(sky, watched, middle) >= 0.0 { near = middle } else { far = middle }
  }

  near
}

// It's happening at both of the minutes that it gives. It isn't in the minute before it begins or
// the one after it ends, unless it says that the timeline cuts it off there.
pub spec fn Extent.is_real(self, sky: Sky, times: Timeline) -> Bool {
  happens(sky, @watched, @begins)
    and happens(sky, @watched, @ends)
    and @began_earlier == happens(sky, @watched, @begins - 1)
    and @ends_later == happens(sky, @watched, @ends + 1)
    and (not @began_earlier or @begins == times.first)
    and (not @ends_later or @ends == times.last)
}
