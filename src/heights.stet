// Settles the height of an event that may have several peaks. This is the plain way, one step at a
// time.
//
// A crest is a step of a run that's higher than the one before, and no lower than the one after.
// The best step is one, but a sharp peak beside any other can be higher than the peak beside that.
import ./events { Event }
import ./sky { Sky }
import ./steady
import ./timeline { Run, Timeline }
import ./watch { Watch, happens, margin_of }

// Returns the event with its true height, given what `events.sharpen` made of the run.
pub fn settle(seen: Sky, event: Event, run: Run, times: Timeline) -> Event {
  require run.last < times.steps()
  proved require times.takes_in(run, event.begins, event.ends)

  claim is_same_but_for_peak(event, result)
  claim if event.is_real(seen, times) and event.tops_its_steps_at(seen, times, event.peak) {
    result.is_real(seen, times) and result.is_rightly_dated(seen, times)
  }

  if steady.is_steady(seen, event, times.minute(run.first), times.stride) {
    return Event { ..event, peak: event.begins }
  }

  try_crests(seen, event, run, times)
}

fn try_crests(seen: Sky, event: Event, run: Run, times: Timeline) -> Event {
  proved require run.last < times.steps() and times.takes_in(run, event.begins, event.ends)

  claim is_no_lower(seen, event, result)
  claim if event.is_real(seen, times) { result.peaks_at_its_top(seen, times.stride) }

  watched = event.watched
  var best = event, is_rising = true
  var margin = watch.margin_at(seen, watched, times.minute(run.first))
  for step in run.first..run.last + 1 {
    invariant is_no_lower(seen, event, best)
    invariant if step <= run.last {
      identical(margin, margin_of(seen, watched, times.at(step)))
        and is_rising == (step == run.first or rises_to(seen, watched, times, step))
    }

    invariant if happens(seen, watched, event.peak) {
      every crest in run.first..step {
        if is_crest(seen, watched, times, run, crest) { tops_humps_near(seen, best, times, crest) }
      }
    }

    next = if step < run.last {
      watch.margin_at(seen, watched, times.minute(step + 1))
    } else {
      margin
    }

    if is_rising and not next > margin { best = try_crest(seen, best, times, step) }
    (is_rising, margin) = (next > margin, next)
  }

  prove every top in event.begins..event.ends + 1 {
    if events.is_hump(seen, watched, event.begins, top, event.ends, times.stride) {
      any crest in run.first..run.last + 1 {
        is_crest(seen, watched, times, run, crest) and (top - times.at(crest)).abs() < times.stride
      }
    }
  } by {
    a_hump_has_a_crest(seen, event, run, times, top)
  }

  best
}

// Climbs from one of the event's steps, and moves its peak there if that's higher.
fn try_crest(seen: Sky, event: Event, times: Timeline, step: Size) -> Event {
  claim is_no_lower(seen, event, result)
  claim if happens(seen, event.watched, event.peak) { tops_humps_near(seen, result, times, step) }

  (watched, start) = (event.watched, times.minute(step))
  margin = watch.margin_at(seen, watched, start)
  peak = events.climb(seen, watched, start, margin, times.stride, event.begins, event.ends)
  if watch.margin_at(seen, watched, peak) > watch.margin_at(seen, watched, event.peak) {
    Event { ..event, peak }
  } else {
    event
  }
}

// One of the two steps around a hump's top is a crest, since the next ones out are on its sides.
proof fn a_hump_has_a_crest(seen: Sky, event: Event, run: Run, times: Timeline, top: Int) {
  require run.last < times.steps(), times.takes_in(run, event.begins, event.ends)
  require event.begins <= top <= event.ends

  claim if events.is_hump(seen, event.watched, event.begins, top, event.ends, times.stride) {
    any crest in run.first..run.last + 1 {
      is_crest(seen, event.watched, times, run, crest)
        and (top - times.at(crest)).abs() < times.stride
    }
  }

  if not events.is_hump(seen, event.watched, event.begins, top, event.ends, times.stride) { return }
  before = (top - times.first) / times.stride
  prove times.at(before) <= top <= times.at(before + 1)
  prove times.at(before) - times.at(before - 1) <= times.stride
  prove times.at(before + 1) - times.at(before) <= times.stride
  prove times.at(before + 2) - times.at(before + 1) <= times.stride
}

// What the claims above mean.

pub spec fn is_same_but_for_peak(event: Event, moved: Event) -> Bool {
  (moved.watched, moved.begins, moved.ends) == (event.watched, event.begins, event.ends)
    and (moved.began_earlier, moved.ends_later) == (event.began_earlier, event.ends_later)
}

// Its peak has only moved to a greater minute.
spec fn is_no_lower(seen: Sky, event: Event, moved: Event) -> Bool {
  is_same_but_for_peak(event, moved)
    and (moved.peak == event.peak
      or margin_of(seen, event.watched, moved.peak) > margin_of(seen, event.watched, event.peak))
}

spec fn rises_to(seen: Sky, watched: Watch, times: Timeline, step: Int) -> Bool {
  margin_of(seen, watched, times.at(step)) > margin_of(seen, watched, times.at(step - 1))
}

spec fn is_crest(seen: Sky, watched: Watch, times: Timeline, run: Run, step: Int) -> Bool {
  (step == run.first or rises_to(seen, watched, times, step))
    and (step == run.last or not rises_to(seen, watched, times, step + 1))
}

// The peak is as high as any hump whose top is less than a stride from the step.
spec fn tops_humps_near(seen: Sky, event: Event, times: Timeline, step: Int) -> Bool {
  every top in event.begins..event.ends + 1 {
    if events.is_hump(seen, event.watched, event.begins, top, event.ends, times.stride)
        and (top - times.at(step)).abs() < times.stride {
      margin_of(seen, event.watched, top) <= margin_of(seen, event.watched, event.peak)
    }
  }
}
