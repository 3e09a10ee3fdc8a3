// Chooses the minute that an event is dated at, its height. This is the plain way, one step at a
// time.
//
// A crest is a step of a run that's higher than the one before, and no lower than the one after. A
// climb goes from a crest to the peak beside it, which is a minute. The height is the highest of
// those peaks, unless the event is a steady conjunction.
import ./calendar { Minute }
import ./extents { Extent }
import ./plain_search
import ./sky { Sky }
import ./steady
import ./timeline { Run, Timeline }
import ./watch { Watch, happens, margin_of }

// Returns the height of the event that has this extent and these steps.
pub fn choose(seen: Sky, extent: Extent, run: Run, times: Timeline) -> Minute {
  require run.last < times.steps()
  proved require times.takes_in(run, extent.begins, extent.ends)

  claim extent.begins <= result <= extent.ends
  claim if plain_search.is_whole_run(seen, extent.watched, times, run)
      and extent.is_real(seen, times) {
    happens(seen, extent.watched, result) and is_rightly_dated(seen, extent, times, result)
  }

  peak = peak_by_best_step(seen, extent, run, times)
  if steady.is_steady(seen, extent, peak, times.minute(run.first), times.stride) {
    return extent.begins
  }

  try_crests(seen, extent, run, times, peak)
}

// This is usually the height, but a sharp peak beside a lower crest can be higher.
pub fn peak_by_best_step(seen: Sky, extent: Extent, run: Run, times: Timeline) -> Minute {
  require run.last < times.steps()
  proved require times.takes_in(run, extent.begins, extent.ends)

  claim extent.begins <= result <= extent.ends
  claim if plain_search.is_whole_run(seen, extent.watched, times, run) {
    happens(seen, extent.watched, result) and tops_its_steps(seen, extent, times, result)
  }

  prove every top in extent.begins..extent.ends + 1 {
    if plain_search.is_whole_run(seen, extent.watched, times, run)
        and is_only_peak(seen, extent.watched, extent.begins, top, extent.ends) {
      times.at(run.peak - 1) < top < times.at(run.peak + 1)
    }
  }

  climb(seen, extent, times.minute(run.peak), times.stride)
}

// Climbs from each crest, and returns the highest peak. That's `peak` unless another is higher.
fn try_crests(seen: Sky, extent: Extent, run: Run, times: Timeline, peak: Minute) -> Minute {
  proved require run.last < times.steps() and times.takes_in(run, extent.begins, extent.ends)
  proved require extent.begins <= peak <= extent.ends

  claim is_no_lower(seen, extent, peak, result)
  claim if happens(seen, extent.watched, peak) {
    tops_wide_peaks(seen, extent, times.stride, result)
  }

  watched = extent.watched
  var best = peak, is_rising = true
  var margin = watch.margin_at(seen, watched, times.minute(run.first))
  for step in run.first..run.last + 1 {
    invariant is_no_lower(seen, extent, peak, best)
    invariant if step <= run.last {
      identical(margin, margin_of(seen, watched, times.at(step)))
        and is_rising == (step == run.first or rises_to(seen, watched, times, step))
    }

    invariant if happens(seen, watched, peak) {
      every crest in run.first..step {
        if is_crest(seen, watched, times, run, crest) {
          tops_wide_peaks_near(seen, extent, times, crest, best)
        }
      }
    }

    next = if step < run.last {
      watch.margin_at(seen, watched, times.minute(step + 1))
    } else {
      margin
    }

    if is_rising and not next > margin { best = try_crest(seen, extent, times, step, best) }
    (is_rising, margin) = (next > margin, next)
  }

  prove every top in extent.begins..extent.ends + 1 {
    if is_wide_peak(seen, extent, times.stride, top) {
      any crest in run.first..run.last + 1 {
        is_crest(seen, watched, times, run, crest) and (top - times.at(crest)).abs() < times.stride
      }
    }
  } by {
    a_wide_peak_has_a_crest(seen, extent, run, times, top)
  }

  best
}

// Climbs from one of the event's steps, and returns where that leads if it's higher than `best`.
fn try_crest(seen: Sky, extent: Extent, times: Timeline, step: Size, best: Minute) -> Minute {
  proved require extent.begins <= best <= extent.ends

  claim is_no_lower(seen, extent, best, result)
  claim if happens(seen, extent.watched, best) {
    tops_wide_peaks_near(seen, extent, times, step, result)
  }

  peak = climb(seen, extent, times.minute(step), times.stride)
  if watch.margin_at(seen, extent.watched, peak) > watch.margin_at(seen, extent.watched, best) {
    peak
  } else {
    best
  }
}

// Finds a peak that's less than a stride from `start`.
fn climb(seen: Sky, extent: Extent, start: Minute, stride: Int) -> Minute {
  require extent.begins <= start <= extent.ends

  claim is_no_lower(seen, extent, start, result)
  claim every top in extent.begins..extent.ends + 1 {
    if is_wide_peak(seen, extent, stride, top) and (top - start).abs() < stride { result == top }
  }

  var peak = start, best = watch.margin_at(seen, extent.watched, start), reach = stride
  while reach > 1 {
    invariant is_no_lower(seen, extent, start, peak)
    invariant identical(best, margin_of(seen, extent.watched, peak))
    invariant every top in extent.begins..extent.ends + 1 {
      if is_wide_peak(seen, extent, stride, top) and (top - start).abs() < stride {
        (top - peak).abs() < reach
      }
    }

    reach = reach.ceil_div(2)
    for minute in [peak - reach, peak + reach] {
      if not extent.begins <= minute <= extent.ends { continue }
      there = watch.margin_at(seen, extent.watched, minute)
      if there > best { (peak, best) = (minute, there) }
    }
  }

  peak
}

// One of the two steps around a wide peak is a crest, since the next ones out are on its sides.
proof fn a_wide_peak_has_a_crest(seen: Sky, extent: Extent, run: Run, times: Timeline, top: Int) {
  require run.last < times.steps(), times.takes_in(run, extent.begins, extent.ends)
  require extent.begins <= top <= extent.ends

  claim if is_wide_peak(seen, extent, times.stride, top) {
    any crest in run.first..run.last + 1 {
      is_crest(seen, extent.watched, times, run, crest)
        and (top - times.at(crest)).abs() < times.stride
    }
  }

  if not is_wide_peak(seen, extent, times.stride, top) { return }
  before = (top - times.first) / times.stride
  prove times.at(before) <= top <= times.at(before + 1)
  prove times.at(before) - times.at(before - 1) <= times.stride
  prove times.at(before + 1) - times.at(before) <= times.stride
  prove times.at(before + 2) - times.at(before + 1) <= times.stride
}

// What the claims above mean.

// A steady conjunction is dated as it begins. Any other event is dated at its top, unless its first
// minute is within the allowance of the best that its steps lead to.
pub spec fn is_rightly_dated(seen: Sky, extent: Extent, times: Timeline, height: Int) -> Bool {
  opaque
  is_tied = extent.watched is :conjunction(_, _)
    and height == extent.begins
    and any best in extent.begins..extent.ends + 1 {
      tops_its_steps(seen, extent, times, best)
        and steady.is_as_close(seen, extent, best, extent.begins)
    }

  (not steady.keeps_its_gap(seen, extent) or height == extent.begins)
    and (is_tied or tops_wide_peaks(seen, extent, times.stride, height))
}

// No step of the event is greater than this minute. If the event has only one peak, this is it.
spec fn tops_its_steps(seen: Sky, extent: Extent, times: Timeline, minute: Int) -> Bool {
  (every step in 0..times.steps() {
    if extent.begins <= times.at(step) <= extent.ends {
      margin_of(seen, extent.watched, times.at(step)) <= margin_of(seen, extent.watched, minute)
    }
  })
    and every top in extent.begins..extent.ends + 1 {
      if is_only_peak(seen, extent.watched, extent.begins, top, extent.ends) { minute == top }
    }
}

// However many peaks the event has, this minute is as high as each that's wide enough.
spec fn tops_wide_peaks(seen: Sky, extent: Extent, stride: Int, minute: Int) -> Bool {
  every top in extent.begins..extent.ends + 1 {
    if is_wide_peak(seen, extent, stride, top) {
      margin_of(seen, extent.watched, top) <= margin_of(seen, extent.watched, minute)
    }
  }
}

// The same, for the peaks that are less than a stride from the step.
spec fn tops_wide_peaks_near(
  seen: Sky,
  extent: Extent,
  times: Timeline,
  step: Int,
  minute: Int,
) -> Bool {
  every top in extent.begins..extent.ends + 1 {
    if is_wide_peak(seen, extent, times.stride, top)
        and (top - times.at(step)).abs() < times.stride {
      margin_of(seen, extent.watched, top) <= margin_of(seen, extent.watched, minute)
    }
  }
}

// The event grows for two strides up to `top` and shrinks for two after, or as far as it goes.
spec fn is_wide_peak(seen: Sky, extent: Extent, stride: Int, top: Int) -> Bool {
  (from, to) = (max(extent.begins, top - 2 * stride), min(extent.ends, top + 2 * stride))
  is_only_peak(seen, extent.watched, from, top, to)
}

// The margin rises with every minute from `from` up to `top`, and then it falls until `to`.
spec fn is_only_peak(seen: Sky, watched: Watch, from: Int, top: Int, to: Int) -> Bool {
  every later in from..to + 1 {
    every earlier in from..later {
      (a, b) = (margin_of(seen, watched, earlier), margin_of(seen, watched, later))
      (later > top or a < b) and (earlier < top or a > b)
    }
  }
}

// `moved` is the same minute as `start`, or else a greater minute of the event.
spec fn is_no_lower(seen: Sky, extent: Extent, start: Int, moved: Int) -> Bool {
  moved == start
    or (extent.begins <= moved <= extent.ends
      and margin_of(seen, extent.watched, moved) > margin_of(seen, extent.watched, start))
}

spec fn rises_to(seen: Sky, watched: Watch, times: Timeline, step: Int) -> Bool {
  margin_of(seen, watched, times.at(step)) > margin_of(seen, watched, times.at(step - 1))
}

spec fn is_crest(seen: Sky, watched: Watch, times: Timeline, run: Run, step: Int) -> Bool {
  (step == run.first or rises_to(seen, watched, times, step))
    and (step == run.last or not rises_to(seen, watched, times, step + 1))
}
