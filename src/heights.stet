// Chooses the minute that an event is dated at, its height. This is the plain way, one step at a
// time.
//
// A crest is a step of a run that's higher than the one before, and no lower than the one after. A
// climb goes from a crest to the peak beside it, which is a minute. The height is the highest of
// those peaks, unless the event is a steady conjunction.
import ./calendar { Minute }
import ./extents { Extent }
import ./plain_search
import ./sky { Sky }
import ./steady
import ./timeline { Run, Timeline }
import ./watch { Watch, happens, margin_of }

// Returns the height of the event that has this extent and these steps.
pub fn choose(sky: Sky, extent: Extent, run: Run, times: Timeline) -> Minute {
  require run.last < times.steps()
  proved require times.takes_in(run, extent.begins, extent.ends)

  claim extent.begins <= result <= extent.ends
  claim if plain_search.is_whole_run(sky, extent.watched, times, run)
      and extent.is_real(sky, times) {
    happens(sky, extent.watched, result) and is_rightly_dated(sky, extent, times, result)
  }

  peak = peak_by_best_step(sky, extent, run, times)
  if steady.is_steady(sky, extent, peak, times.minute(run.first), times.stride) {
    return extent.begins
  }

  try_crests(sky, extent, run, times, peak)
}

// This is usually the height, but a sharp peak beside a lower crest can be higher.
pub fn peak_by_best_step(sky: Sky, extent: Extent, run: Run, times: Timeline) -> Minute {
  require run.last < times.steps()
  proved require times.takes_in(run, extent.begins, extent.ends)

  claim extent.begins <= result <= extent.ends
  claim if plain_search.is_whole_run(sky, extent.watched, times, run) {
    happens(sky, extent.watched, result) and tops_its_steps(sky, extent, times, result)
  }

  prove every top in extent.begins..extent.ends + 1 {
    if plain_search.is_whole_run(sky, extent.watched, times, run)
        and is_only_peak(sky, extent.watched, extent.begins, top, extent.ends) {
      times.at(run.peak - 1) < top < times.at(run.peak + 1)
    }
  }

  climb(sky, extent, times.minute(run.peak), times.stride)
}

// Climbs from each crest, and returns the highest peak. That's `peak` unless another is higher.
fn try_crests(sky: Sky, extent: Extent, run: Run, times: Timeline, peak: Minute) -> Minute {
  proved require run.last < times.steps() and times.takes_in(run, extent.begins, extent.ends)
  proved require extent.begins <= peak <= extent.ends

  claim is_no_lower(sky, extent, peak, result)
  claim if happens(sky, extent.watched, peak) { tops_wide_peaks(sky, extent, times.stride, result) }

  watched = extent.watched
  var best = peak, is_rising = true
  var margin = watch.margin_at(sky, watched, times.minute(run.first))
  for step in run.first..run.last + 1 {
    invariant is_no_lower(sky, extent, peak, best)
    invariant if step <= run.last {
      identical(margin, margin_of(sky, watched, times.at(step)))
        and is_rising == (step == run.first or rises_to(sky, watched, times, step))
    }

    invariant if happens(sky, watched, peak) {
      every crest in run.first..step {
        if is_crest(sky, watched, times, run, crest) {
          tops_wide_peaks_near(sky, extent, times, crest, best)
        }
      }
    }

    next = if step < run.last {
      watch.margin_at(sky, watched, times.minute(step + 1))
    } else {
      margin
    }

    if is_rising and not next > margin { best = try_crest(sky, extent, times, step, best) }
    (is_rising, margin) = (next > margin, next)
  }

  prove every top in extent.begins..extent.ends + 1 {
    if is_wide_peak(sky, extent, times.stride, top) {
      any crest in run.first..run.last + 1 {
        is_crest(sky, watched, times, run, crest) and (top - times.at(crest)).abs() < times.stride
      }
    }
  } by {
    a_wide_peak_has_a_crest(sky, extent, run, times, top)
  }

  best
}

// Climbs from one of the event's steps, and returns where that leads if it's higher than `best`.
fn try_crest(sky: Sky, extent: Extent, times: Timeline, step: Size, best: Minute) -> Minute {
  proved require extent.begins <= best <= extent.ends

  claim is_no_lower(sky, extent, best, result)
  claim if happens(sky, extent.watched, best) {
    tops_wide_peaks_near(sky, extent, times, step, result)
  }

  peak = climb(sky, extent, times.minute(step), times.stride)
  if watch.margin_at(sky, extent.watched, peak) > watch.margin_at(sky, extent.watched, best) {
    peak
  } else {
    best
  }
}

// Finds a peak that's less than a stride from `start`.
fn climb(sky: Sky, extent: Extent, start: Minute, stride: Int) -> Minute {
  require extent.begins <= start <= extent.ends

  claim is_no_lower(sky, extent, start, result)
  claim every top in extent.begins..extent.ends + 1 {
    if is_wide_peak(sky, extent, stride, top) and (top - start).abs() < stride { result == top }
  }

  var peak = start, best = watch.margin_at(sky, extent.watched, start), reach = stride
  while reach > 1 {
    invariant is_no_lower(sky, extent, start, peak)
    invariant identical(best, margin_of(sky, extent.watched, peak))
    invariant every top in extent.begins..extent.ends + 1 {
      if is_wide_peak(sky, extent, stride, top) and (top - start).abs() < stride {
        (top - peak).abs() < reach
      }
    }

    reach = reach.ceil_div(2)
    for minute in [peak - reach, peak + reach] {
      if not extent.begins <= minute <= extent.ends { continue }
      there = watch.margin_at(sky, extent.watched, minute)
      if there > best { (peak, best) = (minute, there) }
    }
  }

  peak
}

// One of the two steps around a wide peak is a crest, since the next ones out are on its sides.
proof fn a_wide_peak_has_a_crest(sky: Sky, extent: Extent, run: Run, times: Timeline, top: Int) {
  require run.last < times.steps(), times.takes_in(run, extent.begins, extent.ends)
  require extent.begins <= top <= extent.ends

  claim if is_wide_peak(sky, extent, times.stride, top) {
    any crest in run.first..run.last + 1 {
      is_crest(sky, extent.watched, times, run, crest)
        and (top - times.at(crest)).abs() < times.stride
    }
  }

  if not is_wide_peak(sky, extent, times.stride, top) { return }
  before = (top - times.first) / times.stride
  prove times.at(before) <= top <= times.at(before + 1)
  prove times.at(before) - times.at(before - 1) <= times.stride
  prove times.at(before + 1) - times.at(before) <= times.stride
  prove times.at(before + 2) - times.at(before + 1) <= times.stride
}

// What the claims above mean.

// A steady conjunction is dated as it begins. Any other event is dated at its top, unless its first
// minute is within the allowance of the best that its steps lead to.
pub spec fn is_rightly_dated(sky: Sky, extent: Extent, times: Timeline, height: Int) -> Bool {
  opaque
  is_tied = extent.watched is :conjunction(_, _)
    and height == extent.begins
    and any best in extent.begins..extent.ends + 1 {
      tops_its_steps(sky, extent, times, best)
        and steady.is_as_close(sky, extent, best, extent.begins)
    }

  (not steady.keeps_its_gap(sky, extent) or height == extent.begins)
    and (is_tied or tops_wide_peaks(sky, extent, times.stride, height))
}

// No step of the event is greater than this minute. If the event has only one peak, this is it.
spec fn tops_its_steps(sky: Sky, extent: Extent, times: Timeline, minute: Int) -> Bool {
  (every step in 0..times.steps() {
    if extent.begins <= times.at(step) <= extent.ends {
      margin_of(sky, extent.watched, times.at(step)) <= margin_of(sky, extent.watched, minute)
    }
  })
    and every top in extent.begins..extent.ends + 1 {
      if is_only_peak(sky, extent.watched, extent.begins, top, extent.ends) { minute == top }
    }
}

// However many peaks the event has, this minute is as high as each that's wide enough.
spec fn tops_wide_peaks(sky: Sky, extent: Extent, stride: Int, minute: Int) -> Bool {
  every top in extent.begins..extent.ends + 1 {
    if is_wide_peak(sky, extent, stride, top) {
      margin_of(sky, extent.watched, top) <= margin_of(sky, extent.watched, minute)
    }
  }
}

// The same, for the peaks that are less than a stride from the step.
spec fn tops_wide_peaks_near(
  sky: Sky,
  extent: Extent,
  times: Timeline,
  step: Int,
  minute: Int,
) -> Bool {
  every top in extent.begins..extent.ends + 1 {
    if is_wide_peak(sky, extent, times.stride, top)
        and (top - times.at(step)).abs() < times.stride {
      margin_of(sky, extent.watched, top) <= margin_of(sky, extent.watched, minute)
    }
  }
}

// The event grows for two strides up to `top` and shrinks for two after, or as far as it goes.
spec fn is_wide_peak(sky: Sky, extent: Extent, stride: Int, top: Int) -> Bool {
  (from, to) = (max(extent.begins, top - 2 * stride), min(extent.ends, top + 2 * stride))
  is_only_peak(sky, extent.watched, from, top, to)
}

// The margin rises with every minute from `from` up to `top`, and then it falls until `to`.
spec fn is_only_peak(sky: Sky, watched: Watch, from: Int, top: Int, to: Int) -> Bool {
  every later in from..to + 1 {
    every earlier in from..later {
      (a, b) = (margin_of(sky, watched, earlier), margin_of(sky, watched, later))
      (later > top or a < b) and (earlier < top or a > b)
    }
  }
}

// `moved` is the same minute as `start`, or else a greater minute of the event.
spec fn is_no_lower(sky: Sky, extent: Extent, start: Int, moved: Int) -> Bool {
  moved == start
    or (extent.begins <= moved <= extent.ends
      and margin_of(sky, extent.watched, moved) > margin_of(sky, extent.watched, start))
}

spec fn rises_to(sky: Sky, watched: Watch, times: Timeline, step: Int) -> Bool {
  margin_of(sky, watched, times.at(step)) > margin_of(sky, watched, times.at(step - 1))
}

spec fn is_crest(sky: Sky, watched: Watch, times: Timeline, run: Run, step: Int) -> Bool {
  (step == run.first or rises_to(sky, watched, times, step))
    and (step == run.last or not rises_to(sky, watched, times, step + 1))
}
