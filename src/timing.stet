// Times a block of runs to the minute, side by side. Each lane tries the minutes that
// `events.sharpen` would, and makes the same decisions about them.
import ./forecast { Forecast, Lookout }
import ./rows { Count, Row }
import ./timeline { Run, Timeline }

// The minutes of a block of events, and room to find them.
pub type Timer {
  pub readonly begins: Row = rows.zeros,
  pub readonly peaks: Row = rows.zeros,
  pub readonly ends: Row = rows.zeros,
  search: Search = Search {},
}

pub fn Timer.new() -> Timer { Timer {} }

// None of the runs may have the timeline's first or last step.
pub simd fn Timer.sharpen(
  edit self,
  lookout: Lookout,
  times: Timeline,
  runs: [Run],
  edit ahead: Forecast,
) {
  require 1 <= runs.size <= rows.block_size

  count = runs.size
  rows.fill(edit @begins, count, k => F64(times.first + runs[k].first * times.stride))
  rows.fill(edit @peaks, count, k => F64(times.first + runs[k].peak * times.stride))
  rows.fill(edit @ends, count, k => F64(times.first + runs[k].last * times.stride))
  if times.stride == 1 { return }

  // One forecast does for the whole of a short event.
  stride = F64(times.stride)
  spread = stride + rows.greatest(count, k => max(@peaks[k] - @begins[k], @ends[k] - @peaks[k]))
  is_short = spread <= lookout.reach
  ahead.center_on(lookout, if is_short { @peaks } else { @begins }, count)
  doubt = ahead.doubt(lookout, if is_short { spread } else { stride })
  @search.edges(lookout, ahead, doubt, times, -stride, count, edit @begins)
  if is_short {
    @search.edges(lookout, ahead, doubt, times, stride, count, edit @ends)
  } else {
    ahead.center_on(lookout, @ends, count)
    @search.edges(lookout, ahead, ahead.doubt(lookout, stride), times, stride, count, edit @ends)
    ahead.center_on(lookout, @peaks, count)
  }

  @search.climb(lookout, ahead, times.stride, @begins, @ends, count, edit @peaks)
}

type Search {
  minutes: Row = rows.zeros,  // the ones that are being tried
  scores: Row = rows.zeros,
  outside: Row = rows.zeros,
  starts: Row = rows.zeros,
  best: Row = rows.zeros,
}

// Bisects between each minute of `inside` and the step that's `outward` of it, and leaves the
// events' outermost minutes in `inside`. A lane that's finished tries one of its two minutes again.
simd fn Search.edges(
  edit self,
  lookout: Lookout,
  ahead: Forecast,
  doubt: F64,
  times: Timeline,
  outward: F64,
  count: Count,
  edit inside: Row,
) {
  last = F64(times.last)
  rows.each(count, k => {
    @outside[k] = if inside[k] + outward < last { inside[k] + outward } else { last }
  })

  for _ in 0..u64(times.stride - 1).bit_width() {
    rows.each(count, k => {
      @minutes[k] = inside[k] + (0.5 * (@outside[k] - inside[k])).floor()
    })

    ahead.score(lookout, @minutes, count, edit @scores)
    if rows.any(count, k => not @scores[k].abs() > doubt) {
      for k in 0..count {
        if not @scores[k].abs() > doubt { @scores[k] = lookout.margin(@minutes[k]) }
      }
    }

    rows.each(count, k => {
      is_inside = @scores[k] >= 0.0
      inside[k] = if is_inside { @minutes[k] } else { inside[k] }
      @outside[k] = if is_inside { @outside[k] } else { @minutes[k] }
    })
  }
}

// Moves each of `peaks` from the best step to the best minute. The forecast is centered on them.
simd fn Search.climb(
  edit self,
  lookout: Lookout,
  ahead: Forecast,
  stride: Int,
  begins: Row,
  ends: Row,
  count: Count,
  edit peaks: Row,
) {
  // Rounding each reach up adds less than a minute to their sum.
  doubt = 2.0 * ahead.doubt(lookout, F64(stride + u64(stride).bit_width()))
  ahead.score(lookout, peaks, count, edit @best)
  var reach = stride
  while reach > 1 {
    reach = reach.ceil_div(2)
    @starts = peaks
    for offset in [F64(-reach), F64(reach)] {
      rows.each(count, k => { @minutes[k] = @starts[k] + offset })
      ahead.score(lookout, @minutes, count, edit @scores)
      is_close = rows.any(count, k => {
        is_within = (begins[k] <= @minutes[k]) & (@minutes[k] <= ends[k])
        gain = @scores[k] - @best[k]
        is_higher = is_within & (gain > doubt)
        peaks[k] = if is_higher { @minutes[k] } else { peaks[k] }
        @best[k] = if is_higher { @scores[k] } else { @best[k] }
        is_within & (not gain.abs() > doubt)
      })

      if is_close { @settle(lookout, doubt, begins, ends, count, edit peaks) }
    }
  }
}

// Makes the calls that were too close for `climb`.
fn Search.settle(
  edit self,
  lookout: Lookout,
  doubt: F64,
  begins: Row,
  ends: Row,
  count: Count,
  edit peaks: Row,
) {
  for k in 0..count {
    minute = @minutes[k]
    if (@scores[k] - @best[k]).abs() > doubt or minute == peaks[k] { continue }
    if begins[k] <= minute <= ends[k] and lookout.margin(minute) > lookout.margin(peaks[k]) {
      (peaks[k], @best[k]) = (minute, @scores[k])
    }
  }
}
