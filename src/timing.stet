// Times a block of runs to the minute, side by side. Each lane tries the minutes that `Extent.of`
// and `heights.peak_by_best_step` would, and makes the same decisions about them. Whether that peak
// is the event's height is up to the finder.
import ./calendar { Minute }
import ./forecast { Forecast, Lookout, Score }
import ./rows { Count, Row }
import ./ruler { Ruler }
import ./steady { Spread }
import ./timeline { Run, Timeline }

// The minutes of a block of events. Each peak is within `strayed` of the date that the forecast was
// left centered on.
pub data Timings {
  begins: Row = rows.zeros,
  peaks: Row = rows.zeros,
  ends: Row = rows.zeros,
  strayed: F64 = 0.0,
}

// One event's minutes.
pub data Timing { begins: Minute, peak: Minute, ends: Minute } where begins <= peak <= ends

// Returns a lane's minutes, unless they're out of order or aren't strictly between the two given.
//
// The lanes are floats, and stay in bounds only if the forecasts are as good as they're said to be.
// Everything leaves them through this test, so that the claims on events don't rest on that.
pub inline fn Timings.between(self, k: rows.Lane, after: Minute, before: Minute) -> Timing? {
  claim if result is some(timed) { after < timed.begins and timed.ends < before }

  (begins, peak, ends) =
    (@begins[k].to_int_clamped(), @peaks[k].to_int_clamped(), @ends[k].to_int_clamped())
  if after < begins <= peak <= ends < before { Timing { begins, peak, ends } } else { none }
}

pub type Timer { pub readonly found: Timings = Timings {}, search: Search = Search {} }

pub fn Timer.new() -> Timer { Timer {} }

// None of the runs may have the timeline's first or last step.
pub simd fn Timer.time_runs(
  edit self,
  lookout: Lookout,
  times: Timeline,
  runs: [Run],
  edit ahead: Forecast,
) {
  require 1 <= runs.size <= rows.block_size

  count = runs.size
  rows.fill(edit @found.begins, count, k => F64(times.first + runs[k].first * times.stride))
  rows.fill(edit @found.peaks, count, k => F64(times.first + runs[k].peak * times.stride))
  rows.fill(edit @found.ends, count, k => F64(times.first + runs[k].last * times.stride))

  // One forecast does for the whole of a short event.
  stride = F64(times.stride)
  spread = stride + rows.greatest(
    count,
    k => max(@found.peaks[k] - @found.begins[k], @found.ends[k] - @found.peaks[k]),
  )
  is_short = spread <= lookout.reach
  ahead.center_on(lookout, if is_short { @found.peaks } else { @found.begins }, count)
  doubt = ahead.doubt(lookout, if is_short { spread } else { stride })
  @search.edges(lookout, ahead, doubt, times, -stride, count, edit @found.begins)
  if is_short {
    @search.edges(lookout, ahead, doubt, times, stride, count, edit @found.ends)
  } else {
    ahead.center_on(lookout, @found.ends, count)
    @search.edges(
      lookout,
      ahead,
      ahead.doubt(lookout, stride),
      times,
      stride,
      count,
      edit @found.ends,
    )
    ahead.center_on(lookout, @found.peaks, count)
  }

  @search.climb(lookout, ahead, times.stride, @found.begins, @found.ends, count, edit @found.peaks)
  @found.strayed = climbed(times.stride)
}

// Returns the minutes that `time_runs` found for the run in a lane. If they don't fit that run, it
// returns none, and the run has to be timed the plain way.
pub inline fn Timer.timing(self, k: rows.Lane, times: Timeline, run: Run) -> Timing? {
  claim if result is some(timed) { times.takes_in(run, timed.begins, timed.ends) }

  timed = try @found.between(k, times.minute(run.first - 1), times.minute(run.last + 1))
  if timed.begins <= times.minute(run.first) and times.minute(run.last) <= timed.ends {
    timed
  } else {
    none
  }
}

// Returns a bit for each lane whose peak may have to move to its beginning, since their gaps are
// within the allowance of each other. `fast_heights` decides those, as the steady module explains.
pub fn Timer.maybe_steady_lanes(edit self, lookout: Lookout, count: Count) -> u64 {
  if lookout.watched is not :conjunction(_, _) { return 0 }
  var marks = [u64(0); rows.block_size], lanes: u64 = 0
  for k in 0..count { marks[k] = u64(@found.peaks[k] != @found.begins[k]) }
  at_begins = marked_margins(edit @search.ruler, lookout, marks[..count], @found.begins, 0.0)
  at_peaks = marked_margins(edit @search.ruler, lookout, marks[..count], @found.peaks, 0.0)
  for k in 0..count {
    var spread = Spread(lookout.gauge, at_begins[k])
    if spread.admits(at_peaks[k]) { lanes |= marks[k] << k }
  }

  lanes
}

// Returns the farthest that a climb goes. Rounding each reach up adds under a minute to their sum.
fn climbed(stride: Int) -> F64 { F64(stride + u64(stride).bit_width()) }

type Search {
  minutes: Row = rows.zeros,  // the ones that a round starts from, or is trying
  outside: Row = rows.zeros,
  best_tops: Row = rows.zeros,
  best_bottoms: Row = rows.zeros,
  is_close: [u64; rows.block_size] = [0; rows.block_size],
  ruler: Ruler = Ruler(),
}

// Bisects between each minute of `inside` and the step that's `outward` of it, and leaves the
// events' outermost minutes in `inside`. A lane that's finished tries one of its two minutes again.
simd fn Search.edges(
  edit self,
  lookout: Lookout,
  ahead: Forecast,
  doubt: F64,
  times: Timeline,
  outward: F64,
  count: Count,
  edit inside: Row,
) {
  last = F64(times.last)
  rows.each(count, k => {
    @outside[k] = if inside[k] + outward < last { inside[k] + outward } else { last }
  })

  ahead.with_scores(lookout, score_at => {
    for _ in 0..u64(times.stride - 1).bit_width() {
      is_any_close = rows.any(count, k => {
        minute = inside[k] + (0.5 * (@outside[k] - inside[k])).floor()
        score = score_at(k, minute)
        (is_inside, is_sure) = (score.is_above(doubt), score.is_sure(doubt))
        inside[k] = if is_inside { minute } else { inside[k] }
        @outside[k] = if is_sure & (not is_inside) { minute } else { @outside[k] }
        @minutes[k] = minute
        @is_close[k] = if is_sure { 0 } else { 1 }
        not is_sure
      })

      if is_any_close { @settle_edges(lookout, count, edit inside) }
    }
  })
}

fn Search.settle_edges(edit self, lookout: Lookout, count: Count, edit inside: Row) {
  margins = marked_margins(edit @ruler, lookout, @is_close[..count], @minutes, 0.0)
  for k in 0..count {
    if @is_close[k] == 0 { continue }
    if margins[k] >= 0.0 { inside[k] = @minutes[k] } else { @outside[k] = @minutes[k] }
  }
}

// Moves each of `peaks` from the best step to the best minute. The forecast is centered on them.
simd fn Search.climb(
  edit self,
  lookout: Lookout,
  ahead: Forecast,
  stride: Int,
  begins: Row,
  ends: Row,
  count: Count,
  edit peaks: Row,
) {
  doubt = 2.0 * ahead.doubt(lookout, climbed(stride))
  ahead.with_scores(lookout, score_at => {
    var reach = stride, is_stale = true
    while reach > 1 {
      if is_stale {
        rows.each(count, k => {
          best = score_at(k, peaks[k])
          @best_tops[k] = best.top
          @best_bottoms[k] = best.bottom
        })
      }

      reach = reach.ceil_div(2)
      offset = F64(reach)
      is_stale = rows.any(count, k => {
        (start, earlier, later) = (peaks[k], peaks[k] - offset, peaks[k] + offset)
        (before, after) = (score_at(k, earlier), score_at(k, later))
        (has_before, has_after) = (begins[k] <= earlier, later <= ends[k])
        here = Score { top: @best_tops[k], bottom: @best_bottoms[k] }
        goes_back = has_before & before.minus(here).is_above(doubt)
        best = Score.either(goes_back, before, here)
        goes_on = has_after & after.minus(best).is_above(doubt)
        @best_tops[k] = if goes_on { after.top } else { best.top }
        @best_bottoms[k] = if goes_on { after.bottom } else { best.bottom }
        peaks[k] = if goes_on { later } else if goes_back { earlier } else { start }
        @minutes[k] = start
        is_close = (has_before & (not before.minus(here).is_sure(doubt)))
          | (has_after & (not after.minus(best).is_sure(doubt)))
        @is_close[k] = if is_close { 1 } else { 0 }
        is_close
      })

      if is_stale {
        @settle_peaks(lookout, offset, begins, ends, count, edit peaks)
      }
    }
  })
}

// Plays a round of `climb` again, in the lanes where it was too close to call.
fn Search.settle_peaks(
  edit self,
  lookout: Lookout,
  reach: F64,
  begins: Row,
  ends: Row,
  count: Count,
  edit peaks: Row,
) {
  var best = marked_margins(edit @ruler, lookout, @is_close[..count], @minutes, 0.0)
  for k in 0..count {
    if @is_close[k] != 0 { peaks[k] = @minutes[k] }
  }

  for offset in [-reach, reach] {
    there = marked_margins(edit @ruler, lookout, @is_close[..count], @minutes, offset)
    for k in 0..count {
      minute = @minutes[k] + offset
      if @is_close[k] != 0 and begins[k] <= minute <= ends[k] and there[k] > best[k] {
        (peaks[k], best[k]) = (minute, there[k])
      }
    }
  }
}

// Returns the plain margins at `offset` from the minutes, in the lanes that are marked. It's for
// the calls that are too close for a forecast, which are few, so those lanes are packed together.
fn marked_margins(
  edit ruler: Ruler,
  lookout: Lookout,
  marks: [u64],
  minutes: Row,
  offset: F64,
) -> Row {
  var lanes = [0; rows.block_size], count = 0, margins = rows.zeros
  for k, mark in marks {
    lanes[count] = k
    count += Int(mark != 0)
  }

  if count == 0 { return margins }
  ruler.measure(lookout.sky, lookout.gauge, lookout.watched, count, k => minutes[lanes[k]] + offset)
  for k in 0..count { margins[lanes[k]] = ruler.margins[k] }
  margins
}
