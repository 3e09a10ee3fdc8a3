// A short cut for most events, which are a home moon passing something in a short window.
//
// If the margin has a single hump there, the plain search can only end at the hump's top and at its
// outermost minutes. So those are guessed from the bodies' velocities, and each is checked against
// the minutes beside it. A window is left to the full search if any of that is in doubt.
import masks
import ./forecast { Forecast, Lookout, Score }
import ./grid { Window }
import ./humps
import ./rows { Count, Row }
import ./series { Series }
import ./timeline { Timeline }
import ./timing { Timing, Timings }

// What was found in a block of windows, and room to find it.
pub type Passer {
  pub readonly found: Timings = Timings {},
  is_sure: [u64; rows.block_size] = [0; rows.block_size],
  is_event: [u64; rows.block_size] = [0; rows.block_size],
  starts: Row = rows.zeros,  // the minutes of the steps on each side of a window
  stops: Row = rows.zeros,
  dates: Row = rows.zeros,
  guesses: Row = rows.zeros,
  // the squares of the two bodies' cross product, and of its rate of change
  misses: Row = rows.zeros,
  speeds: Row = rows.zeros,
  tops: Row = rows.zeros,  // the score at the peak
  bottoms: Row = rows.zeros,
  half_lengths: Row = rows.zeros,
}

pub fn Passer.new() -> Passer { Passer {} }

// These return a bit for each lane. A window that's in neither has no event.
pub simd fn Passer.lanes_with_events(self, count: Count) -> u64 {
  masks.bitmask_x64(k => (@is_sure[k] & @is_event[k]) != 0) & (u64.max_value() >> (64 - count))
}

pub simd fn Passer.unknown_lanes(self, count: Count) -> u64 {
  masks.bitmask_x64(k => @is_sure[k] == 0) & (u64.max_value() >> (64 - count))
}

// Returns the minutes of a lane's event. It returns none if the lane has no event that it's sure
// of, or if the minutes don't fit that lane's window, which then has to have the full search.
pub inline fn Passer.timing(self, k: rows.Lane, times: Timeline, window: Window) -> Timing? {
  // The event takes in no step from outside its window.
  claim if result is some(timed) {
    times.at(window.from - 1) < timed.begins and timed.ends < times.at(window.to)
  }

  if (@is_sure[k] & @is_event[k]) == 0 { return none }
  @found.between(k, times.minute(window.from - 1), times.minute(window.to))
}

// Looks at a block of windows, and leaves `ahead` centered on them. The steps on each side of a
// window have to be a whole stride from it, with nothing happening. Returns false if the short cut
// doesn't apply to this block.
pub simd fn Passer.look(
  edit self,
  lookout: Lookout,
  times: Timeline,
  windows: [Window],
  edit ahead: Forecast,
) -> Bool {
  require 1 <= windows.size <= rows.block_size

  if humps.moon_and_target(lookout) is none { return false }
  (count, stride) = (windows.size, F64(times.stride))
  rows.fill(edit @starts, count, k => F64(times.first + (windows[k].from - 1) * times.stride))
  rows.fill(edit @stops, count, k => F64(times.first + windows[k].to * times.stride))

  // A long window would spoil the others' chances, so it's given no room, which leaves it unknown.
  longest = 3.0 * lookout.reach
  minutes = rows.greatest(count, k => {
    half = if @stops[k] - @starts[k] <= longest {
      (0.5 * (@stops[k] - @starts[k])).ceil()
    } else {
      0.0
    }

    @dates[k] = @starts[k] + half
    @stops[k] = if half > 0.0 { @stops[k] } else { @starts[k] }
    half
  })

  if minutes == 0.0 { return false }
  ahead.center_on(lookout, @dates, count)
  foot = humps.foot(lookout, ahead, count, minutes) else return false

  // The doubt is convex in the sixth power of the minutes from a date.
  least = humps.wider * ahead.doubt_at(lookout, minutes, 0.0)
  doubt = Doubt {
    least,
    growth: (humps.wider * ahead.doubt(lookout, minutes) - least) / minutes.powi(6),
  }

  is_conjunction = lookout.watched is :conjunction(_, _)
  if is_conjunction {
    @guess(ahead.first, ahead.second, 1.0, count)
  } else {
    @guess(ahead.sun, ahead.second, 0.0, count)
  }

  @check_peaks(lookout, ahead, doubt, foot, count)
  @check_edges(lookout, ahead, doubt, -1.0, count)
  @check_edges(lookout, ahead, doubt, 1.0, count)

  // An event is only found if a step falls in it.
  rows.each(count, k => {
    last_step = ((@found.ends[k] - @starts[k]) / stride).floor().mul_add(stride, @starts[k])
    @is_event[k] = if last_step >= @found.begins[k] { @is_event[k] } else { 0 }
    @found.peaks[k] = if (@is_sure[k] & @is_event[k]) != 0 { @found.peaks[k] } else { @dates[k] }
  })

  @found.strayed = rows.greatest(count, k => (@found.peaks[k] - @dates[k]).abs())
  true
}

data Doubt { least: F64, growth: F64 }

inline fn Doubt.at(self, minutes: F64) -> F64 {
  square = minutes * minutes
  (square * square * square).mul_add(@growth, @least)
}

// Finds where the bodies' cross product is shortest, by two Gauss-Newton steps. With a `by_angle`
// of 1 and not 0, the second step divides it by their distances.
simd fn Passer.guess(edit self, a: Series, b: Series, by_angle: F64, count: Count) {
  rows.each(count, k => {
    normal = a.center(k).cross(b.center(k))
    change = a.velocity(k).cross(b.center(k)).plus(a.center(k).cross(b.velocity(k)))
    @guesses[k] = -normal.dot(change) / change.dot(change)
  })

  rows.each(count, k => {
    ((p, dp), (q, dq)) = (a.motion_at(k, @guesses[k]), b.motion_at(k, @guesses[k]))
    (normal, change) = (p.cross(q), dp.cross(q).plus(p.cross(dq)))
    (miss, speed, sizes) = (normal.dot(normal), change.dot(change), p.dot(p) * q.dot(q))
    growth = by_angle * p.dot(dp).mul_add(q.dot(q), q.dot(dq) * p.dot(p))
    step = miss.mul_add(growth, -(normal.dot(change) * sizes)) / (speed * sizes)
    @guesses[k] += step
    @misses[k] = (-step * step).mul_add(speed, miss)
    @speeds[k] = speed
  })
}

// The top of a hump should be at one of the two minutes around the guess.
simd fn Passer.check_peaks(
  edit self,
  lookout: Lookout,
  ahead: Forecast,
  doubts: Doubt,
  foot: F64,
  count: Count,
) {
  // A top has to beat the minutes beside it by more than the allowance, or the event could be
  // steady, which isn't decided here (see the steady module). A score changes up to twice as fast
  // as the margin.
  leeway = if lookout.watched is :conjunction(_, _) { 2.0 * lookout.gauge.leeway(0.0) } else { 0.0 }
  ahead.with_scores(lookout, score_at => {
    rows.each(count, k => {
      minute = @dates[k] + @guesses[k].floor()
      doubt = doubts.at(@guesses[k].abs() + 2.0)
      (before, early) = (score_at(k, minute - 1.0), score_at(k, minute))
      (late, after) = (score_at(k, minute + 1.0), score_at(k, minute + 2.0))
      gain = late.minus(early)
      is_late = gain.top > 0.0
      best = Score.either(is_late, late, early)
      is_top = gain.is_sure(2.0 * doubt + leeway)
        & best.minus(Score.either(is_late, after, before)).is_above(2.0 * doubt + leeway)
      is_within = (@starts[k] <= minute - 1.0) & (minute + 2.0 <= @stops[k])
      @is_sure[k] = if is_top & is_within & best.is_sure(doubt) & best.is_above(foot + doubt) {
        1
      } else {
        0
      }

      @is_event[k] = if best.top > 0.0 { 1 } else { 0 }
      @found.peaks[k] = if is_late { minute + 1.0 } else { minute }
      @tops[k] = best.top
      @bottoms[k] = best.bottom
    })
  })

  // Guess how long each event lasts, as if the cross product changed steadily. A conjunction's
  // `top` is how much its square can grow, and an eclipse's says how much its length can.
  if lookout.watched is :conjunction(_, _) {
    rows.each(count, k => { @half_lengths[k] = (@tops[k] / @speeds[k]).abs().sqrt() })
  } else {
    rows.each(count, k => {
      (top, bottom) = (@tops[k], @bottoms[k])
      room = top * (@misses[k] * bottom).abs().sqrt().mul_add(2.0, top)
      @half_lengths[k] = (room / (bottom * @speeds[k])).abs().sqrt()
    })
  }
}

// An event's outermost minute should be the one that's nearest to the guess, or the next one in.
simd fn Passer.check_edges(
  edit self,
  lookout: Lookout,
  ahead: Forecast,
  doubts: Doubt,
  outward: F64,
  count: Count,
) {
  ahead.with_scores(lookout, score_at => {
    rows.each(count, k => {
      offset = outward.mul_add(@half_lengths[k], @guesses[k]).round_half_even()
      (minute, doubt) = (@dates[k] + offset, doubts.at(offset.abs() + 1.0))
      (inner, middle, outer) =
        (score_at(k, minute - outward), score_at(k, minute), score_at(k, minute + outward))
      is_edge = inner.is_above(doubt) & middle.is_sure(doubt) & outer.is_below(-doubt)
      is_within = (@starts[k] <= minute - 1.0) & (minute + 1.0 <= @stops[k])
      @is_sure[k] = if (is_edge & is_within) | (@is_event[k] == 0) { @is_sure[k] } else { 0 }
      edge = if middle.top > 0.0 { minute } else { minute - outward }
      @found.begins[k] = if outward < 0.0 { edge } else { @found.begins[k] }
      @found.ends[k] = edge
    })
  })
}
