// The dates at which the sky is sketched: every so many steps, across some windows of the timeline.
import math { tau }
import ./orbit { Orbit }
import ./timeline { Timeline }

// The steps `from..to`.
pub data Window { from: Size, to: Size } where from < to

// The windows are in order, and no two overlap or touch.
pub spec fn are_apart(windows: [Window]) -> Bool {
  every j in 0..windows.size {
    every i in 0..j { windows[i].to < windows[j].from }
  }
}

// One of the windows has all of the steps from `first` to `last`.
pub spec fn have(windows: [Window], first: Int, last: Int) -> Bool {
  any window in windows { window.from <= first and last < window.to }
}

// Adds steps that don't begin before the last window does, and joins them to it if they touch.
pub inline fn add_window(edit windows: List<Window>, from: Size, to: Size) {
  require if windows.last() is some(last) { last.from <= from }

  if edit windows.last() is some(last) and last.to >= from {
    last.to = max(last.to, to)
  } else {
    windows.push(Window { from, to })
  }
}

// Returns the parts of the windows that are inside `room`.
pub fn clipped(windows: [Window], room: Window) -> List<Window> {
  claim are_apart(result)
  claim every window in result { room.from <= window.from and window.to <= room.to }

  // No step in the room is lost.
  claim every window in windows { has_part_of(result, window, room) }

  var parts = List<Window>()
  parts.reserve(windows.size)
  for window in windows {
    (from, to) = (max(window.from, room.from), min(window.to, room.to))
    if from < to { add_window(edit parts, from, to) }
  }

  parts
}

spec fn has_part_of(parts: [Window], window: Window, room: Window) -> Bool {
  (from, to) = (max(window.from, room.from), min(window.to, room.to))
  from >= to or have(parts, from, to - 1)
}

// The steps from one date of a grid to the next. An F32 can tell each from the next, as a part of
// the gap.
pub type Gap = Int where 1 <= it <= max_gap
pub const max_gap = 1 << 16

// How many F32s the widest vector holds.
pub const width = 16

// A grid has this many dates at most, and so one interval fewer.
const max_dates = 256

// A number for each date. The loops that read the next date's go one past the last vector.
pub type Strip = [F32; max_dates + width]
pub type Lane = Int where 0 <= it < max_dates
pub type Intervals = Int where 1 <= it < max_dates

pub const blank = [F32(0); max_dates + width]

// Visits the dates at both ends of each interval, and goes on to the end of the last vector.
pub inline fn each(intervals: Intervals, visit: fn(Lane)) {
  for vector in 0..intervals / width + 1 {
    for k in 0..width { visit(vector * width + k) }
  }
}

// Interval `k` begins at the step `starts[k]`, and its dates are a whole gap apart. Its window's
// steps go `filled[k]` of the way through it, less half a step. That's negative for the interval
// from one window's last date to the next one's first.
pub type Grid {
  minutes: [F64; max_dates + width] = [0.0; max_dates + width],
  pub readonly starts: [Int; max_dates + width] = [0; max_dates + width],
  pub readonly filled: Strip = blank,
  pub readonly intervals: Intervals = 1,
  pub readonly gap: Gap = 1,
  pub readonly spacing: F64 = 1.0,  // the gap in minutes
}

pub fn Grid.new() -> Grid { Grid {} }

// How many windows have been laid out, and how many steps of the next one.
pub data Progress { windows: Size = 0, steps: Size = 0 }

// Covers as much as it can of the windows that are left, which are in order. Returns false if there
// was nothing left.
pub simd fn Grid.lay_out(
  edit self,
  times: Timeline,
  gap: Gap,
  windows: [Window],
  edit done: Progress,
) -> Bool {
  @gap = gap
  @spacing = F64(gap) * F64(times.stride)
  per_gap = 1.0 / F32(gap)
  whole = (F32(gap) - 0.5) * per_gap
  counting = [0.0, 1.0, 2.0, 3.0, 4.0, 5.0, 6.0, 7.0]
  var offsets = [0; 8], used = 0
  for k in 0..8 { offsets[k] = k * gap }
  while used + 2 <= max_dates and windows.get(done.windows) is some(window) {
    from = window.from + done.steps
    left = window.to - from
    count = if left <= gap { 1 } else { min(left.ceil_div(gap), max_dates - 1 - used) }
    first = F64(times.first + from * times.stride)
    for at in 0..=count by 8 {
      for k in 0..8 {
        @starts[used + at + k] = from + at * gap + offsets[k]
        @minutes[used + at + k] = (F64(at) + counting[k]).mul_add(@spacing, first)
        @filled[used + at + k] = whole
      }
    }

    @filled[used + count - 1] = (F32(min(left - (count - 1) * gap, gap)) - 0.5) * per_gap
    @filled[used + count] = -1.0
    used += count + 1
    done = if count * gap < left {
      Progress { windows: done.windows, steps: done.steps + count * gap }
    } else {
      Progress { windows: done.windows + 1, steps: 0 }
    }
  }

  if used > 0 { @intervals = used - 1 }
  used > 0
}

// If each step is a date, then what happens between two dates doesn't matter.
pub fn Grid.is_every_step(self) -> Bool { @gap == 1 }

// Sets `out` to a body's mean anomalies, in turns from -0.5 to 0.5.
pub simd fn Grid.turns(self, path: Orbit, edit out: Strip) {
  each(@intervals, k => {
    turns = path.turns_at(@minutes[k])
    out[k] = F32(turns - turns.round_half_even())
  })
}

// Returns how far those mean anomalies can be from the plain search's, in radians. Both have a
// timing error, a date that's past the end of the calendar may be rounded, and so is an F32.
pub fn Grid.timing_error(self, path: Orbit) -> F64 {
  (first, last) = (@minutes[0], @minutes[@intervals] + @spacing)
  2.0 * path.timing_error(first, last)
    + 2.0 * F64.epsilon() * last * path.mean_motion()
    + tau * F64(F32.epsilon())
}

test "a grid covers each step of its windows once" (sizes: List<u16>, small_gap: u8) {
  gap = 1 + Int(small_gap)
  var windows = List<Window>(), end = 0
  for size in sizes {
    windows.push(Window { from: end + 3, to: end + 4 + size })
    end += 4 + size
  }

  var dates = Grid(), done = Progress {}, covered = List<Window>()
  while dates.lay_out(
    Timeline { first: 5, last: 5 + 60 * end, stride: 60 },
    gap,
    windows,
    edit done,
  ) {
    for k in 0..dates.intervals {
      (from, size) = (dates.starts[k], (dates.filled[k] * F32(gap)).ceil().to_int_clamped(0))
      if size == 0 { continue }
      expect dates.minutes[k] == F64(5 + 60 * from)
      expect dates.minutes[k + 1] == F64(5 + 60 * (from + gap)) and size <= gap
      if edit covered.last() is some(last) and last.to == from {
        last.to += size
      } else {
        covered.push(Window { from, to: from + size })
      }
    }
  }

  expect covered == windows
}
