// In each interval of a grid, a cone can only hold for a part of the time. This finds those parts
// from the bodies' sketches, and turns them into windows of steps.
import masks
import math { tau }
import ./cones { Cone }
import ./extremes { greater, lesser }
import ./grid { Grid, Intervals, Strip, Window }
import ./orbit { Orbit }
import ./sketch { Point, Sketch, fraction }

// The part of each interval that hasn't been ruled out, where 0 is its start and 1 is its end.
pub type Parts {
  lows: Strip = grid.blank,
  highs: Strip = grid.blank,
  readings: Strip = grid.blank,  // these two are room for `narrow_by_dial`
  heights: Strip = grid.blank,
}

pub fn Parts.new() -> Parts { Parts {} }

// More than F32 rounding can add to the distance between two directions.
const rounding = 1e-5

pub simd fn Parts.open(edit self, dates: Grid) {
  grid.each(dates.intervals, k => {
    @lows[k] = 0.0
    @highs[k] = dates.filled[k]
  })
}

// The difference between two sketched directions moves along a line. This finds where that line is
// inside a ball, which has room for the cone and for both slacks.
pub simd fn Parts.narrow(
  edit self,
  cone: Cone,
  body: Sketch,
  target: Sketch,
  intervals: Intervals,
) {
  chord = F32(2.0 * (cone.angle / 2.0).sin() + rounding)
  sign = if cone.is_opposite { F32(1) } else { F32(-1) }
  grid.each(intervals, k => {
    apart = body.directions.at(k).moved(target.directions.at(k), sign)
    change = body.directions.at(k + 1).moved(target.directions.at(k + 1), sign).minus(apart)
    radius = chord + body.slack[k] + target.slack[k]

    // A line that's shorter than the rounding is only a point.
    speed = change.dot(change)
    per_speed = 1.0 / greater(speed, 1e-12)
    closest = if speed > 1e-12 { -apart.dot(change) * per_speed } else { 0.0 }
    miss = apart.moved(change, closest)
    room = radius.mul_add(radius, -miss.dot(miss))
    half = if room >= 0.0 { (room.abs() * per_speed).sqrt() } else { -1.0 }
    @lows[k] = greater(@lows[k], closest - half)
    @highs[k] = lesser(@highs[k], closest + half)
  })
}

// A moon of the home world goes around one fixed circle of the sky. The mean anomaly at which it
// passes a given point has a formula, so that takes no sketch of the moon, and no solving.
pub type Dial {
  path: Orbit,
  angle: F64,
  // the periapsis, or the point opposite it if the cone is about its target's opposite
  toward: Point,
  along: Point,  // a quarter of the way around from there
  pole: Point,
}

// Returns none if the cone is too wide for a dial.
pub fn Dial.of(path: Orbit, cone: Cone) -> Dial? {
  if cone.angle > 0.5 { return none }
  sign = if cone.is_opposite { -1.0 } else { 1.0 }
  (toward, along) =
    (path.major_axis.direction().times(sign), path.minor_axis.direction().times(sign))
  Dial {
    path,
    angle: cone.angle,
    toward: Point.of(toward),
    along: Point.of(along),
    pole: Point.of(toward.cross(along)),
  }
}

// How far a reading may be from the true mean anomaly, in turns, with the rounding that follows it.
const reading_error = 1e-4

// Returns the moon's mean anomaly, in turns, when it's in the direction (x, y) of its plane.
inline fn reading(e: F32, flattening: F32, x: F32, y: F32) -> F32 {
  // These are the cosine and sine of the eccentric anomaly, times `length`.
  across = x.mul_add(x, y * y).sqrt()
  (cosine, sine, length) = (e.mul_add(across, x), flattening * y, e.mul_add(x, across))

  // One division serves for both the tangent and the sine.
  (small, large) = (lesser(cosine.abs(), sine.abs()), greater(cosine.abs(), sine.abs()))
  share = 1.0 / large.mul_add(length, 1e-30)
  tangent = small * length * share
  square = tangent * tangent

  // This polynomial has the least greatest error for an arctangent, in turns, from 0 to 1.
  eighth = tangent
    * square
      .mul_add(-0.0062044838, 0.02327811)
      .mul_add(square, -0.051116342)
      .mul_add(square, 0.15902979)
  quarter = if sine.abs() > cosine.abs() { 0.25 - eighth } else { eighth }
  half = if cosine < 0.0 { 0.5 - quarter } else { quarter }
  (e * F32(-1.0 / tau) * sine).mul_add(large * share, if sine < 0.0 { -half } else { half })
}

// The moon can only be in the cone while the target is within the cone's angle of its circle, and
// the moon is within that angle of the target, along the circle. `turns` has its mean anomalies.
pub simd fn Parts.narrow_by_dial(edit self, dial: Dial, turns: Strip, target: Sketch, dates: Grid) {
  e = dial.path.eccentricity
  flattening = (1.0 - e * e).sqrt()
  grid.each(dates.intervals, k => {
    at = target.directions.at(k)
    @readings[k] = reading(F32(e), F32(flattening), at.dot(dial.toward), at.dot(dial.along))
    @heights[k] = at.dot(dial.pole)
  })

  // The moon is slowest at its farthest, where a radian of the circle takes this many turns of mean
  // anomaly. While the target's line keeps √0.75 or more from the pole's axis, its slack is worth
  // up to 1.16 times as much along the circle, and the readings along that line differ from growing
  // evenly by up to 0.67 (1 + e) / (1 - e) times the slack.
  slowest = flattening.powi(3) / (1.0 - e).powi(2) / tau
  leeway = F32(slowest * dial.angle + dates.timing_error(dial.path) / tau + reading_error)
  leeway_for_slack = F32(slowest * (1.16 + 0.67 * (1.0 + e) / (1.0 - e)))

  // With more slack than this, the readings could be half a turn apart in one interval.
  most_slack = F32(min(0.1, 0.04 / (slowest * slowest)))
  pace = F32(dial.path.turns_per_minute * dates.spacing)
  height_limit = F32(dial.angle.sin() + rounding)
  grid.each(dates.intervals, k => {
    (slack, height, next_height) = (target.slack[k], @heights[k], @heights[k + 1])

    // The moon is `ahead` of the target by a whole number of turns whenever it passes it.
    ahead = fraction(turns[k] - @readings[k])
    gain = pace - fraction(@readings[k + 1] - @readings[k])
    reach = slack.mul_add(leeway_for_slack, leeway)
    per_gain = 1.0 / gain
    first_pass = ((ahead - reach).ceil() - reach - ahead) * per_gain
    last_pass = ((ahead + gain + reach).floor() + reach - ahead) * per_gain
    steepest = greater(height * height, next_height * next_height) + slack
    is_readable = (steepest <= 0.25) & (slack <= most_slack) & (gain > 1e-3)
    low = greater(@lows[k], if is_readable { first_pass } else { 0.0 })
    high = lesser(@highs[k], if is_readable { last_pass } else { 1.0 })

    climb = next_height - height
    (early, late) = (climb.mul_add(low, height), climb.mul_add(high, height))
    clearance = greater(lesser(early, late), -greater(early, late))
    @lows[k] = low
    @highs[k] = if clearance <= height_limit + slack { high } else { -1.0 }
  })
}

// Adds the steps that are left to the windows.
pub simd fn Parts.collect(self, dates: Grid, edit windows: List<Window>) {
  steps = F32(dates.gap)
  for word in 0..(dates.intervals + 63) / 64 {
    var left: u64 = 0
    for vector in 0..64 / grid.width {
      at = word * 64 + vector * grid.width
      var widths = [F32(0); grid.width]
      for k in 0..grid.width { widths[k] = @highs[at + k] - @lows[at + k] }
      left |= u64(masks.bitmask_x16(k => widths[k] >= 0.0)) << (vector * grid.width)
    }

    while left != 0 {
      k = word * 64 + masks.first_set_bit(left)
      left = masks.clear_first_set_bit(left)
      if k >= dates.intervals { return }
      from = (@lows[k] * steps).ceil().to_int_clamped(0, grid.max_gap)
      to = (@highs[k] * steps).to_int_clamped(0, grid.max_gap) + 1
      if from < to {
        grid.add_window(edit windows, dates.starts[k] + from, dates.starts[k] + to)
      }
    }
  }
}
