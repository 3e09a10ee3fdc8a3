// Where a body roughly is at the dates of a grid, and how far it can be from there in between.
//
// A sketch only rules dates out, and nothing in the almanac comes from it. So it's in F32, which
// fits twice as many dates in a vector, and all of its errors are counted in its `slack`.
import math { pi, tau }
import ./extremes { greater, lesser }
import ./grid { Grid, Intervals, Lane, Strip, blank, each, width }
import ./orbit { Orbit }
import ./space { Vector }

// Returns a number of turns, less its whole turns, from -0.5 to 0.5.
pub inline fn fraction(turns: F32) -> F32 { turns - turns.round_half_even() }

pub data Point { x: F32, y: F32, z: F32 }

pub inline fn Point.of(vector: Vector) -> Point {
  Point { x: F32(vector.x), y: F32(vector.y), z: F32(vector.z) }
}

// Returns this point plus a multiple of another.
pub inline fn Point.moved(self, by: Point, factor: F32) -> Point {
  Point { x: by.x.mul_add(factor, @x), y: by.y.mul_add(factor, @y), z: by.z.mul_add(factor, @z) }
}

pub inline fn Point.minus(self, other: Point) -> Point {
  Point { x: @x - other.x, y: @y - other.y, z: @z - other.z }
}

pub inline fn Point.dot(self, other: Point) -> F32 {
  @x.mul_add(other.x, @y.mul_add(other.y, @z * other.z))
}

pub data Points { xs: Strip = blank, ys: Strip = blank, zs: Strip = blank }

pub inline fn Points.at(self, k: Size) -> Point { Point { x: @xs[k], y: @ys[k], z: @zs[k] } }

inline fn Points.put(edit self, k: Lane, point: Point) {
  @xs[k] = point.x
  @ys[k] = point.y
  @zs[k] = point.z
}

// A slack that's more than any two directions can differ by.
const unknown = F32(4)

// A bound on the rounding in an F32 position or direction, as a part of its size.
const rounding = 2e-6

// Where a body is, in km, and how far it can be from the straight line between two of those points.
pub data Course { positions: Points = Points {}, bow: F64 = 0.0 }

// At a part `s` of the way through interval `k`, the body's direction is within `slack[k]` of the
// point that's the same part of the way from `directions[k]` to `directions[k + 1]`.
pub data Sketch { directions: Points = Points {}, slack: Strip = blank }

// Room to draw sketches in.
pub type Easel {
  means: Strip = blank,
  anomalies: Strip = blank,
  sines: Strip = blank,
  cosines: Strip = blank,
  lengths: Strip = blank,
  per_lengths: Strip = blank,
}

pub fn Easel.new() -> Easel { Easel {} }

// Sets `course` to that of a body that orbits `center`.
pub simd fn Easel.trace(edit self, path: Orbit, dates: Grid, center: Course, edit course: Course) {
  dates.turns(path, edit @means)
  e = F32(path.eccentricity)
  residual = @solve(e, dates.intervals)
  (major, minor) = (Point.of(path.major_axis), Point.of(path.minor_axis))
  each(dates.intervals, k => {
    position = center.positions.at(k).moved(major, @cosines[k] - e).moved(minor, @sines[k])
    course.positions.put(k, position)
  })

  mistimed = dates.timing_error(path) + F64(residual) + 2.0 * sine_error
  misplaced = min(mistimed * path.top_km_per_radian(), 2.0 * path.farthest())
    + (2.0 * sine_error + 2.0 * rounding) * path.farthest()
  course.bow = center.bow
    + misplaced
    + if dates.is_every_step() { 0.0 } else { path.bow(dates.spacing) }
}

// Newton steps stop once every date is this close, in radians, or there have been `max_steps`.
const good_enough = F32(2e-4)
const max_steps = 12

// Solves Kepler's equation as the kepler module does, for `means` that start out in turns, and
// returns the greatest residual.
inline fn Easel.solve(edit self, e: F32, intervals: Intervals) -> F32 {
  (near, far) = (1.0 / (1.0 - e), 1.0 / (1.0 + e))
  each(intervals, k => {
    @means[k] *= F32(tau)
    size = @means[k].abs()
    guess = lesser(lesser(size * near, e.mul_add(F32(pi), size) * far), size + e)
    @attempt(k, if @means[k] < 0.0 { -guess } else { guess })
  })

  var worst = [F32(0); width], residual = F32(0)
  for _ in 0..max_steps {
    for k in 0..width { worst[k] = 0.0 }
    for vector in 0..intervals / width + 1 {
      for lane in 0..width {
        k = vector * width + lane
        anomaly = @anomalies[k] - @residual(k, e) / (-e).mul_add(@cosines[k], 1.0)
        @attempt(k, anomaly)
        worst[lane] = greater(worst[lane], @residual(k, e).abs())
      }
    }

    residual = 0.0
    for k in 0..width { residual = greater(residual, worst[k]) }
    if residual <= good_enough { break }
  }

  residual
}

inline fn Easel.attempt(edit self, k: Lane, anomaly: F32) {
  (sine, cosine) = sin_cos(anomaly)
  @anomalies[k] = anomaly
  @sines[k] = sine
  @cosines[k] = cosine
}

inline fn Easel.residual(self, k: Lane, e: F32) -> F32 {
  (-e).mul_add(@sines[k], @anomalies[k] - @means[k])
}

// How far `sin_cos` may be from the true sine and cosine.
const sine_error = 2e-5

// These polynomials have the least greatest error from -π to π.
inline fn sin_cos(angle: F32) -> (F32, F32) {
  x = angle * angle
  sine = x
    .mul_add(2.1478522e-06, -0.00019264956)
    .mul_add(x, 0.0083089824)
    .mul_add(x, -0.16662438)
    .mul_add(x, 0.99997938)
  cosine = x
    .mul_add(-2.1978719e-07, 2.4204365e-05)
    .mul_add(x, -0.0013858913)
    .mul_add(x, 0.041659821)
    .mul_add(x, -0.49999427)
    .mul_add(x, 0.99999922)
  (angle * sine, cosine)
}

// Turns a course into directions from the home world.
pub simd fn Easel.draw(edit self, course: Course, dates: Grid, edit out: Sketch) {
  each(dates.intervals, k => {
    position = course.positions.at(k)

    // The tiny part gives a body that's at the home world a direction of 0, and not NaN.
    length = (position.dot(position) + 1e-30).sqrt()
    per_length = 1.0 / length
    @lengths[k] = length
    @per_lengths[k] = per_length
    out.directions.put(k, Point {
      x: position.x * per_length,
      y: position.y * per_length,
      z: position.z * per_length,
    })
  })

  // Three things take the body from the line between its two directions, where `turn` is the square
  // of that line's length, and `growth` is how much its distance changes, as a part of the lesser.
  // - The line cuts inside the sphere, by up to turn / 8 × (1 + turn / 4).
  // - The direction changes faster at the nearer end, which is worth up to √turn × growth / 4, and
  //   so no more than (turn + growth²) / 8.
  // - The course bows, which is worth up to bow / (distance × (1 - turn / 4) - bow).
  // Where the slack comes to 0.1 or less, this sum is more than those.
  bow = F32(1.12 * course.bow)
  between = if dates.is_every_step() { F32(0) } else { F32(0.125) }
  each(dates.intervals, k => {
    change = out.directions.at(k + 1).minus(out.directions.at(k))
    per_nearest = greater(@per_lengths[k], @per_lengths[k + 1])
    growth = (@lengths[k + 1] - @lengths[k]) * per_nearest
    bending = change.dot(change).mul_add(2.1, growth * growth)
    slack = bending.mul_add(between, bow.mul_add(per_nearest, F32(2.0 * rounding)))
    out.slack[k] = if slack <= 0.1 { slack } else { unknown }
  })
}
