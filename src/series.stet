// A body's position near each date of a block, as a Taylor series in the minutes from that date.
// One solution of Kepler's equation then serves for all of the minutes around it.
import ./orbit { Orbit }
import ./rows { Count, Lane, Row }
import ./scene { Solver }
import ./sky { Sky, sun_index }
import ./space { Vector }

// Row `n` is multiplied by the nth power of the minutes.
pub type Series { xs: Terms = blank, ys: Terms = blank, zs: Terms = blank }

type Terms = [Row; 6]
const blank = [rows.zeros; 6]

inline fn Series.term(self, n: Size, k: Lane) -> Vector {
  Vector { x: @xs[n][k], y: @ys[n][k], z: @zs[n][k] }
}

inline fn Series.put(edit self, n: Size, k: Lane, term: Vector) {
  @xs[n][k] = term.x
  @ys[n][k] = term.y
  @zs[n][k] = term.z
}

pub fn Series.new() -> Series { Series {} }

pub inline fn Series.at(self, k: Lane, minutes: F64) -> Vector {
  var sum = @term(5, k)
  for n in reverse 0..5 { sum = @term(n, k).moved(sum, minutes) }
  sum
}

pub inline fn Series.center(self, k: Lane) -> Vector { @term(0, k) }

pub inline fn Series.velocity(self, k: Lane) -> Vector { @term(1, k) }

// Returns the position and the velocity.
pub inline fn Series.motion_at(self, k: Lane, minutes: F64) -> (Vector, Vector) {
  var sum = @term(4, k).moved(@term(5, k), minutes), slope = @term(5, k)
  for n in reverse 0..4 {
    slope = sum.moved(slope, minutes)
    sum = @term(n, k).moved(sum, minutes)
  }

  (sum, slope)
}

// Returns the least distance from the home world at any of the dates.
pub simd fn Series.least_distance(self, count: Count) -> F64 {
  (-rows.greatest(count, k => -@center(k).dot(@center(k)))).sqrt()
}

// Returns the greatest speed over distance at any of the dates.
pub simd fn Series.top_turn_rate(self, count: Count) -> F64 {
  rows.greatest(count, k => @velocity(k).dot(@velocity(k)) / @center(k).dot(@center(k))).sqrt()
}

// Makes this the series of a body. If that goes around the sun, `sun` has to be the sun's series.
pub fn Series.expand(
  edit self,
  sky: Sky,
  index: Size,
  sun: Series,
  minutes: Row,
  count: Count,
  edit solver: Solver,
) {
  body = sky.bodies[index]
  center = body.center else return @expand_around_home(body.orbit, minutes, count, edit solver)
  if center == sun_index {
    @expand_around(sun, body.orbit, minutes, count, edit solver)
  } else {
    var planet = Series {}
    planet.expand_around(sun, sky.bodies[center].orbit, minutes, count, edit solver)
    @expand_around(planet, body.orbit, minutes, count, edit solver)
  }
}

pub simd fn Series.expand_around_home(
  edit self,
  path: Orbit,
  minutes: Row,
  count: Count,
  edit solver: Solver,
) {
  solver.solve_quickly(path, minutes, count)
  rows.each(count, k => { each_term(path, solver, k, (n, term) => @put(n, k, term)) })
}

simd fn Series.expand_around(
  edit self,
  center: Series,
  path: Orbit,
  minutes: Row,
  count: Count,
  edit solver: Solver,
) {
  solver.solve_quickly(path, minutes, count)
  rows.each(count, k => {
    each_term(path, solver, k, (n, term) => @put(n, k, center.term(n, k).plus(term)))
  })
}

// Lagrange's f and g series, in which each term is a multiple of the position plus a multiple of
// the velocity. `u`, `p` and `q` are the textbooks' names.
inline fn each_term(path: Orbit, solver: Solver, k: Lane, visit: fn(Size, Vector)) {
  (sine, cosine) = (solver.solutions.sines[k], solver.solutions.cosines[k])
  e = path.eccentricity
  nearness = 1.0 / (-e).mul_add(cosine, 1.0)
  rate = path.mean_motion() * nearness  // of the eccentric anomaly
  position = path.minor_axis.times(sine).moved(path.major_axis, cosine - e)
  velocity = path.minor_axis.times(cosine * rate).moved(path.major_axis, -sine * rate)
  u = rate * rate * nearness
  p = e * sine * rate * nearness
  q = e * cosine * u
  (up, pp, pull) = (u * p, p * p, q.mul_add(3.0, u))
  f4 = pp.mul_add(-15.0, pull) * (1.0 / 24.0) * u
  f5 = pp.mul_add(7.0, -pull) * (1.0 / 8.0) * up
  g5 = pp.mul_add(-45.0, q.mul_add(9.0, u)) * (1.0 / 120.0) * u
  visit(0, position)
  visit(1, velocity)
  visit(2, position.times(-0.5 * u))
  visit(3, position.times(0.5 * up).moved(velocity, u * (-1.0 / 6.0)))
  visit(4, position.times(f4).moved(velocity, 0.25 * up))
  visit(5, position.times(f5).moved(velocity, g5))
}

// How far a body's series can be from the plain search's position for it.
pub type Accuracy {
  noise: F64 = 0.0,  // in km, from the errors of both solutions and from rounding
  sixth_term: F64 = 0.0,
  pub readonly top_speed: F64 = 0.0,    // in km a minute
  pub readonly top_pull: F64 = 0.0,     // the greatest acceleration
  pub readonly speed_error: F64 = 0.0,  // in a series' velocity at its own date
}

// This holds for the minutes from `first` to `last`.
pub fn Accuracy.new(sky: Sky, index: Size, first: F64, last: F64) -> Accuracy {
  body = sky.bodies[index]
  path = body.orbit
  inner = if body.center is some(center) { Accuracy(sky, center, first, last) } else { Accuracy {} }

  pull = path.distance * (path.mean_motion() / (1.0 - path.eccentricity)).powi(2)
  mistimed = 2.0 * path.timing_error(first, last) * path.top_km_per_radian()
  Accuracy {
    noise: inner.noise + mistimed + 1e-12 * path.farthest(),
    sixth_term: inner.sixth_term + 1.01 * path.sixth_term(),
    top_speed: inner.top_speed + path.mean_motion() * path.top_km_per_radian(),
    top_pull: inner.top_pull + pull,
    speed_error: inner.speed_error
      + pull * (path.timing_error(first, last) + 1e-11) / path.mean_motion(),
  }
}

// Returns the greatest error in km, up to that many minutes from the series' date.
pub fn Accuracy.within(self, minutes: F64) -> F64 {
  square = minutes * minutes
  @noise + @sixth_term * square * square * square
}

// Returns the minutes from its date within which a series is as good as that much of a minute's
// motion. Nothing relies on this but the search's speed.
pub fn Accuracy.reach(self, part_of_minute: F64) -> F64 {
  (part_of_minute * @top_speed / @sixth_term).cbrt().sqrt()
}
