// Kepler's equation, M = E - e sin E, solved for E by Newton steps. M is the mean anomaly, which
// grows evenly with time, and E is the eccentric anomaly, which places a body on its ellipse.
import math { pi }
import ./extremes { lesser }
import ./rows { Count, Lane, Row }
import ./trig

// The most by which the two sides of the equation may differ, in radians.
pub const tolerance = 1e-12

// The solver judges a solution by its own sine, so it leaves room for that sine's error and for
// rounding.
const accepted_residual = tolerance - 5.0 * trig.max_error

// Near the closest approach, an error in the equation moves the body 1 / (1 - e) times as far, and
// Newton's method slows down. This limit keeps that factor to 100.
pub const max_eccentricity = 0.99

// The hardest orbit that's allowed takes about half as many.
const max_steps = 20

pub type Eccentricity = F64 where 0.0 <= it <= max_eccentricity

// An eccentric anomaly, with the sine and cosine that the solver has already worked out.
pub data Solution { anomaly: F64, sine: F64, cosine: F64 }

// From 0 to π the equation's right side is convex, so its tangents at 0, π/2 and π all reach M at
// or past the root. Newton steps from there close in from one side, and so stay where `sin_cos` is
// accurate. The other half of the orbit is a mirror image.
inline fn first_guess(e: F64, mean: F64) -> F64 {
  size = mean.abs()
  near = size * (1.0 / (1.0 - e))
  far = e.mul_add(pi, size) * (1.0 / (1.0 + e))
  lesser(lesser(near, far), size + e).copysign(mean)
}

inline fn residual(e: F64, mean: F64, anomaly: F64, sine: F64) -> F64 {
  (-e).mul_add(sine, anomaly - mean)
}

inline fn newton_step(e: F64, anomaly: F64, cosine: F64, error: F64) -> F64 {
  anomaly - error / (-e).mul_add(cosine, 1.0)
}

// Solves the equation for one date, whose mean anomaly is from -π to π.
pub fn solve(e: Eccentricity, mean: F64) -> Solution {
  require mean.abs() <= pi

  claim identical((result.sine, result.cosine), trig.sin_cos(result.anomaly))
  claim residual(e, mean, result.anomaly, result.sine).abs() <= accepted_residual
  claim identical(result.anomaly, anomaly_after(e, mean, accepted_residual, max_steps))

  // The same, by the library's sine.
  tested claim (result.anomaly - e * result.anomaly.sin() - mean).abs() <= tolerance

  var anomaly = first_guess(e, mean)
  for steps in 0..max_steps {
    invariant identical(anomaly, anomaly_after(e, mean, accepted_residual, steps))

    proof stands_still(e, mean, accepted_residual, steps, max_steps)
    (sine, cosine) = trig.sin_cos(anomaly)
    error = residual(e, mean, anomaly, sine)
    if error.abs() <= accepted_residual { return Solution { anomaly, sine, cosine } }
    anomaly = newton_step(e, anomaly, cosine, error)
  }

  panic("Newton's method converges for every Eccentricity")
}

pub data Solutions {
  anomalies: Row = rows.zeros,
  sines: Row = rows.zeros,
  cosines: Row = rows.zeros,
  errors: Row = rows.zeros,
}

// Solves the equation for a block of dates, whose mean anomalies are from -π to π.
//
// A date that's solved stands still while the others take more steps. So each one gets exactly the
// answer that `solve` gives, whichever dates are beside it.
pub simd fn solve_block(e: Eccentricity, means: Row, count: Count, edit out: Solutions) {
  require rows.all(count, k => means[k].abs() <= pi)

  claim every k in 0..count {
    residual(e, means[k], out.anomalies[k], out.sines[k]).abs() <= accepted_residual
  }

  claim every k in 0..count {
    if solve(e, means[k]) returns plain {
      identical(plain, Solution {
        anomaly: out.anomalies[k],
        sine: out.sines[k],
        cosine: out.cosines[k],
      })
    }
  }

  out.close_in(e, means, count, accepted_residual)
}

// Finds sines and cosines that are just as accurate with fewer steps, but not with `solve`'s bits.
// Once Newton's method is close, the rest of the way is a short series.
pub simd fn solve_block_quickly(e: Eccentricity, means: Row, count: Count, edit out: Solutions) {
  require rows.all(count, k => means[k].abs() <= pi)

  claim every k in 0..count {
    residual(e, means[k], out.anomalies[k], out.sines[k]).abs() <= accepted_residual
  }

  tested claim every k in 0..count {
    (out.anomalies[k] - e * out.anomalies[k].sin() - means[k]).abs() <= tolerance
      and (out.sines[k] - out.anomalies[k].sin()).abs() <= 2.0 * trig.max_error
      and (out.cosines[k] - out.anomalies[k].cos()).abs() <= 2.0 * trig.max_error
  }

  out.close_in(e, means, count, 4e-4 * (1.0 - e) * (1.0 - e * e))
  rows.each(count, k => {
    (sine, cosine) = (out.sines[k], out.cosines[k])
    per_slope = 1.0 / (-e).mul_add(cosine, 1.0)
    step = -out.errors[k] * per_slope
    bend = 0.5 * e * sine * per_slope
    twist = (e * (-1.0 / 6.0) * cosine).mul_add(per_slope, 2.0 * bend * bend)
    turn = step.mul_add(twist, -bend).mul_add(step * step, step)

    // A turn is at most 4e-4, so the next terms are under 1.1e-15.
    turn_sine = (turn * turn * (-1.0 / 6.0)).mul_add(turn, turn)
    turn_drop = turn * turn * -0.5
    out.anomalies[k] += turn
    out.sines[k] = cosine.mul_add(turn_sine, sine.mul_add(turn_drop, sine))
    out.cosines[k] = (-sine).mul_add(turn_sine, cosine.mul_add(turn_drop, cosine))
  })

  is_solved = rows.all(
    count,
    k => residual(e, means[k], out.anomalies[k], out.sines[k]).abs() <= accepted_residual,
  )
  if not is_solved { panic("the series converges for every Eccentricity") }
}

// Takes Newton steps until each date's residual is within `limit`.
inline fn Solutions.close_in(edit self, e: F64, means: Row, count: Count, limit: F64) {
  claim every k in 0..count {
    @holds(k, e, means[k], anomaly_after(e, means[k], limit, max_steps))
      and @errors[k].abs() <= limit
  }

  rows.each(count, k => @attempt(k, e, means[k], first_guess(e, means[k])))
  for steps in 0..max_steps {
    invariant every k in 0..count {
      @holds(k, e, means[k], anomaly_after(e, means[k], limit, steps))
    }

    if rows.all(count, k => @errors[k].abs() <= limit) {
      prove every k in 0..count {
        identical(
          anomaly_after(e, means[k], limit, max_steps),
          anomaly_after(e, means[k], limit, steps),
        )
      } by {
        stands_still(e, means[k], limit, steps, max_steps)
      }

      return
    }

    @step(e, means, count, limit)
  }

  panic("Newton's method converges for every Eccentricity")
}

inline fn Solutions.step(edit self, e: F64, means: Row, count: Count, limit: F64) {
  proved require every k in 0..count { @holds(k, e, means[k], @anomalies[k]) }

  claim every k in 0..count {
    @holds(k, e, means[k], next_anomaly(e, means[k], limit, old @anomalies[k]))
  }

  rows.each(count, k => {
    (anomaly, error) = (@anomalies[k], @errors[k])
    next = newton_step(e, anomaly, @cosines[k], error)
    @attempt(k, e, means[k], if error.abs() <= limit { anomaly } else { next })
  })
}

// Records an anomaly for one date.
inline fn Solutions.attempt(edit self, k: Lane, e: F64, mean: F64, anomaly: F64) {
  (sine, cosine) = trig.sin_cos(anomaly)
  @anomalies[k] = anomaly
  @sines[k] = sine
  @cosines[k] = cosine
  @errors[k] = residual(e, mean, anomaly, sine)
}

// A residual that the solvers accept meets the tolerance with the true sine too, rounding included,
// as long as the anomaly is in their own sine's range, and that's as accurate as it's tested to be.
pub proof fn tolerance_is_met(e: Eccentricity, mean: F64, anomaly: F64, sine: F64, true_sine: F64) {
  require mean.abs() <= pi, residual(e, mean, anomaly, sine).abs() <= accepted_residual
  require anomaly.abs() <= 4.0,
    true_sine.abs() <= 1.0,
    (sine - true_sine).abs() <= 2.0 * trig.max_error

  claim (anomaly - e * true_sine - mean).abs() <= 1e-12
}

// One date's Newton steps, for the claims above. They stand still once the residual is within
// `limit`.
spec fn anomaly_after(e: F64, mean: F64, limit: F64, steps: Int) -> F64 {
  if steps <= 0 { return first_guess(e, mean) }
  next_anomaly(e, mean, limit, anomaly_after(e, mean, limit, steps - 1))
}

spec fn next_anomaly(e: F64, mean: F64, limit: F64, anomaly: F64) -> F64 {
  (sine, cosine) = trig.sin_cos(anomaly)
  error = residual(e, mean, anomaly, sine)
  if error.abs() <= limit { anomaly } else { newton_step(e, anomaly, cosine, error) }
}

proof fn stands_still(e: F64, mean: F64, limit: F64, steps: Int, more_steps: Int) {
  require 0 <= steps <= more_steps

  spec anomaly = anomaly_after(e, mean, limit, steps)
  claim if residual(e, mean, anomaly, trig.sin_cos(anomaly).0).abs() <= limit {
    identical(anomaly_after(e, mean, limit, more_steps), anomaly)
  }
}

spec fn Solutions.holds(self, k: Lane, e: F64, mean: F64, anomaly: F64) -> Bool {
  identical(@anomalies[k], anomaly)
    and identical((@sines[k], @cosines[k]), trig.sin_cos(anomaly))
    and identical(@errors[k], residual(e, mean, anomaly, @sines[k]))
}
