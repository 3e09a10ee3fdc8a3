// Shows that a watch's plain margin has a single hump over a short stretch of time: wherever an
// event is, the margin rises with every minute up to its peak, and falls with every minute after.
//
// That holds for a moon of the home world that sweeps past something slower. Say the moon's
// direction turns at ω, and is φ from a target whose direction turns at w or less, and accelerates
// at a or less. Kepler's laws keep ω's own growth within kω², where k = 2e / √(1 - e²). So cos φ
// curves downward at a rate of at least ω²(cos φ - k sin φ) - 2ωw - a. If that beats the noise in
// the plain arithmetic, then one minute's margin can't be out of line with the next one's.
import ./forecast { Forecast, Lookout }
import ./orbit { Orbit }
import ./rows
import ./series { Accuracy }
import ./sky { sun_index }
import ./watch

// Returns the watch's moon, and what it passes, or none if it isn't that kind of watch.
pub fn moon_and_target(lookout: Lookout) -> (Size, Size)? {
  bodies = lookout.sky.bodies
  match lookout.watched {
    :solar_eclipse(moon) | :lunar_eclipse(moon) => (moon, sun_index)
    :double_full_moon(_, _) => none
    :conjunction(first, second) => {
      (moon, target) = watch.passer_first(lookout.sky, first, second)
      if bodies[moon].role == :home_moon { (moon, target) } else { none }
    }
  }
}

// Returns a negative score, or none if there may not be a single hump. In any stretch that's within
// `minutes` of one of the forecast's dates, and has an event, the hump reaches down to that score.
// A forecast's scores are then within `wider` times their doubt, down to that score and not just
// to 0.
pub fn foot(lookout: Lookout, ahead: Forecast, count: rows.Count, minutes: F64) -> F64? {
  (moon, target) = try moon_and_target(lookout)
  sky = lookout.sky
  path = sky.bodies[moon].orbit
  if lookout.watched is :conjunction(first, _) {
    angle = watch.widest_gap(sky) + 1e-6
    motion = try if target == first {
      Motion.near_dates(
        lookout.first,
        ahead.least_distances.0,
        ahead.first.top_turn_rate(count),
        minutes,
      )
    } else {
      Motion.near_dates(
        lookout.second,
        ahead.least_distances.1,
        ahead.second.top_turn_rate(count),
        minutes,
      )
    }

    // At the foot, the sine of the angle is three times the threshold's.
    noise = ahead.direction_error(lookout, minutes, 0.0)
    if angle > 0.2 or not curves_enough(path, motion, angle, minutes, 0.0, noise) { return none }
    return -8.0 * (1.0 - lookout.cosine * lookout.cosine)
  }

  // A shadow's reach is at least some level while φ is within an angle Θ, which changes a little
  // with the moon's distance and the sun's. So there's a single hump if cos φ - cos Θ curves
  // downward at every level. `angle` is more than any Θ down to the foot, and cos Θ curves by under
  // 6 (angle × ω)².
  (sun, radius) = (sky.bodies[sun_index], sky.bodies[moon].radius)
  distance = sun.orbit.nearest() - path.farthest()
  spread = (sun.radius + max(sky.home_radius, radius)) / distance
  radii = sky.home_radius + radius
  angle = 1.03 * (spread * (1.0 + path.farthest() / path.nearest()) + 2.2 * radii / path.nearest())
  rate = (lookout.sun.top_speed + lookout.second.top_speed) / distance
  motion = Motion(rate, (lookout.sun.top_pull + lookout.second.top_pull) / distance)
  noise = ahead.doubt_at(lookout, minutes, 0.0)
  if not (0.0 < angle <= 0.2 and noise < 0.1 * radii) { return none }
  lost = 6.0 * (angle * turn_rates(path).1).powi(2)
  if curves_enough(path, motion, angle, minutes, lost, noise / path.nearest()) {
    -radii
  } else {
    none
  }
}

pub const wider = 4.0

// Limits on how a target's direction changes, in radians and minutes.
data Motion { rate: F64, acceleration: F64 }

// These are the target's speed and its acceleration, each over its distance.
fn Motion.new(rate: F64, pull: F64) -> Motion {
  Motion { rate, acceleration: pull + 1.16 * rate * rate }
}

// `distance` and `rate` are the limits at the forecast's dates themselves.
fn Motion.near_dates(target: Accuracy, distance: F64, rate: F64, minutes: F64) -> Motion? {
  least = 0.99 * distance - target.top_speed * minutes
  if not (least > 0.5 * distance and target.within(0.0) < 1e-3 * distance) { return none }

  speed = 1.01 * rate * distance + target.speed_error + target.top_pull * minutes
  Motion(speed / least, target.top_pull / least)
}

// Returns the least and greatest rates at which a moon's direction turns.
fn turn_rates(path: Orbit) -> (F64, F64) {
  e = path.eccentricity
  sweep = path.mean_motion() * (1.0 - e * e).sqrt()
  (sweep / (1.0 + e).powi(2), sweep / (1.0 - e).powi(2))
}

// An event is within `angle`, `lost` comes off the curvature, and `noise` is an error in an angle.
fn curves_enough(
  path: Orbit,
  target: Motion,
  angle: F64,
  minutes: F64,
  lost: F64,
  noise: F64,
) -> Bool {
  e = path.eccentricity
  (slowest, fastest) = turn_rates(path)
  widest = angle + (fastest + target.rate) * 2.0 * minutes
  share = widest.cos() - 2.0 * e / (1.0 - e * e).sqrt() * widest.sin()
  curvature = slowest * (slowest * share - 2.0 * target.rate) - target.acceleration - lost
  widest < 1.0 and curvature > 8.0 * (widest + noise) * noise + 1e-13
}
