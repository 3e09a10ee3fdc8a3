// Fixed elliptical orbits, and where a body is on one at a given minute.
import math { tau }
import ./kepler { Eccentricity }
import ./space { Vector }

// An orbit as an astronomer gives it. The angles are in degrees.
pub data Elements {
  distance: F64,  // the semi-major axis
  period: F64,    // in minutes
  eccentricity: Eccentricity = 0.0,
  inclination: F64 = 0.0,
  node: F64 = 0.0,       // the longitude of the ascending node
  periapsis: F64 = 0.0,  // the argument of periapsis
  phase: F64 = 0.0,      // the mean anomaly at the epoch
}

pub fn Elements.nearest(self) -> F64 { @distance * (1.0 - @eccentricity) }
pub fn Elements.farthest(self) -> F64 { @distance * (1.0 + @eccentricity) }

// The same orbit, with all that doesn't depend on the date worked out.
pub type Orbit {
  pub readonly eccentricity: Eccentricity,
  pub readonly turns_per_minute: F64,
  pub readonly distance: F64,  // the semi-major axis
  periapsis_minute: F64,
  pub readonly major_axis: Vector,  // from the ellipse's center to its periapsis
  pub readonly minor_axis: Vector,  // from its center to where the body is a quarter turn later
}

pub fn Orbit.new(elements: Elements, epoch: Int) -> Orbit {
  e = elements.eccentricity
  Orbit {
    eccentricity: e,
    distance: elements.distance,
    turns_per_minute: 1.0 / elements.period,
    periapsis_minute: F64(epoch) - elements.phase / 360.0 * elements.period,
    major_axis: in_plane(elements, elements.periapsis).times(elements.distance),
    minor_axis: in_plane(elements, elements.periapsis + 90.0)
      .times(elements.distance * (1.0 - e * e).sqrt()),
  }
}

// Returns the direction in the orbit's plane that's this many degrees past the ascending node.
fn in_plane(elements: Elements, degrees: F64) -> Vector {
  (angle, node, tilt) =
    (degrees.to_radians(), elements.node.to_radians(), elements.inclination.to_radians())
  (along, across) = (angle.cos(), angle.sin())
  Vector {
    x: along * node.cos() - across * tilt.cos() * node.sin(),
    y: along * node.sin() + across * tilt.cos() * node.cos(),
    z: across * tilt.sin(),
  }
}

// Returns the path that the orbit's center seems to follow, as seen from the body.
pub fn Orbit.seen_from_body(self) -> Orbit {
  Orbit { ..self, major_axis: @major_axis.times(-1.0), minor_axis: @minor_axis.times(-1.0) }
}

pub inline fn Orbit.turns_at(self, minute: F64) -> F64 {
  (minute - @periapsis_minute) * @turns_per_minute
}

// Returns an angle from -π to π. Whole turns are dropped exactly, before any rounding by π.
pub inline fn Orbit.mean_anomaly(self, minute: F64) -> F64 {
  turns = @turns_at(minute)
  tau * (turns - turns.round_half_even())
}

// Returns where the body is, from what it orbits, given its eccentric anomaly's sine and cosine.
pub inline fn Orbit.offset(self, sine: F64, cosine: F64) -> Vector {
  @major_axis.times(cosine - @eccentricity).plus(@minor_axis.times(sine))
}

pub fn Orbit.offset_at(self, minute: Int) -> Vector {
  solution = kepler.solve(@eccentricity, @mean_anomaly(F64(minute)))
  @offset(solution.sine, solution.cosine)
}

// The limits below let the fast search say where a body can't be, without working out where it is.

pub fn Orbit.nearest(self) -> F64 { @distance * (1.0 - @eccentricity) }
pub fn Orbit.farthest(self) -> F64 { @distance * (1.0 + @eccentricity) }

// In radians a minute.
pub inline fn Orbit.mean_motion(self) -> F64 { tau * @turns_per_minute }

// Returns the most that the body moves for a radian of mean anomaly, which it does at periapsis.
pub fn Orbit.top_km_per_radian(self) -> F64 {
  @distance * ((1.0 + @eccentricity) / (1.0 - @eccentricity)).sqrt()
}

// Returns how far the body can stray, in that many minutes, from moving steadily along the straight
// line between where it begins and ends them.
pub fn Orbit.bow(self, minutes: F64) -> F64 {
  angle = @mean_motion() * minutes
  by_acceleration = @distance * (angle / (1.0 - @eccentricity)).powi(2) / 8.0
  min(min(by_acceleration, @top_km_per_radian() * angle / 2.0), 2.0 * @farthest())
}

// Returns how far, in radians, the solutions for the minutes from `first` to `last` can be from
// keeping perfect time. `turns_at` rounds twice, and the solver stops within its tolerance.
pub fn Orbit.timing_error(self, first: F64, last: F64) -> F64 {
  turns = max(@turns_at(first).abs(), @turns_at(last).abs())
  1.01 * tau * F64.epsilon() * turns + 1.01 * kepler.tolerance
}

// Returns the most that the term in t⁶ of the body's Taylor series can be, for t of one minute. The
// position is a sum of ellipses that are traced at multiples of the mean motion, and their long
// axes all line up at periapsis. So that's where the term is greatest.
pub fn Orbit.sixth_term(self) -> F64 {
  e = @eccentricity
  pull = @mean_motion().powi(2) / (1.0 - e).powi(3)
  @nearest() * pull.powi(3) * (1.0 + 24.0 * e + 45.0 * e * e) / 720.0
}
