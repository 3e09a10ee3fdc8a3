// A second opinion on the whole sky, from the textbook: bisection with the library's sine, rotation
// by the true anomaly, and events as angles. It calls none of the program's arithmetic.
import math { pi, tau }
import ./description
import ./examples { Shapes }
import ./orbit { Elements }
import ./spans
import ./timeline { Timeline }
import ./watch { Watch }

type Point = [F64; 3]

fn add(a: Point, b: Point) -> Point { [a[0] + b[0], a[1] + b[1], a[2] + b[2]] }
fn between(from: Point, to: Point) -> Point { [to[0] - from[0], to[1] - from[1], to[2] - from[2]] }
fn distance(a: Point, b: Point) -> F64 { between(a, b).sum(part => part * part).sqrt() }

// Returns the angle between a and b, as seen from `eye`.
fn angle(eye: Point, a: Point, b: Point) -> F64 {
  (u, v) = (between(eye, a), between(eye, b))
  cross = [u[1] * v[2] - u[2] * v[1], u[2] * v[0] - u[0] * v[2], u[0] * v[1] - u[1] * v[0]]
  distance([0.0; 3], cross).atan2(u[0] * v[0] + u[1] * v[1] + u[2] * v[2])
}

fn offset(given: Elements, minute: Int) -> Point {
  e = given.eccentricity
  mean = (given.phase.to_radians() + tau * F64(minute) / given.period).floor_mod(tau)
  var low = 0.0, high = tau
  for _ in 0..45 {
    middle = (low + high) / 2.0
    if middle - e * middle.sin() < mean { low = middle } else { high = middle }
  }

  true_anomaly = 2.0 * (((1.0 + e) / (1.0 - e)).sqrt() * (low / 2.0).tan()).atan()
  r = given.distance * (1.0 - e * low.cos())
  u = given.periapsis.to_radians() + true_anomaly
  latitude = (u.sin() * given.inclination.to_radians().sin()).asin()
  longitude =
    given.node.to_radians() + (u.sin() * given.inclination.to_radians().cos()).atan2(u.cos())
  [r * latitude.cos() * longitude.cos(), r * latitude.cos() * longitude.sin(), r * latitude.sin()]
}

// Returns the sun, Far, A, B and C, as the program numbers them, and then the home world.
fn places(shapes: Shapes, minute: Int) -> [Point; 6] {
  given = shapes.elements()
  (home, far) = (offset(given[0], minute), offset(given[3], minute))
  [
    [0.0; 3],
    far,
    add(home, offset(given[1], minute)),
    add(home, offset(given[2], minute)),
    add(far, offset(given[4], minute)),
    home,
  ]
}

// Seen from the caster, the target has to be near the point that's opposite the sun. The limit is
// the sum of two parallaxes and two apparent radii, and the home world and a moon are 7,500 km
// together.
fn eclipse_slack(sun: Point, caster: Point, caster_radius: F64, target: Point) -> F64 {
  spread = ((696_000.0 + caster_radius) / distance(sun, caster)).asin()
  spread + (7500.0 / distance(caster, target)).asin() - (pi - angle(caster, sun, target))
}

// Returns the angle by which something is happening, which is negative if it isn't.
fn slack(at: [Point; 6], watched: Watch) -> F64 {
  (sun, home) = (at[0], at[5])
  full_phase = 0.9.acos()  // 95% lit
  match watched {
    :solar_eclipse(moon) => eclipse_slack(sun, at[moon], 1500.0, home)
    :lunar_eclipse(moon) => eclipse_slack(sun, home, 6000.0, at[moon])
    :double_full_moon(a, b) => full_phase - max(angle(at[a], sun, home), angle(at[b], sun, home))
    :conjunction(a, b) => 5.0.to_radians() - angle(home, at[a], at[b])
  }
}

const expected_watches: List<Watch> = [
  :solar_eclipse(2),
  :solar_eclipse(3),
  :lunar_eclipse(2),
  :lunar_eclipse(3),
  :double_full_moon(2, 3),
  :conjunction(1, 2),
  :conjunction(1, 3),
  :conjunction(2, 3),
  :conjunction(2, 4),
  :conjunction(3, 4),
]

// The two ways of working out an angle may round differently.
const rounding = 1e-9

test "the events are those of the textbook model, each once" (shapes: Shapes, first: u16) {
  seen = description.parse(shapes.description())
  times = Timeline { first, last: Int(first) + 200 * 60, stride: 60 }
  found = spans.find(seen, watch.all_in(seen), times, none, 150)

  // At each step, whatever is happening is in exactly one event, and nothing else is in any.
  for minute in times.first..=times.last by 60 {
    at = places(shapes, minute)
    for watched in expected_watches {
      margin = slack(at, watched)
      listed =
        found.count(event => event.watched == watched and event.begins <= minute <= event.ends)
      if margin.abs() > rounding { expect listed == Int(margin > 0.0) }
    }
  }

  // Each event is happening at the minutes that it gives, and isn't just outside them.
  for event in found {
    expect expected_watches.has(event.watched)
    for minute in [event.begins, event.peak, event.ends] {
      expect slack(places(shapes, minute), event.watched) > -rounding
    }

    for (minute, goes_on) in [
      (event.begins - 1, event.began_earlier),
      (event.ends + 1, event.ends_later),
    ] {
      margin = slack(places(shapes, minute), event.watched)
      if margin.abs() > rounding { expect goes_on == (margin > 0.0) }
    }
  }
}
