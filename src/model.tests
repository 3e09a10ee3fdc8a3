// A second opinion on the whole sky, from the textbook: bisection with the library's sine, rotation
// by the true anomaly, and events as angles. It calls none of the program's arithmetic.
import math { pi, tau }
import sim
import ./almanac { Writer }
import ./description
import ./examples { Shapes }
import ./orbit { Elements }
import ./spans
import ./timeline { Timeline }
import ./watch { Watch }

type Point = [F64; 3]

fn add(a: Point, b: Point) -> Point { [a[0] + b[0], a[1] + b[1], a[2] + b[2]] }
fn between(from: Point, to: Point) -> Point { [to[0] - from[0], to[1] - from[1], to[2] - from[2]] }
fn distance(a: Point, b: Point) -> F64 { between(a, b).sum(part => part * part).sqrt() }

// Returns the angle between a and b, as seen from `eye`.
fn angle(eye: Point, a: Point, b: Point) -> F64 {
  (u, v) = (between(eye, a), between(eye, b))
  cross = [u[1] * v[2] - u[2] * v[1], u[2] * v[0] - u[0] * v[2], u[0] * v[1] - u[1] * v[0]]
  distance([0.0; 3], cross).atan2(u[0] * v[0] + u[1] * v[1] + u[2] * v[2])
}

fn offset(given: Elements, minute: Int) -> Point {
  e = given.eccentricity
  mean = (given.phase.to_radians() + tau * F64(minute) / given.period).floor_mod(tau)
  var low = 0.0, high = tau
  for _ in 0..45 {
    middle = (low + high) / 2.0
    if middle - e * middle.sin() < mean { low = middle } else { high = middle }
  }

  true_anomaly = 2.0 * (((1.0 + e) / (1.0 - e)).sqrt() * (low / 2.0).tan()).atan()
  r = given.distance * (1.0 - e * low.cos())
  u = given.periapsis.to_radians() + true_anomaly
  latitude = (u.sin() * given.inclination.to_radians().sin()).asin()
  longitude =
    given.node.to_radians() + (u.sin() * given.inclination.to_radians().cos()).atan2(u.cos())
  [r * latitude.cos() * longitude.cos(), r * latitude.cos() * longitude.sin(), r * latitude.sin()]
}

// Returns the sun, Far, A, B and C, as the program numbers them, and then the home world.
fn places(shapes: Shapes, minute: Int) -> [Point; 6] {
  given = shapes.elements()
  (home, far) = (offset(given[0], minute), offset(given[3], minute))
  [
    [0.0; 3],
    far,
    add(home, offset(given[1], minute)),
    add(home, offset(given[2], minute)),
    add(far, offset(given[4], minute)),
    home,
  ]
}

// Seen from the caster, the target has to be near the point that's opposite the sun. The limit is
// the sum of two parallaxes and two apparent radii, and the home world and a moon are 7,500 km
// together.
fn eclipse_slack(sun: Point, caster: Point, caster_radius: F64, target: Point) -> F64 {
  spread = ((696_000.0 + caster_radius) / distance(sun, caster)).asin()
  spread + (7500.0 / distance(caster, target)).asin() - (pi - angle(caster, sun, target))
}

// Returns the angle by which something is happening, which is negative if it isn't.
fn slack(at: [Point; 6], watched: Watch) -> F64 {
  (sun, home) = (at[0], at[5])
  full_phase = 0.9.acos()  // 95% lit
  match watched {
    :solar_eclipse(moon) => eclipse_slack(sun, at[moon], 1500.0, home)
    :lunar_eclipse(moon) => eclipse_slack(sun, home, 6000.0, at[moon])
    :double_full_moon(a, b) => full_phase - max(angle(at[a], sun, home), angle(at[b], sun, home))
    :conjunction(a, b) => 5.000_000_01.to_radians() - angle(home, at[a], at[b])
  }
}

const expected_watches: List<Watch> = [
  :solar_eclipse(2),
  :solar_eclipse(3),
  :lunar_eclipse(2),
  :lunar_eclipse(3),
  :double_full_moon(2, 3),
  :conjunction(1, 2),
  :conjunction(1, 3),
  :conjunction(2, 3),
  :conjunction(2, 4),
  :conjunction(3, 4),
]

// The two ways of working out an angle may round differently.
const rounding = 1e-9

test "the events are those of the textbook model, each once" (shapes: Shapes, first: u16) {
  sky = description.parse(shapes.description())
  times = Timeline { first, last: Int(first) + 200 * 60, stride: 60 }
  found = spans.find(sky, watch.all_in(sky), times, none, 150)

  // At each step, whatever is happening is in exactly one event, and nothing else is in any.
  for minute in times.first..=times.last by 60 {
    at = places(shapes, minute)
    for watched in expected_watches {
      margin = slack(at, watched)
      listed =
        found.count(event => event.watched == watched and event.begins <= minute <= event.ends)
      if margin.abs() > rounding { expect listed == Int(margin > 0.0) }
    }
  }

  // Each event is happening at the minutes that it gives, and isn't just outside them.
  for event in found {
    expect expected_watches.has(event.watched)
    for minute in [event.begins, event.peak, event.ends] {
      expect slack(places(shapes, minute), event.watched) > -rounding
    }

    for (minute, goes_on) in [
      (event.begins - 1, event.began_earlier),
      (event.ends + 1, event.ends_later),
    ] {
      margin = slack(places(shapes, minute), event.watched)
      if margin.abs() > rounding { expect goes_on == (margin > 0.0) }
    }
  }
}

// A place, and its world's seasons. The angles are in degrees, and midsummer is a day from 1 to 30.
data Site { tilt: F64, midsummer: Int, latitude: F64, longitude: F64 }

// Turns a point counterclockwise, from one axis toward the next.
fn turned(point: Point, axis: Size, radians: F64) -> Point {
  var moved = point
  moved[axis] = point[axis] * radians.cos() - point[axis + 1] * radians.sin()
  moved[axis + 1] = point[axis] * radians.sin() + point[axis + 1] * radians.cos()
  moved
}

// Returns a line in the plane of the home world's orbit, with x toward its periapsis.
fn in_ecliptic(home: Elements, line: Point) -> Point {
  level = turned(turned(line, 0, -home.node.to_radians()), 1, -home.inclination.to_radians())
  turned(level, 0, -home.periapsis.to_radians())
}

// Returns the six `places` as a site has them: it's at the origin, x is east, y north and z up.
fn from_site(shapes: Shapes, site: Site, minute: Int) -> [Point; 6] {
  home = shapes.elements()[0]

  // At midsummer, the sun's longitude is 90 degrees, so the home world's is 270.
  summer = in_ecliptic(home, offset(home, (site.midsummer - 1) * 1440))
  periapsis = 1.5 * pi - summer[1].atan2(summer[0])
  mean_sun = periapsis + pi + home.phase.to_radians() + tau * F64(minute) / home.period
  sidereal_time = mean_sun + tau * F64(minute - 720) / 1440.0 + site.longitude.to_radians()
  at = places(shapes, minute)
  var viewed = [here; 6]
  for index, body in at {
    ecliptic = turned(in_ecliptic(home, between(at[5], body)), 0, periapsis)
    equatorial = turned(turned(ecliptic, 1, site.tilt.to_radians()), 0, -sidereal_time - pi / 2.0)
    viewed[index] =
      add(turned(equatorial, 1, (site.latitude - 90.0).to_radians()), [0.0, 0.0, -6000.0])
  }

  viewed
}

const here = [0.0; 3]

fn altitude(body: Point) -> F64 { 90.0 - angle(here, body, [0.0, 0.0, 1.0]).to_degrees() }

// Returns the least angle by which something meets the conditions for being seen from a site.
fn seen_slack(at: [Point; 6], watched: Watch) -> F64 {
  in_sight = match watched {
    :solar_eclipse(moon) => {
      radii =
        (696_000.0 / distance(here, at[0])).asin() + (1500.0 / distance(here, at[moon])).asin()
      min(altitude(at[0]), radii - angle(here, at[0], at[moon]))
    }
    :lunar_eclipse(moon) => altitude(at[moon])
    :double_full_moon(_, _) | :conjunction(2, 3) => min(altitude(at[2]), altitude(at[3]))
    :conjunction(a, b) => min(min(altitude(at[a]), altitude(at[b])), -6.0 - altitude(at[0]))
  }

  min(in_sight, slack(at, watched))
}

// This is least at an event's height. It's an angle, or a part of the distance to a moon.
fn shortfall(at: [Point; 6], watched: Watch) -> F64 {
  (sun, home) = (at[0], at[5])
  match watched {
    :solar_eclipse(moon) => angle(here, sun, at[moon])
    :lunar_eclipse(moon) => {
      spread = (702_000.0 / distance(sun, home)).asin()
      distance(home, at[moon]) / 1e5 * (pi - angle(home, sun, at[moon]) - spread).sin()
    }
    :double_full_moon(_, _) | :conjunction(_, _) => -slack(at, watched)
  }
}

test "a place sees what the textbook model does, and is told where to look" (
  shapes: Shapes,
  first: u16,
) {
  site = Site {
    tilt: F64(Sim.below(91)),
    midsummer: 1 + Sim.below(30),
    latitude: F64(Sim.below(1799) - 899) / 10.0,
    longitude: F64(Sim.below(361) - 180),
  }

  seasons = "tilt {site.tilt}\nmidsummer {site.midsummer} Only\ncalendar"
  sky = description.parse(
    shapes.description().replace("calendar", seasons)
      + "place Camp\nlatitude {site.latitude}\nlongitude {site.longitude}"
  )
  times = Timeline { first, last: Int(first) + 1500, stride: sim.one_of([60, 500]) }
  parts = spans.find(sky, watch.all_in(sky), times, sky.places[0], 10)
  views = List.filled_by(1503, index => from_site(shapes, site, times.first - 1 + index))
  var listed = 0
  for event in spans.find(sky, watch.all_in(sky), times, none, 10) {
    // These go from the minute before the event to the one after it.
    (watched, before) = (event.watched, event.begins - 1)
    around = views[event.begins - times.first..event.ends - times.first + 3]
    slacks = around.map(at => seen_slack(at, watched))
    found =
      parts.filter(part => part.watched == watched and event.begins <= part.peak <= event.ends)
    listed += found.size
    if slacks.any(margin => margin.abs() <= rounding) { continue }
    in_sight =
      List.filled_by(around.size - 2, index => index + 1).filter(index => slacks[index] > 0.0)
    expect found.size == Int(not in_sight.is_empty())
    part = found.first() else continue
    expect in_sight.first() == part.begins - before and in_sight.last() == part.ends - before
    expect part.began_earlier == (slacks[0] > 0.0 and slacks[1] > 0.0)
    expect part.ends_later == slacks.last_items(2).all(margin => margin > 0.0)

    height = around[part.peak - before]
    expect in_sight.has(part.peak - before)
    expect in_sight.all(
      index => shortfall(around[index], watched) > shortfall(height, watched) - rounding
    )
    entry = Writer(sky, :at(sky.places[0])).entry(part, sky.calendar.reading(part.peak, 0))
    expect_directions(entry, height)
  }

  expect listed == parts.size
}

// The entry has to point at whichever body its own words name first.
fn expect_directions(entry: Str, at: [Point; 6]) {
  words = entry.words().map(word => word.trim_suffix(","))
  body = at[words.filter_map(word => ["Sol", "Far", "A", "B", "C"].find(word))[0]]
  up = words.find("up") else panic("an entry says where to look")
  degrees = words[up - 1].trim_suffix("°").to_int() else panic("it's in whole degrees")
  point = ["N", "NE", "E", "SE", "S", "SW", "W", "NW"].find(words[up + 3])
    else panic("it's a compass point")
  expect (altitude(body) - F64(degrees)).abs() <= 0.5 + rounding

  // Facing that point, the body is under a sixteenth of a turn to either side.
  ahead = turned(body, 0, tau * F64(point) / 8.0)
  expect ahead[0].abs() - (tau / 16.0).tan() * ahead[1] <= rounding * distance(here, body)
}
