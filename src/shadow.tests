import math { pi, tau }
import sim

fn ball(x: F64, y: F64, radius: F64) -> Ball { Ball { center: Vector { x, y, z: 0.0 }, radius } }

// The real sun, Earth and Moon, with the target this far behind the caster and off its shadow's
// axis.
fn on_earth(behind: F64, aside: F64) -> Shadow {
  Shadow(ball(-149.2e6, 0.0, 696_000.0), ball(0.0, 0.0, 1737.0), ball(behind, aside, 6378.0))
}

fn on_moon(behind: F64, aside: F64) -> Shadow {
  Shadow(ball(-149.6e6, 0.0, 696_000.0), ball(0.0, 0.0, 6378.0), ball(behind, aside, 1737.0))
}

test "the Moon's shadow touches the Earth out to the published 1.55 Earth radii" {
  expect on_earth(384_400.0, 1.54 * 6378.0).reach() > 0.0
  expect on_earth(384_400.0, 1.56 * 6378.0).reach() < 0.0
}

test "there's no shadow on the sunward side" {
  expect on_earth(-384_400.0, 0.0).reach() < 0.0
  expect on_moon(-384_400.0, 0.0).reach() < 0.0
}

test "a near Moon makes a total eclipse, a far one a ring, and one that's off center neither" {
  expect on_earth(363_000.0, 0.0).depth() == :umbra
  expect on_earth(405_000.0, 0.0).depth() == :antumbra
  expect on_earth(each(363_000.0, 405_000.0), 7000.0).depth() == :penumbra

  // The umbra is 373,300 km long, so here it reaches the ground but not the Earth's center.
  expect on_earth(377_000.0, 0.0).depth() == :umbra
}

test "the Earth's umbra is 4,600 km in radius at the Moon, and its penumbra 8,200" {
  expect on_moon(384_400.0, 4550.0 - 1737.0).depth() == :all_in_umbra
  expect on_moon(384_400.0, 4650.0 - 1737.0).depth() == :umbra
  expect on_moon(384_400.0, 4550.0 + 1737.0).depth() == :umbra
  expect on_moon(384_400.0, 4650.0 + 1737.0).depth() == :penumbra
  expect on_moon(384_400.0, 8150.0 + 1737.0).reach() > 0.0
  expect on_moon(384_400.0, 8250.0 + 1737.0).reach() < 0.0
}

test "a caster that's larger than its sun has an umbra that never ends" {
  shadow = Shadow(ball(-1e6, 0.0, 5000.0), ball(0.0, 0.0, 6000.0), ball(1e7, 0.0, 9000.0))
  expect shadow.reach() > 0.0 and shadow.depth() == :all_in_umbra
}

// Names an eclipse from what people on the target see, with no cones. The sun and the caster are on
// the x axis, so the best and worst views are from the target's rim in the plane of all three.
fn depth_seen_from(target: Ball, sun: Ball, caster: Ball) -> Depth {
  var bearings = List.filled_by(180, i => tau * F64(i) / 180.0)

  // A thin umbra could pass between those, so two more stand on the axis.
  if target.center.y < target.radius {
    bearing = (-target.center.y / target.radius).asin()
    bearings.extend([bearing, pi - bearing])
  }

  var in_the_dark = 0, under_a_ring = 0
  for bearing in bearings {
    eye = target.center.moved(Vector { x: bearing.cos(), y: bearing.sin(), z: 0.0 }, target.radius)
    apart = sun.center.minus(eye).degrees_from(caster.center.minus(eye))
    overhang = apparent_radius(caster, eye) - apparent_radius(sun, eye)
    in_the_dark += Int(apart <= overhang)
    under_a_ring += Int(apart <= -overhang)
  }

  if in_the_dark == bearings.size { return :all_in_umbra }
  if in_the_dark > 0 { :umbra } else if under_a_ring > 0 { :antumbra } else { :penumbra }
}

fn apparent_radius(body: Ball, eye: Vector) -> F64 {
  (body.radius / body.center.minus(eye).length()).asin().to_degrees()
}

test "a shadow's depth is what's seen from its target, whatever the sizes" (_seed: u64) {
  sun = ball(-1000.0, 0.0, sim.one_of([600.0, 300.0, 100.0, 5.0, 0.1]))
  caster = ball(0.0, 0.0, sim.one_of([0.2, 1.0, 10.0]))
  radius = sim.one_of([0.1, 1.0, 3.0, 10.0])
  distance = (caster.radius + radius) * sim.one_of([1.01, 1.1, 1.5, 3.0, 15.0])
  start = F64(Sim.below(100)) / 100.0
  for degrees in 0..180 {
    angle = (start + F64(degrees)).to_radians()
    target = ball(distance * angle.cos(), distance * angle.sin(), radius)
    cast = Shadow(sun, caster, target)
    if cast.reach() < 0.0 { continue }

    // The people stand 2 degrees apart, so they can miss a cone that grazes 0.015% of the radius.
    sky = depth_seen_from(target, sun, caster)
    if sky == depth_seen_from(Ball { ..target, radius: 1.0002 * radius }, sun, caster) {
      expect cast.depth() == sky
    }
  }
}
