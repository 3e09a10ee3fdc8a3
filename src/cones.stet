// Whatever is watched for can only happen while two bodies are nearly in line with the home world.
import math { pi }
import ./sky { Sky }
import ./watch { Watch }

// Seen from the home world, `body` is within `angle` radians of `target`, or of the point that's
// opposite it.
pub data Cone { body: Size, target: Size, is_opposite: Bool, angle: F64 }

// More than rounding can add to an angle, even where it's worked out from a cosine that's near 1.
const rounding = 1e-6

// Returns cones that all hold whenever the watch's margin is 0 or more.
pub fn of(seen: Sky, watched: Watch) -> List<Cone> {
  sun = seen.bodies[sky.sun]
  match watched {
    :solar_eclipse(moon) => {
      // The moon is always nearer to the sun as seen from home than as seen from the moon itself.
      caster = seen.bodies[moon]
      spread = apparent(sun.radius + caster.radius, sun.orbit.nearest() - caster.orbit.farthest())
      [around_sun(moon, false, spread + overlap(seen, moon))]
    }
    :lunar_eclipse(moon) => {
      spread = apparent(sun.radius + seen.home_radius, sun.orbit.nearest())
      [around_sun(moon, true, spread + overlap(seen, moon))]
    }
    :double_full_moon(first, second) => [full(seen, first), full(seen, second)]
    :conjunction(first, second) => {
      (body, target) = watch.passer_first(seen, first, second)
      angle = watch.widest_gap(seen) + rounding
      [Cone { body, target, is_opposite: false, angle }]
    }
  }
}

fn around_sun(moon: Size, is_opposite: Bool, angle: F64) -> Cone {
  Cone { body: moon, target: sky.sun, is_opposite, angle: min(angle + rounding, pi) }
}

// Returns the greatest angle that a length can take up from a distance.
fn apparent(length: F64, distance: F64) -> F64 {
  if length < distance { (length / distance).asin() } else { pi }
}

// Returns how far a shadow's edge can be from the line between the home world and a moon, while it
// touches them both.
fn overlap(seen: Sky, moon: Size) -> F64 {
  apparent(seen.home_radius + seen.bodies[moon].radius, seen.bodies[moon].orbit.nearest())
}

// Sunlight reaches a moon at a slightly different angle than it reaches the home world.
fn full(seen: Sky, moon: Size) -> Cone {
  parallax = apparent(seen.bodies[moon].orbit.farthest(), seen.bodies[sky.sun].orbit.nearest())
  around_sun(moon, true, (seen.full_percent / 50.0 - 1.0).acos() + parallax)
}
