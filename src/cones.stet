// Whatever is watched for can only happen while two bodies are nearly in line with the home world.
import math { pi }
import ./sky { Sky, sun_index }
import ./watch { Watch }

// Seen from the home world, `body` is within `angle` radians of `target`, or of the point that's
// opposite it.
pub data Cone { body: Size, target: Size, is_opposite: Bool, angle: F64 }

// More than rounding can add to an angle, even where it's worked out from a cosine that's near 1.
const rounding = 1e-6

// Returns cones that all hold whenever the watch's margin is 0 or more.
pub fn of(sky: Sky, watched: Watch) -> List<Cone> {
  sun = sky.bodies[sun_index]
  match watched {
    :solar_eclipse(moon) => {
      // The moon is always nearer to the sun as seen from home than as seen from the moon itself.
      caster = sky.bodies[moon]
      spread = apparent(sun.radius + caster.radius, sun.orbit.nearest() - caster.orbit.farthest())
      [around_sun(moon, false, spread + overlap(sky, moon))]
    }
    :lunar_eclipse(moon) => {
      spread = apparent(sun.radius + sky.home_radius, sun.orbit.nearest())
      [around_sun(moon, true, spread + overlap(sky, moon))]
    }
    :double_full_moon(first, second) => [full(sky, first), full(sky, second)]
    :conjunction(first, second) => {
      (body, target) = watch.passer_first(sky, first, second)
      angle = watch.widest_gap(sky) + rounding
      [Cone { body, target, is_opposite: false, angle }]
    }
  }
}

fn around_sun(moon: Size, is_opposite: Bool, angle: F64) -> Cone {
  Cone { body: moon, target: sun_index, is_opposite, angle: min(angle + rounding, pi) }
}

// Returns the greatest angle that a length can take up from a distance.
fn apparent(length: F64, distance: F64) -> F64 {
  if length < distance { (length / distance).asin() } else { pi }
}

// Returns how far a shadow's edge can be from the line between the home world and a moon, while it
// touches them both.
fn overlap(sky: Sky, moon: Size) -> F64 {
  apparent(sky.home_radius + sky.bodies[moon].radius, sky.bodies[moon].orbit.nearest())
}

// Sunlight reaches a moon at a slightly different angle than it reaches the home world.
fn full(sky: Sky, moon: Size) -> Cone {
  parallax = apparent(sky.bodies[moon].orbit.farthest(), sky.bodies[sun_index].orbit.nearest())
  around_sun(moon, true, (sky.full_percent / 50.0 - 1.0).acos() + parallax)
}
