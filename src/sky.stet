// An invented solar system, as seen from its home world.
//
// The home world stands still at the origin. The sun goes around it, on the mirror image of the
// home world's orbit, and carries the other planets along. So a nearby moon's position never comes
// from subtracting two huge distances.
import ./calendar { Calendar, Year }
import ./globe { Place }
import ./orbit { Orbit }
import ./shadow { Ball }
import ./space { Vector }

// The sun comes first among the bodies.
pub const sun_index = 0

pub type Role = sun | planet | home_moon | distant_moon

pub data Body {
  name: Text,
  role: Role,
  radius: F64,
  orbit: Orbit,
  center: Size?,  // the index of the body that it goes around, or none for the home world
}

pub inline fn Body.at(self, center: Vector) -> Ball { Ball { center, radius: @radius } }

pub data Sky {
  home_name: Text,
  home_radius: F64,
  bodies: List<Body>,
  places: List<Place>,
  calendar: Calendar,
  era: Text?,
  epoch: Year,
  conjunction_degrees: F64,
  full_percent: F64,
} where is_in_order(bodies)

// The sun comes first, and each body comes after the one that it goes around.
fn is_in_order(bodies: [Body]) -> Bool {
  for index, body in bodies {
    if body.center is some(center) and center >= index { return false }
  }

  bodies.first() is some(first) and first.role == :sun
}

// Returns the orbits whose offsets add up to a body's position, from the home world outward.
pub fn Sky.orbits_to(self, index: Size) -> List<Orbit> {
  body = @bodies[index]
  var orbits = if body.center is some(center) { @orbits_to(center) } else { List<Orbit>() }
  orbits.push(body.orbit)
  orbits
}

pub fn Sky.position(self, index: Int, minute: Int) -> Vector {
  body = @bodies[index]
  center = if body.center is some(other) { @position(other, minute) } else { space.origin }
  center.plus(body.orbit.offset_at(minute))
}
