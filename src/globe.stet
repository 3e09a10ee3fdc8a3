// The home world as a ball that turns on a fixed axis, and the horizon of a place on it.
import math { tau }
import ./calendar { Offset }
import ./orbit { Orbit }
import ./space { Vector }
import ./trig

pub type Globe {
  radius: F64,
  minutes_in_day: F64,
  sun: Orbit,
  pole: Vector,      // the north one
  equinox: Vector,   // where the sun crosses the equator going north
  solstice: Vector,  // a quarter of the way east along the equator from there
  periapsis: F64,    // the turns from the equinox to the sun's closest approach
}

// The north pole leans `tilt` degrees toward where the sun is in the minute `midsummer`.
pub fn Globe.new(radius: F64, minutes_in_day: Int, sun: Orbit, tilt: F64, midsummer: Int) -> Globe {
  upright = sun.major_axis.cross(sun.minor_axis).direction()
  sunward = sun.offset_at(midsummer).direction()
  pole = upright.times(tilt.to_radians().cos()).moved(sunward, tilt.to_radians().sin())
  equinox = sunward.cross(upright)
  Globe {
    radius,
    minutes_in_day: F64(minutes_in_day),
    sun,
    pole,
    equinox,
    solstice: pole.cross(equinox),
    periapsis: sun.major_axis.dot(sunward).atan2(sun.major_axis.dot(equinox)) / tau,
  }
}

// Returns how many turns longitude 0 is east of the equinox. It faces the mean sun at midday. Whole
// orbits and days are dropped exactly, so that a late date keeps its time of day.
inline fn Globe.turns_at(self, minute: F64) -> F64 {
  orbits = @sun.turns_at(minute)
  mean_sun = @periapsis + (orbits - orbits.round_half_even())
  since_midnight = (minute / @minutes_in_day).floor().mul_add(-@minutes_in_day, minute)
  mean_sun + (since_midnight / @minutes_in_day - 0.5)
}

// Returns longitude / 360 of a day, to the nearest minute, with a half going away from zero.
fn Globe.offset_at(self, longitude: F64) -> Offset {
  whole = (longitude.abs() * @minutes_in_day / 360.0).floor()

  // A product can fall just short of a half that was written exactly, as 4.1 in a day of 30 hours
  // does. This quotient is rounded only once, as the longitude was, so the two are then equal.
  halfway = (whole + 0.5) * 360.0 / @minutes_in_day
  minutes = (whole.to_int() else panic("a longitude is a number")) + Int(longitude.abs() >= halfway)
  if longitude < 0.0 { -minutes } else { minutes }
}

pub type Place {
  pub readonly name: Text,
  pub readonly offset: Offset,  // that of its own clock
  world: Globe,
  latitude_sine: F64,
  latitude_cosine: F64,
  turns_east: F64,
}

// The angles are in degrees, north and east.
pub fn Place.new(name: Str, world: Globe, latitude: F64, longitude: F64) -> Place {
  Place {
    name,
    offset: world.offset_at(longitude),
    world,
    latitude_sine: latitude.to_radians().sin(),
    latitude_cosine: latitude.to_radians().cos(),
    turns_east: longitude / 360.0,
  }
}

pub inline fn Place.horizon(self, minute: F64) -> Horizon {
  turns = @world.turns_at(minute) + @turns_east
  (sine, cosine) = trig.sin_cos(tau * (turns - turns.round_half_even()))
  outward = @world.equinox.times(cosine).moved(@world.solstice, sine)
  up = outward.times(@latitude_cosine).moved(@world.pole, @latitude_sine)
  Horizon { eye: up.times(@world.radius), up, pole: @world.pole }
}

// Where a place is in one minute. Its methods take a body's position from the world's center.
pub type Horizon { eye: Vector, up: Vector, pole: Vector }

// Returns the line from the place to a body.
pub inline fn Horizon.toward(self, body: Vector) -> Vector { body.minus(@eye) }

pub inline fn Horizon.is_up(self, body: Vector) -> Bool { @toward(body).dot(@up) > 0.0 }

const twilight_sine = 6.0.to_radians().sin()

// It's dark once the sun's center is 6 degrees below the horizon.
pub inline fn Horizon.is_dark(self, sun: Vector) -> Bool {
  @toward(sun).dot(@up) <= -twilight_sine * @toward(sun).length()
}

pub fn Horizon.degrees_up(self, body: Vector) -> F64 {
  line = @toward(body)
  line.dot(@up).atan2(line.cross(@up).length()).to_degrees()
}

const compass_points: List<Text> = ["N", "NE", "E", "SE", "S", "SW", "W", "NW"]

pub fn Horizon.compass_point(self, body: Vector) -> Str {
  east = @pole.cross(@up)
  north = @up.cross(east)
  turns = @toward(body).dot(east).atan2(@toward(body).dot(north)) / tau
  eighths = (8.0 * turns).round().to_int() else panic("a bearing is a number")
  compass_points[eighths.floor_mod(8)]
}
