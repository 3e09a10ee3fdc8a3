import ./calendar
import ./orbit { Elements }

const hour = 60
const day = 24 * hour

// A distant sun that takes 360 days to go around a circle.
fn sun_for(inclination: F64) -> Orbit {
  home = Elements { distance: 1e15, period: F64(360 * day), inclination, node: 70.0, phase: 25.0 }
  Orbit(home, 0).seen_from_body()
}

// The world leans 20 degrees, and midsummer is at the first midday.
fn place_at(sun: Orbit, latitude: F64, longitude: F64 = 0.0) -> Place {
  Place("Here", Globe(6000.0, day, sun, 20.0, 12 * hour), latitude, longitude)
}

fn sun_from(place: Place, minute: Int) -> Text {
  (horizon, sun) = (place.horizon(F64(minute)), place.world.sun.offset_at(minute))
  "{horizon.degrees_up(sun).to_fixed(3)} {horizon.compass_point(sun)}"
}

test "the midday sun follows the seasons, whichever way the orbit runs" {
  sun = sun_for(each(0.0, 30.0, 90.0, 180.0))
  middays = [0, 90, 180, 270].map(days => days * day + 12 * hour)
  expect middays.map(minute => sun_from(place_at(sun, 50.0), minute))
    == ["60.000 S", "40.000 S", "20.000 S", "40.000 S"]
  expect middays.map(minute => sun_from(place_at(sun, -50.0), minute))
    == ["20.000 N", "40.000 N", "60.000 N", "40.000 N"]
}

test "the midnight sun goes around the compass, and is three hours ahead 45 degrees east" {
  sun = sun_for(each(0.0, 180.0))
  for eighth, point in ["N", "NE", "E", "SE", "S", "SW", "W", "NW"] {
    for (longitude, hours) in [(0.0, 3 * eighth), (45.0, 3 * eighth - 3)] {
      horizon = place_at(sun, 80.0, longitude).horizon(F64(hours * hour))
      position = sun.offset_at(hours * hour)
      expect horizon.is_up(position) and horizon.compass_point(position) == point
    }
  }
}

test "it's dark once the sun is 6 degrees down" {
  // At midwinter's midday, the sun is on the horizon at latitude 70.
  (sun, minute) = (sun_for(0.0), 180 * day + 12 * hour)
  latitude = each(69.99, 70.01, 75.99, 76.01)
  horizon = place_at(sun, latitude).horizon(F64(minute))
  expect horizon.is_up(sun.offset_at(minute)) == (latitude < 70.0)
  expect horizon.is_dark(sun.offset_at(minute)) == (latitude > 76.0)
}

test "a near body is viewed from the ground, and not from the world's center" {
  horizon = place_at(sun_for(0.0), 0.0).horizon(0.0)
  km = each(5999.0, 6001.0)
  expect horizon.is_up(horizon.pole.times(9000.0).moved(horizon.up, km)) == (km > 6000.0)
  expect horizon.degrees_up(horizon.pole.times(9000.0).moved(horizon.up, 15_000.0)).to_fixed(3)
    == "45.000"
}

test "the world still turns a quarter of a degree a minute at the end of time" {
  sun = Orbit(Elements { distance: 1e8, period: 1e15 }, 0)
  (place, minute) = (place_at(sun, 0.0), F64(calendar.max_minute - each(0..5)))
  expect place.horizon(minute).up.degrees_from(place.horizon(minute + 1.0).up).to_fixed(9)
    == "0.250000000"
}

// The longitude is read from text, as a description's is.
fn offset_for(hours: Int, longitude: Str) -> Int {
  degrees = longitude.to_float() else panic("it's a number")
  Place("Here", Globe(6000.0, hours * hour, sun_for(0.0), 0.0, 0), 0.0, degrees).offset
}

test "a place's clock is ahead by its longitude's share of a day" {
  expect ["0", "-0.1", "10", "10.125", "-83", "180", "-180"].map(text => offset_for(24, text))
    == [0, 0, 40, 41, -332, 720, -720]
  expect offset_for(30, "-22.5") == -113 and offset_for(30, "4.1") == 21
  expect offset_for(1, "180") == 30 and offset_for(1000, "-180") == -calendar.max_offset
}

test "a clock is rounded as whole numbers say, at every half minute and on each side of it" {
  (hours, billion) = (each(1, 7, 24, 25, 30, 100, 625), 1_000_000_000)
  for minutes in 0..hours * 30 {
    half = (6 * minutes + 3) * billion / hours
    for billionths in half - 1..=half + 1 {
      text = "{billionths / billion}.{(billionths % billion).zero_pad(9)}"
      nearest = (billionths * hours + 3 * billion) / (6 * billion)
      expect offset_for(hours, text) == nearest and offset_for(hours, "-{text}") == -nearest
    }
  }
}

test "the sun is due south at midday on a place's own clock" {
  place = place_at(sun_for(each(0.0, 180.0)), 50.0, each(-180.0, -83.0, 10.125, 150.0, 180.0))
  midday = 12 * hour - place.offset
  heights = [midday - 2, midday, midday + 2].map(minute => {
    place.horizon(F64(minute)).degrees_up(place.world.sun.offset_at(minute))
  })

  expect heights[0] < heights[1] and heights[1] > heights[2]
  expect sun_from(place, midday).ends_with(" S")
}
