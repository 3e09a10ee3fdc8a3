// Descriptions that several modules' tests use.

pub const ilmere: [u8] = embed "../skies/ilmere.sky"

pub fn sample() -> Str { ilmere.utf8() else panic("the sample is text") }

// The Earth and the Moon on circles in one plane, so that answers can be worked out by hand. At the
// first midnight the sun is at longitude 180 and the moon is full, and it's full again every 30
// days. The moon's section is last, so a test can add lines to it.
pub const circles = """
  almanac
    home Earth
  calendar
    month Spring 180
    month Fall 180
  sun Sol
    radius 696000
  planet Earth
    radius 6378
    distance 1 au
    period 360
  moon Luna
    orbits Earth
    radius 1737
    distance 384400
    period 27.692307692307693

  """

pub fn planet(name: Str, au: F64, days: F64, more: Str = "") -> Text {
  "planet {name}\nradius 3000\ndistance {au} au\nperiod {days}\n{more}\n"
}

pub fn moon(name: Str, orbits: Str, km: F64, days: F64, more: Str = "") -> Text {
  "moon {name}\norbits {orbits}\nradius 500\ndistance {km} km\nperiod {days}\n{more}\n"
}
