// Descriptions for the tests. The fixed ones come first, and then the generated ones.
import sim
import ./orbit { Elements }
import ./timeline { Timeline }

pub const ilmere: [u8] = embed "../skies/ilmere.sky"

pub fn sample() -> Str { ilmere.utf8() else panic("the sample is text") }

// The Earth and the Moon on circles in one plane, so that answers can be worked out by hand. At the
// first midnight the sun is at longitude 180 and the moon is full, and it's full again every 30
// days. The moon's section is last, so a test can add lines to it.
pub const circles = """
  almanac
    home Earth
  calendar
    month Spring 180
    month Fall 180
  sun Sol
    radius 696000
  planet Earth
    radius 6378
    distance 1 au
    period 360
  moon Luna
    orbits Earth
    radius 1737
    distance 384400
    period 27.692307692307693

  """

pub fn planet(name: Str, au: F64, days: F64, more: Str = "") -> Text {
  "planet {name}\nradius 3000\ndistance {au} au\nperiod {days}\n{more}\n"
}

pub fn moon(name: Str, orbits: Str, km: F64, days: F64, more: Str = "") -> Text {
  "moon {name}\norbits {orbits}\nradius 500\ndistance {km} km\nperiod {days}\n{more}\n"
}

// The circles, with a year that's only 40 days long.
pub const short_years = circles.replace("180", "20")

// The sample without its three outer planets, and with a second place.
pub fn inner_ilmere() -> Text {
  (inner, some(rest)) = sample().cut_text("planet Old King") else panic("the sample has Old King")
  (_, some(moons)) = rest.cut_text("moon Sela") else panic("the sample has Sela")
  "{inner}moon Sela{moons}place Cold Harbor\nlatitude 67\nlongitude -83\n"
}

// A world that orbits backward, with long days and midsummer on a leap day. Reef's section is last.
pub const oth = "almanac\nhome Oth\nepoch 8\nconjunction 3\nfull 97\ntilt 40\nmidsummer 41 Dry\n"
  + "calendar\nhours 30\nmonth Wet 50\nmonth Dry 40\nleap Dry every 4\n"
  + "sun Ra\nradius 600000\n"
  + "planet Oth\nradius 6000\ndistance 0.8 au\nperiod 90.25\neccentricity 0.2\n"
  + "inclination 170\nnode 30\nperiapsis 60\nphase 100\n"
  + "planet Ash\nradius 3000\ndistance 2 au\nperiod 357\ninclination 171\nnode 30\nphase 200\n"
  + "moon Big\norbits Oth\nradius 1500\ndistance 350000\nperiod 21\ninclination 168\nnode 50\n"
  + "phase 230\n"
  + "moon Wee\norbits Oth\nradius 400\ndistance 200000\nperiod 9.1\ninclination 175\nnode 80\n"
  + "phase 10\n"
  + "place Reef\nlatitude -35.5\n"

// A home world with a year of that many days, and no moon. Its own section is last.
pub fn bare_world(days: Int) -> Text {
  "almanac\nhome Home\ncalendar\nmonth Only {days}\n"
    + "sun Sun\nradius 696000\n"
    + "planet Home\nradius 6400\ndistance 1 au\nperiod 360\n"
}

pub fn home_moon(name: Str, km: Int, days: F64, more: Str = "") -> Text {
  "moon {name}\norbits Home\nradius 1600\ndistance {km}\nperiod {days}\n{more}\n"
}

// A moon that's eclipsed at the first midnight, and a place whose clock is two hours behind.
pub const camp =
  bare_world(20) + home_moon("Moon", 390_000, 27.0) + "place Camp\nlatitude 0\nlongitude -30\n"

// The description in skies/one-moon.sky. Sela's section is last.
pub const one_moon = "almanac\nhome Ilmere\n"
  + "calendar\nmonth Light 182\nmonth Dark 182\n"
  + "sun Aurel\nradius 696000\n"
  + "planet Ilmere\nradius 6500\ndistance 1 au\nperiod 364\n"
  + "moon Sela\norbits Ilmere\nradius 1790\ndistance 388000\nperiod 27.8\ninclination 5\n"

// A moon that's the same as Sela, but for its phase.
pub fn twin(name: Str, phase: F64) -> Text {
  "moon {name}{one_moon.cut_text("moon Sela").1 else panic("there's a moon")}phase {phase}\n"
}

// Two moons on crossing orbits, which can pass each other twice in one conjunction.
pub const crossing_moons = "almanac\nhome Home\nconjunction 8\n"
  + "calendar\nmonth Mo A 33\nmonth Mo B 6\nmonth Mo C 29\nmonth Mo D 35\nmonth Mo E 21\n"
  + "month Mo F 7\nmonth Mo G 27\nmonth Mo H 18\nleap Mo H every 2\n"
  + "sun Sol\nradius 597956\n"
  + "planet Home\nradius 4434\ndistance 1 au\nperiod 164.247\n"
  + "inclination 178.74\nnode 316.5\nperiapsis 259.8\nphase -329.7\n"
  + "moon M0\norbits Home\nradius 420\ndistance 234283\nperiod 12.867\neccentricity 0.2531\n"
  + "inclination 3.42\nnode 125.8\nperiapsis 263.6\nphase -179.7\n"
  + "moon M2\norbits Home\nradius 2258\ndistance 273264\nperiod 16.208\neccentricity 0.3964\n"
  + "inclination 3.30\nnode 100.2\nperiapsis 84.1\nphase -337.1\n"

// Orbits for generated skies. They're quick and only a little tilted, so that a lot happens.
pub data Shape {
  size: u8,
  period: u8,
  eccentricity: u8,
  inclination: u8,
  node: u8,
  periapsis: u8,
  phase: u8,
}

// A home world with two moons, and another planet with one.
pub data Shapes { home: Shape, moons: [Shape; 2], planet: Shape, distant_moon: Shape }

// Returns the elements of each of those five, in that order. A period is in minutes.
pub fn Shapes.elements(self) -> [Elements; 5] {
  far = @planet.elements(3.1e8, 50.0, 0.99)
  wanted = @distant_moon.elements(1e6, 3.0, 0.99)

  // A moon that could reach the sun is refused, so it's drawn in just enough.
  room = (far.nearest() - 697_501.0) / (1.0 + wanted.eccentricity)
  [
    @home.elements(1.5e8, 20.0, 0.9),
    @moons[0].elements(2e5, 2.0, 0.9),
    @moons[1].elements(1e5, 1.0, 0.9),
    far,
    Elements { ..wanted, distance: min(wanted.distance, room) },
  ]
}

fn Shape.elements(self, least_km: F64, least_days: F64, max_eccentricity: F64) -> Elements {
  Elements {
    distance: least_km * (1.0 + F64(@size) / 255.0),
    period: least_days * (1.0 + F64(@period) / 100.0) * 1440.0,
    eccentricity: max_eccentricity * (F64(@eccentricity) / 255.0),
    inclination: F64(@inclination) / 32.0,
    node: F64(@node) * 1.41,
    periapsis: F64(@periapsis) * 1.41,
    phase: F64(@phase) * 1.41,
  }
}

// The sun's radius is 696,000 km, a planet's is 6,000 and a moon's is 1,500.
pub fn Shapes.description(self) -> Text {
  headings = [
    "planet Home",
    "moon A\norbits Home",
    "moon B\norbits Home",
    "planet Far",
    "moon C\norbits Far",
  ]
  var text =
    "almanac\nhome Home\nconjunction 5\nfull 95\ncalendar\nmonth Only 30\nsun Sol\nradius 696000\n"
  for index, given in @elements() {
    radius = if headings[index].starts_with("planet") { 6000 } else { 1500 }
    text.add("{headings[index]}\nradius {radius}\ndistance {given.distance}\n")
    text.add("period {given.period / 1440.0}\neccentricity {given.eccentricity}\n")
    text.add("inclination {given.inclination}\nnode {given.node}\n")
    text.add("periapsis {given.periapsis}\nphase {given.phase}\n")
  }

  text
}

// Returns a number from `low` to `high`, with each power of ten as likely as another.
fn any_scale(low: F64, high: F64) -> F64 { low * (high / low).pow(F64(Sim.below(1001)) / 1000.0) }

fn any_orbit(eccentricity: F64) -> Text {
  """
    eccentricity {eccentricity}
    inclination {sim.one_of([0, 0, 1, 3, 10, 40, 90, 178, 180])}
    node {Sim.below(360)}
    periapsis {Sim.below(360)}
    phase {Sim.below(360)}
    """
}

fn any_eccentricity() -> F64 { sim.one_of([0.0, 0.02, 0.1, 0.3, 0.6, 0.9, 0.99]) }

// Returns a sky with little regard for gravity: orbits may cross, run backward or stand on end, and
// a moon may skim its planet or be slower than it.
pub fn any_sky() -> Text {
  var text = """
    almanac
    home Home
    conjunction {sim.one_of([0.001, 0.2, 1.0, 1.0, 5.0, 30.0, 90.0])}
    full {sim.one_of([50.0, 80.0, 95.0, 99.0, 99.0, 99.99])}
    calendar
    month Short 9
    month Very Long 31
    leap Short every 2
    sun Sol
    radius {sim.one_of([1e4, 7e5, 7e5, 3e7])}

    """
  home_shape = sim.one_of([0.0, 0.02, 0.3, 0.6])
  text.add(planet("Home", 1.0, any_scale(10.0, 1000.0), any_orbit(home_shape)))
  for name in ["P", "Q"] {
    shape = any_eccentricity()
    au = any_scale(0.25, 5.0) / (1.0 - shape)
    text.add(planet(name, au, any_scale(10.0, 20_000.0), any_orbit(shape)))
  }

  for (name, center) in [("A", "Home"), ("B", "Home"), ("C", "P")] {
    shape = any_eccentricity()
    km = any_scale(3501.0 / (1.0 - shape), 2e6)
    text.add(moon(name, center, km, any_scale(0.3, 300.0), any_orbit(shape)))
  }

  text
}

// Returns a timeline of up to that many steps, near the epoch or very far from it.
pub fn any_timeline(most_steps: Int) -> Timeline {
  first = sim.one_of([0, 1_000_000_000, 1_000_000_000_000]) + Sim.below(1_000_000)
  stride = sim.one_of([1, 7, 60, 60, 60, 200, 1440, 100_000])
  Timeline { first, last: first + Sim.below(most_steps * stride), stride }
}

// Returns one of those wild skies with any tilt, and one place anywhere on its home world.
pub fn any_sky_with_place() -> Text {
  tilt = sim.one_of([0, 23, 60, 90])
  latitude = sim.one_of([-89.9, -35.0, 0.0, 10.0, 48.0, 89.9])
  any_sky().replace("home Home", "home Home\ntilt {tilt}\nmidsummer {1 + Sim.below(31)} Very Long")
    + "place Camp\nlatitude {latitude}\nlongitude {Sim.below(361) - 180}\n"
}

// Returns two moons on circles in any one plane, with the second `degrees` ahead of the first or
// behind it for good, and a timeline in which they've made up to 30,000 orbits. They're bodies 1
// and 2.
pub fn any_twins(threshold: F64, degrees: F64) -> (Text, Timeline) {
  days = any_scale(0.01, 3000.0)
  plane = "inclination {Sim.below(181)}\nnode {Sim.below(360)}"
  (start, ahead) = (F64(Sim.below(360) - 180), sim.one_of([degrees, -degrees]))
  angle = sim.one_of(["phase", "periapsis"])
  text = circles.cut_text("moon").0.replace("home Earth", "home Earth\nconjunction {threshold}")
    + moon("A", "Earth", 4e5, days, "{plane}\n{angle} {start}")
    + moon("B", "Earth", sim.one_of([4e5, 9e4]), days, "{plane}\n{angle} {start + ahead}")
  end = (days * 1440.0 * sim.one_of([30.0, 1300.0, 30_000.0])).to_int_clamped()
  stride = sim.one_of([1, 7, 60])
  (text, Timeline { first: max(end - 200 * stride, 0), last: end, stride })
}

// The moons keep near each other and near the shadow, but speed up and slow down. So events of
// every kind have several peaks, some of which are nearly as high as each other.
pub fn any_wobbling_sky() -> Text {
  days = F64(1000 + Sim.below(1000)) / 1000.0
  side = sim.one_of([0, 180])
  var text = circles.cut_text("moon").0
    .replace("home Earth", "home Earth\nconjunction {sim.one_of([5, 30])}\nfull 90")
    .replace("period 360", "period {days}")
  for name in ["A", "B"] {
    periapsis = Sim.below(360)
    shape = "eccentricity {F64(Sim.below(100)) / 1000.0}\ninclination {Sim.below(3)}\n"
      + "periapsis {periapsis}\nphase {side - periapsis + Sim.below(5)}"
    text.add(moon(name, "Earth", 2e4, days * (1.0 + F64(Sim.below(9)) / 1000.0), shape))
  }

  text
}
