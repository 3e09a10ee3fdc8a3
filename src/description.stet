// Turns an author's description into a Sky, or says what's wrong with it. README.md has the format.
import ./calendar { Calendar, Leap, Month, Year, max_days_in_year, max_hours_in_day, max_year }
import ./globe { Globe, Place }
import ./kepler { Eccentricity }
import ./keywords { Kind, Parts }
import ./orbit { Elements, Orbit }
import ./sections { Field, Section }
import ./sky { Body, Role, Sky, sun_index }

const km_in_au = 149_597_870.7

// These are far beyond any solar system. They keep the geometry's squares and quotients finite.
const min_km = 0.001
const max_km = 1e15
const min_period_days = 0.001
const max_period_days = 1e12

// A planet or a moon, as its author sees it.
data Orbiter { section: Section, radius: F64, elements: Elements }

pub fn parse(text: Str) -> Sky {
  all = sections.parse(text)
  check_names(all)
  almanac = sections.only(all, :almanac)
  dates = sections.only(all, :calendar)
  sun = sections.only(all, :sun)
  calendar = read_calendar(dates)
  sun_radius = read_length(sun.required(:radius))
  epoch = if almanac.get(:epoch) is some(field) { field.count(max_year) } else { 1 }
  start = calendar.start_of(epoch)

  planets =
    all.filter(section => section.kind == :planet).map(section => read_orbiter(section, calendar))
  home = find_planet(planets, almanac.required(:home))
  sun_orbit = Orbit(home.elements, start).seen_from_body()
  var bodies: List<Body> = [
    Body { name: sun.name, role: :sun, radius: sun_radius, orbit: sun_orbit, center: none },
  ]
  for planet in planets {
    if planet.elements.nearest() <= sun_radius + planet.radius {
      fail planet.section.mistake(
        "{planet.section.name} would hit {sun.name} at its closest approach"
      )
    }

    if planet.section.name != home.section.name {
      bodies.push(planet.body(:planet, sun_index, start))
    }
  }

  for section in all.filter(section => section.kind == :moon) {
    moon = read_orbiter(section, calendar)
    planet = find_planet(planets, section.required(:orbits))
    check_moon_is_clear(moon, planet, sun.name, sun_radius)
    center = bodies.find_where(body => body.name == planet.section.name)
    bodies.push(moon.body(if center is none { :home_moon } else { :distant_moon }, center, start))
  }

  tilt = almanac.number_or(:tilt, 0.0, 0.0, 90.0)
  midsummer = read_midsummer(almanac, tilt, calendar, epoch)
  world = Globe(home.radius, calendar.minutes_in_day(), sun_orbit, tilt, midsummer)
  places = all.filter(section => section.kind == :place).map(section => read_place(section, world))

  // allow(slow-guard): it's one pass over the bodies
  Sky {
    home_name: home.section.name,
    home_radius: home.radius,
    bodies,
    places,
    calendar,
    era: dates.get(:era)?.value,
    epoch,
    conjunction_degrees: almanac.number_or(:conjunction, 1.0, 0.001, 90.0),
    full_percent: almanac.number_or(:full, 99.0, 50.0, 100.0),
  }
}

fn Orbiter.body(self, role: Role, center: Size?, epoch_minute: Int) -> Body {
  Body { name: @section.name, role, radius: @radius, orbit: Orbit(@elements, epoch_minute), center }
}

fn check_names(all: [Section]) {
  var kinds = Map<Text, Kind>()
  for section in all.filter(section => section.kind.is_named) {
    if kinds.get(section.name) is some(earlier) {
      fail section.mistake("{namesakes(earlier, section.kind)} are named {section.name}")
    }

    kinds[section.name] = section.kind
  }
}

table namesakes(first: Kind, second: Kind) -> Str {
  :place | :place => "two places"
  :place | _      => "a place and a body"
  _      | :place => "a body and a place"
  _      | _      => "two bodies"
}

fn find_planet(planets: [Orbiter], field: Field) -> read Orbiter {
  planets.first_where(planet => planet.section.name == field.value)
    else fail field.mistake("`{field.key.name}` has to name a planet, and {field.value} isn't one")
}

fn check_moon_is_clear(moon: Orbiter, planet: Orbiter, sun_name: Str, sun_radius: F64) {
  (name, planet_name) = (moon.section.name, planet.section.name)
  if moon.elements.nearest() <= planet.radius + moon.radius {
    fail moon.section.mistake("{name} would hit {planet_name} at its closest approach")
  }

  if planet.elements.nearest() - moon.elements.farthest() <= sun_radius + moon.radius {
    fail moon.section.mistake("{name} goes so far from {planet_name} that it could hit {sun_name}")
  }
}

fn read_orbiter(section: Section, calendar: Calendar) -> Orbiter {
  radius = read_length(section.required(:radius))
  days = section.required(:period).number(min_period_days, max_period_days)
  elements = Elements {
    distance: read_length(section.required(:distance)),
    period: days * F64(calendar.minutes_in_day()),
    eccentricity: read_eccentricity(section),
    inclination: section.number_or(:inclination, 0.0, 0.0, 180.0),
    node: section.number_or(:node, 0.0, -360.0, 360.0),
    periapsis: section.number_or(:periapsis, 0.0, -360.0, 360.0),
    phase: section.number_or(:phase, 0.0, -360.0, 360.0),
  }

  Orbiter { section, radius, elements }
}

fn read_length(field: Field) -> F64 {
  if field.parts() is some(parts) and parts.digits.to_float() is some(number) {
    km = if parts.is_in_au { number * km_in_au } else { number }
    if min_km <= km <= max_km { return km }
  }

  fail field.mistake(
    "`{field.key.name}` needs a length such as `6400` or `1.5 au`, from {min_km} to {max_km} km, not `{field.value}`"
  )
}

fn read_eccentricity(section: Section) -> Eccentricity {
  field = section.get(:eccentricity) else return 0.0
  limit = kepler.max_eccentricity
  if field.value.to_float() is some(e) and e > limit {
    reason = if e >= 1.0 {
      "From 1 up, an orbit isn't an ellipse, and the body never comes back"
    } else {
      "Near the closest approach, any error in Kepler's equation would be magnified over 100 times"
    }

    fail field.mistake(
      "{section.name}'s orbit is too elongated to solve reliably: its eccentricity is {field.value}, and the limit is {limit}. {reason}"
    )
  }

  field.number(0.0, limit)
}

fn read_place(section: Section, world: Globe) -> Place {
  latitude = section.required(:latitude).number(-89.9, 89.9)
  Place(section.name, world, latitude, section.number_or(:longitude, 0.0, -180.0, 180.0))
}

// Returns the minute in which the north pole leans toward the sun. With no tilt, any will do.
fn read_midsummer(almanac: Section, tilt: F64, calendar: Calendar, epoch: Year) -> Int {
  field = almanac.get(:midsummer) else {
    if tilt == 0.0 { return calendar.start_of(epoch) }
    fail almanac.required(:tilt).mistake("a `tilt` above 0 needs a line for `midsummer`")
  }

  parts = field.parts()
  (some(day), some(name)) = (parts?.digits.to_int(), parts?.name)
    else fail field.mistake("`midsummer` needs a day and a month, as in `midsummer 23 Highsun`")
  month = calendar.months.find_where(each => each.name == name)
    else fail field.mistake("`midsummer` has to name a month, and {name} isn't one")
  calendar.midnight(epoch, month, day) else fail field.mistake(
    "`midsummer` has to be in the epoch year, and {epoch} has no {field.value}"
  )
}

fn read_calendar(section: Section) -> Calendar {
  hours = if section.get(:hours) is some(field) { field.count(max_hours_in_day) } else { 24 }

  _ = section.required(:month)
  var months = List<Month>(), names = Set<Text>()
  for field in section.fields.filter(field => field.key == :month) {
    Parts { name, digits, .. } = field.parts()
      else fail field.mistake("`month` needs a name and its days, as in `month Thaw 30`")
    days = Field { ..field, value: digits }.count(max_days_in_year)
    if names.has(name) { fail field.mistake("two months are named {name}") }
    names.add(name)
    months.push(Month { name, days })
  }

  leap: Leap? = if section.get(:leap) is some(field) { read_leap(field, months) } else { none }
  Calendar.of(hours, months, leap)
    else fail section.mistake("a year can have at most {max_days_in_year} days")
}

fn read_leap(field: Field, months: [Month]) -> Leap {
  Parts { name, digits, .. } = field.parts()
    else fail field.mistake("`leap` needs a month and a number of years, as in `leap Thaw every 4`")
  month =
    months.find_where(each => each.name == name) else fail field.mistake("no month is named {name}")
  Leap { month, period: Field { ..field, value: digits }.count(max_year) }
}
