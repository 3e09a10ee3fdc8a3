import ./description
import ./examples { circles, moon, planet }
import ./spans
import ./timeline { Timeline }
import ./watch { Topic, Watch }

const day = 24 * 60

fn entry_for(text: Str, watched: Watch, begins: Int, peak: Int, ends: Int) -> Text {
  sky = description.parse(text)
  event = Event { watched, begins, peak, ends, began_earlier: false, ends_later: false }
  Writer(sky, :whole_world).entry(event, sky.calendar.reading(peak, 0)).trim()
}

fn sight_at(text: Str, watched: Watch, minute: Int) -> Text {
  entry = entry_for(text, watched, minute, minute, minute)
  entry[(entry.find(':') else panic("an entry has a time")) + 5..].cut_text(" (").0
}

test "an eclipse is named for how deep it is" {
  expect sight_at(circles, :lunar_eclipse(1), 0) == "Total eclipse of Luna"
  expect sight_at(circles, :lunar_eclipse(1), 80) == "Partial eclipse of Luna"
  expect sight_at(circles, :lunar_eclipse(1), 150) == "Penumbral eclipse of Luna"
  expect sight_at(circles, :solar_eclipse(1), 15 * day) == "Annular eclipse of Sol by Luna"
  expect sight_at(circles, :solar_eclipse(1), 15 * day + 150) == "Partial eclipse of Sol by Luna"
  expect sight_at(circles.replace("384400", "360000"), :solar_eclipse(1), 15 * day)
    == "Total eclipse of Sol by Luna"
}

test "an eclipse is named for how deep it is under a giant sun too" {
  giant = circles.replace("696000", "0.4 au").replace("384400", "12000")

  // The cones' half angle is 23.58 degrees, and the moon gains a degree in 120 minutes. It touches
  // the Earth's umbra up to 18.97 degrees from full, and its antumbra touches the Earth up to 46.33
  // from new.
  expect sight_at(giant, :lunar_eclipse(1), 2270) == "Partial eclipse of Luna"
  expect sight_at(giant, :lunar_eclipse(1), 2285) == "Penumbral eclipse of Luna"
  expect sight_at(giant, :solar_eclipse(1), 15 * day + 5550) == "Annular eclipse of Sol by Luna"
  expect sight_at(giant, :solar_eclipse(1), 15 * day + 5570) == "Partial eclipse of Sol by Luna"
}

test "a double full moon says how full, and a conjunction how close and how far from the sun" {
  expect sight_at(circles + moon("Mene", "Earth", 2e5, 9.0, "phase 10"), :double_full_moon(1, 2), 0)
    == "Double full moon, Luna 100.0% and Mene 99.2% lit"
  expect sight_at(circles + "phase 0.25\n" + planet("Mars", 2.0, 900.0), :conjunction(1, 2), 0)
    == "Conjunction of Mars and Luna, 0.25° apart, 180° from Sol"
}

test "a span has dates if it crosses midnight, and years if it crosses the new year" {
  expect entry_for(circles, :lunar_eclipse(1), 30 * day - 5, 30 * day, 30 * day + 61)
    == "31 Spring 1  00:00  Total eclipse of Luna (30 Spring 23:55 to 31 Spring 01:01)"
  expect entry_for(circles, :lunar_eclipse(1), 360 * day - 9, 360 * day - 1, 360 * day)
    == "180 Fall 1    23:59  Total eclipse of Luna (180 Fall 1 23:51 to 1 Spring 2 00:00)"
}

test "a span names the day before year 1 only if it goes on into that year" {
  sky = description.parse(circles + "place Camp\nlatitude 0\nlongitude -30")
  writer = Writer(sky, :local(sky.places[0]))
  entries = [(20, 119), (20, 120), (120, 121)].map(((peak, ends)) => {
    event = Event {
      watched: :lunar_eclipse(1),
      begins: 10,
      peak,
      ends,
      began_earlier: false,
      ends_later: false,
    }

    copy writer.entry(event, writer.reading(peak)).trim()
  })

  expect entries == [
    "day before year 1  22:20  Total eclipse of Luna, 64° up in the E (22:10 to 23:59)",
    "day before year 1  22:20  Total eclipse of Luna, 64° up in the E (day before year 1 22:10 to 1 Spring 1 00:00)",
    "1 Spring 1  00:00  Penumbral eclipse of Luna, 89° up in the E (day before year 1 22:10 to 1 Spring 1 00:01)",
  ]
}

test "a long day has a wider clock" {
  expect entry_for(
    circles.replace("calendar", "calendar\nhours 300"),
    :lunar_eclipse(1),
    0,
    1,
    17_999,
  ) == "1 Spring 1  000:01  Total eclipse of Luna (000:00 to 299:59)"
}

// Returns the almanac of a few steps, or none if the description is refused.
fn short_almanac(text: Str, year: Int) -> Text? {
  sky = description.parse(text) catch _ { return none }
  last = sky.calendar.start_of(year + 1) - 1
  times = Timeline { first: max(last - 2000, 0), last, stride: 100 }
  var out = List<u8>()
  edition = Edition(sky, times)
  write(edition, spans.find(sky, edition.watches, times, none, 8), piece => out.extend(piece))
  out.into_text() else panic("an almanac is text")
}

test "a damaged description is refused, or else makes a sound almanac" (
  position: u16,
  new_byte: u8?,
) {
  var damaged = copy examples.ilmere
  index = Int(position) % damaged.size
  if new_byte is some(byte) { damaged[index] = byte } else { damaged.truncate(index) }
  if short_almanac(damaged.utf8_lossy(), 401) is some(text) { expect not text.contains("NaN") }
}

test "the ends of every range make a sound almanac" {
  (radius, planet_km, moon_km) = each((0.001, 100.0, 1.0), (0.001, 1e15, 1.0), (1e9, 1e15, 1e12))
  orbit = "radius {radius}\nperiod {each(0.001, 1e12)}\neccentricity {each(0.0, 0.99)}\nphase -360"
  text = """
    almanac
    home A
    conjunction 90
    full 50
    calendar
    {each("hours 1\nmonth M 1", "hours 1000\nmonth M 100000\nleap M every 1")}
    sun S
    radius {radius}
    planet A
    {orbit}
    distance {planet_km}
    moon B
    orbits A
    {orbit}
    distance {moon_km * 0.5}
    moon C
    orbits A
    {orbit}
    distance {moon_km * 0.25}
    """
  written = short_almanac(text, each(1, calendar.max_year)) else panic("it's within the limits")
  expect written.contains("Conjunction of B and C") and not written.contains("NaN")
}

test "whatever it lists, an almanac says where gaps are measured from just if it's from a place" {
  sky = description.parse(circles + "place High Camp\nlatitude 0\nlongitude {each(0, -30, 30)}")
  times = Timeline { first: 0, last: day, stride: 60 }
  only = each(none, Topic.eclipses, :full_moons, :conjunctions)
  usual = preface(Edition(sky, times, :whole_world, only))
  expect not usual.contains("Gaps")

  viewpoint: Viewpoint = each(:at(sky.places[0]), :local(sky.places[0]))
  lines = preface(Edition(sky, times, viewpoint, only)).lines().map(line => "{line}")
  at = lines.find_where(line => line.starts_with("A full moon is")) else panic("it's always said")
  expect lines[at + 1]
    == "Gaps are measured from Earth's center, and can look wider or narrower from High Camp."
  expect lines.size == usual.lines().size + 1
}
