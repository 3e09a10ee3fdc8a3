import ./examples { circles, moon, planet }
import ./space { Vector }

fn complaint(text: Str) -> Text {
  _ = parse(text) catch mistake { return "{mistake.line else 0}: {mistake.message}" }
  "accepted"
}

fn changed(old_text: Str, new_text: Str) -> Text { complaint(circles.replace(old_text, new_text)) }

test "the sample has ten bodies, counting the home world" {
  ilmere = parse(examples.sample())
  expect ilmere.home_name == "Ilmere" and ilmere.epoch == 401 and ilmere.era == "AF"
  expect ilmere.bodies.map(body => body.name).join(", ")
    == "Aurel, Cinder, Veil, Marrow, Old King, Lantern, Exile, Sela, Korrin"
  expect ilmere.places.map(place => place.name) == ["Greyford"]
  expect ilmere.calendar.leap == Leap { month: 3, period: 4 }
  expect ilmere.calendar.months[4] == Month { name: "Long Gold", days: 46 }
}

test "bodies are placed from the home world, whatever order they're described in" {
  text = moon("Pip", "Mars", 9000.0, 1.0) + planet("Mars", 2.0, 900.0, "phase 90") + circles
  sky = parse(text)
  expect sky.bodies.map(body => body.role) == [:sun, :planet, :distant_moon, :home_moon]
  au = 149_597_870.7
  for index, (x, y) in [(-au, 0.0), (-au, 2.0 * au), (9000.0 - au, 2.0 * au), (384_400.0, 0.0)] {
    expect sky.position(index, 0).minus(Vector { x, y, z: 0.0 }).length() < 0.001
  }
}

test "phases are for the epoch, and periods are in the calendar's days" {
  sky = parse(
    circles.replace("home Earth", "home Earth\nepoch 8").replace("calendar", "calendar\nhours 10")
  )
  start = 7 * 360 * 600
  expect (sky.position(1, start).x - 384_400.0).abs() < 0.001
  expect (sky.position(sun_index, start + 90 * 600).y + 149_597_870.7).abs() < 0.001
}

test "an orbit that's too elongated is refused with the reason" {
  expect complaint(circles + planet("Comet", 30.0, 9e4, "eccentricity 0.99")) == "accepted"
  expect complaint(circles + planet("Comet", 30.0, 9e4, "eccentricity 0.9901"))
    == "21: Comet's orbit is too elongated to solve reliably: its eccentricity is 0.9901, and the "
      + "limit is 0.99. Near the closest approach, any error in Kepler's equation would be "
      + "magnified over 100 times"
  expect complaint(circles + "eccentricity 1").ends_with("the body never comes back")
  expect complaint(circles + "eccentricity -0.1")
    == "17: `eccentricity` needs a number from 0 to 0.99, not `-0.1`"
}

test "bodies that would collide with what they orbit are refused" {
  expect complaint(circles + "eccentricity 0.98")
    == "12: Luna would hit Earth at its closest approach"
  expect changed("1 au", "700000") == "8: Earth would hit Sol at its closest approach"
  expect changed("384400", "1 au") == "12: Luna goes so far from Earth that it could hit Sol"
}

test "names have to be distinct, and to refer to something" {
  expect changed("moon Luna", "moon Sol") == "12: two bodies are named Sol"
  expect changed("Fall", "Spring") == "5: two months are named Spring"
  expect changed("home Earth", "home Luna") == "2: `home` has to name a planet, and Luna isn't one"
  expect changed("orbits Earth", "orbits Sol")
    == "13: `orbits` has to name a planet, and Sol isn't one"
  expect changed("calendar", "calendar\nleap May every 4") == "4: no month is named May"
}

test "missing and malformed values are pointed out" {
  expect complaint("") == "0: there's no `almanac` section"
  expect changed("period 360", "") == "8: Earth needs a line for `period`"
  expect changed("month", "#") == "3: the calendar needs a line for `month`"
  expect changed("period 360", "period 0").starts_with("11: `period` needs a number from 0.001")
  expect changed("1 au", each("1 mile", "au", "0", "1e308 au"))
    .starts_with("10: `distance` needs a length")
  expect changed("Fall 180", "Fall").starts_with("5: `month` needs a name and its days")
  expect changed("Fall 180", "Fall 0").starts_with("5: `month` needs a whole number")
  expect changed("Fall 180", "Fall 99999") == "3: a year can have at most 100000 days"
  expect changed("calendar", "calendar\nleap Fall 4").starts_with("4: `leap` needs a month")
  expect changed("calendar", "calendar\nleap Fall every 0")
    .starts_with("4: `leap` needs a whole number")
}

test "a place needs a latitude, and a name of its own" {
  expect complaint(circles + "place A\nlatitude {each(-89.9, 89.9)}\nlongitude {each(-180, 180)}")
    == "accepted"
  expect complaint(circles + "place A\nlongitude 5") == "17: A needs a line for `latitude`"
  expect complaint(circles + "place A\nlatitude {each(-89.91, 89.91)}")
    .starts_with("18: `latitude` needs a number from -89.9 to 89.9")
  expect complaint(circles + "place A\nlatitude 0\nlongitude {each(-180.1, 180.1)}")
    .starts_with("19: `longitude` needs a number from -180 to 180")
  expect complaint(circles + "place A\nlatitude 0\n".repeat(2)) == "19: two places are named A"
  expect complaint(circles + "place Earth\nlatitude 0") == "17: a body and a place are named Earth"
  expect complaint("place Sol\nlatitude 0\n" + circles) == "8: a place and a body are named Sol"
}

// The almanac gets these lines from the third on, and Fall has a leap day every 4 years.
fn with_seasons(lines: Str) -> Text { changed("calendar", "{lines}\ncalendar\nleap Fall every 4") }

test "a tilt needs a midsummer that's in the epoch year" {
  for lines in ["tilt 0", "tilt 90\nmidsummer 1 Spring", "midsummer 181 Fall\nepoch 8"] {
    expect with_seasons(lines) == "accepted"
  }

  expect with_seasons("tilt 0.1") == "3: a `tilt` above 0 needs a line for `midsummer`"
  expect with_seasons("tilt {each(-0.1, 90.1)}")
    .starts_with("3: `tilt` needs a number from 0 to 90")
  expect with_seasons("midsummer 181 Fall\nepoch 7")
    == "3: `midsummer` has to be in the epoch year, and 7 has no 181 Fall"
  expect with_seasons("midsummer 0 Fall").ends_with("has no 0 Fall")
  expect with_seasons("midsummer 1 Late Fall")
    == "3: `midsummer` has to name a month, and Late Fall isn't one"
  expect with_seasons("midsummer {each("Fall 1", "1", "1.5 Fall")}")
    .starts_with("3: `midsummer` needs a day and a month")
}

test "a line that ends with only a carriage return doesn't swallow the next" {
  expect complaint(circles + "# a long orbit\reccentricity 5").starts_with("17: ")
  expect changed("Spring 180\n", "Spring 180\r").starts_with("4: ")
}

test "no line that a section can have is silently ignored" {
  whole = circles + "place Camp\n  latitude 0\n"
  for kind in Kind.all {
    heading = match kind {
      :sun => "sun Sol"
      :planet => "planet Earth"
      :moon => "moon Luna"
      :place => "place Camp"
      :calendar | :almanac => kind.name
    }

    (before, some(rest)) = whole.cut_text("{heading}\n") else panic("there's one of each kind")

    // An era may be any text. Any other line takes the place of the section's own.
    for key in kind.keywords().map(key => key.name).filter(key => key != "era") {
      start = "{before}{heading}\n{key} nonsense\n"
      (kept, dropped) = rest.cut_text("  {key} ")
      text = start + kept + if dropped is some(line) { "# {line}" } else { "" }
      expect complaint(text).starts_with("{start.count("\n")}: `{key}`")
    }
  }
}

// A description with every line that a section can have. Each of these is a section's lines.
fn every_line() -> List<List<Text>> {
  angles = "eccentricity 0.1\ninclination 5\nnode -20\nperiapsis 3e1\nphase +40"
  [
    "almanac\nhome Old Earth\nepoch 4\nconjunction 2\nfull 98\ntilt 23\nmidsummer 9 Late Fall",
    "calendar\nhours 30\nmonth Spring 180\nmonth Late Fall 180\nleap Late Fall every 4\nera A F",
    "sun Sol\nradius 696000",
    "planet Old Earth\nradius 6378 km\ndistance 1 au\nperiod 360\n{angles}",
    "moon Luna 2\norbits Old Earth\nradius 1737\ndistance 384400\nperiod 27\n{angles}",
    "place Camp\nlatitude 10\nlongitude -20.5",
  ].map(section => section.lines().map(line => "{line}"))
}

test "no two lines can be run together without a complaint" {
  all = every_line()
  index = each(0..all.size)
  (lines, others) = (all[index], all.filter(section => section != all[index]))
  expect complaint(all.map(section => section.join("\n")).join("\n")) == "accepted"
  expect Kind.all.any(kind => {
    lines[0].starts_with(kind.name)
      and kind.keywords()
        .map(key => key.name)
        .all(key => lines.any(line => line.starts_with("{key} ")))
  })

  for first in lines {
    // The line is run into another of its own section.
    for second in lines[1..].filter(line => line != first) {
      kept = lines.filter(line => line != second)
      joined = kept.map(line => if line == first { "{first} {second}" } else { line })
      said = complaint((joined + others.map(section => section.join("\n"))).join("\n"))
      if second.words().last()?.to_float() is none {
        expect said != "accepted"
      } else {
        number = 1 + (kept.find(first) else panic("it's kept"))
        expect said
          == "{number}: `{first}` and `{second}` are run together, and each needs its own line"
      }
    }

    // It ends its section, and is run into the next one's heading.
    if first == lines[0] { continue }
    for next in others {
      before = others.filter(section => section != next).map(section => section.join("\n"))
      start = (before + lines.filter(line => line != first)).join("\n")
      expect complaint("{start}\n{first} {next.join("\n")}") != "accepted"
    }
  }
}
