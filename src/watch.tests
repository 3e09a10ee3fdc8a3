import ./description
import ./examples { circles, moon, planet }

fn is_happening(text: Str, watch: Watch, minute: Int) -> Bool {
  sky = description.parse(text)
  margin_at(sky, watch, minute) >= 0.0
}

const day = 24 * 60

test "each pair is watched once, but not the sun, or a distant planet with its own moons" {
  text = circles
    + planet("Mars", 2.0, 900.0)
    + moon("Pip", "Mars", 9e3, 1.0)
    + moon("Pop", "Mars", 2e4, 3.0)
    + moon("Mene", "Earth", 2e5, 9.0)
  (mars, luna, pip, pop, mene) = (1, 2, 3, 4, 5)
  expect all_in(description.parse(text)) == [
    :solar_eclipse(luna),
    :lunar_eclipse(luna),
    :conjunction(mars, luna),
    :conjunction(luna, pip),
    :conjunction(luna, pop),
    :solar_eclipse(mene),
    :lunar_eclipse(mene),
    :conjunction(mars, mene),
    :double_full_moon(luna, mene),
    :conjunction(luna, mene),
    :conjunction(pip, mene),
    :conjunction(pop, mene),
  ]
}

test "the moon is eclipsed when it's full, and the sun when it's new" {
  minute = each(0, 7 * day, 15 * day, 30 * day)
  expect is_happening(circles, :lunar_eclipse(1), minute) == (minute % (30 * day) == 0)
  expect is_happening(circles, :solar_eclipse(1), minute) == (minute == 15 * day)
}

test "a moon that passes above the shadow isn't eclipsed" {
  expect not is_happening(circles + "inclination 5\nnode -90\nphase 90", :lunar_eclipse(1), 0)
}

test "a moon is 99% lit within 11.5 degrees of opposition, and both have to be" {
  phase = each(-11.4, 11.4, 11.6, 180.0)
  text = circles + moon("Mene", "Earth", 2e5, 9.0, "phase {phase}")
  expect is_happening(text, :double_full_moon(1, 2), 0) == (phase < 11.5)
  expect is_happening(text, :double_full_moon(2, 1), 0) == (phase < 11.5)
}

test "a conjunction is within the description's threshold" {
  phase = each(0.0, -1.99, 1.99, 2.01, 180.0)
  text = circles.replace("home Earth", "home Earth\nconjunction 2")
    + "phase {phase}\n"
    + planet("Mars", 2.0, 900.0)
  expect is_happening(text, :conjunction(1, 2), 0) == (phase < 2.0)
}
