// Gaps that stay the same, at the threshold or inside it, in both searches.
import sim
import server/scenarios
import ./description
import ./examples { circles, one_moon, planet, twin }
import ./main { after_preface, with_tool, year_from }
import ./searches { agreed_events, conjunctions }
import ./timeline { Timeline }

test "two moons that stay exactly the threshold apart have one conjunction" with scenarios {
  with_tool(() => {
    for degrees in [1.0, 0.5, 2.0, 5.0, 10.0, 60.0, 90.0] {
      text = one_moon.replace("home Ilmere", "home Ilmere\nconjunction {degrees}")
        + twin("Twin", degrees)
        + twin("Stray", -degrees - 0.001)
      written = year_from(text, "--only conjunctions --step 600")
      expect written.ends_with("(before this almanac to after this almanac)\n\n1 event.\n")
      expect written.contains("Conjunction of Sela and Twin, {degrees.to_fixed(2)}° apart")
    }
  })
}

test "a gap that stays at the threshold is one conjunction, and one just past it is none" (
  _seed: u64,
) {
  threshold = sim.one_of([0.001, 0.01, 0.5, 1.0, 2.0, 5.0, 10.0, 45.0, 60.0, 89.0, 90.0])
  past = sim.one_of([0.0, 0.0, 2e-8, 0.001])
  (text, times) = examples.any_twins(threshold, threshold + past)
  trace(text)
  found = conjunctions(agreed_events(text, times, 20 + Sim.below(200)))
  expect found.size == Int(past == 0.0)
  for event in found {
    expect (event.begins, event.ends) == (times.first, times.last)
    expect event.began_earlier and event.ends_later
  }
}

test "a conjunction whose gap never changes is dated at its first minute" with scenarios {
  at_threshold = """
    Year 1
        1 Light 1  00:00  Conjunction of Sela and Twin, 1.00° apart, 180° from Aurel (before this almanac to after this almanac)

    1 event.

    """
  inside = """
    Year 1
        1 Light 1  00:00  Conjunction of Sela and Twin, 0.90° apart, 180° from Aurel (before this almanac to after this almanac)

    1 event.

    """
  with_tool(() => {
    three = one_moon + twin("Twin", 1.0) + twin("Stray", -1.001)
    expect after_preface(year_from(three, "--only conjunctions")) == at_threshold
    expect after_preface(year_from(one_moon + twin("Twin", 0.9), "--only conjunctions")) == inside
  })
}

test "from a place, it's dated at its first seen minute" with scenarios {
  // The year is cut to two days, since every minute is looked at. test/steady.sh has a whole one.
  text = one_moon.replace("182", "1") + twin("Twin", 0.9) + "place X\nlatitude 40\n"
  with_tool(() => {
    expect year_from(text, "--only conjunctions --at X").contains(
      "\n  1 Light 1  00:00  Conjunction of Sela and Twin, 0.90° apart, 180° from Aurel, "
    )
  })
}

// Returns the first minute in which both of the twins are up.
fn first_rising(sky: Sky, times: Timeline) -> Int? {
  for minute in times.first..=times.last {
    horizon = sky.places[0].horizon(F64(minute))
    if [1, 2].all(moon => horizon.is_up(sky.position(moon, minute))) { return minute }
  }

  none
}

test "a gap that never changes is dated at its first minute, or its first seen one" (_seed: u64) {
  threshold = sim.one_of([0.001, 1.0, 5.0, 90.0])
  (text, whole) = examples.any_twins(threshold, threshold * sim.one_of([0.9, 1.0, 0.3, 0.001, 0.0]))
  trace(text)
  size = 20 + Sim.below(200)
  expect conjunctions(agreed_events(text, whole, size)).map(event => event.peak) == [whole.first]

  camp = text + "place Camp\nlatitude {Sim.below(120) - 60}\nlongitude {Sim.below(360) - 180}"
  times = Timeline { ..whole, first: max(whole.first, whole.last - 1000) }
  expect conjunctions(agreed_events(camp, times, size, at: "Camp")).first()?.peak
    == first_rising(description.parse(camp), times)
}

test "a gap that changes by a little more than the allowance keeps its height" {
  // Mene gains this many degrees on Luna in 600 minutes, while both are up.
  (gain, peak) = each((0.8e-8, 0), (1.2e-8, 600))
  days = 360.0 / (13.0 + gain * 1440.0 / 600.0)
  text = circles.replace("home Earth", "home Earth\nconjunction 30")
    + examples.moon("Mene", "Earth", 2e5, days, "phase -20")
    + "place Camp\nlatitude 0\nlongitude -83"
  times = Timeline { first: 0, last: 600, stride: each(1, 60, 1000) }
  found = agreed_events(text, times, 4, at: each(none, "Camp"))
  expect conjunctions(found).map(event => event.peak) == [peak]
}

test "a conjunction that only the allowance lets in is dated at its first minute" {
  // Luna passes over Mars, which keeps still, in minute 600. It's then the threshold away, or
  // twice the allowance closer.
  (degrees, days) = each((10.0, 3000.0), (10.0, 30_000.0), (1.0, 3000.0))
  is_steady = each(true, false)
  threshold = if is_steady { degrees } else { degrees + 2e-8 }
  text = circles
      .replace("home Earth", "home Earth\nconjunction {threshold}")
      .replace("period 360", "period 1e12")
      .replace("27.692307692307693", "{days}")
    + "inclination {degrees}\nnode -90\nphase {90.0 - 360.0 * 600.0 / (days * 1440.0)}\n"
    + planet("Mars", 2.0, 1e12)
  found = conjunctions(agreed_events(text, Timeline { first: 0, last: 1200, stride: each(1, 60) }))
  expect found.size == 1 and found[0].begins < 600 < found[0].ends
  expect found[0].peak == if is_steady { found[0].begins } else { 600 }
}
