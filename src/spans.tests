import sim
import ./calendar
import ./description
import ./examples { Shapes, circles, planet }
import ./searches { agreed_events, conjunctions }

test "the searches agree on a year of the sample" {
  expect agreed_events(examples.sample(), Timeline { first: 0, last: 364 * 1440, stride: 60 }).size
    > 30
}

test "the searches agree on generated skies" (
  shapes: Shapes,
  first: u32,
  stride: u8,
  length: u16,
  size: u8,
) {
  times = Timeline { first, last: Int(first) + length, stride: 30 + Int(stride) }
  _ = agreed_events(shapes.description(), times, 20 + 4 * Int(size))
}

test "the searches agree on wild skies" (_seed: u64) {
  text = examples.any_sky()
  trace(text)
  _ = agreed_events(text, examples.any_timeline(400), 50 + Sim.below(400))
}

test "the searches agree at the end of time" {
  _ = agreed_events(examples.sample(), Timeline {
    first: calendar.max_minute - 100_000,
    last: calendar.max_minute,
    stride: each(60, calendar.max_minute),
  })
}

test "an event is listed once, wherever the seams cut it" {
  times = Timeline { first: 21_000, last: 22_201, stride: 60 }
  expect agreed_events(circles, times, each(1..23)).map(event => event.peak) == [21_600]
}

test "a place's part of an event is listed once, though it peaks in another span" {
  // The eclipse is at its height in minute 43,200, and Luna sets two hours before that.
  times = Timeline { first: 42_600, last: 43_801, stride: 60 }
  found =
    agreed_events(circles + "place Camp\nlatitude 0\nlongitude 118", times, each(1..23), at: "Camp")
  expect found.map(event => (event.begins, event.peak, event.ends)) == [(43_023, 43_080, 43_080)]
}

test "the searches agree on what a place sees, wherever the blocks of minutes end" {
  text =
    circles + planet("Mars", 2.0, 360.0) + planet("Jove", 3.0, 360.0) + "place Camp\nlatitude 0"
  last = each(0, 7, 8, 63, 64, 128, 3 * 1440)
  found = agreed_events(text, Timeline { first: 0, last, stride: 60 }, 10, at: "Camp")
  endless = found.filter(event => event.watched == :conjunction(1, 2))
  expect endless.map(event => (event.begins, event.ends, event.began_earlier, event.ends_later))
    == [(0, last, true, true)]
}

test "an event that never ends is listed once, wherever the blocks and spans end" {
  last = (each(1, 255, 256, 257, 512, 20_000) - 1) * 60
  text = circles + planet("Mars", 2.0, 360.0) + planet("Jove", 3.0, 360.0)
  found = agreed_events(text, Timeline { first: 0, last, stride: 60 }, 768)
  endless = found.filter(event => event.watched == :conjunction(1, 2))
  expect endless.map(event => (event.begins, event.ends)) == [(0, last)]
}

test "a planet in the very same place as the home world is in no conjunction" {
  times = Timeline { first: 0, last: 50_000, stride: 60 }
  twin = planet("Twin", 1.0, 360.0, each("", "phase 360", "node 90\nperiapsis -90"))
  found = agreed_events(circles.replace("home Earth", "home Earth\nconjunction 20") + twin, times)
  expect found.map(event => event.watched.topic()) == [:eclipses, :eclipses, :eclipses]
}

test "a planet that passes through the home world is only listed while it's outside" (_seed: u64) {
  // It's nearest to the Earth's center after half an orbit, and is inside for minutes or years.
  miss_au = sim.one_of([0.0, 2e-5, 4e-5])
  days = sim.one_of([360, 360_000])
  tilt = sim.one_of([0.03, 0.3, 3.0, 180.0])
  ghost = planet("Ghost", 1.0 + miss_au, F64(days), "inclination {tilt}")
  above = planet("Above", 50.0, 1e6, "inclination 90\nphase {Sim.below(360)}")
  text = circles
      .replace("period 360", "period {days}")
      .replace("home Earth", "home Earth\nconjunction {sim.one_of([90, 10])}")
    + "inclination 90\nphase {Sim.below(360)}\n"
    + sim.one_of([ghost + above, above + ghost])
  trace(text)
  stride = sim.one_of([60, 1, 7])
  times = Timeline { first: days * 720 - 150 * stride, last: days * 720 + 150 * stride, stride }
  sky = description.parse(text)
  for event in agreed_events(text, times, 50 + Sim.below(300)) {
    (a, b) = event.watched.bodies()
    for minute in [event.begins, event.peak, event.ends] {
      expect [a, b].all(body => sky.position(body, minute).length() >= 6378.0)
    }
  }
}

test "a gap that stays at the threshold is one conjunction, and one just past it is none" (
  _seed: u64,
) {
  threshold = sim.one_of([0.001, 0.01, 0.5, 1.0, 2.0, 5.0, 10.0, 45.0, 60.0, 89.0, 90.0])
  past = sim.one_of([0.0, 0.0, 2e-8, 0.001])
  (text, times) = examples.any_twins(threshold, threshold + past)
  trace(text)
  found = conjunctions(agreed_events(text, times, 20 + Sim.below(200)))
  expect found.size == Int(past == 0.0)
  for event in found {
    expect (event.begins, event.ends) == (times.first, times.last)
    expect event.began_earlier and event.ends_later
  }
}

test "an event of any kind is dated at its greatest minute, however many peaks it has" (
  _seed: u64,
) {
  text = examples.any_wobbling_sky()
  trace(text)
  sky = description.parse(text)
  (first, stride) = (Sim.below(1000), sim.one_of([20, 60, 150]))
  for event in agreed_events(
    text,
    Timeline { first, last: first + 3000, stride },
    5 + Sim.below(200),
  ) {
    margins = List.filled_by(
      event.ends + 1 - event.begins,
      k => watch.margin_at(sky, event.watched, event.begins + k),
    )
    top = margins.find_max_by(margin => margin) else panic("an event has a minute")
    (up, down) =
      (margins[..top + 1].last_items(2 * stride + 1), margins[top..].first_items(2 * stride + 1))
    if up.is_sorted() and down.reversed().is_sorted() {
      expect margins[event.peak - event.begins] == margins[top]
    }
  }
}

// Returns the first minute in which both of the twins are up.
fn first_rising(sky: Sky, times: Timeline) -> Int? {
  for minute in times.first..=times.last {
    horizon = sky.places[0].horizon(F64(minute))
    if [1, 2].all(moon => horizon.is_up(sky.position(moon, minute))) { return minute }
  }

  none
}

test "a gap that never changes is dated at its first minute, or its first seen one" (_seed: u64) {
  threshold = sim.one_of([0.001, 1.0, 5.0, 90.0])
  (text, whole) = examples.any_twins(threshold, threshold * sim.one_of([0.9, 1.0, 0.3, 0.001, 0.0]))
  trace(text)
  size = 20 + Sim.below(200)
  expect conjunctions(agreed_events(text, whole, size)).map(event => event.peak) == [whole.first]

  camp = text + "place Camp\nlatitude {Sim.below(120) - 60}\nlongitude {Sim.below(360) - 180}"
  times = Timeline { ..whole, first: max(whole.first, whole.last - 1000) }
  expect conjunctions(agreed_events(camp, times, size, at: "Camp")).first()?.peak
    == first_rising(description.parse(camp), times)
}

test "a gap that changes by a little more than the allowance keeps its height" {
  // Mene gains this many degrees on Luna in 600 minutes, while both are up.
  (gain, peak) = each((0.8e-8, 0), (1.2e-8, 600))
  days = 360.0 / (13.0 + gain * 1440.0 / 600.0)
  text = circles.replace("home Earth", "home Earth\nconjunction 30")
    + examples.moon("Mene", "Earth", 2e5, days, "phase -20")
    + "place Camp\nlatitude 0\nlongitude -83"
  times = Timeline { first: 0, last: 600, stride: each(1, 60, 1000) }
  found = agreed_events(text, times, 4, at: each(none, "Camp"))
  expect conjunctions(found).map(event => event.peak) == [peak]
}

test "a conjunction that only the allowance lets in is dated at its first minute" {
  // Luna passes over Mars, which keeps still, in minute 600. It's then the threshold away, or
  // twice the allowance closer.
  (degrees, days) = each((10.0, 3000.0), (10.0, 30_000.0), (1.0, 3000.0))
  is_steady = each(true, false)
  threshold = if is_steady { degrees } else { degrees + 2e-8 }
  text = circles
      .replace("home Earth", "home Earth\nconjunction {threshold}")
      .replace("period 360", "period 1e12")
      .replace("27.692307692307693", "{days}")
    + "inclination {degrees}\nnode -90\nphase {90.0 - 360.0 * 600.0 / (days * 1440.0)}\n"
    + planet("Mars", 2.0, 1e12)
  found = conjunctions(agreed_events(text, Timeline { first: 0, last: 1200, stride: each(1, 60) }))
  expect found.size == 1 and found[0].begins < 600 < found[0].ends
  expect found[0].peak == if is_steady { found[0].begins } else { 600 }
}

test "the searches agree on a height among crests that only a late date's rounding makes" {
  text = circles + examples.moon("Mene", "Earth", 2e5, 360.0 / 13.0, "phase 0.9")
  first = each(100_000_000_000, 500_000_000_000)
  found = agreed_events(text, Timeline { first, last: first + 300 * 60, stride: each(7, 60) }, 100)
  expect conjunctions(found).size == 1
}
