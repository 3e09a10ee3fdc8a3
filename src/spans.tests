import sim
import ./calendar
import ./description
import ./examples { Shapes, circles, planet }
import ./searches { agreed_events }

test "the searches agree on a year of the sample" {
  expect agreed_events(examples.sample(), Timeline { first: 0, last: 364 * 1440, stride: 60 }).size
    > 30
}

test "the searches agree on generated skies" (
  shapes: Shapes,
  first: u32,
  stride: u8,
  length: u16,
  size: u8,
) {
  times = Timeline { first, last: Int(first) + length, stride: 30 + Int(stride) }
  _ = agreed_events(shapes.description(), times, 20 + 4 * Int(size))
}

test "the searches agree on wild skies" (_seed: u64) {
  text = examples.any_sky()
  trace(text)
  _ = agreed_events(text, examples.any_timeline(400), 50 + Sim.below(400))
}

test "the searches agree at the end of time" {
  _ = agreed_events(examples.sample(), Timeline {
    first: calendar.max_minute - 100_000,
    last: calendar.max_minute,
    stride: each(60, calendar.max_minute),
  })
}

test "an event is listed once, wherever the seams cut it" {
  times = Timeline { first: 21_000, last: 22_201, stride: 60 }
  expect agreed_events(circles, times, each(1..23)).map(event => event.peak) == [21_600]
}

test "a place's part of an event is listed once, though it peaks in another span" {
  // The eclipse is at its height in minute 43,200, and Luna sets two hours before that.
  times = Timeline { first: 42_600, last: 43_801, stride: 60 }
  found =
    agreed_events(circles + "place Camp\nlatitude 0\nlongitude 118", times, each(1..23), at: "Camp")
  expect found.map(event => (event.begins, event.peak, event.ends)) == [(43_023, 43_080, 43_080)]
}

test "the searches agree on what a place sees, wherever the blocks of minutes end" {
  text =
    circles + planet("Mars", 2.0, 360.0) + planet("Jove", 3.0, 360.0) + "place Camp\nlatitude 0"
  last = each(0, 7, 8, 63, 64, 128, 3 * 1440)
  found = agreed_events(text, Timeline { first: 0, last, stride: 60 }, 10, at: "Camp")
  endless = found.filter(event => event.watched == :conjunction(1, 2))
  expect endless.map(event => (event.begins, event.ends, event.began_earlier, event.ends_later))
    == [(0, last, true, true)]
}

test "an event that never ends is listed once, wherever the blocks and spans end" {
  last = (each(1, 255, 256, 257, 512, 20_000) - 1) * 60
  text = circles + planet("Mars", 2.0, 360.0) + planet("Jove", 3.0, 360.0)
  found = agreed_events(text, Timeline { first: 0, last, stride: 60 }, 768)
  endless = found.filter(event => event.watched == :conjunction(1, 2))
  expect endless.map(event => (event.begins, event.ends)) == [(0, last)]
}

test "a planet in the very same place as the home world is in no conjunction" {
  times = Timeline { first: 0, last: 50_000, stride: 60 }
  twin = planet("Twin", 1.0, 360.0, each("", "phase 360", "node 90\nperiapsis -90"))
  found = agreed_events(circles.replace("home Earth", "home Earth\nconjunction 20") + twin, times)
  expect found.map(event => event.watched.topic()) == [:eclipses, :eclipses, :eclipses]
}

test "a planet that passes through the home world is only listed while it's outside" (_seed: u64) {
  // It's nearest to the Earth's center after half an orbit, and is inside for minutes or years.
  miss_au = sim.one_of([0.0, 2e-5, 4e-5])
  days = sim.one_of([360, 360_000])
  tilt = sim.one_of([0.03, 0.3, 3.0, 180.0])
  ghost = planet("Ghost", 1.0 + miss_au, F64(days), "inclination {tilt}")
  above = planet("Above", 50.0, 1e6, "inclination 90\nphase {Sim.below(360)}")
  text = circles
      .replace("period 360", "period {days}")
      .replace("home Earth", "home Earth\nconjunction {sim.one_of([90, 10])}")
    + "inclination 90\nphase {Sim.below(360)}\n"
    + sim.one_of([ghost + above, above + ghost])
  trace(text)
  stride = sim.one_of([60, 1, 7])
  times = Timeline { first: days * 720 - 150 * stride, last: days * 720 + 150 * stride, stride }
  sky = description.parse(text)
  for event in agreed_events(text, times, 50 + Sim.below(300)) {
    (a, b) = event.watched.bodies()
    for minute in [event.begins, event.peak, event.ends] {
      expect [a, b].all(body => sky.position(body, minute).length() >= 6378.0)
    }
  }
}
