import sim
import ./description
import ./events
import ./examples { circles }
import ./sieve { Sieve }
import ./watch { Gauge }

// Returns how many of the windows had events that the short cut found, and how many it left
// unknown, once all that it was sure of is what the plain search finds.
fn found_and_unknown(text: Str, times: Timeline) -> (Int, Int) {
  sky = description.parse(text)
  watches = watch.all_in(sky)
  plain = events.find(sky, watches, times)
  end = times.steps() - 1
  var passer = Passer(), ahead = Forecast(), found = 0, unknown = 0
  for which, windows in Sieve(sky, watches, times).windows(0, end) {
    lookout = Lookout(sky, Gauge(sky), watches[which], times.first, times.last)
    inner =
      windows.filter(window => window.from > 0 and window.to < end).first_items(rows.block_size)
    if inner.is_empty() or not passer.look(lookout, times, inner, edit ahead) { continue }
    unknown += passer.unknown_lanes(inner.size).count_ones()
    for k, window in inner {
      if (passer.unknown_lanes(inner.size) >> k) & 1 == 1 { continue }
      listed = plain
        .filter(event => {
          event.watched == watches[which]
            and times.minute(window.from - 1) < event.peak < times.minute(window.to)
        })
        .map(event => Timing { begins: event.begins, peak: event.peak, ends: event.ends })
      if (passer.lanes_with_events(inner.size) >> k) & 1 == 1 {
        expect listed.size == 1 and passer.timing(k, times, window) == listed[0]
        found += 1
      } else {
        expect listed.is_empty()
      }
    }
  }

  (found, unknown)
}

test "the short cut finds most of the sample's events" {
  (found, unknown) =
    found_and_unknown(examples.sample(), Timeline { first: 0, last: 364 * 1440, stride: 60 })
  expect found >= 25 and unknown <= found / 2
}

test "what the short cut is sure of is what the plain search finds" (_seed: u64) {
  var text = circles
    .replace("home Earth", "home Earth\nconjunction {sim.one_of([0.3, 1.0, 8.0])}")
    .replace("27.69", sim.one_of(["3.69", "9.69"]))
  text.add("eccentricity {sim.one_of([0.0, 0.1, 0.4])}\ninclination {sim.one_of([0, 2, 179])}\n")
  text.add("periapsis {Sim.below(360)}\nphase {Sim.below(360)}\n")
  text.add(
    examples.planet("Mars", sim.one_of([0.9, 2.0]), sim.one_of([20.0, 700.0]), "inclination 1")
  )
  trace(text)
  (first, stride) = (examples.any_timeline(1).first, sim.one_of([7, 20, 60]))
  _ = found_and_unknown(text, Timeline { first, last: first + 30_000, stride })
}

test "a peak that's midway between two minutes is left to the full search" {
  text = circles + "phase {0.5 / 120.0}"
  expect found_and_unknown(text, Timeline { first: 1440, last: 20 * 1440, stride: 60 }) == (0, 1)
}

test "a pass so shallow that it's steady is left to the full search" {
  // Luna is exactly the threshold from Mars, which keeps still, in minute 600.
  days = each(1800.0, 2000.0, 2200.0, 2400.0)
  sky = description.parse(
    circles.replace("period 360", "period 1e12").replace("27.692307692307693", "{days}")
      + "inclination 1\nnode -90\nphase {90.0 - 360.0 * 600.0 / (days * 1440.0)}\n"
      + examples.planet("Mars", 20.0, 1e12)
  )
  times = Timeline { first: 590, last: 610, stride: 1 }
  expect events.find(sky, [:conjunction(1, 2)], times).map(event => (event.peak, event.ends))
    == [(599, 601)]

  lookout = Lookout(sky, Gauge(sky), :conjunction(1, 2), times.first, times.last)
  var passer = Passer(), ahead = Forecast()
  expect passer.look(lookout, times, [Window { from: 5, to: 15 }], edit ahead)
  expect passer.unknown_lanes(1) == 1
}
