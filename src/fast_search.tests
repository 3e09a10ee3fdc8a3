import ./description
import ./examples { Shapes, circles, planet }
import ./plain_search
import ./watch { Gauge }

// Searches every step but the last, with no sieve.
fn expect_plain_runs(text: Str, times: Timeline) {
  sky = description.parse(text)
  watches = watch.all_in(sky)
  longer = Timeline { ..times, last: times.last + times.stride }
  var searcher = Searcher(), ahead = Forecast()
  for index, plain in plain_search.search(sky, watches, times) {
    lookout = Lookout(sky, Gauge(sky), watches[index], times.first, times.last)
    found = searcher.search(lookout, longer, [Window { from: 0, to: times.steps() }], edit ahead)
    expect found.runs.map(run => (run.first, run.peak, run.last))
      == plain.map(run => (run.first, run.peak, run.last))

    for run in found.runs.filter(run => run.has_one_crest) {
      for step in run.first..run.last {
        here = lookout.margin(F64(times.minute(step)))
        next = lookout.margin(F64(times.minute(step + 1)))
        expect if step < run.peak { here < next } else { here > next }
      }
    }
  }
}

test "the runs are the plain search's, down to their peaks" (
  shapes: Shapes,
  first: u32,
  length: u8,
) {
  times = Timeline { first, last: Int(first) + 120 * Int(length), stride: 60 }
  expect_plain_runs(shapes.description(), times)
}

test "a peak that only rounding decides is the plain search's" {
  text = circles + planet("Mars", 2.0, 360.0) + planet("Jove", 3.0, 360.0, "phase 0.3")
  expect_plain_runs(text, Timeline { first: 0, last: 3000 * 60, stride: 60 })
}

test "a dip is noticed, wherever it falls among the pieces" {
  // The moons are always in conjunction, and are farthest apart in minute 19,938.
  text = circles.replace("home Earth", "home Earth\nconjunction 10")
    + "inclination 5\nphase -90\n"
    + examples.moon("Mene", "Earth", 2e5, 360.0 / 13.0, "phase -90")
  first = 19_938 - 60 * each(1..63)
  times = Timeline { first, last: first + 63 * 60, stride: 60 }
  expect_plain_runs(text, times)
}
