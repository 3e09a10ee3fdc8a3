import ./description
import ./examples { Shapes, circles, planet }
import ./calendar

// Returns the runs, once both searches have agreed on every one of them, down to its margin.
fn agreed_runs(text: Str, times: Timeline) -> List<List<Run>> {
  seen = description.parse(text)
  watches = watch.all_in(seen)
  found = search(seen, watches, times)
  expect found == plain_search.search(seen, watches, times)
  found
}

test "the searches agree on a year of the sample" {
  found = agreed_runs(examples.sample(), Timeline { first: 0, last: 364 * 1440, stride: 60 })
  expect found.sum(runs => runs.size) > 30
}

test "the searches agree on generated skies" (shapes: Shapes, first: u32, stride: u8, length: u16) {
  minutes = 30 + Int(stride)
  _ = agreed_runs(shapes.description(), Timeline {
    first,
    last: Int(first) + length,
    stride: minutes,
  })
}

test "the searches agree at the end of time" {
  _ = agreed_runs(examples.sample(), Timeline {
    first: calendar.max_minute - 100_000,
    last: calendar.max_minute,
    stride: each(60, calendar.max_minute),
  })
}

test "an event that never ends is one run, wherever the blocks and spans end" {
  steps = each(1, 255, 256, 257, 512, 20_000)
  text = circles + planet("Mars", 2.0, 360.0) + planet("Jove", 3.0, 360.0)
  found = agreed_runs(text, Timeline { first: 0, last: (steps - 1) * 60, stride: 60 })
  expect found[0].map(run => (run.first, run.last)) == [(0, steps - 1)]
}

test "a planet in the very same place as the home world is in no conjunction" {
  found = agreed_runs(circles + planet("Twin", 1.0, 360.0), Timeline {
    first: 0,
    last: 50_000,
    stride: 60,
  })

  expect found.size == 3 and found[2].is_empty()
}
