import ./description
import ./examples
import ./plain_search
import ./watch

// Returns how many steps the windows have, once they take in all of the plain search's runs.
fn steps_left(text: Str, times: Timeline) -> Int {
  sky = description.parse(text)
  watches = watch.all_in(sky)
  end = times.steps() - 1
  found = Sieve(sky, watches, times).windows(0, end)
  for index, runs in plain_search.search(sky, watches, times) {
    for run in runs.filter(run => run.first < end) {
      expect found[index].any(window => {
        window.from <= run.first and min(run.last + 1, end) <= window.to
      })
    }
  }

  found.sum(windows => windows.sum(window => window.to - window.from))
}

test "no step at which something happens is ruled out" (_seed: u64) {
  text = examples.any_sky()
  trace(text)
  _ = steps_left(text, examples.any_timeline(1000))
}

test "nearly all of the sample's steps are ruled out" {
  expect steps_left(examples.sample(), Timeline { first: 0, last: 8000 * 60, stride: 60 })
    < 33 * 8000 / 50
}

// The moons are slow enough for dials and nodes, and their mean anomalies are rounded to a few
// steps.
test "no step is ruled out at dates so late that rounding moves the events" {
  text = examples.circles
      .replace("27.69", "0.69")
      .replace("home Earth", "home Earth\nconjunction 0.5")
    + examples.moon("Mene", "Earth", 2e5, 0.37, "inclination {each(0, 40)}")
    + examples.planet("Mars", 2.0, 900.0)
  first = each(3_000_000_000_000_000, 5_900_000_000_000_000)
  expect steps_left(text, Timeline { first, last: first + 10_000, stride: 1 }) < 8 * 10_000 / 2
}

test "no minute is ruled out where a moon with a dial passes a target that changes its pace" {
  text = examples.circles
      .replace("27.69", "1.69")
      .replace("home Earth", "home Earth\nconjunction 0.5")
    + examples.planet(
      "Mars",
      20.0,
      each(60.0, 150.0),
      "eccentricity {each(0.3, 0.6)}\nphase {each(0, 340)}",
    )
  expect steps_left(text, Timeline { first: 0, last: 12_000, stride: 1 }) < 3 * 12_000 / 10
}
