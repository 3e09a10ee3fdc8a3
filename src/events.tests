import ./examples { circles, planet }
import ./searches { agreed_events }

const day = 24 * 60

test "an eclipse is timed to the minute, whatever the stride and wherever the steps fall" {
  times = Timeline { first: day + each(0, 7, 59), last: 20 * day, stride: each(1, 2, 45, 60, 300) }

  // The penumbra's edge touches the Earth when the moon is 1.474 degrees from new, and the moon
  // gains a degree in 120 minutes.
  expect agreed_events(circles, times, 1000) == [
    Event {
      watched: :solar_eclipse(1),
      begins: 15 * day - 176,
      peak: 15 * day,
      ends: 15 * day + 176,
      began_earlier: false,
      ends_later: false,
    },
  ]
}

test "an event that's cut off by the timeline says so" {
  early = agreed_events(circles, Timeline { first: 14 * day, last: 15 * day - 170, stride: 60 })
  expect early.map(event => (event.began_earlier, event.ends_later)) == [(false, true)]
  expect (early[0].begins, early[0].peak) == (15 * day - 176, 15 * day - 170)

  late = agreed_events(circles, Timeline { first: 15 * day + 170, last: 16 * day, stride: 60 })
  expect late.map(event => (event.began_earlier, event.ends_later)) == [(true, false)]

  exact =
    agreed_events(circles, Timeline { first: 15 * day - 176, last: 15 * day + 176, stride: 60 })
  expect exact.map(event => (event.began_earlier, event.ends_later)) == [(false, false)]
}

test "an event that's shorter than the stride can be missed" {
  expect agreed_events(circles, Timeline { first: day + 720, last: 20 * day, stride: day })
    .is_empty()
}

test "events that peak together are each listed" {
  found = agreed_events(circles + planet("Mars", 2.0, 360.0), Timeline {
    first: 0,
    last: day,
    stride: 60,
  })

  expect found.map(event => (event.peak, event.watched))
    == [(0, :lunar_eclipse(2)), (0, :conjunction(1, 2))]
}
