import sim
import ./description
import ./examples
import ./watch { Gauge }

test "where there's said to be one hump, the plain margins rise and then fall" (_seed: u64) {
  sky = description.parse(examples.any_sky())
  first = examples.any_timeline(1).first + 1000
  var ahead = Forecast()
  for watched in watch.all_in(sky) {
    lookout = Lookout(sky, Gauge(sky), watched, first - 1000, first + 40_000)
    if moon_and_target(lookout) is none { continue }

    // Look around the best of some dates, since that's the likeliest to be in an event.
    dates = List.filled_by(60, _ => F64(first + Sim.below(30_000)))
    date = dates.max_by(minute => lookout.margin(minute)) else panic("there are 60")
    ahead.center_on(lookout, [date; rows.block_size], 1)
    minutes = sim.one_of([20, 200])
    lowest = foot(lookout, ahead, 1, F64(minutes)) else continue
    margins = List.filled_by(2 * minutes + 1, k => lookout.margin(date + F64(k - minutes)))
    top = margins.find_max_by(margin => margin) else panic("there are margins")
    if margins[top] < 0.0 { continue }
    for k in 1..margins.size {
      if lookout.true_score(max(margins[k - 1], margins[k])) < lowest or k == top + 1 { continue }
      expect if k <= top { margins[k - 1] < margins[k] } else { margins[k - 1] > margins[k] }
    }
  }
}

fn has_one_hump(text: Str, watched: watch.Watch, minute: Int) -> Bool {
  sky = description.parse(text)
  lookout = Lookout(sky, Gauge(sky), watched, minute - 300, minute + 300)
  var ahead = Forecast()
  ahead.center_on(lookout, [F64(minute); rows.block_size], 1)
  foot(lookout, ahead, 1, 300.0) is not none
}

test "a target that keeps up with the moon, or a date that's too noisy, may not have one hump" {
  slow = examples.circles + examples.planet("Mars", 2.0, 700.0)
  expect has_one_hump(slow, :conjunction(1, 2), 0) and has_one_hump(slow, :lunar_eclipse(2), 0)
  expect not has_one_hump(slow.replace("700", "50"), :conjunction(1, 2), 0)
  expect not has_one_hump(slow, each(:conjunction(1, 2), :lunar_eclipse(2)), 1_000_000_000_000_000)
}
