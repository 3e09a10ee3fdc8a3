import ./description
import ./extents { Extent }
import ./heights
import ./examples
import ./plain_search
import ./watch { Gauge }

// A lane that strayed would be timed again the plain way, so only this would notice.
fn expect_plain_minutes(text: Str, times: Timeline) {
  sky = description.parse(text)
  watches = watch.all_in(sky)
  var timer = Timer(), ahead = Forecast()
  for which, all in plain_search.search(sky, watches, times) {
    lookout = Lookout(sky, Gauge(sky), watches[which], times.first, times.last)
    runs = all.filter(run => run.first > 0 and run.last + 1 < times.steps())
    for block in runs.chunks(rows.block_size) {
      timer.time_runs(lookout, times, block, edit ahead)
      for k, run in block {
        plain = Extent.of(sky, watches[which], run, times)
        peak = heights.peak_by_best_step(sky, plain, run, times)
        expect timer.timing(k, times, run)
          == Timing { begins: plain.begins, peak, ends: plain.ends }
      }
    }
  }
}

test "each lane has the minutes that the plain timing gives" (_seed: u64) {
  text = examples.any_sky()
  trace(text)
  expect_plain_minutes(text, examples.any_timeline(300))
}

test "minutes that only a late date's rounding decides are the plain timing's" {
  first = each(1_000_000_000_000_000, 5_000_000_000_000_000)
  text = examples.circles.replace("27.69", "3.69") + "inclination 0.5"
  expect_plain_minutes(text, Timeline { first, last: first + 2000 * 60, stride: 60 })
}

fn fits(begins: F64, peak: F64, ends: F64) -> Bool {
  var timer = Timer()
  (timer.found.begins[0], timer.found.peaks[0], timer.found.ends[0]) = (begins, peak, ends)
  times = Timeline { first: 0, last: 1000, stride: 60 }
  timer.timing(0, times, Run { first: 2, last: 3, peak: 2 }) is not none
}

test fits {
  61.0, 61.0, 239.0       => true
  120.0, 180.0, 180.0     => true
  60.0, 150.0, 239.0      => false
  61.0, 150.0, 240.0      => false
  121.0, 150.0, 180.0     => false
  120.0, 150.0, 179.0     => false
  120.0, 119.0, 180.0     => false
  120.0, F64.nan(), 180.0 => false
}
