import sim
import ./description
import ./examples
import ./events

test "around an event, a score is within its doubt of the true one" (_seed: u64) {
  sky = description.parse(examples.any_sky())
  times = examples.any_timeline(200)
  var ahead = Forecast()
  for event in events.find(sky, watch.all_in(sky), times).first_items(20) {
    offset = sim.one_of([-1, 1]) * Sim.below(1 << Sim.below(12))
    lookout = Lookout(sky, Gauge(sky), event.watched, times.first - 4096, times.last + 4096)
    minute = F64(sim.one_of([event.begins - 1, event.begins, event.peak, event.ends]))
    ahead.center_on(lookout, [minute - F64(offset); rows.block_size], 1)
    var score = 0.0
    ahead.with_scores(lookout, score_at => {
      score = score_at(0, minute).top / score_at(0, minute).bottom
    })

    truth = lookout.true_score(lookout.margin(minute))
    if truth >= 0.0 or score >= 0.0 {
      expect (score - truth).abs() <= ahead.doubt(lookout, F64(offset.abs()))
    }
  }
}

test "a body that may be at the home world leaves every score in doubt" {
  sky = description.parse(examples.circles + examples.planet("Twin", 1.0, 360.0))
  lookout = Lookout(sky, Gauge(sky), :conjunction(1, 2), 0, 1000)
  var ahead = Forecast()
  ahead.center_on(lookout, rows.zeros, 1)
  expect ahead.doubt(lookout, 0.0) == F64.infinity()
}
