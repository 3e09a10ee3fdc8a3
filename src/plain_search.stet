// The search, one date at a time. It's the reference for the fast search, so it shares that one's
// arithmetic and none of its bookkeeping.
import ./sky { Sky }
import ./timeline { Run, Timeline }
import ./watch { Gauge, Watch }

// Returns each watch's runs, in order.
pub fn search(seen: Sky, watches: [Watch], times: Timeline) -> List<List<Run>> {
  gauge = Gauge(seen)
  var found = List.filled(watches.size, List<Run>())
  for step in 0..times.steps() {
    positions = List.filled_by(seen.bodies.size, body => seen.position(body, times.minute(step)))
    for index, watched in watches {
      margin = gauge.margin(seen, watched, body => positions[body])
      if margin >= 0.0 { note(edit found[index], step, margin) }
    }
  }

  found
}

fn note(edit runs: List<Run>, step: Size, margin: F64) {
  if edit runs.last() is some(run) and run.last == step - 1 {
    run.last = step
    if margin > run.margin { (run.peak, run.margin) = (step, margin) }
  } else {
    runs.push(Run { first: step, last: step, peak: step, margin })
  }
}
