// Gathers the steps at which one thing is happening into runs, however the search splits up time.
import ./timeline { Run }

pub type Track { pub readonly runs: List<Run> }
  claim are_apart(@runs)

// The runs are in order, and no two overlap or touch. So no event is there twice, or in pieces.
pub spec fn are_apart(runs: [Run]) -> Bool {
  every j in 0..runs.size {
    every i in 0..j { runs[i].last + 1 < runs[j].first }
  }
}

pub fn Track.new() -> Track { Track { runs: [] } }

pub spec fn Track.covers(self, step: Int) -> Bool {
  any run in @runs { run.first <= step <= run.last }
}

pub inline fn Track.add(edit self, run: Run) {
  @add_by(run, (later, earlier) => later.margin > earlier.margin)
}

// Adds a run that's later than all the others, and joins it to the last one if they touch. It then
// keeps the later peak only if `is_higher` says so. Its `is_one_hump` has to allow for the step
// from that run to itself.
pub fn Track.add_by(edit self, run: Run, is_higher: fn(Run, Run) -> Bool) {
  require if @runs.last() is some(latest) { latest.last < run.first }

  // No step is lost, and none is made up.
  claim every step: Int {
    @covers(step) == ((old self).covers(step) or run.first <= step <= run.last)
  }

  if edit @runs.last() is some(latest) and latest.last + 1 == run.first {
    best = if is_higher(run, latest) { run } else { latest }
    is_one_hump = latest.is_one_hump and run.is_one_hump
    latest = Run { ..best, first: latest.first, last: run.last, is_one_hump }
  } else {
    @runs.push(run)
  }
}

test "runs that touch are joined, and keep the first of their highest peaks" {
  var track = Track()
  for (step, margin) in [(3, 0.1), (4, 0.5), (5, 0.5), (6, 0.2), (8, 0.0)] {
    track.add(Run { first: step, last: step, peak: step, margin })
  }

  track.add(Run { first: 9, last: 20, peak: 12, margin: 0.3 })
  expect track.runs == [
    Run { first: 3, last: 6, peak: 4, margin: 0.5 },
    Run { first: 8, last: 20, peak: 12, margin: 0.3 },
  ]
}
