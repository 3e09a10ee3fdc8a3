// Gathers the steps at which one thing is happening into runs, however the search splits up time.
import ./timeline { Run }

pub type Track { pub readonly runs: List<Run> }
  claim are_apart(@runs)

// The runs are in order, and no two overlap or touch. So no event is there twice, or in pieces.
pub spec fn are_apart(runs: [Run]) -> Bool {
  every j in 0..runs.size {
    every i in 0..j { runs[i].last + 1 < runs[j].first }
  }
}

pub fn Track.new() -> Track { Track { runs: [] } }

pub spec fn Track.covers(self, step: Int) -> Bool {
  any run in @runs { run.first <= step <= run.last }
}

// Adds a run that's later than all the others, and joins it to the last one if they touch. Its peak
// is then kept only if `is_higher_than` the step of the earlier peak. Returns whether it was kept.
// Its `has_one_crest` has to allow for the step from that run to itself.
pub fn Track.add(edit self, run: Run, is_higher_than: fn(Size) -> Bool) -> Bool {
  require if @runs.last() is some(latest) { latest.last < run.first }

  // No step is lost, and none is made up.
  claim every step: Int {
    @covers(step) == ((old self).covers(step) or run.first <= step <= run.last)
  }

  if edit @runs.last() is some(latest) and latest.last + 1 == run.first {
    is_higher = is_higher_than(latest.peak)
    latest = Run {
      first: latest.first,
      last: run.last,
      peak: if is_higher { run.peak } else { latest.peak },
      has_one_crest: latest.has_one_crest and run.has_one_crest,
    }

    return is_higher
  }

  @runs.push(run)
  true
}

test "runs that touch are joined, and keep the first of their highest peaks" {
  margins = Map.of_pairs([(3, 0.1), (4, 0.5), (5, 0.5), (6, 0.2), (8, 0.0)])
  var track = Track(), kept = List<Bool>()
  for step, margin in margins {
    kept.push(track.add(Run.at(step), earlier => margin > margins[earlier]))
  }

  expect kept == [true, true, false, false, true]
  expect track.add(Run { first: 9, last: 20, peak: 12 }, earlier => 0.3 > margins[earlier])
  expect track.runs == [Run { first: 3, last: 6, peak: 4 }, Run { first: 8, last: 20, peak: 12 }]
}
