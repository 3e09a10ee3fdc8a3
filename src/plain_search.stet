// The search, one date at a time. It's the reference for the fast search, so it shares that one's
// arithmetic and none of its bookkeeping.
import ./sky { Sky }
import ./timeline { Run, Timeline }
import ./track
import ./watch { Watch, happens, margin_of }

// Returns each watch's runs, in order.
pub fn search(sky: Sky, watches: [Watch], times: Timeline) -> List<List<Run>> {
  claim result.size == watches.size
  claim every index, runs in result { are_runs_of(sky, watches[index], times, runs, times.steps()) }

  var found = List.filled(watches.size, List<Run>())
  var best = List.filled(watches.size, 0.0)  // the margin at the peak of each watch's latest run
  for step in 0..times.steps() {
    invariant every index, runs in found { are_runs_of(sky, watches[index], times, runs, step) }
    invariant every index, runs in found {
      peaks_with(sky, watches[index], times, runs, best[index])
    }

    for index, margin in watch.margins_at(sky, watches, times.minute(step)) {
      invariant every other, runs in found {
        are_runs_of(sky, watches[other], times, runs, step + Int(other < index))
      }

      invariant every other, runs in found {
        peaks_with(sky, watches[other], times, runs, best[other])
      }

      if margin >= 0.0 { note(edit found[index], edit best[index], step, margin) }
      prove are_runs_of(sky, watches[index], times, found[index], step + 1)
    }
  }

  found
}

fn note(edit runs: List<Run>, edit best: F64, step: Size, margin: F64) {
  if edit runs.last() is some(run) and run.last == step - 1 {
    run.last = step
    if margin > best { (run.peak, best) = (step, margin) }
  } else {
    runs.push(Run { first: step, last: step, peak: step })
    best = margin
  }
}

// The runs have just those of the steps before `end` at which the watch is happening.
pub spec fn are_runs_of(sky: Sky, watched: Watch, times: Timeline, runs: [Run], end: Int) -> Bool {
  track.are_apart(runs)
    and (every run in runs { run.last < end and is_run_of(sky, watched, times, run) })
    and every step in 0..end {
      if happens(sky, watched, times.at(step)) {
        any run in runs { run.first <= step <= run.last }
      }
    }
}

// The watch is happening at each of the run's steps, and most of all at its peak.
pub spec fn is_run_of(sky: Sky, watched: Watch, times: Timeline, run: Run) -> Bool {
  every step in run.first..run.last + 1 {
    0.0 <= margin_of(sky, watched, times.at(step)) <= margin_of(sky, watched, times.at(run.peak))
  }
}

// If there's a run, this is the margin at the last one's peak.
spec fn peaks_with(sky: Sky, watched: Watch, times: Timeline, runs: [Run], margin: F64) -> Bool {
  run = runs.last() else return true
  identical(margin, margin_of(sky, watched, times.at(run.peak)))
}

// It's a run, and the watch isn't happening at the step on either side of it.
pub spec fn is_whole_run(sky: Sky, watched: Watch, times: Timeline, run: Run) -> Bool {
  opaque
  is_run_of(sky, watched, times, run)
    and (run.first == 0 or not happens(sky, watched, times.at(run.first - 1)))
    and (run.last + 1 == times.steps() or not happens(sky, watched, times.at(run.last + 1)))
}
