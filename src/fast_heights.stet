// Chooses an event's height as the heights module does, but measures a block of its steps at a
// time, with the plain arithmetic on vectors. This is for the events that the quicker ways can't
// time, such as those that may be steady or have several crests.
import ./calendar { Minute }
import ./extents { Extent }
import ./heights
import ./rows { block_size }
import ./ruler { Ruler }
import ./sky { Sky }
import ./steady
import ./timeline { Run, Stride, Timeline }
import ./watch { Gauge }

pub fn choose(sky: Sky, extent: Extent, run: Run, times: Timeline) -> Minute {
  proved require times.takes_in(run, extent.begins, extent.ends)

  peak = heights.peak_by_best_step(sky, extent, run, times)
  if is_steady(sky, extent, peak, times.minute(run.first), times.stride) { return extent.begins }

  // If each minute is a step, the best step is already the height.
  if times.stride == 1 { return peak }
  gauge = Gauge(sky)
  var best = Spot { minute: peak, margin: watch.margin_at(sky, extent.watched, peak) }
  var ruler = Ruler(), crests = List<Spot>(), is_rising = true, previous = -F64.infinity()
  for first in run.first..run.last + 1 by block_size {
    count = min(run.last + 1 - first, block_size)
    ruler.measure(sky, gauge, extent.watched, count, k => F64(times.minute(first + k)))
    for k, margin in ruler.margins[..count] {
      if is_rising and not margin > previous {
        crests.push(Spot { minute: times.minute(first + k - 1), margin: previous })
      }

      (is_rising, previous) = (margin > previous, margin)
    }

    is_last = first + count > run.last
    if is_last and is_rising {
      crests.push(Spot { minute: times.minute(run.last), margin: previous })
    }

    // The best step has been climbed from already.
    crests.retain(crest => crest.minute != times.minute(run.peak))
    if crests.is_empty() { continue }
    climb(edit ruler, sky, gauge, extent, times.stride, edit crests)
    for top in crests {
      if top.margin > best.margin { best = top }
    }

    crests.clear()
  }

  best.minute
}

data Spot { minute: Minute, margin: F64 }

// This gives the answers of `steady.is_steady`. The top of that module says how the rest of the
// fast search relies on it.
fn is_steady(sky: Sky, extent: Extent, peak: Minute, from: Minute, stride: Stride) -> Bool {
  var spread = steady.spread_of_times(sky, extent, peak) else return false
  var ruler = Ruler()
  gauge = Gauge(sky)
  looks = (extent.ends - from) / stride + 1
  for first in 0..looks by block_size {
    count = min(looks - first, block_size)
    ruler.measure(sky, gauge, extent.watched, count, k => F64(from + (first + k) * stride))
    if not spread.admits_all(ruler.margins[..count]) { return false }
  }

  true
}

// Moves each spot to where `heights.climb` would, side by side. Rounding can make a crest of every
// other step, if a margin barely changes.
fn climb(
  edit ruler: Ruler,
  sky: Sky,
  gauge: Gauge,
  extent: Extent,
  stride: Stride,
  edit spots: [Spot],
) {
  var reach = stride
  while reach > 1 {
    reach = reach.ceil_div(2)
    starts = spots.map(spot => spot.minute)
    for offset in [-reach, reach] {
      ruler.measure(sky, gauge, extent.watched, spots.size, k => F64(starts[k] + offset))
      for k, margin in ruler.margins[..spots.size] {
        minute = starts[k] + offset
        if extent.begins <= minute <= extent.ends and margin > spots[k].margin {
          spots[k] = Spot { minute, margin }
        }
      }
    }
  }
}
