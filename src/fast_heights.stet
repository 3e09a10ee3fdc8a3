// Settles an event's height as the heights module does, but measures a block of its steps at a
// time, with the plain arithmetic on vectors.
import ./calendar { Minute }
import ./events { Event }
import ./heights
import ./rows { Count, Lane, Row, block_size }
import ./scene { Scene }
import ./sky { Sky }
import ./steady
import ./timeline { Run, Stride, Timeline }
import ./watch { Gauge, Watch }

pub fn settle(seen: Sky, event: Event, run: Run, times: Timeline) -> Event {
  claim (result.begins, result.ends) == (event.begins, event.ends)

  if is_steady(seen, event, times.minute(run.first), times.stride) {
    return Event { ..event, peak: event.begins }
  }

  // If each minute is a step, the best step is already the height.
  if times.stride == 1 { return event }
  var best = event, ruler = Ruler {}, is_rising = true, previous = -F64.infinity()
  for first in run.first..run.last + 1 by block_size {
    count = min(run.last + 1 - first, block_size)
    ruler.measure(seen, event.watched, count, k => times.minute(first + k))
    for k, margin in ruler.margins[..count] {
      if is_rising and not margin > previous {
        best = try_rival(seen, best, run, times, first + k - 1)
      }

      (is_rising, previous) = (margin > previous, margin)
    }
  }

  if is_rising { try_rival(seen, best, run, times, run.last) } else { best }
}

// The best step has been climbed from already.
fn try_rival(seen: Sky, event: Event, run: Run, times: Timeline, crest: Size) -> Event {
  if crest == run.peak { event } else { heights.try_crest(seen, event, times, crest) }
}

// This gives the answers of `steady.is_steady`.
fn is_steady(seen: Sky, event: Event, from: Minute, stride: Stride) -> Bool {
  var spread = steady.spread_of_times(seen, event) else return false
  var ruler = Ruler {}
  looks = (event.ends - from) / stride + 1
  for first in 0..looks by block_size {
    count = min(looks - first, block_size)
    ruler.measure(seen, event.watched, count, k => from + (first + k) * stride)
    if not spread.admits_all(ruler.margins[..count]) { return false }
  }

  true
}

// The margins at a block of minutes, and room to work them out.
type Ruler { stage: Scene = Scene(), minutes: Row = rows.zeros, margins: Row = rows.zeros }

fn Ruler.measure(edit self, seen: Sky, watched: Watch, count: Count, minute_at: fn(Lane) -> Int) {
  rows.fill(edit @minutes, count, k => F64(minute_at(k)))
  @stage.look_at(seen, watched, @minutes, count)
  @stage.measure(seen, Gauge(seen), watched, count, edit @margins)
}
