// Finds a watch's runs in the windows that the sieve leaves. The windows are cut into pieces that
// one forecast can cover, and a block of pieces is walked side by side, a step at a time.
import ./forecast { Forecast, Lookout }
import ./grid { Window }
import ./rows { Count, Row, block_size }
import ./ruler { Ruler }
import ./timeline { Run, Timeline }
import ./track { Track }

// A longer piece would save little, and keep the shorter ones in its block waiting.
const max_piece = 32

// Room to search in.
pub type Searcher {
  pieces: List<Window> = [],
  sizes: Row = rows.zeros,
  dates: Row = rows.zeros,
  minutes: Row = rows.zeros,
  hits: [u64; block_size] = [0; block_size],  // a bit for each step whose score is 0 or more
  peaks: Row = rows.zeros,  // the step with the best score, from the piece's first
  best: Row = rows.zeros,
  second_best: Row = rows.zeros,
  closest: Row = rows.zeros,   // the least that any score differs from 0
  openings: Row = rows.zeros,  // the scores at the piece's first step and its last
  closings: Row = rows.zeros,
  // the least change from a hit to the next step, which is negative if that rises after a fall
  least_slopes: Row = rows.zeros,
  ruler: Ruler = Ruler(),
}

pub fn Searcher.new() -> Searcher { Searcher {} }

// Returns the runs among the steps of the windows, none of which has the timeline's last step.
pub fn Searcher.search(
  edit self,
  lookout: Lookout,
  times: Timeline,
  windows: [Window],
  edit ahead: Forecast,
) -> Track {
  claim keep_to(windows, result.runs)

  cut(windows, (2.0 * lookout.reach / F64(times.stride)).to_int_clamped(1, max_piece), edit @pieces)
  var found = Gathered {}, closing = 0.0
  for first in 0..@pieces.size by block_size {
    count = min(@pieces.size - first, block_size)
    doubt = @walk(lookout, times, first, count, edit ahead)
    found.doubt = max(found.doubt, doubt)
    for k in 0..count {
      invariant keep_to(windows, found.track.runs)

      (piece, hits) = (@pieces[first + k], @hits[k])
      is_sure = @closest[k] > doubt
      if is_sure and hits == 0 { continue }

      // Adding the lowest bit of an unbroken stretch of bits clears them all.
      is_one_run = hits & (hits + (hits & (0 -% hits))) == 0

      // The walk sets no bit past a piece's end, but it decides that in floats, which no claim
      // covers.
      is_in_piece = hits.bit_width() <= piece.to - piece.from
      if is_sure and is_one_run and is_in_piece and @best[k] - @second_best[k] > 2.0 * doubt {
        run = Run {
          first: piece.from + hits.trailing_zeros(),
          last: piece.from + hits.bit_width() - 1,
          peak: piece.from + @peaks[k].to_int_clamped(0, max_piece),
        }

        has_one_crest =
          @least_slopes[k] > 2.0 * doubt and found.joins_smoothly(run, @openings[k] - closing)
        found.add(lookout, times, Run { ..run, has_one_crest }, @best[k])
        closing = @closings[k]
      } else {
        for run in @search_exactly(lookout, times, piece).runs {
          found.add(lookout, times, run, lookout.true_score(@ruler.margins[run.peak - piece.from]))
        }
      }
    }
  }

  found.track
}

// Each run is inside one window, as long as the windows don't touch.
pub spec fn keep_to(windows: [Window], runs: [Run]) -> Bool {
  not grid.are_apart(windows) or every run in runs { grid.have(windows, run.first, run.last) }
}

// Cuts the windows into pieces of about the same size, with `longest` steps at most.
fn cut(windows: [Window], longest: Int, edit pieces: List<Window>) {
  require longest >= 1

  claim every piece in pieces {
    piece.to - piece.from <= longest and grid.have(windows, piece.from, piece.to - 1)
  }

  // No step is lost.
  claim every window in windows { take_in(pieces, window.from, window.to) }

  pieces.clear()
  for index, window in windows {
    invariant every earlier in windows[..index] { take_in(pieces, earlier.from, earlier.to) }

    var from = window.from
    while window.to - from > longest {
      size = (window.to - from) / (window.to - from).ceil_div(longest)
      pieces.push(Window { from, to: from + size })
      from += size
    }

    pieces.push(Window { from, to: window.to })
  }
}

spec fn take_in(pieces: [Window], from: Int, to: Int) -> Bool {
  every step in from..to { grid.have(pieces, step, step) }
}

// The runs that a search has found so far.
type Gathered {
  track: Track = Track(),
  best_score: F64 = 0.0,  // at the latest run's peak
  doubt: F64 = 0.0,       // the greatest in any score so far
}

// Says whether there's surely no dip where a run touches the latest one, if it does. `rise` is how
// much the score grows from one to the other.
inline fn Gathered.joins_smoothly(self, run: Run, rise: F64) -> Bool {
  latest = @track.runs.last() else return true
  latest.last + 1 != run.first
    or (rise > 2.0 * @doubt and latest.peak == latest.last)
    or (rise < -2.0 * @doubt and run.peak == run.first)
}

// Adds a run that has this score at its peak. If it joins the latest one, and their scores are too
// close to call, the plain margins decide between their peaks.
inline fn Gathered.add(edit self, lookout: Lookout, times: Timeline, run: Run, score: F64) {
  is_best = @track.add(run, earlier => {
    if (score - @best_score).abs() > 2.0 * @doubt { return score > @best_score }
    lookout.margin(F64(times.minute(run.peak))) > lookout.margin(F64(times.minute(earlier)))
  })

  if is_best { @best_score = score }
}

// Scores every step of `count` pieces from the `first`, and returns the doubt in those scores.
simd fn Searcher.walk(
  edit self,
  lookout: Lookout,
  times: Timeline,
  first: Size,
  count: Count,
  edit ahead: Forecast,
) -> F64 {
  pieces = @pieces[first..first + count]
  stride = F64(times.stride)
  rows.fill(edit @minutes, count, k => F64(times.first + pieces[k].from * times.stride))
  rows.fill(edit @sizes, count, k => F64(pieces[k].to - pieces[k].from))
  longest = rows.greatest(count, k => {
    @dates[k] = (0.5 * @sizes[k]).floor().mul_add(stride, @minutes[k])
    @hits[k] = 0
    @best[k] = -F64.infinity()
    @second_best[k] = -F64.infinity()
    @closest[k] = F64.infinity()
    @closings[k] = -F64.infinity()
    @least_slopes[k] = F64.infinity()
    @sizes[k]
  })

  ahead.center_on(lookout, @dates, count)
  ahead.with_scores(lookout, score_at => {
    for step in 0..longest.to_int_clamped(0, max_piece) {
      (position, bit) = (F64(step), u64(1) << step)
      rows.each(count, k => {
        fraction = score_at(k, position.mul_add(stride, @minutes[k]))
        score = if position < @sizes[k] { fraction.top / fraction.bottom } else { -F64.infinity() }
        (best, size) = (@best[k], score.abs())
        beaten = if score < best { score } else { best }
        @hits[k] |= if score >= 0.0 { bit } else { 0 }
        @peaks[k] = if score > best { position } else { @peaks[k] }
        @best[k] = if score > best { score } else { best }
        @second_best[k] = if beaten > @second_best[k] { beaten } else { @second_best[k] }
        @closest[k] = if size < @closest[k] { size } else { @closest[k] }

        // While the previous step is the best so far, the scores haven't begun to fall, so this one
        // may be higher or lower, as long as it's clearly one of them. After that it has to be
        // lower, and a rise gives a negative slope, which shows a second crest.
        previous = @closings[k]
        has_not_fallen = previous == best
        slope = if has_not_fallen { (score - previous).abs() } else { previous - score }
        is_least = (previous >= 0.0) & (slope < @least_slopes[k])
        @least_slopes[k] = if is_least { slope } else { @least_slopes[k] }
        @openings[k] = if step == 0 { score } else { @openings[k] }
        @closings[k] = if position < @sizes[k] { score } else { previous }
      })
    }
  })

  ahead.doubt(lookout, (0.5 * longest).floor() * stride)
}

// Finds a piece's runs with the plain arithmetic, and leaves its steps' margins in the ruler.
fn Searcher.search_exactly(edit self, lookout: Lookout, times: Timeline, piece: Window) -> Track {
  claim every run in result.runs { piece.from <= run.first and run.last < piece.to }

  count = piece.to - piece.from
  @ruler.measure(
    lookout.sky,
    lookout.gauge,
    lookout.watched,
    count,
    k => F64(times.minute(piece.from + k)),
  )
  var found = Track()
  for k, margin in @ruler.margins[..count] {
    if margin >= 0.0 {
      _ = found.add(
        Run.at(piece.from + k),
        earlier => margin > @ruler.margins[earlier - piece.from],
      )
    }
  }

  found
}
