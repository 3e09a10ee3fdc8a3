// Cuts the timeline into spans whose events can be found separately, in any order and on any core.
//
// A span begins at a step that's called its seam, and the timeline's last step is a seam too. The
// few events that are under way at a seam are found first, since they may peak in any span. Every
// other event begins and ends between two seams.
//
// Within a span, the sieve leaves a few windows of steps for each watch. The passer settles most of
// those at once. For the rest, the searcher finds the runs and the timer times them. The viewer
// then works out what each event's entry says.
import masks
import parallel
import ./calendar { Minute }
import ./events { Event }
import ./fast_search { Searcher }
import ./forecast { Forecast, Lookout }
import ./grid { Window }
import ./passes { Passer }
import ./rows
import ./sieve { Sieve }
import ./sights { Figures, Viewer }
import ./sky { Sky }
import ./timeline { Run, Timeline }
import ./timing { Timer, Timings }
import ./track { Track }
import ./watch { Gauge, Watch }
import ./listing { Entry }

pub type SpanSize = Size where it >= 1

// Returns how many steps a span should have. Each watch needs enough events in a span to fill its
// vectors, a span's entries should take little memory, and there should be spans for all the cores
// if there's enough work to share.
pub fn best_size(seen: Sky, watches: [Watch], times: Timeline) -> SpanSize {
  passes_per_step = watches.sum(watched => {
    (a, b) = watched.bodies()
    fastest = max(seen.bodies[a].orbit.turns_per_minute, seen.bodies[b].orbit.turns_per_minute)
    min(fastest * F64(times.stride), 1.0)
  })

  if watches.is_empty() { return times.steps() }
  passes = max(min(watches.size * 800, 100_000), watches.size * 4)
  worth_a_core = max(2_000_000 / watches.size, 1024)
  (F64(passes) / passes_per_step).to_int_clamped(1, max(times.steps().ceil_div(16), worth_a_core))
}

// Returns the events of all the spans, which is what the command prints a span at a time.
pub fn find(seen: Sky, watches: [Watch], times: Timeline, size: SpanSize) -> List<Event> {
  tested claim same as events.find

  cut = Spans(seen, watches, times, size)
  var found = List<Event>()
  for index in 0..cut.count() {
    found.append(cut.entries(index).map(entry => entry.event(watches)))
  }

  found
}

pub type Spans {
  seen: read Sky,
  watches: [Watch],
  times: Timeline,
  size: SpanSize,
  gauge: Gauge,
  sifter: Sieve,

  // The events that are under way at a seam, in the order of their spans and then of their watches.
  crossings: List<Entry> = [],
}

pub fn Spans.new(seen: Sky, watches: [Watch], times: Timeline, size: SpanSize) -> Spans {
  var cut = Spans {
    seen,
    watches,
    times,
    size,
    gauge: Gauge(seen),
    sifter: Sieve(seen, watches, times),
  }

  cut.crossings = cut.find_crossings()
  cut
}

// The last span is only its seam.
pub fn Spans.count(self) -> Size { (@times.steps() - 1).ceil_div(@size) + 1 }

fn Spans.seam(self, index: Size) -> Size { min(index * @size, @times.steps() - 1) }

fn Spans.index_at(self, minute: Int) -> Size {
  if minute == @times.last { @count() - 1 } else { (minute - @times.first) / @times.stride / @size }
}

// Returns the events that peak in a span, in the order of their peaks and then of their watches.
pub fn Spans.entries(self, index: Size) -> List<Entry> {
  claim every i in 1..result.size { result[i - 1].peak <= result[i].peak }

  all_windows = @windows(index, @sifter)
  var found = List<Entry>()
  found.reserve(all_windows.sum(windows => windows.size))
  var tools = Tools {}
  var next = @crossings.partition_point(crossing => @index_at(crossing.peak) < index)
  for which, windows in all_windows {
    if not windows.is_empty() { @add_events(index, which, windows, edit tools, edit found) }
    while @crossings.get(next) is some(crossing)
        and crossing.watch == which
        and @index_at(crossing.peak) == index {
      found.push(crossing)
      next += 1
    }
  }

  listing.by_peak(found, @times.minute(@seam(index)), @times.minute(@seam(index + 1)))
}

// Room for each stage of the search.
type Tools {
  ahead: Forecast = Forecast(),
  passer: Passer = Passer(),
  searcher: Searcher = Searcher(),
  timer: Timer = Timer(),
  viewer: Viewer = Viewer(),
}

// Adds the events of one watch that begin and end between a span's seams.
fn Spans.add_events(
  self,
  index: Size,
  which: Size,
  windows: [Window],
  edit tools: Tools,
  edit found: List<Entry>,
) {
  watched = @watches[which]
  lookout = @lookout(index, watched)

  // Something may be happening at a seam, so the windows beside one get the full search.
  start = Int(windows[0].from - 1 == @seam(index))
  end = max(start, windows.size - Int(windows[windows.size - 1].to == @seam(index + 1)))
  var left = copy windows[..start]
  done =
    start + tools.add_passes(lookout, @times, which, windows[start..end], edit left, edit found)
  left.extend(windows[done..])

  // Only the first and last runs can reach a seam.
  inner = tools.searcher.search(lookout, @times, left, edit tools.ahead)
  var runs = inner.runs[..]
  if runs.first() is some(run) and @reaches_seam(index, watched, run) { runs = runs[1..] }
  if runs.last() is some(run) and @reaches_seam(index, watched, run) {
    runs = runs[..runs.size - 1]
  }

  for block in runs.chunks(rows.block_size) {
    tools.timer.sharpen(lookout, @times, block, edit tools.ahead)
    tools.viewer.look_at(lookout, tools.timer.found, block.size, tools.ahead)
    for k, run in block {
      if tools.timer.timing(k, @times, run) is some(timed) {
        found.push(Entry(which, timed, tools.viewer.figures(k)))
      } else {
        found.push(@timed_plainly(which, run))
      }
    }
  }
}

fn Spans.timed_plainly(self, which: Size, run: Run) -> Entry {
  claim result.watch == which and @times.takes_in(run, result.begins, result.ends)

  watched = @watches[which]
  Event { begins, peak, ends, began_earlier, ends_later, .. } =
    events.sharpen(@seen, watched, Run { ..run, margin: @margin(watched, run.peak) }, @times)
  Entry { watch: which, begins, peak, ends, began_earlier, ends_later }
}

// Takes the short cut through the windows for as long as it mostly works, and returns how many that
// was. Those of them that it couldn't settle are added to `left`.
fn Tools.add_passes(
  edit self,
  lookout: Lookout,
  times: Timeline,
  which: Size,
  windows: [Window],
  edit left: List<Window>,
  edit found: List<Entry>,
) -> Size {
  var done: Size = 0
  for block in windows.chunks(rows.block_size) {
    if left.size > 1 + done / 2 or not @passer.look(lookout, times, block, edit @ahead) { break }
    @viewer.look_at(lookout, @passer.found, block.size, @ahead)
    var events = @passer.lanes_with_events(block.size), unknown = @passer.unknown_lanes(block.size)
    while events != 0 {
      k = masks.first_set_bit(events)
      if @passer.timing(k, times, block[k]) is some(timed) {
        found.push(Entry(which, timed, @viewer.figures(k)))
      } else {
        unknown |= u64(1) << k
      }

      events = masks.clear_first_set_bit(events)
    }

    while unknown != 0 {
      left.push(block[masks.first_set_bit(unknown)])
      unknown = masks.clear_first_set_bit(unknown)
    }

    done += block.size
  }

  done
}

// Returns each watch's windows among the steps that are strictly between a span's seam and the
// next.
fn Spans.windows(self, index: Size, sifter: Sieve) -> List<List<Window>> {
  sifter.windows(@seam(index) + 1, @seam(index + 1))
}

fn Spans.lookout(self, index: Size, watched: Watch) -> Lookout {
  Lookout(@seen, @gauge, watched, @times.minute(@seam(index)), @times.minute(@seam(index + 1)))
}

fn Spans.reaches_seam(self, index: Size, watched: Watch, run: Run) -> Bool {
  (run.first - 1 == @seam(index) and @margin(watched, run.first - 1) >= 0.0)
    or (run.last + 1 == @seam(index + 1) and @margin(watched, run.last + 1) >= 0.0)
}

fn Spans.margin(self, watched: Watch, step: Size) -> F64 {
  watch.margin_at(@seen, watched, @times.minute(step))
}

fn Spans.find_crossings(self) -> List<Entry> {
  under_way = parallel.filled_by(@count(), index => @under_way_at(@seam(index)))
  parts = parallel.filled_by(@count(), index => {
    @parts_of_crossings(index, under_way[index], under_way[min(index + 1, @count() - 1)])
  })

  var tracks = List.filled(@watches.size, Track())
  for of_span in parts {
    for (which, run) in of_span { tracks[which].add(run) }
  }

  var runs = List<(Size, Run)>()
  for which, joined in tracks {
    for run in joined.runs { runs.push((which, run)) }
  }

  var crossings = parallel.map(runs, ((which, run)) => @timed_plainly(which, run))
  crossings.sort_by_int(crossing => @index_at(crossing.peak))
  crossings
}

// Returns the indexes of the watches that are happening at a step.
fn Spans.under_way_at(self, step: Size) -> List<Size> {
  var found = List<Size>()
  for which, margin in watch.margins_at(@seen, @watches, @times.minute(step)) {
    if margin >= 0.0 { found.push(which) }
  }

  found
}

// Returns a span's runs that are at a seam or reach one, each with the index of its watch.
// `at_start` and `at_end` are the watches that are happening at its own seam and the next.
fn Spans.parts_of_crossings(
  self,
  index: Size,
  at_start: [Size],
  at_end: [Size],
) -> List<(Size, Run)> {
  step = @seam(index)
  var parts = at_start.map(which => {
    (which, Run { first: step, last: step, peak: step, margin: @margin(@watches[which], step) })
  })

  either = Set.of(at_start).union(Set.of(at_end)).keys()
  if either.is_empty() { return parts }
  watches = either.map(which => @watches[which])
  var searcher = Searcher(), ahead = Forecast()
  for position, windows in @windows(index, Sieve(@seen, watches, @times)) {
    watched = watches[position]
    for run in searcher.search(@lookout(index, watched), @times, windows, edit ahead).runs {
      if @reaches_seam(index, watched, run) {
        parts.push((either[position], Run { ..run, margin: @margin(watched, run.peak) }))
      }
    }
  }

  parts
}
