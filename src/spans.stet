// Cuts the timeline into spans whose events can be found separately, in any order and on any core.
//
// A span begins at a step that's called its seam, and the timeline's last step is a seam too. The
// few events that are under way at a seam, its crossings, are found first, since they may peak in
// any span. Every other event begins and ends between two seams.
//
// Within a span, the sieve leaves a few windows of steps for each watch, and the finder searches
// the parts of those that the crossings leave.
import parallel
import ./crossings { Crossings }
import ./events { Event }
import ./fast_search { Searcher }
import ./fast_sighting
import ./finder { Finder }
import ./forecast { Forecast, Lookout }
import ./globe { Place }
import ./grid { Window }
import ./listing { Entry }
import ./sieve { Sieve }
import ./sighting
import ./sky { Sky }
import ./timeline { Run, Timeline }
import ./track { Track }
import ./watch { Gauge, Watch }

pub type SpanSize = Size where it >= 1

// Returns how many steps a span should have. Each watch needs enough events in a span to fill its
// vectors, a span's entries should take little memory, and there should be spans for all the cores
// if there's enough work to share.
pub fn best_size(sky: Sky, watches: [Watch], times: Timeline) -> SpanSize {
  passes_per_step = watches.sum(watched => {
    (a, b) = watched.bodies()
    fastest = max(sky.bodies[a].orbit.turns_per_minute, sky.bodies[b].orbit.turns_per_minute)
    min(fastest * F64(times.stride), 1.0)
  })

  if watches.is_empty() { return times.steps() }
  passes = max(min(watches.size * 800, 100_000), watches.size * 4)
  worth_a_core = max(2_000_000 / watches.size, 1024)
  (F64(passes) / passes_per_step).to_int_clamped(1, max(times.steps().ceil_div(16), worth_a_core))
}

// Returns the events of all the spans, for tests. The command prints the same `entries` a span at a
// time, in `pages.print_almanac`, whose tests compare its bytes with the plain almanac's.
pub fn find(
  sky: Sky,
  watches: [Watch],
  times: Timeline,
  at: Place?,
  size: SpanSize,
) -> List<Event> {
  tested claim same as sighting.find

  Spans(sky, watches, times, at, size).all_entries().map(entry => entry.event(watches))
}

pub type Spans {
  sky: read Sky,
  watches: [Watch],
  times: Timeline,
  at: Place?,
  size: SpanSize,
  gauge: Gauge,
  sifter: Sieve,
  crossings: List<Crossings> = [],  // those of each watch
}
  claim every which, crossed in @crossings { crossed.watch == which and crossed.times == @times }

pub fn Spans.new(
  sky: Sky,
  watches: [Watch],
  times: Timeline,
  take at: Place?,
  size: SpanSize,
) -> Spans {
  claim result.times == times and result.crossings.size == watches.size

  var cut = Spans {
    sky,
    watches,
    times,
    at,
    size,
    gauge: Gauge(sky),
    sifter: Sieve(sky, watches, times),
  }

  cut.crossings = cut.find_crossings()
  cut
}

// The last span is only its seam.
pub fn Spans.count(self) -> Size { (@times.steps() - 1).ceil_div(@size) + 1 }

fn Spans.seam(self, index: Size) -> Size { min(index * @size, @times.steps() - 1) }

// Returns a span's first minute. The span after the last would begin just after the timeline.
fn Spans.start(self, index: Size) -> Int {
  claim result == @start_of(index)

  if index < @count() { @times.minute(@seam(index)) } else { @times.last + 1 }
}

// Returns each span's entries in turn, which is the order that the command prints them in.
fn Spans.all_entries(self) -> List<Entry> {
  // The whole almanac is in order, and has each event once, across all of the seams.
  claim every i in 1..result.size { result[i - 1].peak <= result[i].peak }
  claim listing.are_apart(result)

  var found = List<Entry>()
  for index in 0..@count() {
    invariant every entry in found {
      any earlier in 0..index { @may_list(earlier, entry) }
    }

    next = @entries(index)
    prove every earlier in 0..index {
      every entry in found {
        every other in next {
          if @may_list(earlier, entry) { entry.peak < other.peak and entry.is_apart_from(other) }
        }
      }
    } by {
      later_spans_list_later_events(self, earlier, entry, index, other)
    }

    found.append(next)
  }

  found
}

// Returns the events that peak in a span, in the order of their peaks and then of their watches.
pub fn Spans.entries(self, index: Size) -> List<Entry> {
  require index < @count()

  claim every i in 1..result.size { result[i - 1].peak <= result[i].peak }
  claim listing.are_apart(result)
  claim every entry in result { @may_list(index, entry) }

  all_windows = @windows(index, @sifter)
  (start, end) = (@start(index), @start(index + 1))
  var found = List<Entry>(), tools = Finder()
  found.reserve(all_windows.sum(windows => windows.size))
  for which, crossed in @crossings {
    invariant listing.are_apart(found)
    invariant every entry in found { entry.watch < which and @may_list(index, entry) }

    found.extend(crossed.peaking_in(start, end))
    if all_windows[which].is_empty() { continue }
    room = crossed.room_between(@seam(index), @seam(index + 1)) else continue
    windows = grid.clipped(all_windows[which], room)
    inner = tools.entries(@lookout(index, @watches[which]), @times, which, windows)

    // These keep to the room, so they can't meet a crossing or reach a seam.
    prove every entry in inner { entry.is_inside(@times, room) }
    found.extend(fast_sighting.seen_parts(@sky, @watches, @at, inner))
  }

  listing.by_peak(found, start, end - 1)
}

// The entry peaks in the span. It's one of its watch's crossings, or else it's apart from all of
// those and has no minute outside the span.
spec fn Spans.may_list(self, index: Size, entry: Entry) -> Bool {
  entry.watch < @crossings.size
    and @start_of(index) <= entry.peak < @start_of(index + 1)
    and (@crossings[entry.watch].entries.has(entry)
      or (@start_of(index) < entry.begins
        and entry.ends < @start_of(index + 1)
        and every crossing in @crossings[entry.watch].entries { entry.is_apart_from(crossing) }))
}

spec fn Spans.start_of(self, index: Int) -> Int {
  opaque
  if index < @count() { @times.at(min(index * @size, @times.steps() - 1)) } else { @times.last + 1 }
}

// Whatever one span lists peaks before whatever a later one does, and isn't the same event.
proof fn later_spans_list_later_events(
  cut: Spans,
  index: Size,
  entry: Entry,
  later: Size,
  other: Entry,
) {
  require index < later, cut.may_list(index, entry), cut.may_list(later, other)

  claim entry.peak < other.peak and entry.is_apart_from(other)
}

// Returns each watch's windows among the steps that are strictly between a span's seam and the
// next.
fn Spans.windows(self, index: Size, sifter: Sieve) -> List<List<Window>> {
  sifter.windows(@seam(index) + 1, @seam(index + 1))
}

fn Spans.lookout(self, index: Size, watched: Watch) -> Lookout {
  Lookout(@sky, @gauge, watched, @times.minute(@seam(index)), @times.minute(@seam(index + 1)))
}

fn Spans.reaches_seam(self, index: Size, watched: Watch, run: Run) -> Bool {
  (run.first - 1 == @seam(index) and @margin(watched, run.first - 1) >= 0.0)
    or (run.last + 1 == @seam(index + 1) and @margin(watched, run.last + 1) >= 0.0)
}

fn Spans.margin(self, watched: Watch, step: Size) -> F64 {
  watch.margin_at(@sky, watched, @times.minute(step))
}

fn Spans.find_crossings(self) -> List<Crossings> {
  claim result.size == @watches.size
  claim every which, crossed in result { crossed.watch == which and crossed.times == @times }

  under_way = parallel.filled_by(@count(), index => @under_way_at(@seam(index)))
  parts = parallel.filled_by(@count(), index => {
    @parts_of_crossings(index, under_way[index], under_way[min(index + 1, @count() - 1)])
  })

  var tracks = List.filled(@watches.size, Track())
  var best = List.filled(@watches.size, 0.0)  // the margin at the peak of each track's latest run
  for of_span in parts {
    for part in of_span {
      which = part.watch
      if tracks[which].add(part.run, _ => part.margin > best[which]) { best[which] = part.margin }
    }
  }

  parallel.filled_by(
    tracks.size,
    which => Crossings(@sky, @watches, which, tracks[which], @times, @at),
  )
}

// Returns the indexes of the watches that are happening at a step.
fn Spans.under_way_at(self, step: Size) -> List<Size> {
  var found = List<Size>()
  for which, margin in watch.margins_at(@sky, @watches, @times.minute(step)) {
    if margin >= 0.0 { found.push(which) }
  }

  found
}

// Some steps of a crossing, with the index of its watch and the margin at the best of those steps.
data Part { watch: Size, run: Run, margin: F64 }

fn Spans.part(self, which: Size, run: Run) -> Part {
  Part { watch: which, run, margin: @margin(@watches[which], run.peak) }
}

// Returns a span's runs that are at a seam or reach one. `at_start` and `at_end` are the watches
// that are happening at its own seam and the next.
fn Spans.parts_of_crossings(self, index: Size, at_start: [Size], at_end: [Size]) -> List<Part> {
  var parts = at_start.map(which => @part(which, Run.at(@seam(index))))
  either = Set.of(at_start).union(Set.of(at_end)).keys()
  if either.is_empty() { return parts }
  watches = either.map(which => @watches[which])
  var searcher = Searcher(), ahead = Forecast()
  for position, windows in @windows(index, Sieve(@sky, watches, @times)) {
    watched = watches[position]
    for run in searcher.search(@lookout(index, watched), @times, windows, edit ahead).runs {
      if @reaches_seam(index, watched, run) { parts.push(@part(either[position], run)) }
    }
  }

  parts
}
