// Finds one watch's events in the windows that the sieve leaves for it.
//
// The passer settles most of those at once. For the rest, the searcher finds the runs and the timer
// times them. The viewer then works out what each event's entry says.
import masks
import ./fast_search { Searcher }
import ./forecast { Forecast, Lookout }
import ./grid { Window }
import ./listing { Entry }
import ./passes { Passer }
import ./rows
import ./sights { Viewer }
import ./timeline { Timeline }
import ./timing { Timer }

// Room for each stage of the search.
pub type Finder {
  ahead: Forecast = Forecast(),
  passer: Passer = Passer(),
  searcher: Searcher = Searcher(),
  timer: Timer = Timer(),
  viewer: Viewer = Viewer(),
}

pub fn Finder.new() -> Finder { Finder {} }

// Returns the events of the watch that has the index `which`, in no particular order. Nothing may
// be happening at the steps on each side of a window.
pub fn Finder.entries(
  edit self,
  lookout: Lookout,
  times: Timeline,
  which: Size,
  windows: [Window],
) -> List<Entry> {
  proved require grid.are_apart(windows)

  // No event is found twice, such as once by the short cut and again by the full search.
  claim listing.are_apart(result)
  claim every entry in result { entry.watch == which and entry.is_in_one_of(times, windows) }

  var found = List<Entry>(), left = List<Window>()
  found.reserve(windows.size)

  // The timeline's final stride may be too short for the short cut.
  end = windows.size - Int(windows.last() is some(last) and last.to + 1 == times.steps())
  var done: Size = 0

  // Take the short cut for as long as it mostly works.
  while done < end and left.size <= 1 + done / 2 {
    invariant done <= end and are_settled(times, which, windows, done, found, left)

    count = min(end - done, rows.block_size)
    if not @passer.look(lookout, times, windows[done..done + count], edit @ahead) { break }
    @viewer.look_at(lookout, @passer.found, count, @ahead)
    @add_passes(times, which, windows, done, count, edit found, edit left)
    done += count
  }

  left.extend(windows[done..])
  prove every entry in found {
    every window in left { entry.is_clear_of(times, window) }
  }

  searched = @search(lookout, times, which, left)
  found.extend(searched)
  found
}

// Adds the events that the passer found in `count` windows from the `first`, and leaves the windows
// that it couldn't settle in `left`.
inline fn Finder.add_passes(
  self,
  times: Timeline,
  which: Size,
  windows: [Window],
  first: Size,
  count: rows.Count,
  edit found: List<Entry>,
  edit left: List<Window>,
) {
  proved require grid.are_apart(windows) and first + count <= windows.size
  proved require are_settled(times, which, windows, first, found, left)

  claim are_settled(times, which, windows, first + count, found, left)

  block = windows[first..first + count]
  var lanes = @passer.lanes_with_events(count) | @passer.unknown_lanes(count)
  while lanes != 0 {
    invariant are_settled(
      times,
      which,
      windows,
      first + min(masks.first_set_bit(lanes), count),
      found,
      left,
    )

    k = masks.first_set_bit(lanes)
    if @passer.timing(k, times, block[k]) is some(timed) {
      found.push(Entry(which, timed, @viewer.figures(k)))
    } else {
      left.push(block[k])
    }

    prove are_settled(times, which, windows, first + k + 1, found, left)
    lanes = masks.clear_first_set_bit(lanes)
  }
}

// Each of the windows before `done` has one event in `found`, or is `left`, or neither.
spec fn are_settled(
  times: Timeline,
  which: Size,
  windows: [Window],
  done: Int,
  found: [Entry],
  left: [Window],
) -> Bool {
  0 <= done <= windows.size
    and listing.are_apart(found)
    and grid.are_apart(left)
    and (every entry in found {
      entry.watch == which and any i in 0..done { entry.is_inside(times, windows[i]) }
    })
    and (every window in left {
      any i in 0..done { window == windows[i] }
    })
    and every entry in found {
      every window in left { entry.is_clear_of(times, window) }
    }
}

// The full search.
fn Finder.search(
  edit self,
  lookout: Lookout,
  times: Timeline,
  which: Size,
  windows: [Window],
) -> List<Entry> {
  proved require grid.are_apart(windows)

  claim listing.are_apart(result)
  claim every entry in result { entry.watch == which and entry.is_in_one_of(times, windows) }

  runs = @searcher.search(lookout, times, windows, edit @ahead).runs
  var found = List<Entry>()
  while found.size < runs.size {
    block = runs[found.size..].first_items(rows.block_size)
    @timer.time_runs(lookout, times, block, edit @ahead)
    @viewer.look_at(lookout, @timer.found, block.size, @ahead)
    maybe_steady = @timer.maybe_steady_lanes(lookout, block.size)
    spec first = found.size
    for k, run in block {
      invariant found.size == first + k
        and listing.are_timed_from(times, which, runs[..found.size], found)

      // The timer found the peak beside the best step. That's the height, unless another crest
      // could lead higher or the event could be steady.
      is_height = not run.may_have_another_crest() and (maybe_steady >> k) & 1 == 0
      if is_height and @timer.timing(k, times, run) is some(timed) {
        found.push(Entry(which, timed, @viewer.figures(k)))
      } else {
        found.push(listing.timed_plainly(lookout.sky, lookout.watched, which, run, times))
      }
    }
  }

  found
}
