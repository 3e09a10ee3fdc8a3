// Events as the fast search hands them to the writer, and their order.
import sorted/numbers
import ./calendar { Minute }
import ./events { Event }
import ./extents { Extent }
import ./fast_heights
import ./grid { Window }
import ./sights { Figures }
import ./sky { Sky }
import ./timeline { Run, Timeline }
import ./timing { Timing }
import ./watch { Watch }

// An event of the watch that has this index. Without figures, it's left to the plain writer.
pub data Entry {
  watch: Size,
  begins: Minute,
  peak: Minute,
  ends: Minute,
  began_earlier: Bool = false,
  ends_later: Bool = false,
  figures: Figures? = none,
} where begins <= peak <= ends

pub fn Entry.event(self, watches: [Watch]) -> Event {
  Event {
    watched: watches[@watch],
    begins: @begins,
    peak: @peak,
    ends: @ends,
    began_earlier: @began_earlier,
    ends_later: @ends_later,
  }
}

pub inline fn Entry.new(which: Size, timed: Timing, figures: Figures?) -> Entry {
  Entry { watch: which, begins: timed.begins, peak: timed.peak, ends: timed.ends, figures }
}

pub fn Entry.of(which: Size, event: Event) -> Entry {
  Event { begins, peak, ends, began_earlier, ends_later, .. } = event
  Entry { watch: which, begins, peak, ends, began_earlier, ends_later }
}

// Times a run with the plain arithmetic. `which` is the watch's index.
pub fn timed_plainly(sky: Sky, watched: Watch, which: Size, run: Run, times: Timeline) -> Entry {
  claim result.watch == which and times.takes_in(run, result.begins, result.ends)

  extent = Extent.of(sky, watched, run, times)
  Entry.of(which, Event(extent, fast_heights.choose(sky, extent, run, times)))
}

// Sorts entries that peak from `first` to `last`, and keeps those that tie in order.
pub fn by_peak(take entries: List<Entry>, first: Minute, last: Minute) -> List<Entry> {
  claim every i in 1..result.size { result[i - 1].peak <= result[i].peak }
  claim is_permutation(result, old entries)

  quickly = by_packed_peak(entries, first, last)
  if take quickly is some(sorted) and is_in_order(sorted) { return sorted }
  entries.sort_by_int(entry => entry.peak)
  entries
}

// Where a peak and a position fit in one number, sorting those numbers is several times quicker.
fn by_packed_peak(entries: [Entry], first: Minute, last: Minute) -> List<Entry>? {
  claim if result is some(sorted) { is_permutation(sorted, entries) }

  bits = u64(entries.size).bit_width()
  if u64(last - first).bit_width() + bits > 62 { return none }
  var keys = List.filled_by(entries.size, i => ((entries[i].peak - first) << bits) + i)
  prove every i, key in keys { key & ((1 << bits) - 1) == i } by {
    low_bits(entries[i].peak - first, bits, i)
  }

  spec unsorted = keys
  numbers.sort_ints(edit keys)
  sorted = keys.map(key => entries[key & ((1 << bits) - 1)])
  proof same_order_of(keys, unsorted, sorted, entries, (1 << bits) - 1)
  sorted
}

proof fn same_order_of(keys: [Int], unsorted: [Int], sorted: [Entry], entries: [Entry], mask: Int) {
  require is_permutation(keys, unsorted), sorted.size == keys.size, entries.size == unsorted.size
  require every i, key in unsorted { key & mask == i }
  require every i, key in keys { entries.get(key & mask) == sorted[i] }

  claim is_permutation(sorted, entries)

  if entries.size == 0 { return }
  prove identical(keys.map(key => entries.get(key & mask) else entries[0]), sorted)
  prove identical(unsorted.map(key => entries.get(key & mask) else entries[0]), entries)
}

proof fn low_bits(high: Int, bits: Int, low: Int) {
  require 0 <= bits <= 62, 0 <= low < 1 << bits

  claim ((high << bits) + low) & ((1 << bits) - 1) == low
}

fn is_in_order(entries: [Entry]) -> Bool {
  claim if result {
    every i in 1..entries.size { entries[i - 1].peak <= entries[i].peak }
  }

  for i in 1..entries.size {
    if entries[i - 1].peak > entries[i].peak { return false }
  }

  true
}

// What the claims on entries mean.

// Two entries for one watch never overlap or touch. So no event is there twice, or in pieces.
pub spec fn are_apart(entries: [Entry]) -> Bool {
  every j in 0..entries.size {
    every i in 0..j { entries[i].is_apart_from(entries[j]) }
  }
}

pub spec fn Entry.is_apart_from(self, other: Entry) -> Bool {
  @watch != other.watch or @ends + 1 < other.begins or other.ends + 1 < @begins
}

// Each ends before the next begins.
pub spec fn are_in_sequence(entries: [Entry]) -> Bool {
  every j in 0..entries.size {
    every i in 0..j { entries[i].ends < entries[j].begins }
  }
}

pub spec fn Entry.is_part_of(self, whole: Entry) -> Bool {
  @watch == whole.watch and whole.begins <= @begins and @ends <= whole.ends
}

// It's strictly between the steps on each side of the window.
pub spec fn Entry.is_inside(self, times: Timeline, window: Window) -> Bool {
  times.at(window.from - 1) < @begins and @ends < times.at(window.to)
}

pub spec fn Entry.is_in_one_of(self, times: Timeline, windows: [Window]) -> Bool {
  any window in windows { @is_inside(times, window) }
}

// It doesn't reach the window, or the steps on each side of it.
pub spec fn Entry.is_clear_of(self, times: Timeline, window: Window) -> Bool {
  @ends < times.at(window.from - 1) or times.at(window.to) < @begins
}

// There's an entry for each run, which has that run's steps and no others.
pub spec fn are_timed_from(times: Timeline, which: Size, runs: [Run], entries: [Entry]) -> Bool {
  entries.size == runs.size and every i, entry in entries {
    entry.watch == which and times.takes_in(runs[i], entry.begins, entry.ends)
  }
}
