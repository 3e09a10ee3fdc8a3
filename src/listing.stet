// Events as the fast search hands them to the writer, and their order.
import sorted/numbers
import ./calendar { Minute }
import ./events { Event }
import ./sights { Figures }
import ./timing { Timing }
import ./watch { Watch }

// An event of the watch that has this index. Without figures, it's left to the plain writer.
pub data Entry {
  watch: Size,
  begins: Minute,
  peak: Minute,
  ends: Minute,
  began_earlier: Bool = false,
  ends_later: Bool = false,
  figures: Figures? = none,
} where begins <= peak <= ends

pub fn Entry.event(self, watches: [Watch]) -> Event {
  Event {
    watched: watches[@watch],
    begins: @begins,
    peak: @peak,
    ends: @ends,
    began_earlier: @began_earlier,
    ends_later: @ends_later,
  }
}

pub inline fn Entry.new(which: Size, timed: Timing, figures: Figures?) -> Entry {
  Entry { watch: which, begins: timed.begins, peak: timed.peak, ends: timed.ends, figures }
}

// Sorts entries that peak from `first` to `last`, and keeps those that tie in order.
pub fn by_peak(take entries: List<Entry>, first: Minute, last: Minute) -> List<Entry> {
  claim every i in 1..result.size { result[i - 1].peak <= result[i].peak }

  quickly = by_packed_peak(entries, first, last)
  if take quickly is some(sorted) and is_in_order(sorted) { return sorted }
  entries.sort_by_int(entry => entry.peak)
  entries
}

// Where a peak and a position fit in one number, sorting those numbers is several times quicker.
fn by_packed_peak(entries: [Entry], first: Minute, last: Minute) -> List<Entry>? {
  bits = u64(entries.size).bit_width()
  if u64(last - first).bit_width() + bits > 62 { return none }
  var keys = List.filled_by(entries.size, i => ((entries[i].peak - first) << bits) + i)
  numbers.sort_ints(edit keys)
  keys.map(key => entries[key & ((1 << bits) - 1)])
}

fn is_in_order(entries: [Entry]) -> Bool {
  claim if result {
    every i in 1..entries.size { entries[i - 1].peak <= entries[i].peak }
  }

  for i in 1..entries.size {
    if entries[i - 1].peak > entries[i].peak { return false }
  }

  true
}
