// One watch's events that are under way at a seam between two spans. With a place, the entries are
// the parts of them that it sees, which may peak in other spans than the events do.
import ./fast_sighting
import ./globe { Place }
import ./grid { Window }
import ./listing { Entry }
import ./sky { Sky }
import ./timeline { Run, Timeline }
import ./track { Track }
import ./watch { Watch }

pub type Crossings {
  pub readonly watch: Size,
  pub readonly times: Timeline,
  runs: List<Run>,
  pub readonly entries: List<Entry>,
}
  claim track.are_apart(@runs)
  claim every entry in @entries {
    entry.watch == @watch and any run in @runs {
      @times.at(run.first - 1) < entry.begins and entry.ends < @times.at(run.last + 1)
    }
  }
  claim listing.are_apart(@entries) and listing.are_in_sequence(@entries)

pub fn Crossings.new(
  sky: Sky,
  watches: [Watch],
  which: Size,
  found: Track,
  times: Timeline,
  at: Place?,
) -> Crossings {
  claim result.watch == which and result.times == times
  claim if at is none {
    listing.are_timed_from(times, which, found.runs, result.entries)
  }

  whole = found.runs.map(run => listing.timed_plainly(sky, watches[which], which, run, times))
  entries = fast_sighting.seen_parts(sky, watches, at, whole)
  Crossings { watch: which, times, runs: found.runs, entries }
}

// Returns those that peak in the minutes `start..end`.
pub fn Crossings.peaking_in(self, start: Int, end: Int) -> [Entry] {
  require start <= end

  claim listing.are_apart(result)
  claim every entry in result { @entries.has(entry) and start <= entry.peak < end }
  claim every entry in @entries {
    if start <= entry.peak < end { result.has(entry) }
  }

  @entries[
    @entries.partition_point(entry => entry.peak < start)..@entries.partition_point(
      entry => entry.peak < end
    )
  ]
}

// Returns the steps between two seams that are neither in a crossing nor beside one. Any other
// event of the span is among them.
pub fn Crossings.room_between(self, seam: Size, next_seam: Size) -> Window? {
  claim if result is some(room) {
    seam < room.from
      and room.to <= next_seam
      and every entry in @entries { entry.is_clear_of(@times, room) }
  }

  // No other step is left out, as long as each crossing reaches one of the seams or lies past it.
  claim if @runs.all(run => run.first <= seam or next_seam <= run.last) {
    every step in seam + 1..next_seam {
      if @runs.all(run => step + 1 < run.first or run.last + 1 < step) {
        result is some(room) and room.from <= step < room.to
      }
    }
  }

  next = @runs.partition_point(run => run.first <= seam)
  from = if @runs.get(next - 1) is some(run) { max(run.last + 2, seam + 1) } else { seam + 1 }
  to = if @runs.get(next) is some(run) { min(run.first - 1, next_seam) } else { next_seam }
  if from < to { Window { from, to } } else { none }
}
