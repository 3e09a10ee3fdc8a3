// The almanac's entries, written a span at a time. A page can't know which year the one before it
// ended in, so it always begins with a heading, which the book leaves out if it's a repeat.
import ./almanac { Writer }
import ./phrases { Phrases }
import ./sky { Sky }
import ./spans { Entry }
import ./watch { Watch }

pub type Page {
  text: List<u8> = [],
  events: Size = 0,
  heading_size: Size = 0,  // of the heading that the text begins with
  first_year: Int = 0,
  last_year: Int = 0,
}

pub type Press { seen: read Sky, watches: [Watch], writer: Writer, words: Phrases }

pub fn Press.new(seen: Sky, watches: [Watch]) -> Press {
  writer = Writer(seen)
  Press { seen, watches, words: Phrases(seen, watches, writer), writer }
}

// The entries are in the order of their peaks.
pub simd fn Press.page(self, entries: [Entry]) -> Page {
  var page = Page { events: entries.size }, text = List<u8>(), at: Size = 0
  var year = phrases.Year()
  text.reserve(entries.size * usual_line)
  for entry in entries {
    if entry.peak >= year.end {
      year = @words.year_at(@seen.calendar, entry.peak)
      at = put(edit text, at, almanac.heading(@seen, year.number))
      if page.first_year == 0 { (page.first_year, page.heading_size) = (year.number, at) }
    }

    if entry.figures is some(figures) and year.start <= entry.begins and entry.ends < year.end {
      if text.size - at < @words.room { text.grow_by(@words.room + 4096, 0) }
      at = @words.put_entry(edit text, at, year, entry, figures)
    } else {
      date = @seen.calendar.date(entry.peak)
      at = put(edit text, at, @writer.entry(entry.event(@watches), date))
    }
  }

  text.truncate(at)
  Page { ..page, text, last_year: year.number }
}

// A guess at an entry's size in bytes. A page grows if it has to.
const usual_line = 112

// Writes at a position in a text that may have spare bytes after it, and returns the next position.
fn put(edit text: List<u8>, at: Size, piece: [u8]) -> Size {
  text.grow_to(at + piece.size, 0)
  text[at..at + piece.size].copy_from(piece)
  at + piece.size
}

// What's been printed so far.
pub data Book { events: Size = 0, year: Int = 0 }

// Adds the next page, and returns the part of it to print.
pub fn Book.add(edit self, page: Page) -> [u8] {
  repeated = if page.first_year == @year { page.heading_size } else { 0 }
  @events += page.events
  @year = max(@year, page.last_year)
  page.text[repeated..]
}
