// The almanac's entries, written a page at a time. There's only ever one page, which is small
// enough to stay in the processor's cache.
import ./almanac { Writer }
import ./daybook { Daybook }
import ./phrases { Digits, Phrases }
import ./sky { Sky }
import ./spans
import ./watch { Watch }
import ./listing { Entry }

const page_size = 64 * 1024

// What's being written, and how far it's got.
pub type Page {
  text: List<u8> = [],  // the first `filled` bytes haven't been printed yet
  filled: Size = 0,
  year: Int = 0,  // the last that was given a heading
  events: Size = 0,
}

pub fn Page.new(preface: Str) -> Page { Page { text: preface.bytes, filled: preface.size } }

pub type Press { seen: read Sky, watches: [Watch], writer: Writer, words: Phrases, dates: Daybook }
  claim @dates.local == @seen.calendar

pub fn Press.new(seen: Sky, watches: [Watch]) -> Press {
  writer = Writer(seen)
  Press {
    seen,
    watches,
    words: Phrases(seen, watches, writer),
    writer,
    dates: Daybook(seen.calendar),
  }
}

// Adds entries that are in the order of their peaks, and passes each page to `print` once it's
// full.
pub fn Press.write<E>(self, edit page: Page, entries: [Entry], print: fn([u8]) fails E) {
  var done: Size = 0
  while done < entries.size {
    done += @fill(edit page, entries[done..])
    while page.filled >= page_size {
      print(page.text[..page_size])
      page.text.copy_items(page_size, 0, page.filled - page_size)
      page.filled -= page_size
    }
  }

  page.events += entries.size
}

// Prints the last page, and the count of events.
pub fn Page.finish<E>(take self, print: fn([u8]) fails E) {
  @put(almanac.closing(@events))
  print(@text[..@filled])
}

// Adds entries until the page is full or the year ends, and returns how many that was.
simd fn Press.fill(self, edit page: Page, entries: [Entry]) -> Size {
  year = @dates.year_at(entries[0].peak)
  digits = Digits.of("{year.number}")
  if year.number != page.year { page.put(almanac.heading(@seen, year.number)) }
  page.year = year.number
  for index, entry in entries {
    if page.filled >= page_size or entry.peak >= year.end { return index }
    if entry.figures is some(figures) and year.start <= entry.begins and entry.ends < year.end {
      if page.text.size - page.filled < @words.room { page.text.grow_by(@words.room, 0) }
      page.filled = @words.put_entry(edit page.text, page.filled, year, digits, entry, figures)
    } else {
      page.put(@writer.entry(entry.event(@watches), @seen.calendar.date(entry.peak)))
    }
  }

  entries.size
}

fn Page.put(edit self, piece: [u8]) {
  @text.grow_to(@filled + piece.size, 0)
  @text[@filled..@filled + piece.size].copy_from(piece)
  @filled += piece.size
}
