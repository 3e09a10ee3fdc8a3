// The almanac's entries, written a page at a time. There's only ever one page, which is small
// enough to stay in the processor's cache.
import cores
import ./almanac { Heading, Writer }
import ./daybook { Daybook }
import ./edition { Edition }
import ./listing { Entry }
import ./phrases { Digits, Phrases }
import ./sky { Sky }
import ./spans { SpanSize, Spans }
import ./watch { Watch }

const page_size = 64 * 1024

// Each core takes a span of time and finds its events. They're written as soon as those before them
// have been, so only a few spans' events are ever in memory.
pub fn print_almanac<E: Copy>(
  edition: Edition,
  size: SpanSize,
  print: concurrent fn([u8]) fails E,
) {
  cut = Spans(edition.sky, edition.watches, edition.times, edition.viewpoint.place(), size)
  press = Press(edition)
  last_page = cores.fold(
    List.filled_by(cut.count(), index => index),
    :in_order,
    Page(almanac.preface(edition)),
    index => cut.entries(index),
    (edit page, take entries) => press.write(edit page, entries, print),
  )

  last_page.finish(print)
}

// What's being written, and how far it's got.
type Page {
  text: List<u8> = [],  // the first `filled` bytes haven't been printed yet
  filled: Size = 0,
  heading: Heading? = none,  // the latest one
  events: Size = 0,
}

fn Page.new(preface: Str) -> Page { Page { text: preface.bytes, filled: preface.size } }

type Press { sky: read Sky, watches: [Watch], writer: Writer, words: Phrases, dates: Daybook }
  claim @dates.calendar == @sky.calendar

fn Press.new(edition: Edition) -> Press {
  (sky, watches) = (edition.sky, edition.watches[..])
  writer = Writer(sky, edition.viewpoint)
  Press { sky, watches, words: Phrases(sky, watches, writer), writer, dates: Daybook(sky.calendar) }
}

// Adds entries that are in the order of their peaks, and passes each page to `print` once it's
// full.
fn Press.write<E>(self, edit page: Page, entries: [Entry], print: fn([u8]) fails E) {
  var done: Size = 0
  while done < entries.size {
    // The daybook and the phrases only tell longitude 0's time. That costs a place nothing, since
    // its entries have no figures.
    if @writer.offset == 0 {
      done += @fill(edit page, entries[done..])
    } else {
      @put_plainly(edit page, entries[done])
      done += 1
    }

    while page.filled >= page_size {
      print(page.text[..page_size])
      page.text.copy_items(page_size, 0, page.filled - page_size)
      page.filled -= page_size
    }
  }

  page.events += entries.size
}

// Prints the last page, and the count of events.
fn Page.finish<E>(take self, print: fn([u8]) fails E) {
  @put(almanac.closing(@events))
  print(@text[..@filled])
}

// Adds entries until the page is full or the year ends, and returns how many that was.
simd fn Press.fill(self, edit page: Page, entries: [Entry]) -> Size {
  year = @dates.year_at(entries[0].peak)
  digits = Digits.of("{year.number}")
  page.put_heading(@sky, :year(year.number))
  for index, entry in entries {
    if page.filled >= page_size or entry.peak >= year.end { return index }
    if entry.figures is some(figures) and year.start <= entry.begins and entry.ends < year.end {
      if page.text.size - page.filled < @words.room { page.text.grow_by(@words.room, 0) }
      page.filled = @words.put_entry(edit page.text, page.filled, year, digits, entry, figures)
    } else {
      @put_plainly(edit page, entry)
    }
  }

  entries.size
}

fn Press.put_plainly(self, edit page: Page, entry: Entry) {
  peak = @writer.reading(entry.peak)
  page.put_heading(@sky, Heading.of(peak))
  page.put(@writer.entry(entry.event(@watches), peak))
}

// Adds a heading, unless it's the latest one already.
fn Page.put_heading(edit self, sky: Sky, heading: Heading) {
  if @heading != heading { @put(heading.line(sky)) }
  @heading = heading
}

fn Page.put(edit self, piece: [u8]) {
  @text.grow_to(@filled + piece.size, 0)
  @text[@filled..@filled + piece.size].copy_from(piece)
  @filled += piece.size
}
