// The almanac's entries, written a span at a time. A page can't know which year the one before it
// ended in, so it always begins with a heading, which the book leaves out if it's a repeat.
import ./almanac { Writer }
import ./events { Event }
import ./sky { Sky }

pub type Page {
  text: List<u8> = [],
  events: Size = 0,
  heading_size: Size = 0,  // of the heading that the text begins with
  first_year: Int = 0,
  last_year: Int = 0,
}

pub type Press { seen: read Sky, writer: Writer }

pub fn Press.new(seen: Sky) -> Press { Press { seen, writer: Writer(seen) } }

// The events are in the order of their peaks.
pub fn Press.page(self, found: [Event]) -> Page {
  var page = Page { events: found.size }
  for event in found {
    date = @seen.calendar.date(event.peak)
    if date.year != page.last_year {
      page.text.extend(almanac.heading(@seen, date.year))
      if page.first_year == 0 {
        (page.first_year, page.heading_size) = (date.year, page.text.size)
      }

      page.last_year = date.year
    }

    page.text.extend(@writer.entry(event, date))
  }

  page
}

// What's been printed so far.
pub data Book { events: Size = 0, year: Int = 0 }

// Adds the next page, and returns the part of it to print.
pub fn Book.add(edit self, page: Page) -> [u8] {
  repeated = if page.first_year == @year { page.heading_size } else { 0 }
  @events += page.events
  @year = max(@year, page.last_year)
  page.text[repeated..]
}
