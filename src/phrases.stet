// Every piece of text that an ordinary entry can have, written out beforehand, so that an entry is
// only a dozen copies. It says just what the almanac module's writer does.
//
// Each copy has a fixed size, and what it writes past the end of its piece is covered by the next.
import ./almanac { Writer }
import ./calendar { Calendar, Date }
import ./daybook { YearTable }
import ./listing { Entry }
import ./shadow { Depth }
import ./sights { Figures }
import ./sky { Sky, sun_index }
import ./watch { Watch }

// The most bytes that are copied for a phrase that's no longer than that.
const overrun = 48

// A piece of text begins with `head`, and the whole of it is at `at` in the pool.
data Phrase { head: [u8; overrun] = [0; overrun], at: Size = 0, size: Size = 0 }

// Up to eight bytes of text, in the order that they have in memory.
pub type Digits { bytes: u64, size: u8 }

pub fn Digits.of(text: Str) -> Digits {
  Digits { bytes: text.bytes.load_le64_padded(), size: u8(text.size) }
}

// What's seen is `lead`, the first figure, `middle` and the second figure. A figure is an index
// into the table of figures that begins at `firsts` or `seconds`.
data Wording { lead: Phrase, firsts: Size, middle: Phrase, seconds: Size }

// The name has a space on each side, and the padding is what follows the year.
data Month { name: Phrase, padding: Phrase }

pub type Phrases {
  pool: List<u8> = [],
  figures: List<Phrase> = [],
  wordings: List<Wording> = [],  // one for each watch
  months: List<Month> = [],
  days: List<Digits> = [],  // one for each number that a day can have, from 0
  clocks: List<u64> = [],   // one for each minute of a day, with spaces after it
  day_width: Size,
  clock_size: Size,
  pub readonly room: Size = 0,  // the most that `put_entry` writes
}

pub fn Phrases.new(sky: Sky, watches: [Watch], writer: Writer) -> Phrases {
  var words = Phrases { day_width: writer.day_width, clock_size: writer.hour_width + 3 }
  words.add_sights(sky, watches)
  words.add_dates(sky.calendar, writer)
  words
}

fn Phrases.add(edit self, text: Str) -> Phrase {
  // An entry has eight phrases, and under 64 bytes besides.
  @room = max(@room, 8 * text.size + 64 + overrun)
  var phrase = Phrase { at: @pool.size, size: text.size }
  start = min(text.size, overrun)
  phrase.head[..start].copy_from(text.bytes[..start])
  @pool.extend(text)
  phrase
}

// Adds a table with the figures `low..=high`, and returns where figure 0 would be in it.
fn Phrases.add_table(edit self, low: Size, high: Size, text_of: fn(Int) -> Text) -> Size {
  start = @figures.size
  @figures.grow_by(low, Phrase {})
  for figure in low..=high {
    phrase = @add(text_of(figure))
    @figures.push(phrase)
  }

  start
}

fn Phrases.add_sights(edit self, sky: Sky, watches: [Watch]) {
  sun = sky.bodies[sun_index].name
  least_lit = (10.0 * sky.full_percent).to_int_clamped(1, 1000) - 1
  widest_gap = (100.0 * sky.conjunction_degrees).to_int_clamped(0, 9000) + 1
  solar = @add_table(0, 3, depth => almanac.solar_kind(Depth.all[depth]))
  lunar = @add_table(0, 3, depth => almanac.lunar_kind(Depth.all[depth]))
  unsaid = @add_table(0, 0, _ => " (")
  first_lit = @add_table(least_lit, 1000, lit => "{lit / 10}.{lit % 10}% and ")
  second_lit = @add_table(least_lit, 1000, lit => "{lit / 10}.{lit % 10}% lit (")
  gaps = @add_table(0, widest_gap, gap => "{gap / 100}.{(gap % 100).zero_pad(2)}° apart, ")
  glares = @add_table(0, 180, glare => "{glare}° from {sun} (")
  for watched in watches {
    (a, b) = watched.bodies()
    (first, second) = (sky.bodies[a].name[..], sky.bodies[b].name[..])
    (lead, firsts, middle, seconds): (Text, Size, Text, Size) = match watched {
      :solar_eclipse(_) => ("", solar, " eclipse of {sun} by {second}", unsaid)
      :lunar_eclipse(_) => ("", lunar, " eclipse of {second}", unsaid)
      :double_full_moon(_, _) => ("Double full moon, {first} ", first_lit, "{second} ", second_lit)
      :conjunction(_, _) => ("Conjunction of {first} and {second}, ", gaps, "", glares)
    }

    wording = Wording { lead: @add(lead), firsts, middle: @add(middle), seconds }
    @wordings.push(wording)
  }
}

fn Phrases.add_dates(edit self, calendar: Calendar, writer: Writer) {
  for index, month in calendar.months {
    named = Month { name: @add(" {month.name} "), padding: @add("{writer.month_padding[index]}  ") }
    @months.push(named)
  }

  most_days = calendar.months.map(month => month.days).max() else panic("a year has a month")
  for day in 0..=most_days + 1 { @days.push(Digits.of("{day}")) }

  minutes = List.filled_by(60, minute => Digits.of("{minute.zero_pad(2)}  ").bytes)
  for hour in 0..calendar.hours_in_day {
    start = Digits.of("{hour.zero_pad(writer.hour_width)}:")
    for minute in minutes {
      @clocks.push(start.bytes | (minute << (8 * Int(start.size))))
    }
  }
}

const spaces = Digits.of("        ").bytes
const to = Digits.of(" to ").bytes
const line_end = Digits.of(")\n").bytes

// Writes an entry that begins and ends in `year`, and returns the position after it.
pub inline fn Phrases.put_entry(
  self,
  edit text: [u8],
  start: Int,
  year: YearTable,
  year_digits: Digits,
  entry: Entry,
  figures: Figures,
) -> Int {
  date = year.date(entry.peak)
  (day, month) = (@days[date.day], @months[date.month])
  var at = start + 2 + @day_width
  text.store_le64(start, spaces)
  text.store_le64(at - day.size, day.bytes)
  at = @put<32>(edit text, at, month.name)
  text.store_le64(at, year_digits.bytes)
  at = @put<16>(edit text, at + year_digits.size, month.padding)
  text.store_le64(at, @clocks[date.minute_of_day])

  wording = @wordings[entry.watch]
  at = @put<48>(edit text, at + @clock_size + 2, wording.lead)
  at = @put<16>(edit text, at, @figures[wording.firsts + figures.first])
  at = @put<48>(edit text, at, wording.middle)
  at = @put<32>(edit text, at, @figures[wording.seconds + figures.second])

  if year.on_same_day(date, entry.begins - entry.peak) is some(begins)
      and year.on_same_day(date, entry.ends - entry.peak) is some(ends) {
    text.store_le64(at, @clocks[begins.minute_of_day])
    text.store_le64(at + @clock_size, to)
    text.store_le64(at + @clock_size + 4, @clocks[ends.minute_of_day])
    at += 2 * @clock_size + 4
  } else {
    at = @put_moment(edit text, at, year.date(entry.begins))
    text.store_le64(at, to)
    at = @put_moment(edit text, at + 4, year.date(entry.ends))
  }

  text.store_le64(at, line_end)
  at + 2
}

inline fn Phrases.put_moment(self, edit text: [u8], start: Int, date: Date) -> Int {
  day = @days[date.day]
  text.store_le64(start, day.bytes)
  at = @put<32>(edit text, start + day.size, @months[date.month].name)
  text.store_le64(at, @clocks[date.minute_of_day])
  at + @clock_size
}

// `usual` is enough bytes for nearly any such phrase.
inline fn Phrases.put<usual>(self, edit text: [u8], at: Int, phrase: Phrase) -> Int {
  if phrase.size <= usual {
    text[at..at + usual].copy_from(phrase.head[..usual])
  } else {
    text[at..at + phrase.size].copy_from(@pool[phrase.at..phrase.at + phrase.size])
  }

  at + phrase.size
}
