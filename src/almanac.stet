// The almanac's wording.
import unicode
import ./calendar { Minute, Offset, Reading }
import ./edition { Edition, Viewpoint }
import ./events { Event }
import ./globe { Place }
import ./kepler
import ./shadow { Depth }
import ./sighting
import ./sky { Sky, sun_index }
import ./watch { Gauge }

// Passes the almanac to `add`, a piece at a time. The events are in the order of their peaks.
pub fn write<E>(edition: Edition, found: [Event], add: fn([u8]) fails E) {
  add(preface(edition))
  writer = Writer(edition.sky, edition.viewpoint)
  var latest: Heading? = none
  for event in found {
    peak = writer.reading(event.peak)
    heading = Heading.of(peak)
    if latest != heading { add(heading.line(edition.sky)) }
    latest = heading
    add(writer.entry(event, peak))
  }

  add(closing(found.size))
}

// The calendar has no year 0, so the eve of year 1 gets words in place of a year and a date.
const eve = "day before year 1"

// What an entry is listed under.
pub type Heading = year(Int) | before_year_one

pub fn Heading.of(peak: Reading) -> Heading {
  match peak {
    :on(date) => :year(date.year)
    :eve(_) => :before_year_one
  }
}

pub fn Heading.line(self, sky: Sky) -> Text {
  match self {
    :year(year) => "\nYear {year_name(sky, year)}\n"
    :before_year_one => "\nBefore year {year_name(sky, 1)}\n"
  }
}

pub fn closing(events: Int) -> Text { "\n{events.with_noun("event", "events")}.\n" }

pub fn preface(edition: Edition) -> Text {
  (sky, at) = (edition.sky, edition.viewpoint.place())
  step = edition.times.stride.with_noun("minute", "minutes")
  var lines: List<Text> = [
    title(edition),
    "",
    "Warning: the time step is {step}. Events shorter than that may be missed,",
    "and two of a kind with a shorter gap between them may be listed as one.",
    "",
    "Each entry is dated at its height, and then says when it begins and ends.",
    coverage(edition),
    "A full moon is at least {sky.full_percent}% lit, and a conjunction is within {sky.conjunction_degrees}°.",
  ]
  if at is some(place) {
    lines.push(
      "Gaps are measured from {sky.home_name}'s center, and can look wider or narrower from {place.name}."
    )
  }

  lines.push("Kepler's equation is solved to within {kepler.tolerance} radians.")
  lines.join("\n") + "\n"
}

fn title(edition: Edition) -> Text {
  (sky, times) = (edition.sky, edition.times)
  (first, last) = (sky.calendar.date(times.first).year, sky.calendar.date(times.last).year)
  years = if first == last { "year" } else { "years {first} to" }
  from = if edition.viewpoint.place() is some(place) { ", seen from {place.name}" } else { "" }
  scope = if edition.only is some(topic) { " ({topic.title} only)" } else { "" }
  "The Almanac of {sky.home_name}{from}, for the {years} {year_name(sky, last)}{scope}"
}

fn coverage(edition: Edition) -> Text {
  sky = edition.sky
  if edition.viewpoint.place() is some(place) {
    clock = clock_name(edition.viewpoint.offset())
    "Each is just the part that's seen from {place.name}. Times are {clock}."
  } else {
    "An eclipse of {sky.bodies[sun_index].name} is listed if it's seen from anywhere on {sky.home_name}."
  }
}

fn clock_name(offset: Offset) -> Text {
  if offset == 0 { return "those of longitude 0" }
  side = if offset > 0 { "ahead of" } else { "behind" }
  "local, {offset.abs() / 60}:{(offset.abs() % 60).zero_pad(2)} {side} longitude 0"
}

fn year_name(sky: Sky, year: Int) -> Text {
  if sky.era is some(era) { "{year} {era}" } else { "{year}" }
}

pub table solar_kind(depth: Depth) -> Str {
  :all_in_umbra or :umbra => "Total"
  :antumbra               => "Annular"
  :penumbra               => "Partial"
}

pub table lunar_kind(depth: Depth) -> Str {
  :all_in_umbra          => "Total"
  :umbra                 => "Partial"
  :antumbra or :penumbra => "Penumbral"
}

pub type Writer {
  sky: read Sky,
  at: Place?,
  pub readonly offset: Offset,
  gauge: Gauge,
  pub readonly day_width: Int,
  pub readonly hour_width: Int,
  // the spaces that make each month's name as wide as the widest
  pub readonly month_padding: List<Text>,
}

pub fn Writer.new(sky: Sky, viewpoint: Viewpoint) -> Writer {
  months = sky.calendar.months
  widest =
    months.map(month => unicode.display_width(month.name)).max() else panic("a year has a month")
  most_days = months.map(month => month.days).max() else panic("a year has a month")
  Writer {
    sky,
    at: viewpoint.place(),
    offset: viewpoint.offset(),
    gauge: Gauge(sky),
    day_width: "{most_days + 1}".size,
    hour_width: max("{sky.calendar.hours_in_day - 1}".size, 2),
    month_padding: months.map(month => " ".repeat(widest - unicode.display_width(month.name))),
  }
}

pub fn Writer.reading(self, minute: Minute) -> Reading { @sky.calendar.reading(minute, @offset) }

pub fn Writer.entry(self, event: Event, peak: Reading) -> Text {
  "  {@date_column(peak)}  {@clock(peak)}  {@sight(event)}{@where_to_look(event)} ({@span(event)})\n"
}

fn Writer.date_column(self, peak: Reading) -> Text {
  :on(date) = peak else return eve
  day = "{date.day}".pad_start(@day_width)
  "{day} {@sky.calendar.months[date.month].name} {date.year}{@month_padding[date.month]}"
}

// Says what's seen at the event's height.
fn Writer.sight(self, event: Event) -> Text {
  bodies = @sky.bodies
  sun = @sky.position(sun_index, event.peak)
  sun_name = bodies[sun_index].name
  match event.watched {
    :solar_eclipse(moon) => {
      position = @sky.position(moon, event.peak)
      (depth, hidden) = if @at is some(place) {
        both = sighting.disks_from(place.horizon(F64(event.peak)), @sky, moon, sun, position)
        (both.depth(), ", {both.percent_hidden()}% hidden")
      } else {
        (@gauge.shadow_on_home(sun, bodies[moon].at(position)).depth(), "")
      }

      "{solar_kind(depth)} eclipse of {sun_name} by {bodies[moon].name}{hidden}"
    }
    :lunar_eclipse(moon) => {
      depth = @gauge.shadow_on_moon(sun, bodies[moon].at(@sky.position(moon, event.peak))).depth()
      "{lunar_kind(depth)} eclipse of {bodies[moon].name}"
    }
    :double_full_moon(first, second) => {
      lit = [first, second].map(moon => {
        percent = 100.0 * watch.lit_fraction(sun, @sky.position(moon, event.peak))
        "{bodies[moon].name} {percent.to_fixed(1)}%"
      })

      "Double full moon, {lit[0]} and {lit[1]} lit"
    }
    :conjunction(first, second) => {
      (a, b) = (@sky.position(first, event.peak), @sky.position(second, event.peak))
      gap = "{a.degrees_from(b).to_fixed(2)}° apart"
      glare = "{a.degrees_from(sun).to_fixed(0)}° from {sun_name}"
      "Conjunction of {bodies[first].name} and {bodies[second].name}, {gap}, {glare}"
    }
  }
}

// Says where the first body that an entry names is at its height, if there's a place to look from.
fn Writer.where_to_look(self, event: Event) -> Text {
  place = @at else return ""
  named = if event.watched is :lunar_eclipse(moon) { moon } else { event.watched.bodies().0 }
  (horizon, body) = (place.horizon(F64(event.peak)), @sky.position(named, event.peak))
  ", {horizon.degrees_up(body).to_fixed(0)}° up in the {horizon.compass_point(body)}"
}

// Says when an event begins and ends, with as much of the dates as it takes to tell them apart.
fn Writer.span(self, event: Event) -> Text {
  (first, last) = (@reading(event.begins), @reading(event.ends))
  begins = if event.began_earlier { "before this almanac" } else { @moment(first, last) }
  ends = if event.ends_later { "after this almanac" } else { @moment(last, first) }
  "{begins} to {ends}"
}

fn Writer.moment(self, when: Reading, other: Reading) -> Text {
  time = @clock(when)
  :on(date) = when else return if other is :eve(_) { time } else { "{eve} {time}" }
  month = @sky.calendar.months[date.month].name
  match other {
    :on(that) if (that.year, that.month, that.day) == (date.year, date.month, date.day) => time
    :on(that) if that.year == date.year => "{date.day} {month} {time}"
    :on(_) | :eve(_) => "{date.day} {month} {date.year} {time}"
  }
}

fn Writer.clock(self, when: Reading) -> Text {
  minute = when.minute_of_day()
  "{(minute / 60).zero_pad(@hour_width)}:{(minute % 60).zero_pad(2)}"
}
