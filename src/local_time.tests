// Reads whole almanacs back as an author would, with and without a place's own clock. Days are
// counted here one at a time, and not by the calendar module.
import sim
import ./almanac
import ./description
import ./edition { Edition }
import ./examples
import ./sighting
import ./timeline { Timeline }
import ./watch

// The years are so short that events often run into the next.
const months = "month Short 1\nmonth Long 2"

// A day as it's written in full and without its year, and the heading that it goes under.
data Day { full: Text, brief: Text, heading: Text }

// Returns the day before year 1, and then each day of the first years.
fn list_days() -> List<Day> {
  var listed: List<Day> = [Day { full: "day before year 1", brief: "", heading: "Before year 1" }]
  for year in 1..=6 {
    for (month, length) in [("Short", if year % 2 == 0 { 2 } else { 1 }), ("Long", 2)] {
      for day in 1..=length {
        brief = "{day} {month}"
        listed.push(Day { full: "{brief} {year}", brief, heading: "Year {year}" })
      }
    }
  }

  listed
}

const days = list_days()

// Writes a moment with as much of its date as it takes to tell it from another. Both count from the
// start of `days`.
fn bracketed(minute: Int, other: Int, day_length: Int) -> Text {
  (day, other_day) = (days[minute / day_length], days[other / day_length])
  time = clock(minute % day_length)
  if day == other_day { return time }
  if day.heading == other_day.heading { "{day.brief} {time}" } else { "{day.full} {time}" }
}

fn clock(minute: Int) -> Text { "{(minute / 60).zero_pad(2)}:{(minute % 60).zero_pad(2)}" }

// Returns the minute of a time that may leave out what it shares with the day `near`.
fn minute_of(text: Str, near: Size, day_length: Int) -> Int {
  (date, time) = if text.cut_last(' ') is (before, some(after)) {
    (before, after)
  } else {
    ("", text)
  }

  (hours, some(minutes)) = time.cut(':') else panic("a time has a colon")
  day = if date.is_empty() {
    near
  } else {
    days.find_where(
      each => each.full == date or (each.brief == date and each.heading == days[near].heading)
    ) else panic("the date exists")
  }

  day * day_length
    + 60 * (hours.to_int() else panic("it's a number"))
    + (minutes.to_int() else panic("it's a number"))
}

// Returns the lines after the preface that aren't blank, without their padding.
fn lines_of(written: Str) -> List<Text> {
  (_, some(body)) = written.cut_text("radians.\n") else panic("there's a preface")
  body.lines().filter(line => not line.is_blank()).map(line => line.words().list().join(" "))
}

// Converts each entry of an almanac by hand. One that's cut off runs to the end of `times`.
fn converted(written: Str, times: Timeline, offset: Int, day_length: Int) -> List<Text> {
  var lines = List<Text>(), heading = ""
  for line in lines_of(written) {
    if line.starts_with("Year") { continue }
    (start, some(brackets)) = line.cut_text(" (") else {
      lines.push(line)
      continue
    }

    time_end = (start.find(':') else panic("an entry has a time")) + 3
    (from, some(to)) = brackets.trim_suffix(")").cut_text(" to ") else panic("a span has two ends")
    (is_early, is_late) = (from == "before this almanac", to == "after this almanac")

    peak = minute_of(start[..time_end], 0, day_length)
    near = peak / day_length
    begins = if is_early { day_length + times.first } else { minute_of(from, near, day_length) }
    ends = if is_late { day_length + times.last } else { minute_of(to, near, day_length) }

    day = days[(peak + offset) / day_length]
    if day.heading != heading { lines.push(day.heading) }
    heading = day.heading
    first = if is_early { "{from}" } else { bracketed(begins + offset, ends + offset, day_length) }
    last = if is_late { "{to}" } else { bracketed(ends + offset, begins + offset, day_length) }
    lines.push(
      "{day.full} {clock((peak + offset) % day_length)}{start[time_end..]} ({first} to {last})"
    )
  }

  lines
}

test "a place's own clock moves every date and time by its offset, and nothing else" (_seed: u64) {
  hours = sim.one_of([1, 3, 7])
  text = examples.any_sky_with_place()
    .replace("month Short 9\nmonth Very Long 31", "hours {hours}\n{months}")
    .replace("midsummer", "midsummer 1 Long #")
  trace(text)
  sky = description.parse(text)
  (place, year) = (sky.places[0], sim.one_of([1, 1, 2, 3]))
  times = Timeline {
    first: sky.calendar.start_of(year),
    last: sky.calendar.start_of(year + 1 + Sim.below(2)) - 1,
    stride: 20,
  }

  found = sighting.find(sky, watch.all_in(sky), times, place)
  var usual = List<u8>(), local = List<u8>()
  almanac.write(Edition(sky, times, :at(place)), found, piece => usual.extend(piece))
  almanac.write(Edition(sky, times, :local(place)), found, piece => local.extend(piece))
  expect lines_of(local.utf8_lossy())
    == converted(usual.utf8_lossy(), times, place.offset, hours * 60)
}
