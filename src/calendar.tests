type Few = Int where 1 <= it <= 4

fn calendar_of(hours: Hours, lengths: [Days], leap: Leap?) -> Calendar? {
  Calendar.of(hours, lengths.map(days => Month { name: "Month", days }), leap)
}

test "dates agree with tearing off one day at a time" (
  hours: Few,
  lengths: (Few, Few, Few),
  rule: (Few, Few)?,
) {
  months: List<Days> = [lengths.0, lengths.1, lengths.2]
  leap = rule.map(((month, period)) => Leap { month: month % 3, period })
  calendar = calendar_of(hours, months, leap) else panic("it's a short year")
  var midnight = 0
  for year in 1..=9 {
    expect calendar.start_of(year) == midnight
    for month, days in months {
      is_long = leap is some(given) and given.month == month and year % given.period == 0
      for day in 1..=days + Int(is_long) {
        expect calendar.date(midnight) == Date { year, month, day, minute_of_day: 0 }
        midnight += hours * 60
        expect calendar.date(midnight - 1)
          == Date { year, month, day, minute_of_day: hours * 60 - 1 }
      }
    }
  }
}

test "the longest calendar reaches its last minute, which is an exact F64" {
  calendar = calendar_of(1000, [100_000], Leap { month: 0, period: 1 }) else panic("it's allowed")
  expect calendar.start_of(max_year + 1) == max_minute and max_minute < 1 << 53
  expect calendar.date(max_minute - 1)
    == Date { year: max_year, month: 0, day: 100_001, minute_of_day: 59_999 }
}

test "another clock begins its days and years at its own midnight" {
  calendar = calendar_of(24, [2, 3], Leap { month: 1, period: 2 }) else panic("it's a short year")
  offset = each(-720, -332, 0, 40, 720)
  midnight = calendar.start_of(3) - offset
  expect calendar.reading(midnight, offset)
    == :on(Date { year: 3, month: 0, day: 1, minute_of_day: 0 })
  expect calendar.reading(midnight - 1, offset)
    == :on(Date { year: 2, month: 1, day: 4, minute_of_day: 1439 })
}

test "a clock that's behind begins on the eve of year 1" {
  calendar = calendar_of(24, [20], none) else panic("it's a short year")
  expect [0, 119, 120].map(minute => calendar.reading(minute, -120))
    == [:eve(1320), :eve(1439), :on(Date { year: 1, month: 0, day: 1, minute_of_day: 0 })]
}

test "a clock that's ahead runs past the longest calendar's last minute" {
  calendar = calendar_of(1000, [100_000], Leap { month: 0, period: 1 }) else panic("it's allowed")
  expect calendar.reading(max_minute - 1, max_offset)
    == :on(Date { year: max_year + 1, month: 0, day: 1, minute_of_day: 29_999 })
}

expect calendar_of(24, [], none) is none
expect calendar_of(24, [100_000, 1], none) is none
