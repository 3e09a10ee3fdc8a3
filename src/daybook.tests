import ./calendar { Leap, Month }

test "every day of a common year and of a leap year has the calendar's date" {
  months = [2, 1, 3].map(days => Month { name: "Month", days })
  leap = each(none, Leap { month: 0, period: 1 }, Leap { month: 2, period: 3 })
  calendar = Calendar.of(2, months, leap) else panic("it's a short year")
  book = Daybook(calendar)
  for midnight in 0..calendar.start_of(8) by 120 {
    for minute in [midnight, midnight + 119] {
      expect book.year_at(minute).date(minute) == calendar.date(minute)
    }
  }
}
