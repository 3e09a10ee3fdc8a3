// A quicker way than `Calendar.date` to date many minutes of one year, from a table of its days.
import ./calendar { Calendar, Date, Minute }

// The month is an index into the calendar's months, and the number counts from 1.
data Day { month: Size, number: Int }

pub type Daybook { pub readonly calendar: read Calendar, common: List<Day>, leap: List<Day> }
  claim are_days(@calendar, none, @common)
  claim if @calendar.leap is some(rule) { are_days(@calendar, rule.month, @leap) }

pub fn Daybook.new(calendar: Calendar) -> Daybook {
  claim result.calendar == calendar

  leap = if calendar.leap is some(rule) { list_days(calendar, rule.month) } else { List<Day>() }
  Daybook { calendar, common: list_days(calendar, none), leap }
}

fn list_days(calendar: Calendar, long_month: Size?) -> List<Day> {
  claim are_days(calendar, long_month, result)

  var days = List<Day>()
  for index, month in calendar.months {
    invariant days.size == days_before(calendar, long_month, index)
    invariant every at, day in days { is_day(calendar, long_month, at, day) }

    for before in 0..month.days + Int(long_month == index) {
      days.push(Day { month: index, number: before + 1 })
    }
  }

  days
}

// One year's days, which have the minutes `start..end`.
pub type YearTable {
  pub readonly calendar: read Calendar,
  pub readonly number: Int,
  pub readonly start: Minute,
  pub readonly end: Minute,
  minutes_in_day: Int,
  days: [Day],
}
  claim @number >= 1 and @minutes_in_day == @calendar.hours_in_day * 60
  claim @start == @calendar.days_before_year(@number) * @minutes_in_day
  claim @end == @start + @days.size * @minutes_in_day
  claim are_days(@calendar, long_month_in(@calendar, @number), @days)

pub fn Daybook.year_at(self, minute: Minute) -> YearTable {
  claim result.calendar == @calendar and result.start <= minute < result.end

  number = @calendar.date(minute).year
  is_leap = @calendar.leap is some(rule) and number % rule.period == 0
  days = if is_leap { @leap[..] } else { @common[..] }
  (start, minutes_in_day) = (@calendar.start_of(number), @calendar.minutes_in_day())
  YearTable {
    calendar: @calendar,
    number,
    start,
    end: start + days.size * minutes_in_day,
    minutes_in_day,
    days,
  }
}

pub inline fn YearTable.date(self, minute: Minute) -> Date {
  require @start <= minute < @end

  // The date exists, and counting up to it from year 1 gives this very minute.
  claim @calendar.has(result) and result.year == @number
  claim @calendar.minute_of(result) == minute

  days = (minute - @start) / @minutes_in_day
  day = @days[days]
  Date {
    year: @number,
    month: day.month,
    day: day.number,
    minute_of_day: minute - @start - days * @minutes_in_day,
  }
}

// Returns the date that's some minutes later or earlier, unless that's on another day.
pub inline fn YearTable.on_same_day(self, date: Date, minutes: Int) -> Date? {
  claim (result is not none) == (0 <= date.minute_of_day + minutes < @calendar.hours_in_day * 60)
  claim if @calendar.has(date) and result is some(moved) {
    @calendar.has(moved) and @calendar.minute_of(moved) == @calendar.minute_of(date) + minutes
  }

  minute_of_day = date.minute_of_day + minutes
  if 0 <= minute_of_day < @minutes_in_day { Date { ..date, minute_of_day } } else { none }
}

// What a table of days means, for the claims above.

spec fn are_days(calendar: Calendar, long_month: Size?, days: [Day]) -> Bool {
  days.size == days_before(calendar, long_month, calendar.months.size)
    and every at, day in days { is_day(calendar, long_month, at, day) }
}

// That many days of the year come before this one.
spec fn is_day(calendar: Calendar, long_month: Size?, before: Int, day: Day) -> Bool {
  day.month < calendar.months.size
    and day.number >= 1
    and days_before(calendar, long_month, day.month) + day.number - 1 == before
    and before < days_before(calendar, long_month, day.month + 1)
}

spec fn days_before(calendar: Calendar, long_month: Size?, month: Int) -> Int {
  calendar.months[..month].sum(earlier => earlier.days)
    + Int(long_month is some(long) and long < month)
}

spec fn long_month_in(calendar: Calendar, year: Int) -> Size? {
  if calendar.leap is some(rule) and year % rule.period == 0 { rule.month } else { none }
}
