// The home world's calendar. Time is counted in its minutes, 60 to each of its hours, from the
// first midnight of year 1 at longitude 0.

// Together, these limits keep every minute under 2^53, so that an F64 holds it exactly.
pub const max_year = 1_000_000
pub const max_days_in_year = 100_000
pub const max_hours_in_day = 1000
pub const max_minute = max_year * (max_days_in_year + 1) * max_hours_in_day * 60

pub type Year = Int where 1 <= it <= max_year
pub type Days = Int where 1 <= it <= max_days_in_year
pub type Hours = Int where 1 <= it <= max_hours_in_day
pub type Minute = Int where 0 <= it <= max_minute

// How many minutes a clock is ahead of longitude 0's. It's at most half a day, either way.
pub const max_offset = max_hours_in_day * 30
pub type Offset = Int where -max_offset <= it <= max_offset

// A minute on any such clock, which may have run on into the year after the last.
pub type ClockMinute = Int where 0 <= it <= max_minute + max_offset

pub data Month { name: Text, days: Days }

// In each year that's a multiple of `period`, the month at this index has one more day.
pub data Leap { month: Size, period: Year }

pub type Calendar {
  pub readonly hours_in_day: Hours,
  pub readonly months: List<Month>,
  pub readonly leap: Leap?,
  common_days: Days,
}
  claim @common_days == @months.sum(month => month.days)
  claim if @leap is some(leap) { leap.month < @months.size }

// The month is an index into the calendar's months, and the day counts from 1.
pub data Date { year: Int, month: Size, day: Int, minute_of_day: Int }

// What a clock says. One that's behind longitude 0's begins on the eve of year 1, which has no
// date, and so only a minute of the day.
pub type Reading = on(Date) | eve(Int)

pub fn Reading.minute_of_day(self) -> Int {
  match self {
    :on(date) => date.minute_of_day
    :eve(minute) => minute
  }
}

// Returns none if the year would be empty or too long.
pub fn Calendar.of(hours_in_day: Hours, take months: List<Month>, leap: Leap?) -> Calendar? {
  require if leap is some(rule) { rule.month < months.size }

  common_days = try Days.of(months.sum(month => month.days))
  Calendar { hours_in_day, months, leap, common_days }
}

pub fn Calendar.minutes_in_day(self) -> Int { @hours_in_day * 60 }

// Returns the first minute of a year, which may be the one after the last.
pub fn Calendar.start_of(self, year: Int) -> Minute {
  require 1 <= year <= max_year + 1

  claim result == @days_before_year(year) * @hours_in_day * 60

  leap_days = if @leap is some(leap) { (year - 1) / leap.period } else { 0 }
  ((year - 1) * @common_days + leap_days) * @minutes_in_day()
}

// Returns the first minute of a day, or none if the month has no such day in that year.
pub fn Calendar.midnight(self, year: Year, month: Size, day: Int) -> Int? {
  require month < @months.size

  spec date = Date { year, month, day, minute_of_day: 0 }
  claim (result is not none) == @has(date)
  claim if result is some(minute) { minute == @minute_of(date) }

  long_month: Size? = if @leap is some(leap) and year % leap.period == 0 {
    leap.month
  } else {
    none
  }

  if not 1 <= day <= @months[month].days + Int(long_month == month) { return none }
  earlier_days =
    @months[..month].sum(earlier => earlier.days) + Int(long_month is some(long) and long < month)
  @start_of(year) + (earlier_days + day - 1) * @minutes_in_day()
}

// Returns what a clock that's `offset` ahead says in one of longitude 0's minutes.
pub fn Calendar.reading(self, minute: Minute, offset: Offset) -> Reading {
  require offset.abs() <= @hours_in_day * 30

  // The date and time exist, and setting the clock back gives this very minute.
  claim match result {
    :on(date) => @has(date) and @minute_of(date) - offset == minute
    :eve(time) => 0 <= time < @hours_in_day * 60 and time - @hours_in_day * 60 - offset == minute
  }

  moved = minute + offset
  if moved < 0 { :eve(moved + @minutes_in_day()) } else { :on(@date(moved)) }
}

pub fn Calendar.date(self, minute: ClockMinute) -> Date {
  // The date exists, and counting up to it from year 1 gives this very minute.
  claim @has(result)
  claim @minute_of(result) == minute

  (year, day_of_year) = @split_years(minute / @minutes_in_day())
  (month, day_of_month) = @split_months(year, day_of_year)
  Date { year, month, day: day_of_month + 1, minute_of_day: minute % @minutes_in_day() }
}

// Returns the year of a day, and how many of that year's days come before it.
fn Calendar.split_years(self, day: ClockMinute) -> (Int, Int) {
  claim result.0 >= 1 and 0 <= result.1 < @days_before_month(result.0, @months.size)
  claim @days_before_year(result.0) + result.1 == day

  leap = @leap else return (day / @common_days + 1, day % @common_days)
  cycle_days = leap.period * @common_days + 1
  day_of_cycle = day % cycle_days

  // A cycle's last year is the long one, so its extra day doesn't begin another.
  years = min(day_of_cycle / @common_days, leap.period - 1)
  (day / cycle_days * leap.period + years + 1, day_of_cycle - years * @common_days)
}

// Returns the month of a day of the year, and how many of that month's days come before it.
fn Calendar.split_months(self, year: Int, day_of_year: Int) -> (Size, Int) {
  proved require year >= 1 and 0 <= day_of_year < @days_before_month(year, @months.size)

  claim result.0 < @months.size and 0 <= result.1 < @days_in_month(year, result.0)
  claim @days_before_month(year, result.0) + result.1 == day_of_year

  var left = day_of_year
  for index, month in @months {
    is_long = @leap is some(leap) and leap.month == index and year % leap.period == 0
    days = month.days + Int(is_long)
    if left < days { return (index, left) }
    left -= days
  }

  panic("a year is as long as its months")
}

// What a date means, for the claims above.

pub spec fn Calendar.has(self, date: Date) -> Bool {
  date.year >= 1
    and date.month < @months.size
    and 1 <= date.day <= @days_in_month(date.year, date.month)
    and 0 <= date.minute_of_day < @hours_in_day * 60
}

pub spec fn Calendar.minute_of(self, date: Date) -> Int {
  days = @days_before_year(date.year) + @days_before_month(date.year, date.month) + date.day - 1
  days * @hours_in_day * 60 + date.minute_of_day
}

spec fn Calendar.days_in_month(self, year: Int, month: Int) -> Int {
  @days_before_month(year, month + 1) - @days_before_month(year, month)
}

spec fn Calendar.days_before_month(self, year: Int, month: Int) -> Int {
  has_leap_day = @leap is some(leap) and year % leap.period == 0 and leap.month < month
  @months[..month].sum(earlier => earlier.days) + Int(has_leap_day)
}

pub spec fn Calendar.days_before_year(self, year: Int) -> Int {
  leap_days = if @leap is some(leap) { (year - 1) / leap.period } else { 0 }
  (year - 1) * @months.sum(month => month.days) + leap_days
}
