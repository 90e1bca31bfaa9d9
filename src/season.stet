// Seasons: stretches of the calendar that come back every year.
import time

const leap_year = 2000

// A day of any year. February 29 is one, although most years skip it.
pub data MonthDay { month: time.Month, day: time.Day }
  where day <= time.days_in_month(leap_year, month)

// Both ends belong to the season. If `last` is before `first`, it wraps around the new year.
pub data Season { first: MonthDay, last: MonthDay, name: Text = "" }

// Returns none if no year has such a day.
pub fn month_day(month: time.Month, day: Int) -> MonthDay? {
  if 1 <= day <= time.days_in_month(leap_year, month) { MonthDay { month, day } } else { none }
}

pub fn end_of_month(month: time.Month) -> MonthDay {
  MonthDay { month, day: time.days_in_month(leap_year, month) }
}

// How far forward it is from one day to another, on a dial of twelve months with 31 places each.
pub spec fn distance(from: MonthDay, month: Int, day: Int) -> Int {
  ((month - from.month) * 31 + day - from.day).floor_mod(12 * 31)
}

// Going forward from the season's first day, the date comes no later than its last. This needs no
// special case for the new year, so it doesn't share one with the code.
pub spec fn is_in_season(season: Season, date: time.Date) -> Bool {
  distance(season.first, date.month, date.day)
    <= distance(season.first, season.last.month, season.last.day)
}

pub fn Season.covers(self, date: time.Date) -> Bool {
  claim result == is_in_season(self, date)

  first = (@first.month, @first.day)
  last = (@last.month, @last.day)
  today = (date.month, date.day)
  if first <= last { first <= today and today <= last } else { first <= today or today <= last }
}

// Reports whether the season has every day from the start of one month to the end of the other.
pub fn Season.covers_months(self, from: time.Month, to: time.Month) -> Bool {
  months = Season { first: MonthDay { month: from, day: 1 }, last: end_of_month(to) }
  first = time.Date { year: leap_year, month: 1, day: 1 }
  last = time.Date { year: leap_year, month: 12, day: 31 }
  first.through(last).all(date => @covers(date) or not months.covers(date))
}
