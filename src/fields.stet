// Reads the value on one line of a voyage file. Each function returns none for a malformed one.
import time
import unicode
import ./promise { Bound, Event, Promise }
import ./season { MonthDay, Season, end_of_month, month_day }
import ./voyage { SailingDays, Score, Stay, Weeks }

// Reads "10 days".
pub fn sailing_days(text: Str) -> SailingDays? {
  [number, "day" | "days"] = unicode.words(text) else return none
  SailingDays.of(try number.parse_digits(10))
}

// Reads "2 to 6 weeks", or "3 weeks" for exactly that many.
pub fn stay(text: Str) -> Stay? {
  (shortest, longest) = match unicode.words(text) {
    [exact, "week" | "weeks"] => (exact, exact)
    [low, "to", high, "week" | "weeks"] => (low, high)
    else => return none
  }

  min_weeks = try Weeks.of(try shortest.parse_digits(10))
  max_weeks = try Weeks.of(try longest.parse_digits(10))
  if min_weeks <= max_weeks { Stay { min_weeks, max_weeks } } else { none }
}

// Reads twelve scores.
pub fn scores(text: Str) -> [Score; 12]? {
  words = unicode.words(text)
  if words.size != 12 { return none }
  var by_month: [Score; 12] = [0; 12]
  for month, word in words { by_month[month] = try Score.of(try word.parse_digits(10)) }

  by_month
}

// Reads "Nov 15 to Apr 10: cyclones". The name is optional, and a month with no day counts whole.
pub fn forbidden_season(text: Str) -> Season? {
  (dates, name) = text.cut(':')
  [from, to] = unicode.words(dates).split_where(word => word == "to") else return none
  first = try day_of_year(from, month => MonthDay { month, day: 1 })
  last = try season_end(to)
  Season { first, last, name: unicode.trim(name else "") }
}

// Reads "by 2027-10-10: family flies in". The name is optional.
pub fn promise(event: Event, text: Str) -> Promise? {
  (when, name) = text.cut(':')
  [word, written] = unicode.words(when) else return none
  bound = try Bound.all.first_where(bound => bound.word == word)
  date = try time.Date.parse(written)
  Promise { event, bound, day: date.day_number(), name: unicode.trim(name else "") }
}

// Reads the last day of a season from the words after its `to`.
pub fn season_end(words: [Str]) -> MonthDay? { day_of_year(words, month => end_of_month(month)) }

fn day_of_year(words: [Str], when_no_day: fn(time.Month) -> MonthDay) -> MonthDay? {
  match words {
    [month] => when_no_day(try month_named(month))
    [month, day] => month_day(try month_named(month), try Int.of(try day.parse_digits(10)))
    else => none
  }
}

// Accepts the full name or its first three letters, in either case.
fn month_named(word: Str) -> time.Month? {
  index = try time.month_names.find_where(name => {
    word.equals_no_case_ascii(name) or word.equals_no_case_ascii(name.first_bytes(3))
  })

  index + 1
}
