// Reads the value on one line of a voyage file. Each function returns none for a malformed one.
import time
import unicode
import ./promise { Bound, Event, Promise }
import ./season { MonthDay, Season, end_of_month, month_day }
import ./voyage { SailingDays, Score, Stay, Weeks }

// Reads "10 days".
pub fn sailing_days(text: Str) -> SailingDays? {
  [number, "day" | "days"] = unicode.words(text) else return none
  SailingDays.of(try number.parse_digits(10))
}

// Reads "2 to 6 weeks", or "3 weeks" for exactly that many.
pub fn stay(text: Str) -> Stay? {
  (shortest, longest) = match unicode.words(text) {
    [exact, "week" | "weeks"] => (exact, exact)
    [low, "to", high, "week" | "weeks"] => (low, high)
    else => return none
  }

  min_weeks = try Weeks.of(try shortest.parse_digits(10))
  max_weeks = try Weeks.of(try longest.parse_digits(10))
  if min_weeks <= max_weeks { Stay { min_weeks, max_weeks } } else { none }
}

// Reads twelve scores.
pub fn scores(text: Str) -> [Score; 12]? {
  words = unicode.words(text)
  if words.size != 12 { return none }
  var by_month: [Score; 12] = [0; 12]
  for month, word in words { by_month[month] = try Score.of(try word.parse_digits(10)) }

  by_month
}

// Reads "Nov 15 to Apr 10: cyclones". The name is optional, and a month with no day counts whole.
pub fn forbidden_season(text: Str) -> Season? {
  (dates, name) = text.cut(':')
  [from, to] = unicode.words(dates).split_where(word => word == "to") else return none
  first = try day_of_year(from, month => MonthDay { month, day: 1 })
  last = try day_of_year(to, month => end_of_month(month))
  Season { first, last, name: unicode.trim(name else "") }
}

// Reads "by 2027-10-10: family flies in". The name is optional.
pub fn promise(event: Event, text: Str) -> Promise? {
  (when, name) = text.cut(':')
  [word, written] = unicode.words(when) else return none
  bound = try Bound.all.first_where(bound => bound.word == word)
  date = try time.Date.parse(written)
  Promise { event, bound, day: date.day_number(), name: unicode.trim(name else "") }
}

// A season's or a date's name can have one number, of up to four digits, and no colon. That leaves
// no room for most limits, however they're spelled.
pub fn is_simple_name(name: Str) -> Bool {
  numbers = unicode.split_where(name, c => not c.is_digit()).filter(digits => not digits.is_empty())
  numbers.size <= 1 and numbers.all(digits => digits.size <= 4) and not name.has(':')
}

// Reports whether a season's name goes on to another season, as in "gales, Jun to Nov". Months that
// it already avoids are just a remark, as in "Nov to Mar: gales, worst Dec to Jan".
pub fn has_another_season(season: Season) -> Bool {
  months = months_mentioned(season.name)
  for at in 1..months.size {
    (from, to) = (months[at - 1], months[at])

    // From a month to itself may be most of a year, as Jun 20 to Jun 10 is.
    if from == to or not season.covers_months(from, to) { return true }
  }

  has_named_season(season.name)
}

// Finds the end of a season and its colon, as in "gales, Jnu to Nov: ice", however it begins.
fn has_named_season(name: Str) -> Bool {
  (before_colon, some(_)) = name.cut_last(':') else return false
  before_colon.split(':').any(part => {
    unicode.words(part).split_where(word => word == "to") is [_, .., last]
      and day_of_year(last, month => end_of_month(month)) is not none
  })
}

// Reports whether a passage's or a date's name goes on to a season, as in "Out, avoid Jun to Nov".
pub fn has_avoid_line(name: Str) -> Bool {
  name.lower_ascii().cut_text("avoid").1 is some(rest) and months_mentioned(rest).size >= 2
}

// This takes more spellings than `month_named` does, since it's looking for mistakes: any word that
// is the first three or more letters of a month.
pub fn month_mentioned(word: Str) -> time.Month? {
  if word.size < 3 { return none }
  index =
    try time.month_names.find_where(name => word.equals_no_case_ascii(name.first_bytes(word.size)))
  index + 1
}

fn months_mentioned(text: Str) -> List<time.Month> {
  unicode.split_where(text, c => not unicode.is_letter(c)).filter_map(word => month_mentioned(word))
}

fn day_of_year(words: [Str], when_no_day: fn(time.Month) -> MonthDay) -> MonthDay? {
  match words {
    [month] => when_no_day(try month_named(month))
    [month, day] => month_day(try month_named(month), try Int.of(try day.parse_digits(10)))
    else => none
  }
}

// Accepts the full name or its first three letters, in either case.
fn month_named(word: Str) -> time.Month? {
  index = try time.month_names.find_where(name => {
    word.equals_no_case_ascii(name) or word.equals_no_case_ascii(name.first_bytes(3))
  })

  index + 1
}
