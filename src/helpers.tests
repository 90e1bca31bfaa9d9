// Short ways to write the values that tests need.
import time
import ./season { MonthDay, Season }

pub fn date(text: Str) -> time.Date { time.Date.parse(text) else panic("that isn't a date") }

// Takes days such as "11-01".
pub fn between(first: Str, last: Str) -> Season {
  Season { first: day_of_year(first), last: day_of_year(last) }
}

fn day_of_year(text: Str) -> MonthDay {
  parsed = date("2000-{text}")
  MonthDay { month: parsed.month, day: parsed.day }
}
