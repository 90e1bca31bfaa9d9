// Short ways to write the values that tests need.
import time
import ./promise { Bound, Event, Promise }
import ./season { MonthDay, Season }
import ./voyage { Passage, SailingDays, Score, Stay, Voyage, Weeks }

pub fn date(text: Str) -> time.Date { time.Date.parse(text) else panic("that isn't a date") }

pub fn day(text: Str) -> Int { date(text).day_number() }

// Takes days such as "11-01".
pub fn between(first: Str, last: Str) -> Season {
  Season { first: day_of_year(first), last: day_of_year(last) }
}

fn day_of_year(text: Str) -> MonthDay {
  parsed = date("2000-{text}")
  MonthDay { month: parsed.month, day: parsed.day }
}

pub fn promised(event: Event, bound: Bound, text: Str, name: Str = "") -> Promise {
  Promise { event, bound, day: day(text), name }
}

pub fn passage(
  min_weeks: Weeks,
  max_weeks: Weeks,
  days: SailingDays,
  scores: [Score; 12] = [5; 12],
  forbidden: [Season] = [],
  promises: [Promise] = [],
) -> Passage {
  Passage { name: "A to B", stay: Stay { min_weeks, max_weeks }, days, scores, forbidden, promises }
}

pub fn voyage_from(start: Str, passages: [Passage]) -> Voyage {
  Voyage { title: "Test", start: date(start), passages }
}

pub fn file_text(trip: Voyage) -> Text {
  var text = "title {trip.title}\nstart {trip.start}\n"
  for leg in trip.passages {
    text += "passage {leg.name}\nsail {leg.days} days\n"
    for season in leg.forbidden {
      ends = [season.first, season.last].map(end => "{time.month_names[end.month - 1]} {end.day}")
      name = if season.name.is_empty() { "" } else { ": {season.name}" }
      text += "avoid {ends.join(" to ")}{name}\n"
    }

    for promise in leg.promises {
      bound = if promise.bound == :earliest { "from" } else { "by" }
      name = if promise.name.is_empty() { "" } else { ": {promise.name}" }
      text += "{promise.event.name} {bound} {time.Date.from_day_number(promise.day)}{name}\n"
    }

    text += "stay {leg.stay.min_weeks} to {leg.stay.max_weeks} weeks\n"
    text += "scores {leg.scores.map(score => "{score}").join(" ")}\n"
  }

  text
}
