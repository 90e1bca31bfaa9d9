// The plan as text, with a line for each passage.
import time
import ./planner { Itinerary }
import ./slip { Limit, Slip }
import ./voyage { Voyage }

fn date(day: Int) -> time.Date { time.Date.from_day_number(day) }

// Unlike `with_noun`, this puts no commas in the number.
fn counted(count: Int, unit: Str) -> Text { "{count} {unit}{if count == 1 { "" } else { "s" }}" }

fn sailing(voyage: Voyage, departures: [Int], index: Size) -> Text {
  passage = voyage.passages[index]
  stay = counted(voyage.stay_weeks(departures, index), "week")
  (leaves, arrives) = (date(departures[index]), date(departures[index] + passage.days))
  "{index + 1}. {passage.name}: stay {stay}, leave {leaves}, arrive {arrives}"
}

fn length(slip: Slip) -> Text {
  weeks = counted(slip.weeks(), "week")
  if slip.odd_days() == 0 { weeks } else { "{weeks} {counted(slip.odd_days(), "day")}" }
}

fn reason(voyage: Voyage, limit: Limit) -> Text {
  match limit {
    :longest_stay => "stay limit"
    :season_of(index) => "passage {index + 1}: season"
    :date_of(index, at) => {
      promise = voyage.passages[index].promises[at]
      "passage {index + 1}: {promise.kind()} {date(promise.day)}"
    }
  }
}

fn total(voyage: Voyage, itinerary: Itinerary) -> Text {
  score = "Total score {itinerary.total}"
  free = planner.total_without_dates(voyage) else return score
  "{score} ({free} without the dates)"
}

fn dead_end(itinerary: Itinerary) -> Text {
  blocked = "No itinerary: passage {itinerary.departures.size + 1}"
  miss = itinerary.nearest else return "{blocked} always meets a forbidden season"
  "{blocked} misses its dates by {counted(miss.days, "day")} at best, leaving {date(miss.departure)}"
}

pub fn text(voyage: Voyage, itinerary: Itinerary) -> Text {
  departures = itinerary.departures
  var lines = List.filled_by(departures.size, index => sailing(voyage, departures, index))
  if departures.size == voyage.passages.size {
    for index, room in slip.slips(voyage, departures) {
      lines[index] += ", slip {length(room)} ({reason(voyage, room.limit)})"
    }

    lines.push(total(voyage, itinerary))
  } else {
    lines.push(dead_end(itinerary))
  }

  lines.join("\n") + "\n"
}
