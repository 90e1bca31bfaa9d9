// The plan as text, with a line for each passage.
import time
import ./plan { Plan }
import ./planner { DeadEnd }
import ./slip { Limit, Slip }
import ./voyage { Voyage }

fn date(day: Int) -> time.Date { time.Date.from_day_number(day) }

// Unlike `with_noun`, this puts no commas in the number.
fn counted(count: Int, unit: Str) -> Text { "{count} {unit}{if count == 1 { "" } else { "s" }}" }

fn sailing(voyage: Voyage, departures: [Int], index: Size) -> Text {
  passage = voyage.passages[index]
  stay = counted(voyage.stay_weeks(departures, index), "week")
  (leaves, arrives) = (date(departures[index]), date(departures[index] + passage.days))
  "{index + 1}. {passage.name}: stay {stay}, leave {leaves}, arrive {arrives}"
}

fn length(slip: Slip) -> Text {
  weeks = counted(slip.weeks(), "week")
  if slip.odd_days() == 0 { weeks } else { "{weeks} {counted(slip.odd_days(), "day")}" }
}

fn reason(voyage: Voyage, limit: Limit) -> Text {
  match limit {
    :longest_stay => "stay limit"
    :season_of(index) => "passage {index + 1}: season"
    :date_of(index, promise_index) => {
      promise = voyage.passages[index].promises[promise_index]
      "passage {index + 1}: {promise.kind()} {date(promise.day)}"
    }
  }
}

fn total(voyage: Voyage, plan: Plan) -> Text {
  score = "Total score {plan.total}"
  free = planner.total_without_dates(voyage) else return score
  "{score} ({free} without the dates)"
}

fn dead_end(blocked: DeadEnd) -> Text {
  lead = "No itinerary: passage {blocked.index + 1}"
  miss = blocked.nearest else return "{lead} always meets a forbidden season"
  "{lead} misses its dates by {counted(miss.days, "day")} at best, leaving {date(miss.departure)}"
}

pub fn text(voyage: Voyage, plan: Plan) -> Text {
  var lines = List.filled_by(plan.departures.size, index => sailing(voyage, plan.departures, index))
  match plan.outcome {
    :complete(slips) => {
      for index, slip in slips {
        lines[index] += ", slip {length(slip)} ({reason(voyage, slip.limit)})"
      }

      lines.push(total(voyage, plan))
    }
    :dead_end(blocked) => lines.push(dead_end(blocked))
  }

  lines.join("\n") + "\n"
}
