// The words say what the model does. They're worded here again, and never by the chart's own code.
import random
import time
import ../../helpers { between }
import ../../model { long_voyage, with_and_without_dates }
import ../../planner
import ../../promise { Promise }
import ../../slip { Slip }
import ../../voyage { Passage, Stay, Voyage }
import ../reader { month_names }
import ./charted { Charted, charted }

fn written(day: Int) -> Text {
  date = time.Date.from_day_number(day)
  "{date.day} {month_names[date.month - 1]} {date.year}"
}

fn counted(count: Int, unit: Str) -> Text { count.with_noun(unit, "{unit}s") }

fn per_day(score: Int, days: Int) -> Text { (F64(score) / F64(days)).to_fixed(1) }

fn promise_words(promise: Promise) -> Text {
  "{promise.event.name} {if promise.bound == :latest { "by" } else { "from" }} {written(promise.day)}"
}

pub fn date_lines(passage: Passage) -> List<Text> {
  passage.promises.map(promise => "Must {promise_words(promise)}: {promise.name}".trim_suffix(": "))
}

fn slip_words(voyage: Voyage, slip: Slip, departure: Int, row: Int) -> Text {
  reason = if slip.limit is :season_of(blamed) {
    if blamed == row { "season closes" } else { "season of passage {blamed + 1}" }
  } else if slip.limit is :date_of(blamed, promise_index) {
    whose = if blamed == row { "" } else { "passage {blamed + 1}: " }
    whose + promise_words(voyage.passages[blamed].promises[promise_index])
  } else {
    "stay limit"
  }

  if slip.days == 0 { return "Can’t slip a day ({reason})" }
  parts = [(slip.days / 7, "week"), (slip.days % 7, "day")].filter(((count, _)) => count > 0)
  length = parts.map(((count, unit)) => counted(count, unit)).join(" ")
  "Can slip {length}, to {written(departure + slip.days)} ({reason})"
}

test "the words beside a planned passage give its dates, its slip and what ends that" (seed: u64) {
  drawn = charted(seed)
  slips = drawn.slips()
  for row, day in drawn.itinerary.departures {
    Passage { name, days, .. } = drawn.voyage.passages[row]
    score = per_day(drawn.model.score(row, day), days)
    var words: List<Text> = [
      "{row + 1}. {name}",
      "{written(day)} to {written(day + days)} · {counted(days, "day")} · score {score}",
    ]
    if drawn.is_complete() { words.push(slip_words(drawn.voyage, slips[row], day, row)) }
    words.push(match drawn.model.last_departure(row, day) {
      some(last) => "Last departure this season: {written(last)}"
      none => "No forbidden season ahead"
    })

    expect drawn.chart.words_beside(row) == words + date_lines(drawn.voyage.passages[row])
  }
}

test "a slip's words are red just if it's less than a week" (seed: u64) {
  drawn = charted(seed)
  for row, slip in drawn.slips() {
    expect drawn.chart.lines_beside(row)[2].attribute("class")
      == if slip.days < 7 { "tight" } else { "slack" }
  }
}

test "each stay is given in weeks, where it ends" (seed: u64) {
  Charted { voyage, itinerary, chart, .. } = charted(seed)
  captions = chart.all("stay")
  expect captions.size == itinerary.departures.size
  var arrival: Int = voyage.start.day_number()
  for row, day in itinerary.departures {
    expect captions[row].text == "{counted((day - arrival) / 7, "week")} in port"
    expect chart.level(captions[row].number("y")) == :above(row)
    expect 0.0 < captions[row].number("x") - chart.all("departure")[row].number("cx") < 10.0
    arrival = day + voyage.passages[row].days
  }
}

// A plain range of dates promises that we were ready in each of its weeks.
fn ready_words(ready: [Int]) -> Text {
  (first, last) = (ready[0], ready[ready.size - 1])
  if first == last { return "Ready only on {written(first)}" }
  var weeks = List<Int>()
  for day in first..=last by 7 { weeks.push(day) }

  range = "from {written(first)} to {written(last)}"
  if weeks.all(day => ready.has(day)) { return "Ready {range}" }
  "Ready in {ready.size} of the {weeks.size} weeks {range}"
}

test "the words give just the weeks in which a long voyage was ready" (seed: u64) {
  var rng = random.new(seed)
  var long = long_voyage(edit rng, with_and_without_dates()).0
  blocked = rng.below(long.passages.size)
  long.passages[blocked].forbidden.push(between("01-01", "12-31"))

  // A short stay can't make up for the weeks that the passage before had to skip.
  stay = long.passages[blocked].stay
  long.passages[blocked].stay = Stay { ..stay, max_weeks: stay.min_weeks + rng.below(4) }
  drawn = Charted(long, planner.best_itinerary(long))
  expect drawn.chart.words_beside(blocked)[2] == ready_words(drawn.model.ready_days(blocked))
}

test "the words sum up the voyage, or name the first passage that can't be reached" (seed: u64) {
  drawn = charted(seed)
  Charted { voyage, model, chart, .. } = drawn
  planned = drawn.itinerary.departures
  summaries = (chart.all("summary") + chart.all("summary trouble")).map(summary => summary.text)
  if drawn.is_complete() {
    last = planned.size - 1
    dates = "{written(planned[0])} to {written(planned[last] + voyage.passages[last].days)}"
    days = voyage.passages.sum(passage => passage.days)
    total = model.total(planned)
    score = "total score {total.with_commas()}, or {per_day(total, days)} a day"
    free = planner.best_itinerary(model.without_dates()).total
    cost = if voyage == model.without_dates() {
      ""
    } else {
      " · {free.with_commas()} without the dates"
    }

    expect summaries == ["{dates} · {counted(days, "day")} at sea · {score}{cost}"]
    return
  }

  var blocked = 0
  while not model.itineraries(blocked + 1).is_empty() { blocked += 1 }
  name = voyage.passages[blocked].name
  expect summaries == ["No itinerary: passage {blocked + 1}, {name}, can’t be reached."]

  expect chart.words_beside(blocked)
    == [
      "{blocked + 1}. {name}",
      "Can’t be reached",
      ready_words(model.ready_days(blocked)),
      match model.nearest(blocked) {
        some(miss) => "Misses its dates by {counted(miss.days, "day")} at best, leaving {written(miss.departure)}"
        none => "Every departure meets a forbidden season"
      },
    ] + date_lines(voyage.passages[blocked])
  for row in blocked + 1..voyage.passages.size {
    later = voyage.passages[row]
    expect chart.words_beside(row) == ["{row + 1}. {later.name}"] + date_lines(later)
  }
}
