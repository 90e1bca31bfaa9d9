// The chart's words: its summary, and the lines beside each band.
import markup
import time
import ../plan { Plan }
import ../planner { DeadEnd }
import ../promise { Promise }
import ../slip { Slip, last_departure }
import ../voyage { Passage, Voyage }
import ./layout { Layout, line_height, margin, text_width }
import ./seasons { month_name }

// `style` is a class in style.html or dates_style.html.
pub data Label { text: Text, style: Text = "detail" }

// Names get more than their font's size, since they may be all wide letters or digits.
pub fn Label.width(self) -> Int {
  text_width(@text, if @style is "name" | "promise" { 15 } else { 12 })
}

fn date_text(day: Int) -> Text {
  date = time.Date.from_day_number(day)
  "{date.day} {month_name(date.month)} {date.year}"
}

fn promise_text(promise: Promise) -> Text { "{promise.kind()} {date_text(promise.day)}" }

fn average(total: Int, days: Int) -> Text { (F64(total) / F64(days)).to_fixed(1) }

pub fn summary(voyage: Voyage, plan: Plan) -> Label {
  if plan.outcome is :dead_end(blocked) {
    name = voyage.passages[blocked.index].name
    text = "No itinerary: passage {blocked.index + 1}, {name}, can’t be reached."
    return Label { text, style: "summary trouble" }
  }

  days = voyage.passages.sum(passage => passage.days)
  first = date_text(plan.departures[0])
  last = date_text(voyage.stay_start(plan.departures, plan.departures.size))
  var score = "total score {plan.total.with_commas()}, or {average(plan.total, days)} a day"
  if planner.total_without_dates(voyage) is some(free) {
    score += " · {free.with_commas()} without the dates"
  }

  Label {
    text: "{first} to {last} · {days.with_noun("day", "days")} at sea · {score}",
    style: "summary",
  }
}

fn sailing(passage: Passage, departure: Int) -> Label {
  dates = "{date_text(departure)} to {date_text(departure + passage.days)}"
  score = average(passage.score(departure), passage.days)
  Label { text: "{dates} · {passage.days.with_noun("day", "days")} · score {score}" }
}

fn length(slip: Slip) -> Text {
  (weeks, days) = (slip.weeks().with_noun("week"), slip.odd_days().with_noun("day"))
  if slip.weeks() == 0 { days } else if slip.odd_days() == 0 { weeks } else { "{weeks} {days}" }
}

fn slipping(voyage: Voyage, slip: Slip, departure: Int, row: Int) -> Label {
  limit = match slip.limit {
    :longest_stay => "stay limit"
    :season_of(index) if index == row => "season closes"
    :season_of(index) => "season of passage {index + 1}"
    :date_of(index, promise_index) => {
      promised = promise_text(voyage.passages[index].promises[promise_index])
      if index == row { promised } else { "passage {index + 1}: {promised}" }
    }
  }

  if slip.days == 0 {
    return Label { text: "Can’t slip a day ({limit})", style: "tight" }
  }

  Label {
    text: "Can slip {length(slip)}, to {date_text(departure + slip.days)} ({limit})",
    style: if slip.weeks() == 0 { "tight" } else { "slack" },
  }
}

fn season_end(passage: Passage, departure: Int) -> Label {
  last = last_departure(passage, departure) else return Label { text: "No forbidden season ahead" }
  Label { text: "Last departure this season: {date_text(last)}" }
}

// The days are whole weeks apart, and an earlier passage's season can leave gaps among them.
fn readiness(refused: [Int]) -> Text {
  (first, last) = (refused[0], refused[refused.size - 1])
  if refused.size == 1 { return "Ready only on {date_text(first)}" }
  weeks = (last - first) / 7 + 1
  dates = "from {date_text(first)} to {date_text(last)}"
  if refused.size == weeks { return "Ready {dates}" }
  "Ready in {refused.size} of the {weeks} weeks {dates}"
}

fn dead_end(blocked: DeadEnd) -> List<Label> {
  reason: Text = match blocked.nearest {
    some(miss) => "Misses its dates by {miss.days.with_noun("day")} at best, leaving {date_text(miss.departure)}"
    none => "Every departure meets a forbidden season"
  }

  [
    Label { text: "Can’t be reached", style: "trouble" },
    Label { text: readiness(blocked.refused) },
    Label { text: reason },
  ]
}

pub fn promise_line(promise: Promise) -> Text {
  name = if promise.name.is_empty() { "" } else { ": {promise.name}" }
  "Must {promise_text(promise)}{name}"
}

// Returns the lines beside each band.
pub fn for_rows(voyage: Voyage, plan: Plan) -> List<List<Label>> {
  var rows = List<List<Label>>()
  for row, passage in voyage.passages {
    var lines: List<Label> = [Label { text: "{row + 1}. {passage.name}", style: "name" }]
    if plan.departures.get(row) is some(departure) {
      lines.push(sailing(passage, departure))
      if plan.outcome is :complete(slips) {
        lines.push(slipping(voyage, slips[row], departure, row))
      }

      lines.push(season_end(passage, departure))
    } else if plan.outcome is :dead_end(blocked) and row == blocked.index {
      lines.append(dead_end(blocked))
    }

    lines += passage.promises.map(promise => Label {
      text: promise_line(promise),
      style: "promise",
    })

    rows.push(lines)
  }

  rows
}

pub fn draw(layout: Layout, lines: [Label], row: Int) -> Html {
  var texts = List<Html>()
  for index, line in lines {
    texts.push(
      "<text class='{line.style}' x='{margin}' y='{layout.band_top(row) + 4 + line_height * index}'>{line.text}</text>"
    )
  }

  "<g>{texts}</g>\n"
}
