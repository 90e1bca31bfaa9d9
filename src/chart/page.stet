// Puts the chart together as an SVG file.
import markup
import time
import ../plan { Plan }
import ../voyage { Voyage }
import ./date_marks
import ./labels { Label }
import ./layout { Layout, margin, px, text_width }
import ./legend
import ./seasons
import ./thread

const style: Html = embed "style.html"

// This is a separate sheet so that only a chart with dates carries the styles of their marks.
const dates_style: Html = embed "dates_style.html"

pub fn svg(voyage: Voyage, plan: Plan) -> Text {
  rows = labels.for_rows(voyage, plan)
  layout = lay_out(voyage, plan, rows)
  document(layout, voyage, labels.summary(voyage, plan), layers(layout, voyage, plan, rows)).xml()
}

// The months begin to the right of the widest line of words.
fn lay_out(voyage: Voyage, plan: Plan, rows: [List<Label>]) -> Layout {
  label_width =
    rows.flat_map(lines => lines.map(line => line.width())).max() else panic("every row has a name")

  // An arrow on the first day points out of the months, toward the words.
  clearance = 12 + if voyage.has_dates() { date_marks.arrow_length } else { 0 }
  last = time.Date.from_day_number(last_day_shown(voyage, plan))
  Layout.covering(voyage, last, left: margin + label_width + clearance)
}

// Returns the last day that the chart has to show.
fn last_day_shown(voyage: Voyage, plan: Plan) -> Int {
  match plan.outcome {
    :complete(slips) => {
      var last = voyage.stay_start(plan.departures, plan.departures.size)
      for row, slip in slips {
        last = max(last, plan.departures[row] + slip.days + voyage.passages[row].days)
      }

      last
    }
    :dead_end(blocked) => {
      latest = blocked.refused.last() else panic("every stay ends on some day")
      latest + voyage.passages[blocked.index].days
    }
  }
}

// Returns the chart's parts in the order that they're painted.
fn layers(layout: Layout, voyage: Voyage, plan: Plan, rows: [List<Label>]) -> List<Html> {
  var parts: List<Html> = [
    legend.draw(plan.outcome, voyage.has_dates()),
    seasons.calendar(layout, rows.size),
  ]
  for row, passage in voyage.passages {
    parts.push(labels.draw(layout, rows[row], row))
    parts.push(seasons.band(layout, passage, row))
    departure = plan.departures.get(row) else continue
    parts.push(thread.last_departure(layout, passage, departure, row))
    if plan.outcome is :complete(slips) {
      parts.push(thread.slip_area(layout, passage, departure, slips[row], row))
    }
  }

  if plan.outcome is :dead_end(blocked) {
    passage = voyage.passages[blocked.index]
    parts.push(thread.dead_end(layout, passage, blocked.refused, blocked.index))
    if blocked.nearest is some(miss) {
      parts.push(thread.nearest(layout, passage, miss.departure, blocked.index))
    }
  }

  // Scores and dates go on top, since any line may cross a score, and a date may be on the route.
  parts.push(thread.route(layout, voyage, plan.departures))
  for row, passage in voyage.passages {
    parts.push(seasons.score_numbers(layout, passage, row))
    parts.push(date_marks.draw(layout, passage, row))
    if plan.outcome is :dead_end(blocked) and row > blocked.index {
      parts.push(thread.veil(layout, row))
    }
  }

  parts
}

// Puts the parts on a page under the title and the summary, and makes it large enough for them all.
fn document(layout: Layout, voyage: Voyage, summary: Label, parts: [Html]) -> Html {
  heading_width = max(text_width(voyage.title, 30), text_width(summary.text, 15))
  width = px(max(layout.right(), F64(margin + heading_width)) + F64(2 * margin))
  height = layout.row_top(voyage.passages.size) + 2 * margin
  styles: List<Html> = if voyage.has_dates() { [style, dates_style] } else { [style] }
  """
    <svg xmlns="http://www.w3.org/2000/svg" width="{width}" height="{height}" viewBox="0 0 {width} {height}">
    <title>{voyage.title}</title>
    {styles}<rect class='paper' width='100%' height='100%'/>
    <text class='title' x='{margin}' y='48'>{voyage.title}</text>
    <text class='{summary.style}' x='{margin}' y='72'>{summary.text}</text>
    {parts}</svg>

    """
}
