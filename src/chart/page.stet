// Puts the chart together as an SVG file.
import markup
import time
import ../plan { Plan }
import ../voyage { Voyage }
import ./date_marks
import ./labels
import ./layout { Layout, margin, px, text_width }
import ./legend
import ./seasons
import ./thread

const style: Html = embed "style.html"
const dates_style: Html = embed "dates_style.html"

// Returns the last day that the chart has to show.
fn last_day_shown(voyage: Voyage, plan: Plan) -> Int {
  match plan.outcome {
    :complete(slips) => {
      var last = voyage.stay_start(plan.departures, plan.departures.size)
      for row, slip in slips {
        last = max(last, plan.departures[row] + slip.days + voyage.passages[row].days)
      }

      last
    }
    :dead_end(blocked) => {
      latest = blocked.refused.last() else panic("every stay ends on some day")
      latest + voyage.passages[blocked.index].days
    }
  }
}

pub fn svg(voyage: Voyage, plan: Plan) -> Text {
  summary = labels.summary(voyage, plan)
  rows = labels.for_rows(voyage, plan)
  label_width =
    rows.flat_map(lines => lines.map(line => line.width())).max() else panic("every row has a name")
  last_day = last_day_shown(voyage, plan)

  // An arrow on the first day points out of the months, toward the words.
  clearance = 12 + if voyage.has_dates() { date_marks.arrow_length } else { 0 }
  layout = Layout.covering(
    voyage.start,
    time.Date.from_day_number(last_day),
    margin + label_width + clearance,
    voyage,
  )

  var parts: List<Html> = [
    legend.draw(plan.outcome, voyage.has_dates()),
    seasons.calendar(layout, rows.size),
  ]
  for row, passage in voyage.passages {
    parts.push(labels.draw(layout, rows[row], row))
    parts.push(seasons.band(layout, passage, row))
    departure = plan.departures.get(row) else continue
    parts.push(thread.last_chance(layout, passage, departure, row))
    if plan.outcome is :complete(slips) {
      parts.push(thread.slip_area(layout, passage, departure, slips[row], row))
    }
  }

  if plan.outcome is :dead_end(blocked) {
    passage = voyage.passages[blocked.index]
    parts.push(thread.dead_end(layout, passage, blocked.refused, blocked.index))
    if blocked.nearest is some(miss) {
      parts.push(thread.nearest(layout, passage, miss.departure, blocked.index))
    }
  }

  // Scores and dates go on top, since any line may cross a score, and a date may be on the route.
  parts.push(thread.route(layout, voyage, plan.departures))
  for row, passage in voyage.passages {
    parts.push(seasons.score_numbers(layout, passage, row))
    parts.push(date_marks.draw(layout, passage, row))
    if plan.outcome is :dead_end(blocked) and row > blocked.index {
      parts.push(thread.veil(layout, row))
    }
  }

  heading_width = max(text_width(voyage.title, 30), text_width(summary.text, 15))
  width = px(max(layout.right(), F64(margin + heading_width)) + F64(2 * margin))
  height = layout.row_top(rows.size) + 2 * margin
  styles: List<Html> = if voyage.has_dates() { [style, dates_style] } else { [style] }
  page: Html = """
    <svg xmlns="http://www.w3.org/2000/svg" width="{width}" height="{height}" viewBox="0 0 {width} {height}">
    <title>{voyage.title}</title>
    {styles}<rect class='paper' width='100%' height='100%'/>
    <text class='title' x='{margin}' y='48'>{voyage.title}</text>
    <text class='{summary.style}' x='{margin}' y='72'>{summary.text}</text>
    {parts}</svg>

    """
  page.xml()
}
