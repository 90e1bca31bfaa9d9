// Puts the chart together as an SVG file.
import markup
import time
import ../planner { Itinerary }
import ../voyage { Voyage }
import ./labels
import ./layout { Layout, band_top, margin, px, text_width }
import ./seasons
import ./thread

const style: Html = embed "style.html"

pub fn svg(voyage: Voyage, itinerary: Itinerary) -> Text {
  summary = labels.summary(voyage, itinerary)
  rows = labels.for_rows(voyage, itinerary)
  label_width =
    rows.flat_map(lines => lines.map(line => line.width())).max() else panic("every row has a name")
  last_day = voyage.stay_start(itinerary.departures, itinerary.departures.size)
  layout =
    Layout.covering(voyage.start, time.Date.from_day_number(last_day), margin + label_width + 12)

  var parts: List<Html> = [seasons.calendar(layout, rows.size)]
  for row, passage in voyage.passages {
    parts.push(labels.draw(rows[row], row))
    parts.push(seasons.band(layout, passage, row))
  }

  parts.push(thread.route(layout, voyage, itinerary.departures))

  heading_width = max(text_width(voyage.title, 30), text_width(summary.text, 15))
  width = px(max(layout.right(), F64(margin + heading_width)) + F64(2 * margin))
  height = band_top(rows.size) + 2 * margin
  page: Html = """
    <svg xmlns="http://www.w3.org/2000/svg" width="{width}" height="{height}" viewBox="0 0 {width} {height}">
    <title>{voyage.title}</title>
    {style}<rect class='paper' width='100%' height='100%'/>
    <text class='title' x='{margin}' y='48'>{voyage.title}</text>
    <text class='{summary.style}' x='{margin}' y='72'>{summary.text}</text>
    {parts}</svg>

    """
  page.xml()
}
