// Puts the chart together as an SVG file.
import markup
import time
import ../planner { Itinerary }
import ../voyage { Voyage }
import ./layout { Layout, band_top, margin, px, text_width }
import ./seasons

const style: Html = embed "style.html"

pub fn svg(voyage: Voyage, itinerary: Itinerary) -> Text {
  last_day = voyage.stay_start(itinerary.departures, itinerary.departures.size)
  label_width = voyage.passages.map(passage => text_width(passage.name, 15)).max() else 0
  layout =
    Layout.covering(voyage.start, time.Date.from_day_number(last_day), 2 * margin + label_width)

  var parts: List<Html> = [seasons.calendar(layout, voyage.passages.size)]
  for row, passage in voyage.passages {
    parts.push("<text class='name' x='{margin}' y='{band_top(row) + 4}'>{passage.name}</text>")
    parts.push(seasons.band(layout, passage, row))
  }

  width = px(max(layout.right(), F64(margin + text_width(voyage.title, 30))) + F64(margin))
  height = band_top(voyage.passages.size) + 2 * margin
  page: Html = """
    <svg xmlns="http://www.w3.org/2000/svg" width="{width}" height="{height}" viewBox="0 0 {width} {height}">
    <title>{voyage.title}</title>
    {style}<rect class='paper' width='100%' height='100%'/>
    <text class='title' x='{margin}' y='48'>{voyage.title}</text>
    {parts}</svg>

    """
  page.xml()
}
