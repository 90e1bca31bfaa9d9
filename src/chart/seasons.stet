// The chart's background: a calendar, and a band of shaded months for each passage.
import markup
import time
import ../voyage { Passage, Score }
import ./layout { Layout, band_height, gap_height, px, text_width }

// From sand for the worst score to deep water for the best. They also darken steadily, so they can
// be told apart without color.
const shades: [Str; 11] = [
  "#fbf1dc", "#f3efd8", "#e8ecd5", "#dae8d3", "#c8e2d2", "#b4dbd2", "#9dd2d1", "#85c8d0", "#6cbccd",
  "#53afca", "#3aa1c5",
]

pub fn shade(score: Score) -> Str { shades[score] }

pub fn month_name(month: time.Month) -> Str { time.month_names[month - 1].first_bytes(3) }

fn month_edges(layout: Layout, month: time.YearMonth) -> (F64, F64) {
  (layout.edge(month.first_day().day_number()), layout.edge(month.last_day().day_number() + 1))
}

// Names the months above the first band and below the last, with a line at each new year.
pub fn calendar(layout: Layout, rows: Int) -> Html {
  top = layout.row_top(0) - gap_height - 6
  bottom = layout.row_top(rows) + 4
  var marks = List<Html>()
  for month in layout.months() {
    (left, right) = month_edges(layout, month)
    for y in [top, bottom] {
      marks.push(
        "<text class='month' x='{px((left + right) / 2.0)}' y='{y}'>{month_name(month.month)}</text>"
      )
    }

    if month.month == 1 {
      marks.push("<path class='new-year' d='M{px(left)} {top - 28}V{bottom + 20}'/>")
    }

    if month.month == 1 or month == layout.first_month {
      for y in [top - 16, bottom + 18] {
        marks.push("<text class='year' x='{px(left + 2.0)}' y='{y}'>{month.year}</text>")
      }
    }
  }

  "<g>{marks}</g>\n"
}

// A run of forbidden days, with the names of the seasons that make it up.
data Closure { first_day: Int, last_day: Int, names: List<Text> }

fn closures(layout: Layout, passage: Passage) -> List<Closure> {
  var found = List<Closure>()
  for day in layout.first_day()..=layout.last_day() {
    if not passage.forbids(day) { continue }
    if found.last()?.last_day != day - 1 {
      found.push(Closure { first_day: day, last_day: day, names: [] })
    }

    edit closure = found[found.size - 1]
    closure.last_day = day
    date = time.Date.from_day_number(day)
    for season in passage.forbidden {
      if season.covers(date) and not season.name.is_empty() {
        closure.names.push_unique(season.name)
      }
    }
  }

  found
}

// A name that doesn't fit inside the hatching is only shown as its tooltip.
fn hatching(layout: Layout, closure: Closure, top: Int) -> Html {
  left = layout.edge(closure.first_day)
  width = layout.edge(closure.last_day + 1) - left
  name = if closure.names.is_empty() { "forbidden" } else { closure.names.join(", ") }
  caption: Html = if F64(text_width(name, 11) + 6) <= width {
    "<text class='season halo' x='{px(left + width / 2.0)}' y='{top + 24}'>{name}</text>"
  } else {
    ""
  }

  "<rect class='forbidden' x='{px(left)}' y='{top}' width='{px(width)}' height='{band_height}'><title>{name}</title></rect>{caption}"
}

pub fn band(layout: Layout, passage: Passage, row: Int) -> Html {
  top = layout.band_top(row)
  var cells = List<Html>()
  for month in layout.months() {
    (left, right) = month_edges(layout, month)
    fill = shade(passage.scores[month.month - 1])
    cells.push(
      "<rect class='cell' x='{px(left)}' y='{top}' width='{px(right - left)}' height='{band_height}' fill='{fill}'/>"
    )
  }

  hatched = closures(layout, passage).map(closure => hatching(layout, closure, top))
  "<g>{cells}{hatched}</g>\n"
}

// These are apart from the band, so that they can go on top of all that crosses it.
pub fn score_numbers(layout: Layout, passage: Passage, row: Int) -> Html {
  y = layout.band_top(row) + band_height - 5
  var numbers = List<Html>()
  for month in layout.months() {
    (left, right) = month_edges(layout, month)
    score = passage.scores[month.month - 1]
    numbers.push("<text class='score' x='{px((left + right) / 2.0)}' y='{y}'>{score}</text>")
  }

  "<g>{numbers}</g>\n"
}
