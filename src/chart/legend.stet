// The key to the chart's marks.
import markup
import ../plan { Outcome }
import ./date_marks { arrow }
import ./layout { legend_line_height, margin, text_width }
import ./seasons { shade }

const top = 92

table Entry         | width: Int | caption: Str {
  scores            | 154        | "weather score"
  forbidden         | 28         | "forbidden season"
  route             | 28         | "itinerary"
  slip              | 28         | "room to slip"
  last_departure    | 28         | "last departure this season"
  refused           | 28         | "departure that meets a forbidden season"
  refused_or_missed | 28         | "departure that meets a forbidden season or misses a date"
  from_date         | 20         | "leave (above a row) or arrive (below it) on or after this day"
  by_date           | 20         | "leave (above a row) or arrive (below it) on or before this day"
  nearest           | 28         | "safe departure that comes nearest"
}

fn score_scale() -> List<Html> {
  var cells = List<Html>()
  for score in 0..=10 {
    cells.push("<rect x='{14 * score}' width='14' height='14' fill='{shade(score)}'/>")
    if score % 5 == 0 {
      cells.push("<text class='score key' x='{14 * score + 7}' y='11'>{score}</text>")
    }
  }

  cells
}

fn sample(entry: Entry) -> Html {
  match entry {
    :scores => "{score_scale()}"
    :forbidden => "<rect class='forbidden key' width='28' height='14'/>"
    :route =>
      "<path class='route key' d='M0 7H28'/><circle class='departure key' cx='14' cy='7' r='4.5'/>"
    :slip =>
      "<rect class='slip-area key' width='28' height='14'/><path class='slip key' d='M0 2H28'/>"
    :last_departure => "<path class='last-chance key' d='M0 7H24'/><circle class='last-departure key' cx='24' cy='7' r='3'/>"
    :from_date => "<path class='from-date key' d='{arrow(:earliest, 2.0, 7)}'/>"
    :by_date => "<path class='by-date key' d='{arrow(:latest, 18.0, 7)}'/>"
    :nearest => "<path class='nearest-route key' d='M14 2L24 14'/><circle class='nearest key' cx='14' cy='2' r='4.5'/>"
    :refused | :refused_or_missed => "<path class='refused-route key' d='M14 2L24 14'/><circle class='refused key' cx='14' cy='2' r='3'/>"
  }
}

fn line(entries: [Entry], y: Int) -> Html {
  var keys = List<Html>(), x = margin
  for entry in entries {
    caption: Html = "<text x='{entry.width + 7}' y='11'>{entry.caption}</text>"
    keys.push("<g transform='translate({x} {y})'>{sample(entry)}{caption}</g>")
    x += entry.width + text_width(entry.caption, 12) + 22
  }

  "<g>{keys}</g>\n"
}

// The marks for dates have a second line.
pub fn draw(outcome: Outcome, has_dates: Bool) -> Html {
  var first: List<Entry> = [:scores, :forbidden, :route]
  var second: List<Entry> = [:from_date, :by_date]
  match outcome {
    :complete(_) => first += [:slip, :last_departure]
    :dead_end(blocked) if blocked.nearest is none => first += [:last_departure, :refused]
    :dead_end(_) => {
      first += [:last_departure, :refused_or_missed]
      second.push(:nearest)
    }
  }

  if has_dates {
    "{line(first, top)}{line(second, top + legend_line_height)}"
  } else {
    line(first, top)
  }
}
