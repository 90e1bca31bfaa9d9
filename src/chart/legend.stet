// The key to the chart's marks.
import markup
import ./layout { margin, text_width }
import ./seasons { shade }

const top = 92

table Entry      | width: Int | caption: Str {
  scores         | 154        | "weather score"
  forbidden      | 28         | "forbidden season"
  route          | 28         | "itinerary"
  slip           | 28         | "room to slip"
  last_departure | 28         | "last departure this season"
  refused        | 28         | "departure that meets a forbidden season"
}

fn score_scale() -> List<Html> {
  var cells = List<Html>()
  for score in 0..=10 {
    cells.push("<rect x='{14 * score}' width='14' height='14' fill='{shade(score)}'/>")
    if score % 5 == 0 {
      cells.push("<text class='score key' x='{14 * score + 7}' y='11'>{score}</text>")
    }
  }

  cells
}

fn sample(entry: Entry) -> Html {
  match entry {
    :scores => "{score_scale()}"
    :forbidden => "<rect class='forbidden key' width='28' height='14'/>"
    :route =>
      "<path class='route key' d='M0 7H28'/><circle class='departure key' cx='14' cy='7' r='4.5'/>"
    :slip =>
      "<rect class='slip-area key' width='28' height='14'/><path class='slip key' d='M0 2H28'/>"
    :last_departure => "<path class='last-chance key' d='M0 7H24'/><circle class='last-departure key' cx='24' cy='7' r='3'/>"
    :refused => "<path class='refused-route key' d='M14 2L24 14'/><circle class='refused key' cx='14' cy='2' r='3'/>"
  }
}

// Only a complete itinerary has slips, and only an incomplete one has refused departures.
pub fn draw(is_complete: Bool) -> Html {
  unused: Entry = if is_complete { :refused } else { :slip }
  var entries = List<Html>(), x = margin
  for entry in Entry.all {
    if entry == unused { continue }
    caption: Html = "<text x='{entry.width + 7}' y='11'>{entry.caption}</text>"
    entries.push("<g transform='translate({x} {top})'>{sample(entry)}{caption}</g>")
    x += entry.width + text_width(entry.caption, 12) + 22
  }

  "<g>{entries}</g>\n"
}
