// Charts generated voyages, reads each chart back, and compares all that's on it with the model.
import random
import time
import ../model { Model, long_voyage, random_voyage }
import ../planner { Itinerary }
import ../voyage { Voyage }
import ./page
import ./reader { Chart }

data Charted { voyage: Voyage, itinerary: Itinerary, model: Model, chart: Chart }

// The short voyages are often ones that can't be finished.
fn charted(seed: u64) -> Charted {
  var rng = random.new(seed)
  voyage = if rng.below(4) == 0 { long_voyage(edit rng).0 } else { random_voyage(edit rng) }
  itinerary = planner.best_itinerary(voyage)
  Charted { voyage, itinerary, model: Model(voyage), chart: Chart(page.svg(voyage, itinerary)) }
}

fn Charted.is_complete(self) -> Bool { @itinerary.departures.size == @voyage.passages.size }

// Returns the day of the latest arrival, after any slip or refused departure.
fn Charted.last_arrival(self) -> Int {
  planned = @itinerary.departures
  if @itinerary.refused.max() is some(day) { return day + @voyage.passages[planned.size].days }
  var last = planned[0]
  for row, slip in @model.slips(planned) {
    last = max(last, planned[row] + 7 * slip.weeks + @voyage.passages[row].days)
  }

  last
}

test "the headings run from the start to two months past the last arrival" (seed: u64) {
  drawn = charted(seed)
  chart = drawn.chart
  first = drawn.voyage.start.year_month()
  needed = first.months_until(time.Date.from_day_number(drawn.last_arrival()).year_month()) + 1
  expect chart.months.map(month => first.months_until(month))
    == List.filled_by(max(needed + 2, 12), count => count)
  expect chart.headings(:above(chart.bands.size)) == chart.months
}

test "each row has its own passage's shade and score under each month" (seed: u64) {
  Charted { voyage, chart, .. } = charted(seed)
  shades = chart.scale().map(swatch => swatch.attribute("fill"))
  cells = chart.all("cell")
  numbers = chart.all("score")
  expect cells.size == voyage.passages.size * chart.months.size and numbers.size == cells.size
  for row, passage in voyage.passages {
    for column, month in chart.months {
      score = passage.scores[month.month - 1]
      cell = cells[row * chart.months.size + column]
      expect chart.row_of(cell) == row
      expect chart.days_under(cell)
        == (month.first_day().day_number(), month.last_day().day_number())
      expect shades.find(cell.attribute("fill")) == score

      number = numbers[row * chart.months.size + column]
      expect chart.level(number.number("y")) == :inside(row)
      expect chart.column(number.number("x")) == column and number.text == "{score}"
    }
  }
}

test "the legend's numbers are on their own shades" {
  chart = charted(0).chart
  scale = chart.scale()
  expect scale.size == 11
  expect chart.all("score key").map(number => {
    (number.text, scale.find_last_where(swatch => swatch.number("x") < number.number("x")))
  }) == [("0", some(0)), ("5", some(5)), ("10", some(10))]
}

test "each row is hatched on just its own passage's forbidden days" (seed: u64) {
  Charted { voyage, model, chart, .. } = charted(seed)
  first = chart.months[0].first_day().day_number()
  last = chart.months[chart.months.size - 1].last_day().day_number()
  var hatched = List.filled(voyage.passages.size, List<Int>())
  for hatching in chart.all("forbidden") {
    row = chart.row_of(hatching)
    (from, to) = chart.days_under(hatching)
    for day in from..=to { hatched[row].push(day) }

    names = model.season_names(row, from, to)
    expect hatching.text.split_text(", ").map(name => copy name).sorted()
      == if names.is_empty() { ["forbidden"] } else { names.sorted() }
  }

  for row, days in hatched {
    expect days == List
      .filled_by(last + 1 - first, at => first + at)
      .filter(day => not model.is_open(row, day, day))
  }
}
