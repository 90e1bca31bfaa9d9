// The calendar, the legend and each mark are on the right days and rows.
import time
import ../../helpers { between, voyage_from }
import ../../planner
import ../reader { Level, Spot }
import ./charted { Charted, charted, charted_with }
import ./words { date_lines }

// Returns where a sailing on this day begins and ends.
fn Charted.crossing(self, row: Int, departure: Int) -> (Spot, Spot) {
  arrival = departure + @voyage.passages[row].days
  (Spot { day: departure, level: :top(row) }, Spot { day: arrival, level: :bottom(row) })
}

// Returns the day of the latest arrival, after any slip or refused departure.
fn Charted.last_arrival(self) -> Int {
  planned = @itinerary.departures
  if @refused().max() is some(day) { return day + @voyage.passages[planned.size].days }
  var last = planned[0]
  for row, slip in @slips() {
    last = max(last, planned[row] + slip.days + @voyage.passages[row].days)
  }

  last
}

test "the headings run from the start to two months past the last arrival" (seed: u64) {
  drawn = charted(seed)
  chart = drawn.chart
  first = drawn.voyage.start.year_month()
  needed = first.months_until(time.Date.from_day_number(drawn.last_arrival()).year_month()) + 1
  expect chart.months.map(month => first.months_until(month))
    == List.filled_by(max(needed + 2, 12), count => count)
  expect chart.headings(:above(chart.bands.size)) == chart.months
}

test "a line marks each new year" (seed: u64) {
  chart = charted(seed).chart
  expect chart.all("new-year").map(line => chart.day_starting(line.corners()[0].0))
    == chart.months
      .filter(month => month.month == 1)
      .map(month => Int(month.first_day().day_number()))
}

test "each row has its own passage's shade and score under each month" (seed: u64) {
  Charted { voyage, chart, .. } = charted(seed)
  shades = chart.scale().map(swatch => swatch.attribute("fill"))
  cells = chart.all("cell")
  numbers = chart.all("score")
  expect cells.size == voyage.passages.size * chart.months.size and numbers.size == cells.size
  for row, passage in voyage.passages {
    for column, month in chart.months {
      score = passage.scores[month.month - 1]
      cell = cells[row * chart.months.size + column]
      expect chart.row_of(cell) == row
      expect chart.days_under(cell)
        == (month.first_day().day_number(), month.last_day().day_number())
      expect shades.find(cell.attribute("fill")) == score

      number = numbers[row * chart.months.size + column]
      expect chart.level(number.number("y")) == :inside(row)
      expect chart.column(number.number("x")) == column and number.text == "{score}"
    }
  }
}

test "the legend's numbers are on their own shades" {
  chart = charted(0).chart
  scale = chart.scale()
  expect scale.size == 11
  expect chart.all("score key").map(number => {
    (number.text, scale.find_last_where(swatch => swatch.number("x") < number.number("x")))
  }) == [("0", some(0)), ("5", some(5)), ("10", some(10))]
}

test "a better score has a darker shade" {
  lightness = charted(0).chart.scale().map(swatch => {
    rgb = swatch.attribute("fill").trim_prefix("#").parse_digits(16) else panic("it isn't a color")
    3 * (rgb >> 16) + 6 * ((rgb >> 8) & 255) + (rgb & 255)
  })

  for score in 1..=10 { expect lightness[score] < lightness[score - 1] }
}

test "the legend puts each caption beside its own mark" {
  var keys = Set<(Text, Text)>()
  for seed in 0..40 {
    var mark = ""
    for element in charted_with(u64(seed / 2), most_dates: 4 * (seed % 2)).chart.elements {
      class = element.attribute("class")
      if class.ends_with(" key") { mark = class.trim_suffix(" key") }
      if element.tag == "text" and class.is_empty() { keys.add((mark, element.text)) }
    }
  }

  expect keys.keys().sorted() == [
    ("by-date", "leave (above a row) or arrive (below it) on or before this day"),
    ("departure", "itinerary"),
    ("forbidden", "forbidden season"),
    ("from-date", "leave (above a row) or arrive (below it) on or after this day"),
    ("last-departure", "last departure this season"),
    ("nearest", "safe departure that comes nearest"),
    ("refused", "departure that meets a forbidden season"),
    ("refused", "departure that meets a forbidden season or misses a date"),
    ("score", "weather score"),
    ("slip", "room to slip"),
  ]
}

test "each row is hatched on just its own passage's forbidden days" (seed: u64) {
  Charted { voyage, model, chart, .. } = charted(seed)
  var hatched = List.filled(voyage.passages.size, List<Int>())
  for hatching in chart.all("forbidden") {
    row = chart.row_of(hatching)
    (from, to) = chart.days_under(hatching)
    for day in from..=to { hatched[row].push(day) }

    names = model.season_names(row, from, to)
    expect hatching.text.split_text(", ").map(name => copy name).sorted()
      == if names.is_empty() { ["forbidden"] } else { names.sorted() }
  }

  shown = List.filled_by(chart.last_day() + 1 - chart.first_day(), at => chart.first_day() + at)
  for row, days in hatched {
    expect days == shown.filter(day => not model.is_open(row, day, day))
  }
}

test "a season's name is written on its own hatching" (seed: u64) {
  chart = charted(seed).chart
  for caption in chart.all("season halo") {
    expect chart.all("forbidden").any(hatching => {
      hatching.text == caption.text
        and chart.level(caption.number("y")) == :inside(chart.row_of(hatching))
        and 0.0 < caption.number("x") - hatching.number("x") < hatching.number("width")
    })
  }
}

test "the thread crosses each passage's own band, on the planned days" (seed: u64) {
  drawn = charted(seed)
  var route: List<Spot> = [Spot { day: drawn.voyage.start.day_number(), level: :above(0) }]
  var departures = List<Spot>()
  for row, day in drawn.itinerary.departures {
    (leaves, arrives) = drawn.crossing(row, day)
    route += [
      Spot { day, level: :above(row) },
      leaves,
      arrives,
      Spot { ..arrives, level: :above(row + 1) },
    ]
    departures.push(leaves)
  }

  expect drawn.chart.lines("route") == [route] and drawn.chart.lines("route-edge") == [route]
  expect drawn.chart.dots("departure") == departures
  expect drawn.chart.dots("terminus") == [route[0], route[route.size - 1]]
}

test "each amber area runs from the planned sailing to the latest one" (seed: u64) {
  drawn = charted(seed)
  planned = drawn.itinerary.departures
  var areas = List<List<Spot>>(), bars = List<List<Spot>>()
  for row, slip in drawn.slips() {
    if slip.days == 0 { continue }
    (leaves, arrives) = drawn.crossing(row, planned[row])
    (leaves_late, arrives_late) = drawn.crossing(row, planned[row] + slip.days)
    areas.push([leaves, leaves_late, arrives_late, arrives])
    bars.push([leaves, leaves_late])
  }

  expect drawn.chart.lines("slip-area") == areas
  expect drawn.chart.lines("slip") == bars
}

// Checks that each last departure inside the months has its ring and its line, and no other does.
fn Charted.expect_last_departures(self) {
  var sailings = List<(Int, Int)>()
  for row, day in @itinerary.departures {
    last = @model.last_departure(row, day) else continue
    if last <= @chart.last_day() { sailings.push((row, last)) }
  }

  lines = @chart.all("last-chance").map(line => line.corners())
  expect @chart.dots("last-departure") == sailings.map(((row, last)) => @crossing(row, last).0)
  expect lines.size == sailings.size
  for at, (row, last) in sailings {
    [start, turn, (x, y)] = lines[at] else panic("a dotted line has three points")
    (leaves, arrives) = @crossing(row, last)
    expect @chart.spot(start.0, start.1) == Spot { ..leaves, day: @itinerary.departures[row] }
    expect @chart.spot(turn.0, turn.1) == leaves
    if arrives.day <= @chart.last_day() {
      expect @chart.spot(x, y) == arrives
      continue
    }

    // It stops at midnight on the last day, as far across the band as it has sailed by then.
    band = @chart.bands[row]
    share = (F64(@chart.last_day() - last) + 0.5) / F64(arrives.day - last)
    expect @chart.day_starting(x) == @chart.last_day() + 1
    expect (y - band.from - share * (band.to - band.from)).abs() < 0.1
  }
}

test "each last departure among the months has its ring and dotted line" (seed: u64) {
  charted(seed).expect_last_departures()
}

test "a last departure is marked up to the last day, however near the edge its season is" {
  days = each(1, 2, 48)
  closes = "{time.Date.from_day_number(helpers.day("2027-12-30") + each(0..days + 4))}"[5..]
  trip = voyage_from("2027-01-01", [
    helpers.passage(0, 0, days: 180),
    helpers.passage(0, 0, days, forbidden: [between(closes, closes)]),
  ])
  Charted(trip, planner.best_itinerary(trip)).expect_last_departures()
}

test "each date among the months is marked on its day and row, and points the way it allows" (
  seed: u64,
) {
  Charted { voyage, chart, .. } = charted(seed)
  var expected = List<(Spot, Bool, Text)>()
  for row, passage in voyage.passages {
    for at, promise in passage.promises {
      if not chart.first_day() <= promise.day <= chart.last_day() { continue }
      level = Level.above(if promise.event == :leave { row } else { row + 1 })
      expected.push(
        (Spot { day: promise.day, level }, promise.bound == :earliest, date_lines(passage)[at])
      )
    }
  }

  found = chart.arrows().map(arrow => (arrow.spot, arrow.points_later, arrow.tooltip))
  expect found.size == expected.size
  for mark in expected {
    expect found.count(other => other == mark) == expected.count(other => other == mark)
  }
}

test "the nearest miss is picked out among the refused departures" (seed: u64) {
  drawn = charted_with(seed, most_dates: 4)
  blocked = drawn.itinerary.departures.size
  var lines = List<List<Spot>>()
  if not drawn.is_complete() and drawn.model.nearest(blocked) is some(miss) {
    (leaves, arrives) = drawn.crossing(blocked, miss.departure)
    lines.push([leaves, arrives])
  }

  expect drawn.chart.lines("nearest-route") == lines
  expect drawn.chart.dots("nearest") == lines.map(line => line[0])
}

test "only the passage that can't be reached is outlined, and only later ones fade" (seed: u64) {
  drawn = charted(seed)
  chart = drawn.chart
  blocked = drawn.itinerary.departures.size
  expect chart.all("blocked").map(outline => (chart.row_of(outline), chart.days_under(outline)))
    == if drawn.is_complete() { [] } else { [(blocked, (chart.first_day(), chart.last_day()))] }

  tries = drawn.refused().map(day => drawn.crossing(blocked, day))
  expect chart.lines("refused-route").map(line => (line[0], line[line.size - 1])) == tries
  expect chart.dots("refused") == tries.map(((leaves, _)) => leaves)

  for row, band in chart.bands {
    is_faded = chart.all("veil").any(veil => {
      veil.number("y") < band.to and band.from < veil.number("y") + veil.number("height")
    })

    expect is_faded == (row > blocked)
    for line in chart.lines_beside(row) {
      expect is_faded == chart.all("veil")
        .any(veil => 0.0 < line.number("y") - veil.number("y") < veil.number("height"))
    }
  }
}
