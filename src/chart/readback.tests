// Charts generated voyages, reads each chart back, and compares all that's on it with the model.
import random
import time
import ../helpers { between, voyage_from }
import ../model { Model, long_voyage, random_voyage, with_and_without_dates }
import ../plan { Plan }
import ../planner { Itinerary }
import ../promise { Promise }
import ../slip { Slip }
import ../voyage { Passage, Stay, Voyage }
import ./page
import ./reader { Chart, Level, Span, Spot, month_names }

data Charted { voyage: Voyage, itinerary: Itinerary, model: Model, chart: Chart }

fn Charted.new(voyage: Voyage, itinerary: Itinerary) -> Charted {
  chart = Chart(page.svg(voyage, Plan(voyage, itinerary)))
  Charted { voyage, itinerary, model: Model(voyage), chart }
}

// A short voyage often can't be finished. A long one keeps the itinerary that it was drawn with,
// since a distant passage's season seldom ends a slip in the best one.
fn charted_with(seed: u64, most_dates: Int) -> Charted {
  var rng = random.new(seed)
  if rng.below(3) == 0 {
    (long, departures) = long_voyage(edit rng, most_dates)
    return Charted(long, Itinerary { departures, total: Model(long).total(departures) })
  }

  short = random_voyage(edit rng, most_dates)
  Charted(short, planner.best_itinerary(short))
}

fn charted(seed: u64) -> Charted { charted_with(seed, with_and_without_dates()) }

fn Charted.is_complete(self) -> Bool { @itinerary.departures.size == @voyage.passages.size }

fn Charted.refused(self) -> List<Int> { @itinerary.dead_end?.refused else [] }

fn Charted.slips(self) -> List<Slip> {
  if @is_complete() { @model.slips(@itinerary.departures) } else { [] }
}

// Returns where a sailing on this day begins and ends.
fn Charted.crossing(self, row: Int, departure: Int) -> (Spot, Spot) {
  arrival = departure + @voyage.passages[row].days
  (Spot { day: departure, level: :top(row) }, Spot { day: arrival, level: :bottom(row) })
}

// Returns the day of the latest arrival, after any slip or refused departure.
fn Charted.last_arrival(self) -> Int {
  planned = @itinerary.departures
  if @refused().max() is some(day) { return day + @voyage.passages[planned.size].days }
  var last = planned[0]
  for row, slip in @slips() {
    last = max(last, planned[row] + slip.days + @voyage.passages[row].days)
  }

  last
}

test "the headings run from the start to two months past the last arrival" (seed: u64) {
  drawn = charted(seed)
  chart = drawn.chart
  first = drawn.voyage.start.year_month()
  needed = first.months_until(time.Date.from_day_number(drawn.last_arrival()).year_month()) + 1
  expect chart.months.map(month => first.months_until(month))
    == List.filled_by(max(needed + 2, 12), count => count)
  expect chart.headings(:above(chart.bands.size)) == chart.months
}

test "a line marks each new year" (seed: u64) {
  chart = charted(seed).chart
  expect chart.all("new-year").map(line => chart.day_starting(line.corners()[0].0))
    == chart.months
      .filter(month => month.month == 1)
      .map(month => Int(month.first_day().day_number()))
}

test "each row has its own passage's shade and score under each month" (seed: u64) {
  Charted { voyage, chart, .. } = charted(seed)
  shades = chart.scale().map(swatch => swatch.attribute("fill"))
  cells = chart.all("cell")
  numbers = chart.all("score")
  expect cells.size == voyage.passages.size * chart.months.size and numbers.size == cells.size
  for row, passage in voyage.passages {
    for column, month in chart.months {
      score = passage.scores[month.month - 1]
      cell = cells[row * chart.months.size + column]
      expect chart.row_of(cell) == row
      expect chart.days_under(cell)
        == (month.first_day().day_number(), month.last_day().day_number())
      expect shades.find(cell.attribute("fill")) == score

      number = numbers[row * chart.months.size + column]
      expect chart.level(number.number("y")) == :inside(row)
      expect chart.column(number.number("x")) == column and number.text == "{score}"
    }
  }
}

test "the legend's numbers are on their own shades" {
  chart = charted(0).chart
  scale = chart.scale()
  expect scale.size == 11
  expect chart.all("score key").map(number => {
    (number.text, scale.find_last_where(swatch => swatch.number("x") < number.number("x")))
  }) == [("0", some(0)), ("5", some(5)), ("10", some(10))]
}

test "a better score has a darker shade" {
  lightness = charted(0).chart.scale().map(swatch => {
    rgb = swatch.attribute("fill").trim_prefix("#").parse_digits(16) else panic("it isn't a color")
    3 * (rgb >> 16) + 6 * ((rgb >> 8) & 255) + (rgb & 255)
  })

  for score in 1..=10 { expect lightness[score] < lightness[score - 1] }
}

test "the legend puts each caption beside its own mark" {
  var keys = Set<(Text, Text)>()
  for seed in 0..40 {
    var mark = ""
    for element in charted_with(u64(seed / 2), most_dates: 4 * (seed % 2)).chart.elements {
      class = element.attribute("class")
      if class.ends_with(" key") { mark = class.trim_suffix(" key") }
      if element.tag == "text" and class.is_empty() { keys.add((mark, element.text)) }
    }
  }

  expect keys.keys().sorted() == [
    ("by-date", "leave (above a row) or arrive (below it) on or before this day"),
    ("departure", "itinerary"),
    ("forbidden", "forbidden season"),
    ("from-date", "leave (above a row) or arrive (below it) on or after this day"),
    ("last-departure", "last departure this season"),
    ("nearest", "safe departure that comes nearest"),
    ("refused", "departure that meets a forbidden season"),
    ("refused", "departure that meets a forbidden season or misses a date"),
    ("score", "weather score"),
    ("slip", "room to slip"),
  ]
}

test "each row is hatched on just its own passage's forbidden days" (seed: u64) {
  Charted { voyage, model, chart, .. } = charted(seed)
  var hatched = List.filled(voyage.passages.size, List<Int>())
  for hatching in chart.all("forbidden") {
    row = chart.row_of(hatching)
    (from, to) = chart.days_under(hatching)
    for day in from..=to { hatched[row].push(day) }

    names = model.season_names(row, from, to)
    expect hatching.text.split_text(", ").map(name => copy name).sorted()
      == if names.is_empty() { ["forbidden"] } else { names.sorted() }
  }

  shown = List.filled_by(chart.last_day() + 1 - chart.first_day(), at => chart.first_day() + at)
  for row, days in hatched {
    expect days == shown.filter(day => not model.is_open(row, day, day))
  }
}

test "a season's name is written on its own hatching" (seed: u64) {
  chart = charted(seed).chart
  for caption in chart.all("season halo") {
    expect chart.all("forbidden").any(hatching => {
      hatching.text == caption.text
        and chart.level(caption.number("y")) == :inside(chart.row_of(hatching))
        and 0.0 < caption.number("x") - hatching.number("x") < hatching.number("width")
    })
  }
}

test "the thread crosses each passage's own band, on the planned days" (seed: u64) {
  drawn = charted(seed)
  var route: List<Spot> = [Spot { day: drawn.voyage.start.day_number(), level: :above(0) }]
  var departures = List<Spot>()
  for row, day in drawn.itinerary.departures {
    (leaves, arrives) = drawn.crossing(row, day)
    route += [
      Spot { day, level: :above(row) },
      leaves,
      arrives,
      Spot { ..arrives, level: :above(row + 1) },
    ]
    departures.push(leaves)
  }

  expect drawn.chart.lines("route") == [route] and drawn.chart.lines("route-edge") == [route]
  expect drawn.chart.dots("departure") == departures
  expect drawn.chart.dots("terminus") == [route[0], route[route.size - 1]]
}

test "each amber area runs from the planned sailing to the latest one" (seed: u64) {
  drawn = charted(seed)
  planned = drawn.itinerary.departures
  var areas = List<List<Spot>>(), bars = List<List<Spot>>()
  for row, slip in drawn.slips() {
    if slip.days == 0 { continue }
    (leaves, arrives) = drawn.crossing(row, planned[row])
    (leaves_late, arrives_late) = drawn.crossing(row, planned[row] + slip.days)
    areas.push([leaves, leaves_late, arrives_late, arrives])
    bars.push([leaves, leaves_late])
  }

  expect drawn.chart.lines("slip-area") == areas
  expect drawn.chart.lines("slip") == bars
}

// Checks that each last departure inside the months has its ring and its line, and no other does.
fn Charted.expect_last_departures(self) {
  var sailings = List<(Int, Int)>()
  for row, day in @itinerary.departures {
    last = @model.last_departure(row, day) else continue
    if last <= @chart.last_day() { sailings.push((row, last)) }
  }

  lines = @chart.all("last-chance").map(line => line.corners())
  expect @chart.dots("last-departure") == sailings.map(((row, last)) => @crossing(row, last).0)
  expect lines.size == sailings.size
  for at, (row, last) in sailings {
    [start, turn, (x, y)] = lines[at] else panic("a dotted line has three points")
    (leaves, arrives) = @crossing(row, last)
    expect @chart.spot(start.0, start.1) == Spot { ..leaves, day: @itinerary.departures[row] }
    expect @chart.spot(turn.0, turn.1) == leaves
    if arrives.day <= @chart.last_day() {
      expect @chart.spot(x, y) == arrives
      continue
    }

    // It stops at midnight on the last day, as far across the band as it has sailed by then.
    band = @chart.bands[row]
    share = (F64(@chart.last_day() - last) + 0.5) / F64(arrives.day - last)
    expect @chart.day_starting(x) == @chart.last_day() + 1
    expect (y - band.from - share * (band.to - band.from)).abs() < 0.1
  }
}

test "each last departure among the months has its ring and dotted line" (seed: u64) {
  charted(seed).expect_last_departures()
}

test "a last departure is marked up to the last day, however near the edge its season is" {
  days = each(1, 2, 48)
  closes = "{time.Date.from_day_number(helpers.day("2027-12-30") + each(0..days + 4))}"[5..]
  trip = voyage_from("2027-01-01", [
    helpers.passage(0, 0, days: 180),
    helpers.passage(0, 0, days, forbidden: [between(closes, closes)]),
  ])
  Charted(trip, planner.best_itinerary(trip)).expect_last_departures()
}

test "each date among the months is marked on its day and row, and points the way it allows" (
  seed: u64,
) {
  Charted { voyage, chart, .. } = charted(seed)
  var expected = List<(Spot, Bool, Text)>()
  for row, passage in voyage.passages {
    for at, promise in passage.promises {
      if not chart.first_day() <= promise.day <= chart.last_day() { continue }
      level = Level.above(if promise.event == :leave { row } else { row + 1 })
      expected.push(
        (Spot { day: promise.day, level }, promise.bound == :earliest, date_lines(passage)[at])
      )
    }
  }

  found = chart.arrows().map(arrow => (arrow.spot, arrow.points_later, arrow.tooltip))
  expect found.size == expected.size
  for mark in expected {
    expect found.count(other => other == mark) == expected.count(other => other == mark)
  }
}

test "a date's mark has a lane to itself, on its own band's side of the stay in port" (seed: u64) {
  chart = charted_with(seed, most_dates: 9).chart
  arrows = chart.arrows()
  texts =
    chart.elements.filter(text => text.tag == "text" and text.number("x") >= chart.columns[0].from)
  for at, arrow in arrows {
    Span { from, to } = arrow.down
    expect arrows[..at].all(other => other.down.to < from or to < other.down.from)
    expect chart.bands.all(band => band.to < from or to < band.from - 5.0)
    expect texts.all(text => text.number("y") + 2.0 < from or to < text.number("y") - 10.0)
    expect arrow.across.to < chart.elements[0].number("width")

    :above(row) = arrow.spot.level else panic("it's on a band")
    if chart.all("stay").get(row) is some(stay) {
      expect (stay.number("y") < from) == arrow.tooltip.starts_with("Must leave")
    }
  }
}

test "the nearest miss is picked out among the refused departures" (seed: u64) {
  drawn = charted_with(seed, most_dates: 4)
  blocked = drawn.itinerary.departures.size
  var lines = List<List<Spot>>()
  if not drawn.is_complete() and drawn.model.nearest(blocked) is some(miss) {
    (leaves, arrives) = drawn.crossing(blocked, miss.departure)
    lines.push([leaves, arrives])
  }

  expect drawn.chart.lines("nearest-route") == lines
  expect drawn.chart.dots("nearest") == lines.map(line => line[0])
}

test "only the passage that can't be reached is outlined, and only later ones fade" (seed: u64) {
  drawn = charted(seed)
  chart = drawn.chart
  blocked = drawn.itinerary.departures.size
  expect chart.all("blocked").map(outline => (chart.row_of(outline), chart.days_under(outline)))
    == if drawn.is_complete() { [] } else { [(blocked, (chart.first_day(), chart.last_day()))] }

  tries = drawn.refused().map(day => drawn.crossing(blocked, day))
  expect chart.lines("refused-route").map(line => (line[0], line[line.size - 1])) == tries
  expect chart.dots("refused") == tries.map(((leaves, _)) => leaves)

  for row, band in chart.bands {
    is_faded = chart.all("veil").any(veil => {
      veil.number("y") < band.to and band.from < veil.number("y") + veil.number("height")
    })

    expect is_faded == (row > blocked)
    for line in chart.lines_beside(row) {
      expect is_faded == chart.all("veil")
        .any(veil => 0.0 < line.number("y") - veil.number("y") < veil.number("height"))
    }
  }
}

// The cells are opaque, and the amber area nearly so.
test "no mark is painted over, or lies off the page" (seed: u64) {
  chart = charted(seed).chart
  classes = chart.elements.map(element => element.attribute("class"))
  for (under, over) in [
    ("paper", "cell"),
    ("cell", "score"),
    ("slip-area", "score"),
    ("cell", "route-edge"),
    ("slip-area", "route-edge"),
    ("route-edge", "route"),
  ] {
    if classes.find_last_where(class => class == under) is some(last) {
      expect classes.find(over) is some(first) and last < first
    }
  }

  var painted = Set<Int>()
  for element in reverse chart.elements {
    match element.attribute("class") {
      "cell" => painted.add(chart.row_of(element))
      "forbidden" | "blocked" => expect not painted.has(chart.row_of(element))
      "slip-area" | "last-chance" | "refused-route" =>
        expect chart.level(element.corners()[0].1) is :top(row) and not painted.has(row)
      else => {}
    }
  }

  picture = chart.elements[0]
  expect picture.attribute("viewBox")
    == "0 0 {picture.attribute("width")} {picture.attribute("height")}"
  expect chart.columns[chart.columns.size - 1].to < picture.number("width")
  expect chart.elements.all(
    element => element.tag != "text" or 0.0 < element.number("y") < picture.number("height")
  )
}

// The veil over a passage that we never come to is meant to fade its scores, with all the rest.
test "nothing is painted over a score, and only a veil fades one" (seed: u64) {
  chart = charted(seed).chart
  first = chart.elements.find_where(element => element.attribute("class") == "score")
    else panic("there are no scores")
  var later = List<Span>()
  for element in reverse chart.elements[first..] {
    extent = element.extent() else continue
    match element.attribute("class") {
      "score" => expect later.all(mark => mark.to < extent.from or extent.to < mark.from)
      "veil" => {}
      else => later.push(extent)
    }
  }
}

// A dark number can't be read on a dark line, even if it's on top.
test "each score has a solid edge of paper, which parts it from any line beneath" {
  chart = charted(0).chart
  expect chart.style("score", "stroke") == chart.style("paper", "fill")
  expect chart.style("score", "stroke-width") == "3px"
  expect chart.style("score", "paint-order") == "stroke"
  expect chart.style("score", each("opacity", "stroke-opacity")) is none
}

test "the lines beside the rows don't overlap, however many dates there are" (seed: u64) {
  chart = charted_with(seed, most_dates: 9).chart
  var above = 0.0
  for row in 0..chart.bands.size {
    for at, line in chart.lines_beside(row) {
      expect line.number("y") - above >= if at == 0 { 32.0 } else { 16.0 }
      above = line.number("y")
    }
  }
}

// A mark with no style would be drawn in solid black, or not at all.
test "every mark has a style" (seed: u64) {
  chart = charted(seed).chart
  style = chart.elements.filter(element => element.tag == "style").map(sheet => sheet.text).join("")
  styled = Set.of(style.replace(",", " ").words().map(word => copy word))
  for element in chart.elements {
    for class in element.attribute("class").words() {
      expect styled.has(".{class}") or class is "key" | "detail"
    }
  }

  pattern = chart.elements.first_where(element => element.tag == "pattern")?.attribute("id") else ""
  expect style.contains(".forbidden \{ fill: url(#{pattern}) }")
}

fn written(day: Int) -> Text {
  date = time.Date.from_day_number(day)
  "{date.day} {month_names[date.month - 1]} {date.year}"
}

fn counted(count: Int, unit: Str) -> Text { count.with_noun(unit, "{unit}s") }

fn per_day(score: Int, days: Int) -> Text { (F64(score) / F64(days)).to_fixed(1) }

fn promise_words(promise: Promise) -> Text {
  "{promise.event.name} {if promise.bound == :latest { "by" } else { "from" }} {written(promise.day)}"
}

fn date_lines(passage: Passage) -> List<Text> {
  passage.promises.map(promise => "Must {promise_words(promise)}: {promise.name}".trim_suffix(": "))
}

fn slip_words(voyage: Voyage, slip: Slip, departure: Int, row: Int) -> Text {
  reason = if slip.limit is :season_of(blamed) {
    if blamed == row { "season closes" } else { "season of passage {blamed + 1}" }
  } else if slip.limit is :date_of(blamed, date) {
    whose = if blamed == row { "" } else { "passage {blamed + 1}: " }
    whose + promise_words(voyage.passages[blamed].promises[date])
  } else {
    "stay limit"
  }

  if slip.days == 0 { return "Can’t slip a day ({reason})" }
  parts = [(slip.days / 7, "week"), (slip.days % 7, "day")].filter(((count, _)) => count > 0)
  length = parts.map(((count, unit)) => counted(count, unit)).join(" ")
  "Can slip {length}, to {written(departure + slip.days)} ({reason})"
}

test "the words beside a planned passage give its dates, its slip and what ends that" (seed: u64) {
  drawn = charted(seed)
  slips = drawn.slips()
  for row, day in drawn.itinerary.departures {
    Passage { name, days, .. } = drawn.voyage.passages[row]
    score = per_day(drawn.model.score(row, day), days)
    var words: List<Text> = [
      "{row + 1}. {name}",
      "{written(day)} to {written(day + days)} · {counted(days, "day")} · score {score}",
    ]
    if drawn.is_complete() { words.push(slip_words(drawn.voyage, slips[row], day, row)) }
    words.push(match drawn.model.last_departure(row, day) {
      some(last) => "Last departure this season: {written(last)}"
      none => "No forbidden season ahead"
    })

    expect drawn.chart.words_beside(row) == words + date_lines(drawn.voyage.passages[row])
  }
}

test "a slip's words are red just if it's less than a week" (seed: u64) {
  drawn = charted(seed)
  for row, slip in drawn.slips() {
    expect drawn.chart.lines_beside(row)[2].attribute("class")
      == if slip.days < 7 { "tight" } else { "slack" }
  }
}

test "each stay is given in weeks, where it ends" (seed: u64) {
  Charted { voyage, itinerary, chart, .. } = charted(seed)
  captions = chart.all("stay")
  expect captions.size == itinerary.departures.size
  var arrival: Int = voyage.start.day_number()
  for row, day in itinerary.departures {
    expect captions[row].text == "{counted((day - arrival) / 7, "week")} in port"
    expect chart.level(captions[row].number("y")) == :above(row)
    expect 0.0 < captions[row].number("x") - chart.all("departure")[row].number("cx") < 10.0
    arrival = day + voyage.passages[row].days
  }
}

// A plain range of dates promises that we were ready in each of its weeks.
fn ready_words(ready: [Int]) -> Text {
  (first, last) = (ready[0], ready[ready.size - 1])
  if first == last { return "Ready only on {written(first)}" }
  var weeks = List<Int>()
  for day in first..=last by 7 { weeks.push(day) }

  range = "from {written(first)} to {written(last)}"
  if weeks.all(day => ready.has(day)) { return "Ready {range}" }
  "Ready in {ready.size} of the {weeks.size} weeks {range}"
}

test "the words give just the weeks in which a long voyage was ready" (seed: u64) {
  var rng = random.new(seed)
  var long = long_voyage(edit rng, with_and_without_dates()).0
  blocked = rng.below(long.passages.size)
  long.passages[blocked].forbidden.push(between("01-01", "12-31"))

  // A short stay can't make up for the weeks that the passage before had to skip.
  stay = long.passages[blocked].stay
  long.passages[blocked].stay = Stay { ..stay, max_weeks: stay.min_weeks + rng.below(4) }
  drawn = Charted(long, planner.best_itinerary(long))
  expect drawn.chart.words_beside(blocked)[2] == ready_words(drawn.model.ready_days(blocked))
}

test "the words sum up the voyage, or name the first passage that can't be reached" (seed: u64) {
  drawn = charted(seed)
  Charted { voyage, model, chart, .. } = drawn
  planned = drawn.itinerary.departures
  summaries = (chart.all("summary") + chart.all("summary trouble")).map(summary => summary.text)
  if drawn.is_complete() {
    last = planned.size - 1
    dates = "{written(planned[0])} to {written(planned[last] + voyage.passages[last].days)}"
    days = voyage.passages.sum(passage => passage.days)
    total = model.total(planned)
    score = "total score {total.with_commas()}, or {per_day(total, days)} a day"
    free = planner.best_itinerary(model.without_dates()).total
    cost = if voyage == model.without_dates() {
      ""
    } else {
      " · {free.with_commas()} without the dates"
    }

    expect summaries == ["{dates} · {counted(days, "day")} at sea · {score}{cost}"]
    return
  }

  var blocked = 0
  while not model.itineraries(blocked + 1).is_empty() { blocked += 1 }
  name = voyage.passages[blocked].name
  expect summaries == ["No itinerary: passage {blocked + 1}, {name}, can’t be reached."]

  expect chart.words_beside(blocked)
    == [
      "{blocked + 1}. {name}",
      "Can’t be reached",
      ready_words(model.ready_days(blocked)),
      match model.nearest(blocked) {
        some(miss) => "Misses its dates by {counted(miss.days, "day")} at best, leaving {written(miss.departure)}"
        none => "Every departure meets a forbidden season"
      },
    ] + date_lines(voyage.passages[blocked])
  for row in blocked + 1..voyage.passages.size {
    later = voyage.passages[row]
    expect chart.words_beside(row) == ["{row + 1}. {later.name}"] + date_lines(later)
  }
}
