import random
import ../helpers { between, day, passage, promised, voyage_from }
import ../voyage { Passage, Score }
import ./reader { Chart, Spot }

fn chart_of(trip: Voyage) -> Text { svg(trip, Plan.best(trip)) }

test "each passage has a row of at least twelve months" {
  chart = chart_of(voyage_from("2027-01-01", [passage(0, 0, days: 3), passage(0, 0, days: 3)]))
  expect chart.starts_with("<svg xmlns=") and chart.ends_with("</svg>\n")
  expect chart.count("class='cell'") == 24
}

test "a name can't add markup, or characters that XML forbids" {
  leg = Passage { ..passage(0, 0, days: 3), name: "<b>Trinidad & Tobago\u{1}" }
  expect chart_of(voyage_from("2027-01-01", [leg]))
    .contains("&lt;b&gt;Trinidad &amp; Tobago\u{fffd}")
}

fn slip_ends(chart: Str) -> List<Int> { Chart(chart).lines("slip").map(bar => bar[1].day) }

fn dotted_days(chart: Str, class: Str) -> List<Int> { Chart(chart).dots(class).map(dot => dot.day) }

test "the words give the dates, stays and scores" {
  spring = passage(0, 20, days: 10, scores: [1, 1, 9, 1, 1, 1, 1, 1, 1, 1, 1, 1])
  chart = chart_of(voyage_from("2027-01-04", [spring, passage(1, 1, days: 1)]))
  expect chart.contains(
    each(
      ">1 Mar 2027 to 19 Mar 2027 · 11 days at sea · total score 95, or 8.6 a day<",
      ">1 Mar 2027 to 11 Mar 2027 · 10 days · score 9.0<",
      ">18 Mar 2027 to 19 Mar 2027 · 1 day · score 5.0<",
      ">8 weeks in port<",
      ">1 week in port<",
    )
  )
}

test "the itinerary doesn't hide the score of the month that it crosses" {
  june = passage(0, 0, days: 16, scores: [1, 1, 2, 4, 7, 10, 9, 8, 6, 3, 1, 1])
  elements = Chart(chart_of(voyage_from("2027-06-01", [june]))).elements
  expect elements.find_where(element => element.attribute("class") == "route") is some(line)
    and elements[line..].any(text => text.attribute("class") == "score" and text.text == "10")
}

test "a slip is drawn to its latest departure, and says what stops it" {
  closing = passage(1, 9, days: 7, forbidden: [between("03-01", "06-30")])
  trip = voyage_from("2027-01-01", [passage(0, 40, days: 7), closing, passage(2, 2, days: 7)])
  chart = chart_of(trip)
  expect slip_ends(chart) == [day("2027-02-07"), day("2027-02-21")]
  expect dotted_days(chart, "last-departure") == [day("2027-02-21")]
  expect chart.contains(
    each(
      ">Can slip 5 weeks 2 days, to 7 Feb 2027 (season of passage 2)<",
      ">Can slip 5 weeks 2 days, to 21 Feb 2027 (season closes)<",
      ">Can’t slip a day (stay limit)<",
      ">Last departure this season: 21 Feb 2027<",
      ">No forbidden season ahead<",
    )
  )
}

test "the words name the passage whose season closes, however far on that is" {
  open = passage(0, 40, days: 7)
  closing = passage(0, 40, days: 7, forbidden: [between("03-01", "06-30")])
  chart = Chart(chart_of(voyage_from("2027-01-01", [open, open, open, closing])))
  expect List.filled_by(4, row => chart.words_beside(row)[2]) == [
    "Can slip 4 weeks 2 days, to 31 Jan 2027 (season of passage 4)",
    "Can slip 4 weeks 2 days, to 7 Feb 2027 (season of passage 4)",
    "Can slip 4 weeks 2 days, to 14 Feb 2027 (season of passage 4)",
    "Can slip 4 weeks 2 days, to 21 Feb 2027 (season closes)",
  ]
}

test "the words give the date that ends a slip, and whose it is" {
  booked = passage(0, 40, days: 7, promises: [promised(:arrive, :latest, "2027-01-25", "canal")])
  chart = chart_of(voyage_from("2027-01-01", [passage(0, 40, days: 7), booked]))
  expect chart.contains(
    each(
      ">Can slip 1 week 3 days, to 11 Jan 2027 (passage 2: arrive by 25 Jan 2027)<",
      ">Can slip 1 week 3 days, to 18 Jan 2027 (arrive by 25 Jan 2027)<",
    )
  )
}

test "a slip of less than a week is given in days, and in red" {
  (deadline, class, words) = each(
    ("2028-01-03", "tight", "Can’t slip a day (arrive by 3 Jan 2028)"),
    ("2028-01-04", "tight", "Can slip 1 day, to 14 Dec 2027 (arrive by 4 Jan 2028)"),
    ("2028-01-09", "tight", "Can slip 6 days, to 19 Dec 2027 (arrive by 9 Jan 2028)"),
    ("2028-01-10", "slack", "Can slip 1 week, to 20 Dec 2027 (arrive by 10 Jan 2028)"),
    ("2028-01-11", "slack", "Can slip 1 week 1 day, to 21 Dec 2027 (arrive by 11 Jan 2028)"),
  )
  booked = passage(0, 9, days: 21, promises: [promised(:arrive, :latest, deadline)])
  line = Chart(chart_of(voyage_from("2027-12-13", [booked]))).lines_beside(0)[2]
  expect line.text == words and line.attribute("class") == class
}

test "the months reach as far as the longest slip" {
  trip = voyage_from("2027-01-01", [passage(0, 100, days: 7), passage(0, 0, days: 7)])
  chart = chart_of(trip)
  expect slip_ends(chart) == [day("2027-01-01") + 700]
}

test "the amber area and the months reach a slip's odd days, even if it has no weeks" {
  booked = passage(52, 53, days: 1, promises: [promised(:arrive, :latest, "2028-02-01")])
  chart = chart_of(voyage_from("2027-01-30", [booked]))
  expect slip_ends(chart) == [day("2028-01-31")]
  expect Chart(chart).last_day() == day("2028-04-30")
}

test "a last departure is marked even if it arrives after the last month" {
  crossing = passage(0, 0, days: 48, forbidden: [between("09-15", "10-31")])
  chart = Chart(chart_of(voyage_from("2029-09-01", [passage(0, 0, days: 218), crossing])))
  expect chart.words_beside(1)[3] == "Last departure this season: 28 Jul 2030"
  expect chart.last_day() == day("2030-08-31")
  expect chart.dots("last-departure") == [Spot { day: day("2030-07-28"), level: :top(1) }]
  expect chart.all("last-chance").size == 1
}

test "the chart names the first passage that can't be reached, and shows what was tried" {
  closed = passage(1, 2, days: 7, forbidden: [between("12-01", "06-30")])
  trip = voyage_from("2027-01-01", [
    passage(0, 1, days: 7),
    Passage { ..closed, name: "Fiji to Opua" },
    closed,
  ])
  chart = chart_of(trip)
  expect chart.contains(">No itinerary: passage 2, Fiji to Opua, can’t be reached.<")
  expect chart.contains(">Ready from 15 Jan 2027 to 29 Jan 2027<")
  expect dotted_days(chart, "refused") == [day("2027-01-15"), day("2027-01-22"), day("2027-01-29")]
  expect Chart(chart).all("blocked").map(outline => Chart(chart).row_of(outline)) == [1]
  expect not chart.contains("Can slip")
}

test "the words don't say that we were ready in an open season that we couldn't get to" {
  winter = passage(0, 60, days: 10, forbidden: [between("02-01", "11-30")])
  summer = passage(2, 4, days: 10, forbidden: [between("11-01", "04-30")])
  expect Chart(chart_of(voyage_from("2027-01-01", [winter, summer]))).words_beside(1)[2]
    == "Ready in 15 of the 58 weeks from 25 Jan 2027 to 28 Feb 2028"
}

test "the words list each date, and say what the dates cost or how near we come" {
  scores: [Score; 12] = [1, 2, 9, 1, 1, 1, 1, 1, 1, 1, 1, 1]
  dates = [
    promised(:arrive, :latest, "2027-02-20", "Tom & Ann"),
    promised(:leave, :earliest, "1999-01-01"),
  ]
  chart = chart_of(voyage_from("2027-01-04", [passage(0, 20, 10, scores, [], dates)]))
  expect chart.contains("total score 20, or 2.0 a day · 90 without the dates<")
  expect Chart(chart).words_beside(0)[4..]
    == ["Must arrive by 20 Feb 2027: Tom &amp; Ann", "Must leave from 1 Jan 1999"]

  late = chart_of(voyage_from("2027-02-11", [passage(0, 20, 10, scores, [], dates)]))
  expect late.contains(">Misses its dates by 1 day at best, leaving 11 Feb 2027<")
}

test "dates add no months, and only those among the months are marked" {
  dates = [
    promised(:leave, :earliest, "2026-12-31"),
    promised(:leave, :earliest, "2027-01-01"),
    promised(:arrive, :latest, "2027-12-31"),
    promised(:arrive, :latest, "2028-01-01"),
  ]
  chart = Chart(chart_of(voyage_from("2027-01-15", [passage(0, 0, days: 3, promises: dates)])))
  expect chart.months.size == 12 and chart.all("promise").size == 4
  expect chart.arrows().map(arrow => arrow.spot.day) == [day("2027-01-01"), day("2027-12-31")]
}

test "a chart with no dates has no style or legend for them" {
  chart = chart_of(voyage_from("2027-01-01", [passage(0, 4, days: 3)]))
  expect chart.count("<style>") == 1 and not chart.contains("date")
}

test "there's room for a date's name in the widest of letters" {
  // Each of these is 11.33 pixels wide in Arial at 12 pixels, and what comes before them is 153.
  name = "W".repeat(each(10, 40, 400))
  leg = passage(0, 0, days: 3, promises: [promised(:arrive, :latest, "2027-02-20", name)])
  chart = Chart(chart_of(voyage_from("2027-01-01", [leg])))
  expect chart.columns[0].from - chart.all("promise")[0].number("x")
    > 153.0 + 11.33 * F64(name.size)
}

// Returns the room between the start of the first passage's name and the months.
fn room_for(name: Str) -> F64 {
  chart = Chart(chart_of(voyage_from("2027-01-01", [Passage { ..passage(0, 0, days: 3), name }])))
  chart.columns[0].from - chart.all("name")[0].number("x")
}

test "the months don't paint over the end of a name in Cyrillic" {
  // Chromium draws this line 352.4 pixels wide.
  expect room_for("ПЕТРОПАВЛОВСК-КАМЧАТСКИЙ ДО МАГАДАНА") > 352.4
}

// How wide Chromium draws each place and the " to " after it, in bold Liberation Sans at 14 pixels.
// That font has the widths of Arial.
const measured: List<(Text, F64)> = [
  ("Falmouth", 84.0),
  ("Las Palmas", 98.0),
  ("Good Hope", 96.4),
  ("Tonga", 61.9),
  ("Opua", 56.8),
  ("Nouméa", 76.2),
  ("WOLLONGONG", 126.0),
  ("Ærøskøbing", 102.7),
  ("ÞÓRSHÖFN", 100.3),
  ("Θεσσαλονίκη", 110.5),
  ("ΣΑΜΟΘΡΑΚΗ", 111.6),
  ("Шумшу", 72.5),
  ("Находка", 78.4),
  ("Южно-Курильск", 132.8),
  ("МАГАДАН", 90.6),
]

test "there's room for a name of any length, in any of these alphabets" (seed: u64) {
  var rng = random.new(seed), name = "", width = 15.6  // The line begins with "1. ".
  places = List.filled_by(1 + rng.below(3), _ => rng.below(measured.size))
  for _ in 0..=rng.below(12) {
    (place, pixels) = measured[places[rng.below(places.size)]]
    name += "{place} to "
    width += pixels
  }

  expect room_for(name) > width
}

test "the very first passage can be the one" {
  chart = chart_of(voyage_from("2027-01-01", [
    passage(0, 0, days: 400, forbidden: [between("05-01", "05-01")]),
  ]))
  expect chart.contains(each(">No itinerary: passage 1, A to B,", ">Ready only on 1 Jan 2027<"))
}

test "the legend explains slips or refusals, whichever the chart has" {
  open = chart_of(voyage_from("2027-01-01", [passage(0, 4, days: 3)]))
  closed =
    chart_of(voyage_from("2027-01-01", [passage(0, 4, 3, forbidden: [between("01-01", "12-31")])]))
  expect open.contains(">room to slip") and not open.contains(">departure that meets")
  expect closed.contains(">departure that meets") and not closed.contains(">room to slip")
}
