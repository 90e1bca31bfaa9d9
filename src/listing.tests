import random
import ./chart/page
import ./chart/reader { Chart, month_names }
import ./helpers { between, passage, promised, voyage_from }
import ./model { long_voyage, random_voyage, with_and_without_dates }

fn list_of(trip: Voyage) -> Text { text(trip, Plan.best(trip)) }

test "one week and one day are singular" {
  expect list_of(voyage_from("2027-01-01", [passage(1, 2, days: 1)]))
    == "1. A to B: stay 1 week, leave 2027-01-08, arrive 2027-01-09, slip 1 week (stay limit)\nTotal score 5\n"
  late = passage(0, 0, days: 1, promises: [promised(:arrive, :latest, "2027-01-01")])
  expect list_of(voyage_from("2027-01-01", [late]))
    == "No itinerary: passage 1 misses its dates by 1 day at best, leaving 2027-01-01\n"
}

test "large numbers have no commas" {
  long = passage(0, 1000, days: 400, promises: [promised(:leave, :earliest, "2027-01-01")])
  expect list_of(voyage_from("2027-01-01", [long]))
    .ends_with("slip 1000 weeks (stay limit)\nTotal score 2000 (2000 without the dates)\n")
  early = passage(0, 0, days: 1, promises: [promised(:leave, :earliest, "2030-01-01")])
  expect list_of(voyage_from("2027-01-01", [early])).contains(" by 1096 days ")
}

test "a season is blamed if every departure meets one, even if they miss a date too" {
  dates = [promised(:leave, :latest, "2026-01-01")]
  closed = passage(0, 4, days: 1, forbidden: [between("01-01", "03-01")], promises: dates)
  expect list_of(voyage_from("2027-01-01", [closed]))
    == "No itinerary: passage 1 always meets a forbidden season\n"
}

// Rewrites the chart's "7 Jun 2027" as 2027-06-07.
fn in_figures(text: Str) -> Text {
  [day, month, year] = text.words().list() else panic("that isn't a date")
  number = month_names.find(month) else panic("that isn't a month")
  "{year}-{(number + 1).zero_pad(2)}-{day.pad_start(2, '0')}"
}

fn after(text: Str, lead: Str) -> Text {
  text.cut_text(lead).1 else panic("some words are missing")
}

fn slip_from_chart(words: Str, number: Int) -> Text {
  var length: Text = "0 weeks"
  if words.strip_prefix("Can slip ") is some(rest) {
    given = rest.cut(',').0
    length = if given.contains("week") { given } else { "0 weeks {given}" }
  }

  blamed = after(words, "(").trim_suffix(")")
  reason: Text = match blamed.words().list() {
    ["stay", "limit"] => blamed
    ["season", "closes"] => "passage {number}: season"
    ["season", "of", "passage", other] => "passage {other}: season"
    ["passage", other, event, ..] => "passage {other} {event} by {in_figures(after(blamed, "by "))}"
    [event, ..] => "passage {number}: {event} by {in_figures(after(blamed, "by "))}"
    [] => panic("nothing is blamed")
  }

  "slip {length} ({reason})"
}

// Copies the plan off the picture: the days from its line, and the rest from its words.
fn list_from_chart(chart: Chart) -> List<Text> {
  route = chart.lines("route")[0]
  stays = chart.all("stay").map(caption => copy caption.text.trim_suffix(" in port"))
  summary = chart.all("summary").first()?.text
  var lines = List<Text>()
  for row, stay in stays {
    words = chart.words_beside(row)
    (leaves, arrives) = (date(route[4 * row + 2].day), date(route[4 * row + 3].day))
    slip = if summary is none { "" } else { ", {slip_from_chart(words[2], row + 1)}" }
    lines.push("{words[0]}: stay {stay}, leave {leaves}, arrive {arrives}{slip}")
  }

  if summary is some(words) {
    parts = words.replace(",", "").split_text(" · ").list()
    cost = if parts.get(3) is some(free) { " ({free})" } else { "" }
    return lines + ["Total score {after(parts[2], "score ").cut(' ').0}{cost}"]
  }

  blocked = after(chart.all("summary trouble")[0].text, "passage ").cut(',').0
  why = chart.words_beside(stays.size)[3]
  ending: Text = if chart.dots("nearest").first() is some(dot) {
    "misses its dates by {after(why, "by ").cut_text(" at").0.replace(",", "")} at best, leaving {date(dot.day)}"
  } else {
    expect why == "Every departure meets a forbidden season"
    "always meets a forbidden season"
  }

  lines + ["No itinerary: passage {blocked} {ending}"]
}

test "the list and the chart tell the same plan" (seed: u64) {
  var rng = random.new(seed)
  most_dates = with_and_without_dates()
  for drawn in [random_voyage(edit rng, most_dates), long_voyage(edit rng, most_dates).0] {
    chart = Chart(page.svg(drawn, Plan.best(drawn)))
    expect list_of(drawn) == list_from_chart(chart).join("\n") + "\n"
  }
}

// Reads the days in a line's slip, such as "slip 2 weeks 5 days".
fn listed_delay(line: Str) -> Int {
  numbers = after(line, ", slip ").cut('(').0.words().filter_map(word => word.to_int())
  7 * numbers[0] + numbers[1..].sum()
}

test "each amber area is as many days wide as the list's slip" (seed: u64) {
  var rng = random.new(seed)
  drawn = long_voyage(edit rng, with_and_without_dates()).0
  chart = Chart(page.svg(drawn, Plan.best(drawn)))
  delays = list_of(drawn).lines()[..drawn.passages.size].map(line => listed_delay(line))
  expect chart.lines("slip-area").map(area => area[1].day - area[0].day)
    == delays.filter(days => days > 0)
}
