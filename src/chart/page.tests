import ../helpers { passage, voyage_from }
import ../planner
import ../voyage { Passage }

fn chart_of(trip: Voyage) -> Text { svg(trip, planner.best_itinerary(trip)) }

test "each passage has a row of at least twelve months" {
  chart = chart_of(voyage_from("2027-01-01", [passage(0, 0, days: 3), passage(0, 0, days: 3)]))
  expect chart.starts_with("<svg xmlns=") and chart.ends_with("</svg>\n")
  expect chart.count("class='cell'") == 24
}

test "a name can't add markup, or characters that XML forbids" {
  leg = Passage { ..passage(0, 0, days: 3), name: "<b>Trinidad & Tobago\u{1}" }
  expect chart_of(voyage_from("2027-01-01", [leg]))
    .contains("&lt;b&gt;Trinidad &amp; Tobago\u{fffd}")
}
