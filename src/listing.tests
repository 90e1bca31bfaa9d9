import ./helpers { between, passage, promised, voyage_from }

fn list_of(trip: Voyage) -> Text { text(trip, planner.best_itinerary(trip)) }

test "one week and one day are singular" {
  expect list_of(voyage_from("2027-01-01", [passage(1, 2, days: 1)]))
    == "1. A to B: stay 1 week, leave 2027-01-08, arrive 2027-01-09, slip 1 week (stay limit)\nTotal score 5\n"
  late = passage(0, 0, days: 1, promises: [promised(:arrive, :latest, "2027-01-01")])
  expect list_of(voyage_from("2027-01-01", [late]))
    == "No itinerary: passage 1 misses its dates by 1 day at best, leaving 2027-01-01\n"
}

test "large numbers have no commas" {
  long = passage(0, 1000, days: 400, promises: [promised(:leave, :earliest, "2027-01-01")])
  expect list_of(voyage_from("2027-01-01", [long]))
    .ends_with("slip 1000 weeks (stay limit)\nTotal score 2000 (2000 without the dates)\n")
  early = passage(0, 0, days: 1, promises: [promised(:leave, :earliest, "2030-01-01")])
  expect list_of(voyage_from("2027-01-01", [early])).contains(" by 1096 days ")
}

test "a season is blamed if every departure meets one, even if they miss a date too" {
  dates = [promised(:leave, :latest, "2026-01-01")]
  closed = passage(0, 4, days: 1, forbidden: [between("01-01", "03-01")], promises: dates)
  expect list_of(voyage_from("2027-01-01", [closed]))
    == "No itinerary: passage 1 always meets a forbidden season\n"
}
