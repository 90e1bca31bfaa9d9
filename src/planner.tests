import random
import ./helpers { between, day, passage, promised, voyage_from }
import ./model { Model, long_voyage, random_voyage, with_and_without_dates }
import ./promise { Bound, Event, Promise }
import ./voyage { Score }

test "waits in port for a better month" {
  spring = passage(0, 20, days: 10, scores: [1, 1, 9, 1, 1, 1, 1, 1, 1, 1, 1, 1])
  expect best_itinerary(voyage_from("2027-01-04", [spring]))
    == Itinerary { departures: [day("2027-03-01")], total: 90 }
}

test "gives up one passage's best month for a better total" {
  short = passage(0, 20, days: 2, scores: [5, 5, 10, 5, 5, 5, 5, 5, 5, 5, 5, 5])
  long = passage(1, 1, days: 20, scores: [9, 0, 0, 0, 0, 0, 0, 0, 0, 0, 0, 0])
  expect best_itinerary(voyage_from("2027-01-01", [short, long]))
    == Itinerary { departures: [day("2027-01-01"), day("2027-01-10")], total: 190 }
}

test "leaves late so that a short stay can outlast a season that wraps" {
  first = passage(0, 30, days: 7)
  second = passage(1, 2, days: 7, forbidden: [between("11-01", "03-31")])
  expect best_itinerary(voyage_from("2027-11-01", [first, second])).departures
    == [day("2028-03-13"), day("2028-04-03")]
}

test "stops at the first passage that can't be reached" {
  open = passage(0, 2, days: 7)
  closed = passage(0, 2, days: 7, forbidden: [between("01-01", "06-30")])
  expect best_itinerary(voyage_from("2027-01-01", [open, closed, open, closed])).departures
    == [day("2027-01-01")]
  expect best_itinerary(voyage_from("2027-01-01", [closed, open])).departures.is_empty()
}

test "a date allows its own day, and not the next one beyond it" {
  (event, bound, met, missed) = each(
    (Event.leave, Bound.earliest, "2027-01-01", "2027-01-02"),
    (Event.leave, Bound.latest, "2027-01-01", "2026-12-31"),
    (Event.arrive, Bound.earliest, "2027-01-11", "2027-01-12"),
    (Event.arrive, Bound.latest, "2027-01-11", "2027-01-10"),
  )
  expect [met, missed].map(text => {
    fixed = passage(0, 0, days: 10, promises: [promised(event, bound, text)])
    best_itinerary(voyage_from("2027-01-01", [fixed])).departures.size
  }) == [1, 0]
}

test "a later passage's date moves an earlier departure out of its best month" {
  spring = passage(0, 20, days: 10, scores: [1, 2, 9, 1, 1, 1, 1, 1, 1, 1, 1, 1])
  booked = passage(1, 1, days: 1, promises: [promised(:arrive, :latest, "2027-02-20")])
  expect best_itinerary(voyage_from("2027-01-04", [spring, booked]))
    == Itinerary { departures: [day("2027-02-01"), day("2027-02-18")], total: 25 }
}

test "no date bends a season, a stay or another date" {
  promises: List<Promise> = each(
    [promised(:leave, :latest, "2027-01-31")],
    [promised(:leave, :earliest, "2027-03-13")],
    [promised(:arrive, :earliest, "9999-12-31")],
    [promised(:leave, :earliest, "2027-02-20"), promised(:leave, :latest, "2027-02-19")],
  )
  leg = passage(0, 10, days: 3, forbidden: [between("01-01", "01-31")], promises: promises)
  expect best_itinerary(voyage_from("2027-01-01", [leg])).departures.is_empty()
}

test "agrees with trying every itinerary" (seed: u64) {
  var rng = random.new(seed)
  drawn = random_voyage(edit rng, with_and_without_dates())
  slow = Model(drawn)
  found = best_itinerary(drawn)
  reached = found.departures.size
  if reached < drawn.passages.size { expect slow.itineraries(reached + 1).is_empty() }

  rivals = slow.itineraries(reached)
  expect rivals.has(found.departures)
  expect found.total == slow.total(found.departures)
  for rival in rivals {
    total = slow.total(rival)
    expect total <= found.total
    if total < found.total { continue }
    for index, departure in found.departures { expect departure <= rival[index] }
  }
}

test "the refused days are all those on which the blocked passage was ready" (seed: u64) {
  var rng = random.new(seed)
  drawn = random_voyage(edit rng, with_and_without_dates())
  found = best_itinerary(drawn)
  blocked = found.departures.size
  if blocked == drawn.passages.size {
    expect found.dead_end is none
    return
  }

  var fearless = drawn
  fearless.passages[blocked].forbidden.clear()
  fearless.passages[blocked].promises.clear()
  ready = Model(fearless).itineraries(blocked + 1).map(departures => departures[blocked])
  expect found.dead_end?.refused == Set.of(ready).keys().sorted()
}

test "a long voyage's refused days are all those on which it was ready" (seed: u64) {
  var rng = random.new(seed)
  var drawn = long_voyage(edit rng, with_and_without_dates()).0
  blocked = rng.below(drawn.passages.size)
  drawn.passages[blocked].forbidden.push(between("01-01", "12-31"))
  found = best_itinerary(drawn)
  expect found.departures.size == blocked
  expect found.dead_end?.refused == Model(drawn).ready_days(blocked)
}

test "a blocked passage's nearest miss is the model's, and is a miss" (seed: u64) {
  var rng = random.new(seed)
  drawn = random_voyage(edit rng, with_and_without_dates())
  found = best_itinerary(drawn)
  blocked = found.departures.size
  expect found.dead_end?.nearest
    == if blocked < drawn.passages.size { Model(drawn).nearest(blocked) } else { none }
  expect found.dead_end?.nearest?.days != 0
}

test "the total without the dates is given if there are any, even if they cost nothing" {
  scores: [Score; 12] = [1, 2, 9, 1, 1, 1, 1, 1, 1, 1, 1, 1]
  promises: List<Promise> = [promised(:leave, :latest, each("2027-02-01", "2030-01-01"))]
  expect total_without_dates(voyage_from("2027-01-04", [passage(0, 20, 10, scores, [], promises)]))
    == 90
  expect total_without_dates(voyage_from("2027-01-04", [passage(0, 20, 10, scores)])) is none
}

test "the total without the dates agrees with trying every itinerary" (seed: u64) {
  var rng = random.new(seed)
  drawn = random_voyage(edit rng, most_dates: 2)
  if best_itinerary(drawn).departures.size < drawn.passages.size { return }
  expect total_without_dates(drawn) == Model(drawn).best_without_dates()
}
