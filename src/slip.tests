import random
import ./helpers { between, day, passage, promised, voyage_from }
import ./model { Model, long_voyage, random_voyage, with_and_without_dates }
import ./planner

test "the last departure arrives on the eve of the next forbidden season" {
  crossing = passage(0, 0, days: 10, forbidden: [between("11-01", "03-31")])
  expect last_departure(crossing, day("2027-04-01")) == day("2027-10-21")
  expect last_departure(passage(0, 0, days: 10), day("2027-04-01")) is none
}

test "the next forbidden day can be years away, or past the end of the calendar" {
  crossing = passage(0, 0, days: 1, forbidden: [between("02-29", "02-29")])
  expect last_departure(crossing, day("2096-03-01")) == day("2104-02-27")
  expect last_departure(crossing, day("9997-01-01")) is none
}

test "a slip ends with the stay, or with the passage's own season" {
  closing = [between("03-01", "06-30")]
  departures = [day("2027-01-08")]
  expect slips(voyage_from("2027-01-01", [passage(0, 4, 7, forbidden: closing)]), departures)
    == [Slip { days: 3 * 7, limit: :longest_stay }]
  expect slips(voyage_from("2027-01-01", [passage(0, 40, 7, forbidden: closing)]), departures)
    == [Slip { days: 6 * 7 + 2, limit: :season_of(0) }]
}

test "a later season ends a slip, once the stays between have been cut short" {
  second = passage(1, 5, days: 7, forbidden: [between("03-01", "06-30")])
  both = voyage_from("2027-01-01", [passage(0, 40, days: 7), second])
  expect slips(both, [day("2027-01-01"), day("2027-02-05")])
    == [Slip { days: 5 * 7 + 2, limit: :season_of(1) }, Slip { days: 7, limit: :longest_stay }]
}

test "a slip blames the passage whose season closes, however far on that is" {
  open = passage(0, 40, days: 7)
  closing = passage(0, 40, days: 7, forbidden: [between("03-01", "06-30")])
  departures = ["2027-01-01", "2027-01-15", "2027-01-22", "2027-02-12"].map(text => day(text))
  expect slips(voyage_from("2027-01-01", [open, open, open, closing]), departures)
    == [4, 3, 3, 1].map(weeks => Slip { days: 7 * weeks + 2, limit: :season_of(3) })
}

test "when two limits fall on the same day, a season is blamed, and the nearer one" {
  first = passage(0, 3, days: 7, forbidden: [between("01-30", "06-30")])
  second = passage(0, 3, days: 7, forbidden: [between("02-06", "06-30")])
  departures = [day("2027-01-01"), day("2027-01-08")]
  expect slips(voyage_from("2027-01-01", [first, second]), departures)
    == [Slip { days: 3 * 7, limit: :season_of(0) }, Slip { days: 3 * 7, limit: :season_of(1) }]
  expect slips(voyage_from("2027-01-01", [passage(0, 3, days: 7), second]), departures)[0]
    == Slip { days: 3 * 7, limit: :season_of(1) }
}

test "a `by` date ends a slip, here or further on, and a `from` date doesn't" {
  dates = [promised(:leave, :earliest, "2027-01-01"), promised(:arrive, :latest, "2027-02-11")]
  both = voyage_from("2027-01-01", [passage(0, 40, days: 7), passage(1, 40, 7, promises: dates)])
  expect slips(both, [day("2027-01-01"), day("2027-01-22")])
    == [2, 1].map(weeks => Slip { days: 7 * weeks + 6, limit: :date_of(1, 1) })
}

test "on the same day, a season is blamed before the dates, and those in the file's order" {
  dates = [promised(:arrive, :latest, "2027-01-29"), promised(:leave, :latest, "2027-01-22")]
  closing = [between("01-30", "06-30")]
  departures = [day("2027-01-01"), day("2027-01-08")]
  slip_of = [
    [passage(0, 3, 7, forbidden: closing, promises: dates), passage(0, 9, 7)],
    [passage(0, 3, 7, promises: dates), passage(0, 9, 7, forbidden: [between("02-06", "06-30")])],
  ].map(passages => slips(voyage_from("2027-01-01", passages), departures)[0])
  expect slip_of
    == [Slip { days: 3 * 7, limit: :season_of(0) }, Slip { days: 3 * 7, limit: :date_of(0, 0) }]
}

// In each of these, the first limit in order would allow three weeks and six days.
test "of the limits that fall in one week, the soonest is blamed" {
  closing = [between("02-05", "06-30")]
  late = promised(:leave, :latest, "2027-01-28")
  soon = promised(:leave, :latest, "2027-01-23")
  open = passage(0, 9, days: 7)
  departures = [day("2027-01-01"), day("2027-01-08")]
  slip_of = [
    [passage(0, 9, 7, forbidden: closing), open],
    [passage(0, 3, 7, forbidden: closing), open],
    [passage(0, 9, 7, forbidden: closing, promises: [soon]), open],
    [
      passage(0, 9, 7, forbidden: closing),
      passage(0, 9, 7, forbidden: [between("02-08", "06-30")]),
    ],
    [passage(0, 9, 7, promises: [late, soon]), open],
  ].map(passages => slips(voyage_from("2027-01-01", passages), departures)[0])
  expect slip_of == [
    Slip { days: 3 * 7 + 6, limit: :season_of(0) },
    Slip { days: 3 * 7, limit: :longest_stay },
    Slip { days: 3 * 7 + 1, limit: :date_of(0, 0) },
    Slip { days: 3 * 7 + 2, limit: :season_of(1) },
    Slip { days: 3 * 7 + 1, limit: :date_of(0, 1) },
  ]
}

test "a later stay's maximum doesn't take away an earlier passage's odd days" {
  fixed = passage(2, 2, days: 7, promises: [promised(:leave, :latest, "2027-01-27")])
  both = voyage_from("2027-01-01", [passage(0, 9, days: 7), fixed])
  expect slips(both, [day("2027-01-01"), day("2027-01-22")])
    == [Slip { days: 5, limit: :date_of(1, 0) }, Slip { days: 0, limit: :longest_stay }]
}

test "the last departure ignores dates" {
  booked = [promised(:leave, :latest, "2027-04-01")]
  crossing = passage(0, 0, days: 10, forbidden: [between("11-01", "03-31")], promises: booked)
  expect last_departure(crossing, day("2027-04-01")) == day("2027-10-21")
}

test "a slip doesn't jump over a season of one day" {
  hop = passage(0, 9, days: 1, forbidden: [between("01-12", "01-12")])
  expect slips(voyage_from("2027-01-01", [hop]), [day("2027-01-01")])[0].days == 7 + 2
}

test "every whole week of the slip can be sailed in the same seasons, and no more" (seed: u64) {
  var rng = random.new(seed)
  drawn = random_voyage(edit rng, with_and_without_dates())
  planned = planner.best_itinerary(drawn).departures
  if planned.size < drawn.passages.size { return }

  slow = Model(drawn)
  same_seasons = slow.itineraries(planned.size).filter(rival => {
    for index, departure in rival {
      last = max(departure, planned[index]) + drawn.passages[index].days
      if not slow.is_open(index, min(departure, planned[index]), last) { return false }
    }

    true
  })

  for index, slip in slips(drawn, planned) {
    delays = same_seasons
      .filter(rival => rival[..index] == planned[..index] and rival[index] >= planned[index])
      .map(rival => (rival[index] - planned[index]) / 7)
    expect Set.of(delays) == Set.of(List.filled_by(slip.weeks() + 1, weeks => weeks))
  }
}

test "the slip's last days can be sailed in the same seasons, and no later one" (seed: u64) {
  var rng = random.new(seed)
  (drawn, planned) = long_voyage(edit rng, with_and_without_dates())
  slow = Model(drawn)
  for index, slip in slips(drawn, planned) {
    for delay in max(slip.days - 7, 0)..=slip.days + 7 {
      expect slow.can_finish(planned, index, delay) == (delay <= slip.days)
    }
  }
}

test "a long voyage's slips, and what ends them, agree with trying every delay" (seed: u64) {
  var rng = random.new(seed)
  (drawn, planned) = long_voyage(edit rng, with_and_without_dates())
  expect slips(drawn, planned) == Model(drawn).slips(planned)
}

// Strikes out every limit but this one. A stay's minimum isn't a limit on a slip, so those are
// kept.
fn with_only(trip: Voyage, limit: Limit) -> Voyage {
  var passages = copy trip.passages
  for index, edit leg in passages {
    if limit != :longest_stay { leg.stay.max_weeks += 1 }
    if limit != :season_of(index) { leg.forbidden.clear() }
    leg.promises = match limit {
      :date_of(blamed, promise_index) if blamed == index => [leg.promises[promise_index]]
      else => []
    }
  }

  Voyage { ..trip, passages }
}

test "the limit that's named would end the slip all by itself" (seed: u64) {
  var rng = random.new(seed)
  (drawn, planned) = long_voyage(edit rng, with_and_without_dates())
  for index, slip in slips(drawn, planned) {
    alone = Model(with_only(drawn, slip.limit))
    expect alone.can_finish(planned, index, slip.days)
    expect not alone.can_finish(planned, index, slip.days + 1)
  }
}
