// Why the voyage can be finished after a slip, and not after a longer delay.
//
// A delay shrinks by each stay's spare weeks as it passes down the voyage. So these proofs measure
// it as a `lag`: the days by which the boat is behind one that made every stay as short as it
// could.
part of slip

// Leaving on this day misses none of the `by` dates, which are all that a delay can miss.
spec fn meets_deadlines(passage: Passage, departure: Int) -> Bool {
  every promise in passage.promises {
    promise.bound == :earliest or is_kept(promise, departure, departure + passage.days)
  }
}

// Leaving on the day `late`, the passage still sails in its planned season, and by its dates.
spec fn can_wait(passage: Passage, planned: Int, late: Int) -> Bool {
  is_open(passage, planned, late + passage.days) and meets_deadlines(passage, late)
}

// `limit` is the first thing that the passage at `index` misses by leaving on the day `late`.
spec fn is_first_miss(passage: Passage, index: Int, planned: Int, late: Int, limit: Limit) -> Bool {
  keeps_season = is_open(passage, planned, late + passage.days)
  late > planned and match limit {
    :longest_stay => false
    :season_of(blamed) => blamed == index and not keeps_season
    :date_of(blamed, promise_index) => blamed == index
      and keeps_season
      and is_first_missed_date(passage, late, promise_index)
      and passage.promises[promise_index].bound == :latest
  }
}

// The passage's season and its first `count` dates allow just this slip, or any if it's none.
spec fn is_own_slip(passage: Passage, index: Int, planned: Int, count: Int, own: Slip?) -> Bool {
  if not 0 <= count <= passage.promises.size { return false }
  slip = own
    else return is_open(passage, planned, last_day)
      and every promise_index in 0..count { passage.promises[promise_index].bound == :earliest }
  latest = planned + slip.days
  slip.days >= 0
    and is_open(passage, planned, latest + passage.days)
    and every promise_index in 0..count {
      is_kept(passage.promises[promise_index], latest, latest + passage.days)
    }
    and is_first_miss(passage, index, planned, latest + 1, slip.limit)
}

// With this lag, the passage still sails in its planned season, and by its dates.
spec fn bears(voyage: Voyage, planned: [Int], at: Int, lag: Int) -> Bool {
  if not 0 <= at < min(planned.size, voyage.passages.size) { return true }
  late = planned[at] + lag - 7 * total_spare_weeks(voyage, planned, at + 1)
  can_wait(voyage.passages[at], planned[at], late)
}

// From the passage `first` on, `limit` is the first season or date that this lag misses.
spec fn breaks_at(voyage: Voyage, planned: [Int], first: Int, lag: Int, limit: Limit) -> Bool {
  (:season_of(blamed) | :date_of(blamed, _)) = limit else return false
  if not max(first, 0) <= blamed < min(planned.size, voyage.passages.size) { return false }
  late = planned[blamed] + lag - 7 * total_spare_weeks(voyage, planned, blamed + 1)
  is_first_miss(voyage.passages[blamed], blamed, planned[blamed], late, limit)
    and every at in first..blamed { bears(voyage, planned, at, lag) }
}

// The passages from `first` on bear `allowance` on top of this lag and no more, or any delay if
// that's none.
spec fn is_allowance(
  voyage: Voyage,
  planned: [Int],
  first: Int,
  lag: Int,
  allowance: Slip?,
) -> Bool {
  if allowance is some(slip) {
    slip.days >= 0
      and every at in first..planned.size { bears(voyage, planned, at, lag + slip.days) }
      and breaks_at(voyage, planned, first, lag + slip.days + 1, slip.limit)
  } else {
    every at in first..min(planned.size, voyage.passages.size) {
      at < 0
        or (is_open(voyage.passages[at], planned[at], last_day)
          and every promise in voyage.passages[at].promises { promise.bound == :earliest })
    }
  }
}

// Leaving up to this many days late doesn't overrun the stay, meet a forbidden day or miss a date.
pub spec fn can_slip(voyage: Voyage, departures: [Int], index: Int, days: Int) -> Bool {
  if not 0 <= index < min(departures.size, voyage.passages.size) { return false }
  passage = voyage.passages[index]
  latest = departures[index] + days
  latest - arrival_before(voyage, departures, index) <= 7 * passage.stay.max_weeks
    and is_open(passage, departures[index], latest + passage.days)
    and meets_dates(passage, latest)
}

spec fn is_safe_slip(voyage: Voyage, planned: [Int], index: Int, slip: Slip) -> Bool {
  lag = 7 * total_spare_weeks(voyage, planned, index + 1) + slip.days
  slip.days >= 0
    and can_slip(voyage, planned, index, slip.days)
    and every at in index..planned.size { bears(voyage, planned, at, lag) }
}

// One more day breaks the limit that's blamed.
spec fn is_tight_slip(voyage: Voyage, planned: [Int], index: Int, slip: Slip) -> Bool {
  if not 0 <= index < min(planned.size, voyage.passages.size) { return false }
  lag = 7 * total_spare_weeks(voyage, planned, index + 1) + slip.days + 1
  stayed = planned[index] - arrival_before(voyage, planned, index)
  match slip.limit {
    :season_of(_) | :date_of(_, _) => breaks_at(voyage, planned, index, lag, slip.limit)
    :longest_stay => stayed + slip.days == 7 * voyage.passages[index].stay.max_weeks
      and every at in index..planned.size { bears(voyage, planned, at, lag) }
  }
}

// The passages bear any delay up to their allowance.
proof fn allowance_covers(
  voyage: Voyage,
  planned: [Int],
  first: Int,
  lag: Int,
  allowance: Slip?,
  days: Int,
) {
  require is_allowance(voyage, planned, first, lag, allowance)
  require days <= (allowance?.days else days)
  claim every at in first..planned.size { bears(voyage, planned, at, lag + days) }
}

// The tighter of a passage's own slip and the later passages' is what they allow together.
proof fn allowances_join(voyage: Voyage, planned: [Int], index: Int, own: Slip?, onward: Slip?) {
  require is_legal(voyage, planned), 0 <= index < planned.size
  require is_own_slip(
    voyage.passages[index],
    index,
    planned[index],
    voyage.passages[index].promises.size,
    own,
  )
  require is_allowance(
    voyage,
    planned,
    index + 1,
    7 * total_spare_weeks(voyage, planned, index + 1),
    onward,
  )
  claim is_allowance(
    voyage,
    planned,
    index,
    7 * total_spare_weeks(voyage, planned, index + 1),
    if onward is some(later) { some(tighter(own, later)) } else { own },
  )

  lag = 7 * total_spare_weeks(voyage, planned, index + 1)
  joined = if onward is some(later) { some(tighter(own, later)) } else { own }
  if joined is some(slip) {
    allowance_covers(voyage, planned, index + 1, lag, onward, slip.days)
  }
}

// The slip is what the passages allow, unless the stay ends sooner.
proof fn slip_is_exact(voyage: Voyage, planned: [Int], index: Int, allowance: Slip?, slip: Slip) {
  require is_legal(voyage, planned), 0 <= index < planned.size
  require is_allowance(
    voyage,
    planned,
    index,
    7 * total_spare_weeks(voyage, planned, index + 1),
    allowance,
  )
  require {
    stayed = (planned[index] - arrival_before(voyage, planned, index)) / 7
    left = voyage.passages[index].stay.max_weeks - stayed
    slip == tighter(allowance, Slip { days: 7 * left, limit: :longest_stay })
  }

  claim is_safe_slip(voyage, planned, index, slip) and is_tight_slip(voyage, planned, index, slip)

  lag = 7 * total_spare_weeks(voyage, planned, index + 1)
  allowance_covers(voyage, planned, index, lag, allowance, slip.days)
  if slip.limit is :longest_stay {
    allowance_covers(voyage, planned, index, lag, allowance, slip.days + 1)
  }
}

proof fn slip_finishes(voyage: Voyage, planned: [Int], index: Int, slip: Slip, days: Int) {
  require is_legal(voyage, planned), is_safe_slip(voyage, planned, index, slip)
  require 0 <= days <= slip.days
  claim finishes_late(voyage, planned, index, days, catching_up(voyage, planned, index, days))
  claim if days % 7 == 0 { is_legal(voyage, catching_up(voyage, planned, index, days)) }

  // `is_open` stops at the end of the calendar, but no legal itinerary gets past that.
  prove every at in 0..planned.size { planned[at] <= last_day } by {
    ends_in_calendar(voyage, planned, at + 1)
  }

  actual = catching_up(voyage, planned, index, days)
  prove every at in 0..planned.size { is_same_season(voyage.passages[at], planned[at], actual[at]) }
}

proof fn safe_slip_catches_up(voyage: Voyage, planned: [Int], index: Int, slip: Slip) {
  about can_catch_up(voyage, planned, index, slip.days)
  claim if is_legal(voyage, planned) and is_safe_slip(voyage, planned, index, slip) {
    can_catch_up(voyage, planned, index, slip.days)
  }

  if is_legal(voyage, planned) and is_safe_slip(voyage, planned, index, slip) {
    prove every days in 0..=slip.days {
      actual = catching_up(voyage, planned, index, days)
      finishes_late(voyage, planned, index, days, actual)
        and (days % 7 != 0 or is_legal(voyage, actual))
    } by {
      slip_finishes(voyage, planned, index, slip, days)
    }
  }
}

// No stay is shorter than its minimum, so the lag never shrinks.
proof fn lag_lasts(voyage: Voyage, planned: [Int], index: Int, days: Int, actual: [Int], at: Int) {
  require is_legal(voyage, planned), finishes_late(voyage, planned, index, days, actual)
  require index <= at < planned.size
  claim actual[at] - planned[at] + 7 * total_spare_weeks(voyage, planned, at + 1)
    >= 7 * total_spare_weeks(voyage, planned, index + 1) + days
  decreases at - index

  if at > index { lag_lasts(voyage, planned, index, days, actual, at - 1) }
}

proof fn no_later_finish(
  voyage: Voyage,
  planned: [Int],
  index: Int,
  slip: Slip,
  days: Int,
  actual: [Int],
) {
  require is_legal(voyage, planned), is_tight_slip(voyage, planned, index, slip)
  require finishes_late(voyage, planned, index, days, actual)
  claim days <= slip.days

  lag = 7 * total_spare_weeks(voyage, planned, index + 1)
  prove every at in index..planned.size { bears(voyage, planned, at, lag + days) } by {
    lag_lasts(voyage, planned, index, days, actual, at)
  }
}

proof fn tight_slip_is_longest(voyage: Voyage, planned: [Int], index: Int, slip: Slip) {
  about is_longest(voyage, planned, index, slip.days)
  claim if is_legal(voyage, planned) and is_tight_slip(voyage, planned, index, slip) {
    is_longest(voyage, planned, index, slip.days)
  }

  if is_legal(voyage, planned) and is_tight_slip(voyage, planned, index, slip) {
    prove every days: Int {
      every actual: List<Int> {
        if finishes_late(voyage, planned, index, days, actual) { days <= slip.days }
      }
    } by {
      no_later_finish(voyage, planned, index, slip, days, actual)
    }
  }
}

proof fn bears_with_plan(voyage: Voyage, planned: [Int], index: Int, days: Int, at: Int) {
  require is_legal(voyage, planned), 0 <= index < planned.size, 0 <= at < planned.size
  claim keeps_plan(voyage.passages[at], planned[at], catching_up(voyage, planned, index, days)[at])
    == (at < index
      or bears(voyage, planned, at, 7 * total_spare_weeks(voyage, planned, index + 1) + days))

  prove is_safe(voyage.passages[at], planned[at])
}

proof fn tight_slip_blames_rightly(voyage: Voyage, planned: [Int], index: Int, slip: Slip) {
  about blames_rightly(voyage, planned, index, slip)
  claim if is_legal(voyage, planned) and is_tight_slip(voyage, planned, index, slip) {
    blames_rightly(voyage, planned, index, slip)
  }

  if is_legal(voyage, planned) and is_tight_slip(voyage, planned, index, slip) {
    late = catching_up(voyage, planned, index, slip.days + 1)
    lag = 7 * total_spare_weeks(voyage, planned, index + 1) + slip.days + 1
    prove every at in 0..planned.size {
      keeps_plan(voyage.passages[at], planned[at], late[at])
        == (at < index or bears(voyage, planned, at, lag))
    } by {
      bears_with_plan(voyage, planned, index, slip.days + 1, at)
    }

    if slip.limit is :season_of(blamed) | :date_of(blamed, _) {
      passage = voyage.passages[blamed]
      prove is_first_miss(passage, blamed, planned[blamed], late[blamed], slip.limit)
      prove is_same_season(passage, planned[blamed], late[blamed]) == (slip.limit is :date_of(_, _))
    }
  }
}
