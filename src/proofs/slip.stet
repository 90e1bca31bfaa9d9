// Why the voyage can be finished after a slip, and not after a longer delay.
//
// A delay shrinks by each stay's spare weeks as it passes down the voyage. So these proofs measure
// it as a `lag`: the weeks by which the boat is behind one that made every stay as short as it
// could.
part of slip

// With this lag, the passage still sails in its planned season.
spec fn bears(voyage: Voyage, planned: [Int], at: Int, lag: Int) -> Bool {
  if not 0 <= at < min(planned.size, voyage.passages.size) { return true }
  passage = voyage.passages[at]
  late = planned[at] + 7 * (lag - spare_weeks(voyage, planned, at + 1))
  is_open(passage, planned[at], late + passage.days)
}

// From `first` on, `blamed` is the first passage that doesn't bear this lag.
spec fn breaks_at(voyage: Voyage, planned: [Int], first: Int, lag: Int, blamed: Int) -> Bool {
  first <= blamed < planned.size
    and not bears(voyage, planned, blamed, lag)
    and every at in first..blamed { bears(voyage, planned, at, lag) }
}

// The passages from `first` on bear `allowance` on top of this lag and no more, or any delay if
// that's none.
spec fn is_allowance(
  voyage: Voyage,
  planned: [Int],
  first: Int,
  lag: Int,
  allowance: Slip?,
) -> Bool {
  if allowance is some(slip) {
    slip.weeks >= 0
      and every at in first..planned.size { bears(voyage, planned, at, lag + slip.weeks) }
      and slip.limit is :season_of(blamed)
      and breaks_at(voyage, planned, first, lag + slip.weeks + 1, blamed)
  } else {
    every at in first..min(planned.size, voyage.passages.size) {
      at < 0 or is_open(voyage.passages[at], planned[at], last_day)
    }
  }
}

spec fn is_safe_slip(voyage: Voyage, planned: [Int], index: Int, slip: Slip) -> Bool {
  lag = spare_weeks(voyage, planned, index + 1) + slip.weeks
  slip.weeks >= 0
    and can_slip(voyage, planned, index, slip.weeks)
    and every at in index..planned.size { bears(voyage, planned, at, lag) }
}

spec fn is_tight_slip(voyage: Voyage, planned: [Int], index: Int, slip: Slip) -> Bool {
  if not 0 <= index < min(planned.size, voyage.passages.size) { return false }
  lag = spare_weeks(voyage, planned, index + 1) + slip.weeks + 1
  stayed = planned[index] - arrival_before(voyage, planned, index)
  match slip.limit {
    :season_of(blamed) | :date_of(blamed, _) => breaks_at(voyage, planned, index, lag, blamed)
    :longest_stay => stayed + 7 * slip.weeks == 7 * voyage.passages[index].stay.max_weeks
      and every at in index..planned.size { bears(voyage, planned, at, lag) }
  }
}

proof fn slip_finishes(voyage: Voyage, planned: [Int], index: Int, slip: Slip, weeks: Int) {
  require is_legal(voyage, planned), is_safe_slip(voyage, planned, index, slip)
  require 0 <= weeks <= slip.weeks
  claim finishes_late(voyage, planned, index, weeks, catching_up(voyage, planned, index, weeks))

  // `is_open` stops at the end of the calendar, but no legal itinerary gets past that.
  prove every at in 0..planned.size { planned[at] <= last_day } by {
    ends_in_calendar(voyage, planned, at + 1)
  }

  actual = catching_up(voyage, planned, index, weeks)
  prove every at in 0..planned.size { is_same_season(voyage.passages[at], planned[at], actual[at]) }
}

proof fn safe_slip_catches_up(voyage: Voyage, planned: [Int], index: Int, slip: Slip) {
  about can_catch_up(voyage, planned, index, slip.weeks)
  claim if is_legal(voyage, planned) and is_safe_slip(voyage, planned, index, slip) {
    can_catch_up(voyage, planned, index, slip.weeks)
  }

  if is_legal(voyage, planned) and is_safe_slip(voyage, planned, index, slip) {
    prove every weeks in 0..=slip.weeks {
      finishes_late(voyage, planned, index, weeks, catching_up(voyage, planned, index, weeks))
    } by {
      slip_finishes(voyage, planned, index, slip, weeks)
    }
  }
}

// No stay is shorter than its minimum, so the lag never shrinks.
proof fn lag_lasts(voyage: Voyage, planned: [Int], index: Int, weeks: Int, actual: [Int], at: Int) {
  require is_legal(voyage, planned), finishes_late(voyage, planned, index, weeks, actual)
  require index <= at < planned.size
  claim actual[at] - planned[at] + 7 * spare_weeks(voyage, planned, at + 1)
    >= 7 * (spare_weeks(voyage, planned, index + 1) + weeks)
  decreases at - index

  if at > index { lag_lasts(voyage, planned, index, weeks, actual, at - 1) }
}

proof fn no_later_finish(
  voyage: Voyage,
  planned: [Int],
  index: Int,
  slip: Slip,
  weeks: Int,
  actual: [Int],
) {
  require is_legal(voyage, planned), is_tight_slip(voyage, planned, index, slip)
  require finishes_late(voyage, planned, index, weeks, actual)
  claim weeks <= slip.weeks

  if slip.limit is :season_of(blamed) { lag_lasts(voyage, planned, index, weeks, actual, blamed) }
}

proof fn tight_slip_is_longest(voyage: Voyage, planned: [Int], index: Int, slip: Slip) {
  about is_longest(voyage, planned, index, slip.weeks)
  claim if is_legal(voyage, planned) and is_tight_slip(voyage, planned, index, slip) {
    is_longest(voyage, planned, index, slip.weeks)
  }

  if is_legal(voyage, planned) and is_tight_slip(voyage, planned, index, slip) {
    prove every weeks: Int {
      every actual: List<Int> {
        if finishes_late(voyage, planned, index, weeks, actual) { weeks <= slip.weeks }
      }
    } by {
      no_later_finish(voyage, planned, index, slip, weeks, actual)
    }
  }
}

proof fn bears_in_season(voyage: Voyage, planned: [Int], index: Int, weeks: Int, at: Int) {
  require is_legal(voyage, planned), 0 <= index < planned.size, 0 <= at < planned.size
  claim is_same_season(
    voyage.passages[at],
    planned[at],
    catching_up(voyage, planned, index, weeks)[at],
  ) == (at < index or bears(voyage, planned, at, spare_weeks(voyage, planned, index + 1) + weeks))

  prove is_safe(voyage.passages[at], planned[at])
}

proof fn tight_slip_blames_rightly(voyage: Voyage, planned: [Int], index: Int, slip: Slip) {
  about blames_rightly(voyage, planned, index, slip)
  claim if is_legal(voyage, planned) and is_tight_slip(voyage, planned, index, slip) {
    blames_rightly(voyage, planned, index, slip)
  }

  if is_legal(voyage, planned) and is_tight_slip(voyage, planned, index, slip) {
    late = catching_up(voyage, planned, index, slip.weeks + 1)
    lag = spare_weeks(voyage, planned, index + 1) + slip.weeks + 1
    prove every at in 0..planned.size {
      is_same_season(voyage.passages[at], planned[at], late[at])
        == (at < index or bears(voyage, planned, at, lag))
    } by {
      bears_in_season(voyage, planned, index, slip.weeks + 1, at)
    }
  }
}
