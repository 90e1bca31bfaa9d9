// Why the voyage can be finished after a slip.
//
// A delay shrinks by each stay's spare weeks as it passes down the voyage. So these proofs measure
// it as a `lag`: the weeks by which the boat is behind one that made every stay as short as it
// could.
part of slip

// With this lag, the passage still sails in its planned season.
spec fn bears(voyage: Voyage, planned: [Int], at: Int, lag: Int) -> Bool {
  if not 0 <= at < min(planned.size, voyage.passages.size) { return true }
  passage = voyage.passages[at]
  late = planned[at] + 7 * (lag - spare_weeks(voyage, planned, at + 1))
  is_open(passage, planned[at], late + passage.days)
}

// The passages from `first` on bear `allowance` on top of this lag, or any delay if that's none.
spec fn is_allowance(
  voyage: Voyage,
  planned: [Int],
  first: Int,
  lag: Int,
  allowance: Slip?,
) -> Bool {
  if allowance is some(slip) {
    slip.weeks >= 0
      and every at in first..planned.size { bears(voyage, planned, at, lag + slip.weeks) }
  } else {
    every at in first..min(planned.size, voyage.passages.size) {
      at < 0 or is_open(voyage.passages[at], planned[at], last_day)
    }
  }
}

spec fn is_safe_slip(voyage: Voyage, planned: [Int], index: Int, slip: Slip) -> Bool {
  lag = spare_weeks(voyage, planned, index + 1) + slip.weeks
  slip.weeks >= 0
    and can_slip(voyage, planned, index, slip.weeks)
    and every at in index..planned.size { bears(voyage, planned, at, lag) }
}

proof fn slip_finishes(voyage: Voyage, planned: [Int], index: Int, slip: Slip, weeks: Int) {
  require is_legal(voyage, planned), is_safe_slip(voyage, planned, index, slip)
  require 0 <= weeks <= slip.weeks
  claim finishes_late(voyage, planned, index, weeks, catching_up(voyage, planned, index, weeks))

  actual = catching_up(voyage, planned, index, weeks)
  prove every at in 0..planned.size { planned[at] <= last_day } by {
    ends_in_calendar(voyage, planned, at + 1)
  }

  prove every at in 0..planned.size { is_same_season(voyage.passages[at], planned[at], actual[at]) }
  prove every at in 0..planned.size { is_safe(voyage.passages[at], actual[at]) }
}

proof fn safe_slip_catches_up(voyage: Voyage, planned: [Int], index: Int, slip: Slip) {
  about can_catch_up(voyage, planned, index, slip.weeks)
  claim if is_legal(voyage, planned) and is_safe_slip(voyage, planned, index, slip) {
    can_catch_up(voyage, planned, index, slip.weeks)
  }

  if is_legal(voyage, planned) and is_safe_slip(voyage, planned, index, slip) {
    prove every weeks in 0..=slip.weeks {
      finishes_late(voyage, planned, index, weeks, catching_up(voyage, planned, index, weeks))
    } by {
      slip_finishes(voyage, planned, index, slip, weeks)
    }
  }
}
