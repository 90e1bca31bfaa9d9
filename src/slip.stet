// How late each departure of an itinerary can be, without waiting for another season or missing a
// date. The claims' terms are defined in specs/slip.stet, and proofs/slip.stet has their proofs.
part specs/slip, proofs/slip

import ./promise { is_kept }
import ./voyage {
  Passage, Voyage, arrival_before, ends_in_calendar, is_allowed_departure, is_forbidden, is_legal,
  is_safe, last_day, meets_dates,
}

// What a longer delay would break: the stay's maximum, or a season or a date of some passage, which
// is the delayed one or a later one. A passage's dates are its `promises`.
pub type Limit =
  | longest_stay
  | season_of(passage_index: Int)
  | date_of(passage_index: Int, promise_index: Int)

// `days` is the longest delay. Earlier passages leave as planned, and later stays may shrink by the
// day to their minimums to make up the time. `limit` is the first thing that one more day would
// break.
pub data Slip { days: Int, limit: Limit }

pub fn Slip.weeks(self) -> Int { @days / 7 }

pub fn Slip.odd_days(self) -> Int {
  claim if @days >= 0 { 0 <= result <= 6 and 7 * @weeks() + result == @days }

  @days % 7
}

// Returns the last day to leave before the passage would meet its next forbidden season, or none if
// it never does. It goes by days, since a short season could fall between two weekly departures.
pub fn last_departure(passage: Passage, departure: Int) -> Int? {
  claim if result is some(last) {
    is_open(passage, departure, last + passage.days)
      and departure <= last + passage.days + 1 <= last_day
      and is_forbidden(passage, last + passage.days + 1)
  } else {
    is_open(passage, departure, last_day)
  }

  if passage.forbidden.is_empty() { return none }
  for day in departure..=last_day {
    if passage.forbids(day) { return day - passage.days - 1 }
  }

  none
}

// Returns the slip that both allow. `first` comes before `second` in the order of blame, so it's
// blamed if they end on the same day. `first` is none if it allows any delay.
fn tighter(first: Slip?, second: Slip) -> Slip {
  if first is some(slip) and slip.days <= second.days { slip } else { second }
}

// Returns the slip that the passage's own season and dates allow, or none if they allow any.
fn own_slip(passage: Passage, departure: Int, index: Int) -> Slip? {
  claim if is_allowed_departure(passage, departure) {
    is_own_slip(passage, index, departure, passage.promises.size, result)
  }

  var slip = last_departure(passage, departure)
    .map(last => Slip { days: last - departure, limit: :season_of(index) })
  for promise_index, promise in passage.promises {
    invariant if is_allowed_departure(passage, departure) {
      is_own_slip(passage, index, departure, promise_index, slip)
    }

    if promise.bound == :earliest { continue }
    days = promise.margin(departure, departure + passage.days)
    slip = tighter(slip, Slip { days, limit: :date_of(index, promise_index) })
  }

  slip
}

// Returns the slip of each departure of a complete itinerary.
pub fn slips(voyage: Voyage, departures: [Int]) -> List<Slip> {
  require departures.size == voyage.passages.size
  claim result.size == departures.size

  // We can finish after any delay up to the slip, and after no longer one.
  claim if is_legal(voyage, departures) {
    every index, slip in result { can_catch_up(voyage, departures, index, slip.days) }
  }

  claim if is_legal(voyage, departures) {
    every index, slip in result { is_longest(voyage, departures, index, slip.days) }
  }

  claim if is_legal(voyage, departures) {
    every index, slip in result { blames_rightly(voyage, departures, index, slip) }
  }

  var last_first = List<Slip>()
  var onward: Slip? = none  // How late the later passages allow this one to arrive.
  for index, passage in reverse voyage.passages {
    // There's a slip for each passage that's done.
    invariant last_first.size == departures.size - index
    invariant if is_legal(voyage, departures) {
      every back, slip in last_first {
        is_safe_slip(voyage, departures, departures.size - 1 - back, slip)
          and is_tight_slip(voyage, departures, departures.size - 1 - back, slip)
      }
    }

    invariant if is_legal(voyage, departures) {
      is_allowance(
        voyage,
        departures,
        index,
        7 * total_spare_weeks(voyage, departures, index),
        onward,
      )
    }

    departure = departures[index]
    stayed = voyage.stay_weeks(departures, index)
    own = own_slip(passage, departure, index)
    by_passages = if onward is some(later) { some(tighter(own, later)) } else { own }
    by_stay = Slip { days: 7 * (passage.stay.max_weeks - stayed), limit: :longest_stay }
    last_first.push(tighter(by_passages, by_stay))
    proof if is_legal(voyage, departures) {
      allowances_join(voyage, departures, index, own, onward)
      slip_is_exact(voyage, departures, index, by_passages, last_first[last_first.size - 1])
    }

    spare = 7 * (stayed - passage.stay.min_weeks)
    onward = by_passages.map(slip => Slip { ..slip, days: slip.days + spare })
  }

  last_first.reversed()
}
