// How late each departure of an itinerary can be, without waiting for another season or missing a
// date.
part proofs/slip

import ./promise { is_kept }
import ./voyage {
  Passage, Voyage, arrival_before, ends_in_calendar, is_allowed_departure, is_forbidden, is_legal,
  is_safe, last_day, meets_dates,
}

// What a longer delay would break: the stay's maximum, or a season or a date of the passage at this
// index, which is the delayed one or a later one. `date` is an index into that passage's promises.
pub type Limit = longest_stay | season_of(Int) | date_of(passage: Int, date: Int)

// `days` is the longest delay. Earlier passages leave as planned, and later stays may shrink by the
// day to their minimums to make up the time. `limit` is the first thing that one more day would
// break.
pub data Slip { days: Int, limit: Limit }

pub fn Slip.weeks(self) -> Int { @days / 7 }

pub fn Slip.odd_days(self) -> Int {
  claim if @days >= 0 { 0 <= result <= 6 and 7 * @weeks() + result == @days }

  @days % 7
}

// The passage has no forbidden day from `first` to `last`, as far as the calendar goes.
pub spec fn is_open(passage: Passage, first: Int, last: Int) -> Bool {
  every day in first..=min(last, last_day) { not is_forbidden(passage, day) }
}

// Leaving up to this many days late doesn't overrun the stay, meet a forbidden day or miss a date.
pub spec fn can_slip(voyage: Voyage, departures: [Int], index: Int, days: Int) -> Bool {
  if not 0 <= index < min(departures.size, voyage.passages.size) { return false }
  passage = voyage.passages[index]
  latest = departures[index] + days
  latest - arrival_before(voyage, departures, index) <= 7 * passage.stay.max_weeks
    and is_open(passage, departures[index], latest + passage.days)
    and meets_dates(passage, latest)
}

// The passage can leave on either day, and no forbidden season lies between the two sailings.
pub spec fn is_same_season(passage: Passage, planned: Int, actual: Int) -> Bool {
  every day in min(planned, actual)..=max(planned, actual) + passage.days {
    not is_forbidden(passage, day)
  }
}

pub spec fn keeps_plan(passage: Passage, planned: Int, actual: Int) -> Bool {
  is_same_season(passage, planned, actual) and meets_dates(passage, actual)
}

// These departures keep every season and date, and every stay's minimum and maximum. Unlike an
// itinerary's, their stays needn't be whole weeks.
pub spec fn is_sailable(voyage: Voyage, departures: [Int]) -> Bool {
  departures.size <= voyage.passages.size and every index, departure in departures {
    passage = voyage.passages[index]
    stayed = departure - arrival_before(voyage, departures, index)
    is_allowed_departure(passage, departure)
      and 7 * passage.stay.min_weeks <= stayed <= 7 * passage.stay.max_weeks
  }
}

// `actual` keeps to the plan until this passage, leaves this many days late, and still finishes
// the voyage within its stays and dates, and in the planned seasons.
pub spec fn finishes_late(
  voyage: Voyage,
  planned: [Int],
  index: Int,
  days: Int,
  actual: [Int],
) -> Bool {
  0 <= index < planned.size
    and actual.size == planned.size
    and is_sailable(voyage, actual)
    and actual[index] == planned[index] + days
    and every at in 0..planned.size {
      (at >= index or actual[at] == planned[at])
        and is_same_season(voyage.passages[at], planned[at], actual[at])
    }
}

// How many weeks the stays before the first `count` passages last beyond their minimums.
pub spec fn spare_weeks(voyage: Voyage, planned: [Int], count: Int) -> Int {
  if not 0 < count <= min(planned.size, voyage.passages.size) { return 0 }
  at = count - 1
  stayed = (planned[at] - arrival_before(voyage, planned, at)) / 7
  spare_weeks(voyage, planned, at) + stayed - voyage.passages[at].stay.min_weeks
}

// The departures if this passage leaves late, and each later stay is cut as far as it has to be,
// and may be, to get back to the plan.
pub spec fn catching_up(voyage: Voyage, planned: [Int], index: Int, days: Int) -> [Int] {
  range_list(0, planned.size).map(at => {
    made_up = spare_weeks(voyage, planned, at + 1) - spare_weeks(voyage, planned, index + 1)
    if at < index { planned[at] } else { planned[at] + max(days - 7 * made_up, 0) }
  })
}

// After a delay of whole weeks, the stays are still whole weeks too.
pub spec fn can_catch_up(voyage: Voyage, planned: [Int], index: Int, most_days: Int) -> Bool {
  most_days >= 0 and every days in 0..=most_days {
    actual = catching_up(voyage, planned, index, days)
    finishes_late(voyage, planned, index, days, actual)
      and (days % 7 != 0 or is_legal(voyage, actual))
  }
}

// However the later stays are chosen, there's no finishing after a longer delay than this.
pub spec fn is_longest(voyage: Voyage, planned: [Int], index: Int, most_days: Int) -> Bool {
  every days: Int {
    every actual: List<Int> {
      if finishes_late(voyage, planned, index, days, actual) { days <= most_days }
    }
  }
}

// `date` is the first of the passage's dates that it would miss by leaving on this day.
pub spec fn is_first_missed_date(passage: Passage, departure: Int, date: Int) -> Bool {
  arrival = departure + passage.days
  0 <= date < passage.promises.size
    and not is_kept(passage.promises[date], departure, arrival)
    and every earlier in 0..date { is_kept(passage.promises[earlier], departure, arrival) }
}

// Catching up from one more day, the first passage to miss its season or a date is the one that's
// blamed, and a date only if it keeps its season. The stay is only blamed if none misses either,
// and the stay would be too long.
pub spec fn blames_rightly(voyage: Voyage, planned: [Int], index: Int, slip: Slip) -> Bool {
  if not 0 <= index < planned.size <= voyage.passages.size { return false }
  late = catching_up(voyage, planned, index, slip.days + 1)
  first_missed = range_list(0, planned.size)
    .find_where(at => not keeps_plan(voyage.passages[at], planned[at], late[at]))

  match slip.limit {
    :season_of(blamed) => first_missed == blamed
      and not is_same_season(voyage.passages[blamed], planned[blamed], late[blamed])
    :date_of(blamed, date) => first_missed == blamed
      and is_same_season(voyage.passages[blamed], planned[blamed], late[blamed])
      and is_first_missed_date(voyage.passages[blamed], late[blamed], date)
    :longest_stay => first_missed is none
      and slip.days % 7 == 0
      and late[index] - arrival_before(voyage, planned, index)
        > 7 * voyage.passages[index].stay.max_weeks
  }
}

// Returns the last day to leave before the passage would meet its next forbidden season, or none if
// it never does. It goes by days, since a short season could fall between two weekly departures.
pub fn last_departure(passage: Passage, departure: Int) -> Int? {
  claim if result is some(last) {
    is_open(passage, departure, last + passage.days)
      and departure <= last + passage.days + 1 <= last_day
      and is_forbidden(passage, last + passage.days + 1)
  } else {
    is_open(passage, departure, last_day)
  }

  if passage.forbidden.is_empty() { return none }
  for day in departure..=last_day {
    if passage.forbids(day) { return day - passage.days - 1 }
  }

  none
}

// The slip that both allow. If they end on the same day, it's blamed on `nearer`, which is none if
// there's no limit.
fn tighter(nearer: Slip?, further: Slip) -> Slip {
  first = nearer else return further
  if further.days < first.days { further } else { first }
}

// Returns the slip that the passage's own season and dates allow, or none if they allow any.
fn own_slip(passage: Passage, departure: Int, index: Int) -> Slip? {
  claim if is_allowed_departure(passage, departure) {
    is_own_slip(passage, index, departure, passage.promises.size, result)
  }

  var slip = last_departure(passage, departure)
    .map(last => Slip { days: last - departure, limit: :season_of(index) })
  for date, promise in passage.promises {
    invariant if is_allowed_departure(passage, departure) {
      is_own_slip(passage, index, departure, date, slip)
    }

    if promise.bound == :earliest { continue }
    days = promise.margin(departure, departure + passage.days)
    slip = tighter(slip, Slip { days, limit: :date_of(index, date) })
  }

  slip
}

// Returns the slip of each departure of a complete itinerary.
pub fn slips(voyage: Voyage, departures: [Int]) -> List<Slip> {
  require departures.size == voyage.passages.size
  claim result.size == departures.size
  claim if is_legal(voyage, departures) {
    every index, slip in result { can_slip(voyage, departures, index, slip.days) }
  }

  // We can finish after any delay up to the slip, and after no longer one.
  claim if is_legal(voyage, departures) {
    every index, slip in result { can_catch_up(voyage, departures, index, slip.days) }
  }

  claim if is_legal(voyage, departures) {
    every index, slip in result { is_longest(voyage, departures, index, slip.days) }
  }

  claim if is_legal(voyage, departures) {
    every index, slip in result { blames_rightly(voyage, departures, index, slip) }
  }

  var last_first = List<Slip>()
  var onward: Slip? = none  // How late the later passages allow this one to arrive.
  for index, passage in reverse voyage.passages {
    // There's a slip for each passage that's done.
    invariant last_first.size == departures.size - index
    invariant if is_legal(voyage, departures) {
      every back, slip in last_first {
        is_safe_slip(voyage, departures, departures.size - 1 - back, slip)
          and is_tight_slip(voyage, departures, departures.size - 1 - back, slip)
      }
    }

    invariant if is_legal(voyage, departures) {
      is_allowance(voyage, departures, index, 7 * spare_weeks(voyage, departures, index), onward)
    }

    departure = departures[index]
    stayed = voyage.stay_weeks(departures, index)
    own = own_slip(passage, departure, index)
    by_passages = if onward is some(later) { some(tighter(own, later)) } else { own }
    by_stay = Slip { days: 7 * (passage.stay.max_weeks - stayed), limit: :longest_stay }
    last_first.push(tighter(by_passages, by_stay))
    proof if is_legal(voyage, departures) {
      allowances_join(voyage, departures, index, own, onward)
      slip_is_exact(voyage, departures, index, by_passages, last_first[last_first.size - 1])
    }

    spare = 7 * (stayed - passage.stay.min_weeks)
    onward = by_passages.map(slip => Slip { ..slip, days: slip.days + spare })
  }

  last_first.reversed()
}
