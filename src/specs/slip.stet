// The terms that the claims in slip.stet use. They're written from the rules, apart from the code.
part of slip

// The passage has no forbidden day from `first` to `last`, as far as the calendar goes.
pub spec fn is_open(passage: Passage, first: Int, last: Int) -> Bool {
  every day in first..=min(last, last_day) { not is_forbidden(passage, day) }
}

// The passage can leave on either day, and no forbidden season lies between the two sailings.
pub spec fn is_same_season(passage: Passage, planned: Int, actual: Int) -> Bool {
  every day in min(planned, actual)..=max(planned, actual) + passage.days {
    not is_forbidden(passage, day)
  }
}

pub spec fn keeps_plan(passage: Passage, planned: Int, actual: Int) -> Bool {
  is_same_season(passage, planned, actual) and meets_dates(passage, actual)
}

// These departures keep every season and date, and every stay's minimum and maximum. Unlike an
// itinerary's, their stays needn't be whole weeks.
pub spec fn is_sailable(voyage: Voyage, departures: [Int]) -> Bool {
  departures.size <= voyage.passages.size and every index, departure in departures {
    passage = voyage.passages[index]
    stayed = departure - arrival_before(voyage, departures, index)
    is_allowed_departure(passage, departure)
      and 7 * passage.stay.min_weeks <= stayed <= 7 * passage.stay.max_weeks
  }
}

// `actual` keeps to the plan until this passage, leaves this many days late, and still finishes
// the voyage within its stays and dates, and in the planned seasons.
pub spec fn finishes_late(
  voyage: Voyage,
  planned: [Int],
  index: Int,
  days: Int,
  actual: [Int],
) -> Bool {
  0 <= index < planned.size
    and actual.size == planned.size
    and is_sailable(voyage, actual)
    and actual[index] == planned[index] + days
    and every at in 0..planned.size {
      (at >= index or actual[at] == planned[at])
        and is_same_season(voyage.passages[at], planned[at], actual[at])
    }
}

// How many weeks the stays before the first `count` passages last beyond their minimums, in all.
pub spec fn total_spare_weeks(voyage: Voyage, planned: [Int], count: Int) -> Int {
  if not 0 < count <= min(planned.size, voyage.passages.size) { return 0 }
  at = count - 1
  stayed = (planned[at] - arrival_before(voyage, planned, at)) / 7
  total_spare_weeks(voyage, planned, at) + stayed - voyage.passages[at].stay.min_weeks
}

// The departures if this passage leaves late, and each later stay is cut as far as it has to be,
// and may be, to get back to the plan.
pub spec fn catching_up(voyage: Voyage, planned: [Int], index: Int, days: Int) -> [Int] {
  range_list(0, planned.size).map(at => {
    made_up =
      total_spare_weeks(voyage, planned, at + 1) - total_spare_weeks(voyage, planned, index + 1)
    if at < index { planned[at] } else { planned[at] + max(days - 7 * made_up, 0) }
  })
}

// After a delay of whole weeks, the stays are still whole weeks too.
pub spec fn can_catch_up(voyage: Voyage, planned: [Int], index: Int, most_days: Int) -> Bool {
  most_days >= 0 and every days in 0..=most_days {
    actual = catching_up(voyage, planned, index, days)
    finishes_late(voyage, planned, index, days, actual)
      and (days % 7 != 0 or is_legal(voyage, actual))
  }
}

// However the later stays are chosen, there's no finishing after a longer delay than this.
pub spec fn is_longest(voyage: Voyage, planned: [Int], index: Int, most_days: Int) -> Bool {
  every days: Int {
    every actual: List<Int> {
      if finishes_late(voyage, planned, index, days, actual) { days <= most_days }
    }
  }
}

// The date at `promise_index` is the first that the passage would miss by leaving on this day.
pub spec fn is_first_missed_date(passage: Passage, departure: Int, promise_index: Int) -> Bool {
  arrival = departure + passage.days
  0 <= promise_index < passage.promises.size
    and not is_kept(passage.promises[promise_index], departure, arrival)
    and every earlier in 0..promise_index { is_kept(passage.promises[earlier], departure, arrival) }
}

// Catching up from one more day, the first passage to miss its season or a date is the one that's
// blamed, and a date only if it keeps its season. The stay is only blamed if none misses either,
// and the stay would be too long.
pub spec fn blames_rightly(voyage: Voyage, planned: [Int], index: Int, slip: Slip) -> Bool {
  if not 0 <= index < planned.size <= voyage.passages.size { return false }
  late = catching_up(voyage, planned, index, slip.days + 1)
  first_missed = range_list(0, planned.size)
    .find_where(at => not keeps_plan(voyage.passages[at], planned[at], late[at]))

  match slip.limit {
    :season_of(blamed) => first_missed == blamed
      and not is_same_season(voyage.passages[blamed], planned[blamed], late[blamed])
    :date_of(blamed, promise_index) => first_missed == blamed
      and is_same_season(voyage.passages[blamed], planned[blamed], late[blamed])
      and is_first_missed_date(voyage.passages[blamed], late[blamed], promise_index)
    :longest_stay => first_missed is none
      and slip.days % 7 == 0
      and late[index] - arrival_before(voyage, planned, index)
        > 7 * voyage.passages[index].stay.max_weeks
  }
}
