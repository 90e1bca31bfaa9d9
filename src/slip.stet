// How late each departure of an itinerary can be, without waiting for another season.
import ./voyage { Passage, Voyage, arrival_before, is_forbidden, is_legal, last_day }

// What a longer delay would break: the stay's maximum, or the season of the passage at this index,
// which is the delayed one or a later one.
pub type Limit = longest_stay | season_of(Int)

// Earlier passages leave as planned. Later stays may shrink to their minimums to make up the time.
pub data Slip { weeks: Int, limit: Limit }

// The passage has no forbidden day from `first` to `last`, as far as the calendar goes.
pub spec fn is_open(passage: Passage, first: Int, last: Int) -> Bool {
  every day in first..=min(last, last_day) { not is_forbidden(passage, day) }
}

// Leaving up to this many weeks late neither overruns the stay nor meets a forbidden day.
pub spec fn can_slip(voyage: Voyage, departures: [Int], index: Int, weeks: Int) -> Bool {
  if not 0 <= index < min(departures.size, voyage.passages.size) { return false }
  passage = voyage.passages[index]
  latest = departures[index] + 7 * weeks
  latest - arrival_before(voyage, departures, index) <= 7 * passage.stay.max_weeks
    and is_open(passage, departures[index], latest + passage.days)
}

// Returns the last day to leave before the passage would meet its next forbidden season, or none if
// it never does. It goes by days, since a short season could fall between two weekly departures.
pub fn last_departure(passage: Passage, departure: Int) -> Int? {
  claim if result is some(last) {
    is_open(passage, departure, last + passage.days)
      and last + passage.days + 1 >= departure
      and is_forbidden(passage, last + passage.days + 1)
  } else {
    is_open(passage, departure, last_day)
  }

  if passage.forbidden.is_empty() { return none }
  for day in departure..=last_day {
    if passage.forbids(day) { return day - passage.days - 1 }
  }

  none
}

// The smaller slip, or `nearer` if they're equal. None stands for no limit.
fn tighter(nearer: Slip?, further: Slip?) -> Slip? {
  if nearer is some(a) and further is some(b) and b.weeks < a.weeks {
    further
  } else {
    nearer else further
  }
}

// Returns the slip of each departure of a complete itinerary.
pub fn slips(voyage: Voyage, departures: [Int]) -> List<Slip> {
  require departures.size == voyage.passages.size
  claim result.size == departures.size
  claim if is_legal(voyage, departures) {
    every index, slip in result { can_slip(voyage, departures, index, slip.weeks) }
  }

  var last_first = List<Slip>()
  var onward: Slip? = none  // How late the later passages' seasons allow this one to arrive.
  for index, passage in reverse voyage.passages {
    invariant last_first.size == departures.size - index
    invariant if is_legal(voyage, departures) {
      every back, slip in last_first {
        can_slip(voyage, departures, departures.size - 1 - back, slip.weeks)
      }
    }

    departure = departures[index]
    stayed = voyage.stay_weeks(departures, index)
    own = last_departure(passage, departure)
      .map(last => Slip { weeks: (last - departure) / 7, limit: :season_of(index) })
    by_seasons = tighter(own, onward)
    by_stay = Slip { weeks: passage.stay.max_weeks - stayed, limit: :longest_stay }
    last_first.push(
      if by_seasons is some(slip) and slip.weeks <= by_stay.weeks { slip } else { by_stay }
    )
    onward =
      by_seasons.map(slip => Slip { ..slip, weeks: slip.weeks + stayed - passage.stay.min_weeks })
  }

  last_first.reversed()
}
