// A voyage, its passages, and the rules for sailing them. A day is its `time.DayNumber`.
import time
import ./promise { Promise, is_kept }
import ./season { Season, is_in_season }

pub const last_day = 2_932_896  // December 31, 9999, where the calendar ends.
const calendar_days = 3_652_425

pub type Score = Int where 0 <= it <= 10
pub type SailingDays = Int where 1 <= it <= calendar_days
pub type Weeks = Int where 0 <= it <= calendar_days / 7

pub data Stay { min_weeks: Weeks, max_weeks: Weeks } where min_weeks <= max_weeks

pub data Passage {
  name: Text,
  stay: Stay,  // in port, before this passage
  days: SailingDays,
  scores: [Score; 12],  // January first
  forbidden: List<Season>,
  promises: List<Promise> = [],  // its dates, in the file's order
}

// The first stay begins on `start`.
pub data Voyage { title: Text, start: time.Date, passages: List<Passage> }
  where fits_calendar(start, passages)

pub spec fn longest_time(passages: [Passage]) -> Int {
  passages.sum(passage => 7 * passage.stay.max_weeks + passage.days)
}

// Reports whether even the slowest itinerary ends before the calendar does.
pub fn fits_calendar(start: time.Date, passages: [Passage]) -> Bool {
  claim result == (time.epoch_day(start) + longest_time(passages) <= last_day)

  var day: Int = start.day_number()
  for passage in passages {
    day += 7 * passage.stay.max_weeks + passage.days
    if day > last_day { return false }
  }

  true
}

pub spec fn is_forbidden(passage: Passage, day: Int) -> Bool {
  any season in passage.forbidden { is_in_season(season, time.date_of_epoch_day(day)) }
}

// No day is forbidden, from the day of departure to the day of arrival.
pub spec fn is_safe(passage: Passage, departure: Int) -> Bool {
  every day in departure..=departure + passage.days { not is_forbidden(passage, day) }
}

pub spec fn meets_dates(passage: Passage, departure: Int) -> Bool {
  every promise in passage.promises { is_kept(promise, departure, departure + passage.days) }
}

pub spec fn is_allowed_departure(passage: Passage, departure: Int) -> Bool {
  is_safe(passage, departure) and meets_dates(passage, departure)
}

pub spec fn day_score(passage: Passage, day: Int) -> Int {
  passage.scores[time.date_of_epoch_day(day).month - 1]
}

// Each day of sailing earns its month's score.
pub spec fn passage_score(passage: Passage, departure: Int) -> Int {
  claim result >= 0

  range_list(departure, departure + passage.days).sum(day => day_score(passage, day))
}

pub fn Passage.forbids(self, day: time.DayNumber) -> Bool {
  claim result == is_forbidden(self, day)

  date = time.Date.from_day_number(day)
  @forbidden.any(season => season.covers(date))
}

pub fn Passage.can_leave_on(self, departure: time.DayNumber) -> Bool {
  claim result == is_safe(self, departure)

  for day in departure..=departure + @days {
    if @forbids(day) { return false }
  }

  true
}

pub fn Passage.is_on_time(self, departure: time.DayNumber) -> Bool {
  claim result == meets_dates(self, departure)

  @promises.all(promise => promise.margin(departure, departure + @days) >= 0)
}

pub fn Passage.score(self, departure: time.DayNumber) -> Int {
  claim result == passage_score(self, departure)

  var total = 0
  for day in departure..departure + @days {
    total += @scores[time.Date.from_day_number(day).month - 1]
  }

  total
}

// The day on which the stay before a passage begins.
pub spec fn arrival_before(voyage: Voyage, departures: [Int], index: Int) -> Int {
  if 1 <= index <= min(departures.size, voyage.passages.size) {
    departures[index - 1] + voyage.passages[index - 1].days
  } else {
    time.epoch_day(voyage.start)
  }
}

pub spec fn is_allowed_stay(stay: Stay, days: Int) -> Bool {
  days % 7 == 0 and 7 * stay.min_weeks <= days <= 7 * stay.max_weeks
}

// These departures, for all of the passages or just the first few, keep every stay, season and
// date.
pub spec fn is_legal(voyage: Voyage, departures: [Int]) -> Bool {
  departures.size <= voyage.passages.size and every index, departure in departures {
    passage = voyage.passages[index]
    is_allowed_departure(passage, departure)
      and is_allowed_stay(passage.stay, departure - arrival_before(voyage, departures, index))
  }
}

// Every legal itinerary is over before the calendar is.
pub proof fn ends_in_calendar(voyage: Voyage, departures: [Int], count: Int) {
  require is_legal(voyage, departures), 0 <= count <= departures.size
  claim arrival_before(voyage, departures, count) + longest_time(voyage.passages[count..])
    <= last_day
  claim arrival_before(voyage, departures, count) <= last_day
  decreases count

  if count > 0 { ends_in_calendar(voyage, departures, count - 1) }
}

pub spec fn total_score(voyage: Voyage, departures: [Int]) -> Int {
  range_list(0, min(departures.size, voyage.passages.size))
    .sum(index => passage_score(voyage.passages[index], departures[index]))
}

// Returns the day on which the stay before a passage begins.
pub fn Voyage.stay_start(self, departures: [Int], index: Size) -> Int {
  claim result == arrival_before(self, departures, index)

  if index == 0 { @start.day_number() } else { departures[index - 1] + @passages[index - 1].days }
}

pub fn Voyage.stay_weeks(self, departures: [Int], index: Size) -> Int {
  (departures[index] - @stay_start(departures, index)) / 7
}

pub fn Voyage.has_dates(self) -> Bool { @passages.any(passage => not passage.promises.is_empty()) }

pub fn Voyage.without_dates(self) -> Voyage {
  claim result.start == @start and result.passages.size == @passages.size
  claim every index, passage in result.passages {
    passage == Passage { ..@passages[index], promises: [] }
  }

  Voyage { ..self, passages: @passages.map(passage => Passage { ..passage, promises: [] }) }
}
