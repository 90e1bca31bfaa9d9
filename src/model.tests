// Voyages to generate, and a slow model that tries every itinerary. The model is written from the
// rules, and calls none of the program's functions.
import random
import time
import ./helpers { date }
import ./near_miss { NearMiss }
import ./promise { Bound, Event, Promise }
import ./season { MonthDay, Season }
import ./slip { Limit, Slip }
import ./voyage { Passage, Score, Stay, Voyage }

// Runs the test twice, and gives it the `most_dates` for each run. A voyage with no dates at all
// has its own total, legend and styles, and a draw that allows dates seldom gives one. Four is
// enough for a passage to have a date of each kind, or several that compete.
pub fn with_and_without_dates() -> Int { each(0, 4) }

// Draws a voyage of up to four passages, with few scores so that ties are common. Each
// passage has up to `most_dates` dates, near the days of some way to sail that keeps the stays.
pub fn random_voyage(edit rng: random.Rng, most_dates: Int = 0) -> Voyage {
  var passages = List<Passage>()
  for number in 1..=1 + rng.below(4) {
    var scores: [Score; 12] = [0; 12], forbidden = List<Season>()
    for month in 0..12 { scores[month] = 5 * rng.below(3) }
    for _ in 0..rng.below(3) { forbidden.push(random_season(edit rng)) }
    min_weeks = rng.below(8)
    stay = Stay { min_weeks, max_weeks: min_weeks + rng.below(7) }
    days = 1 + rng.below(if rng.below(2) == 0 { 4 } else { 30 })
    passages.push(Passage { name: "Leg {number}", stay, days, scores, forbidden })
  }

  start = after(date("2027-09-01"), rng.below(366))
  if most_dates > 0 {
    var arrival: Int = start.day_number()
    for edit passage in passages {
      departure = arrival + 7 * rng.between(passage.stay.min_weeks, passage.stay.max_weeks)
      arrival = departure + passage.days
      passage.promises = random_promises(edit rng, most_dates, departure, arrival, worst_miss: 12)
    }
  }

  Voyage { title: "Test", start, passages }
}

// Draws a voyage of up to twelve passages, whose stays vary by up to a year, and a legal itinerary
// for it. Most stays are near their minimums, so that a delay carries a long way down the voyage.
pub fn long_voyage(edit rng: random.Rng, most_dates: Int = 0) -> (Voyage, List<Int>) {
  start = after(date("2027-09-01"), rng.below(366))
  var passages = List<Passage>(), departures = List<Int>(), arrival: Int = start.day_number()
  for number in 1..=rng.between(3, 12) {
    min_weeks = rng.below(8)
    spare_weeks = rng.below(if rng.below(4) == 0 { 20 } else { 2 })
    stay = Stay { min_weeks, max_weeks: min_weeks + spare_weeks + rng.below(34) }
    departure = arrival + 7 * (min_weeks + spare_weeks)
    days = 1 + rng.below(40)
    arrival = departure + days

    var scores: [Score; 12] = [0; 12], forbidden = List<Season>()
    for month in 0..12 { scores[month] = rng.below(11) }
    for _ in 0..rng.below(3) {
      season = Season { ..random_season(edit rng), name: ["", "ice", "gales"][rng.below(3)] }
      if is_clear(days_of(season), departure, arrival) { forbidden.push(season) }
    }

    promises = random_promises(edit rng, most_dates, departure, arrival, worst_miss: 0)
    passages.push(Passage { name: "Leg {number}", stay, days, scores, forbidden, promises })
    departures.push(departure)
  }

  (Voyage { title: "Test", start, passages }, departures)
}

// Draws dates that this sailing meets, often by less than two weeks, or misses by up to
// `worst_miss`.
fn random_promises(
  edit rng: random.Rng,
  most: Int,
  departure: Int,
  arrival: Int,
  worst_miss: Int,
) -> List<Promise> {
  if most == 0 or rng.below(3) == 0 { return [] }
  List.filled_by(rng.between(1, most), _ => {
    (event, bound) = (Event.all[rng.below(2)], Bound.all[rng.below(2)])
    room = rng.below([14, 14, 90, 500][rng.below(4)]) - rng.below(worst_miss + 1)
    near = if event == :leave { departure } else { arrival }
    day = if bound == :latest { near + room } else { near - room }
    Promise { event, bound, day, name: ["", "canal booking", "family flies in"][rng.below(3)] }
  })
}

// Half of them are short enough to fall between two weekly departures.
fn random_season(edit rng: random.Rng) -> Season {
  first = after(date("2028-01-01"), rng.below(366))
  last = after(first, rng.below(if rng.below(2) == 0 { 4 } else { 150 }))
  Season {
    first: MonthDay { month: first.month, day: first.day },
    last: MonthDay { month: last.month, day: last.day },
  }
}

fn after(from: time.Date, days: Int) -> time.Date {
  from.plus_days(days) else panic("tests stay inside the calendar")
}

// Lists the season's days by walking through a leap year's calendar, and round again.
fn days_of(season: Season) -> Set<(Int, Int)> {
  var days = Set<(Int, Int)>()
  var today = time.Date { year: 2000, month: season.first.month, day: season.first.day }
  loop {
    days.add((today.month, today.day))
    if today.month == season.last.month and today.day == season.last.day { return days }
    today = time.Date { ..after(today, 1), year: 2000 }
  }
}

fn is_clear(forbidden: Set<(Int, Int)>, first: Int, last: Int) -> Bool {
  time.Date.from_day_number(first)
    .through(time.Date.from_day_number(last))
    .all(today => not forbidden.has((today.month, today.day)))
}

pub type Model { voyage: Voyage, forbidden: List<Set<(Int, Int)>> }

pub fn Model.new(voyage: Voyage) -> Model {
  var forbidden = List<Set<(Int, Int)>>()
  for passage in voyage.passages {
    var days = Set<(Int, Int)>()
    for season in passage.forbidden { days.add_all(days_of(season)) }
    forbidden.push(days)
  }

  Model { voyage, forbidden }
}

// Reports whether the passage is open on every day from `first` to `last`.
pub fn Model.is_open(self, index: Int, first: Int, last: Int) -> Bool {
  is_clear(@forbidden[index], first, last)
}

// Returns the days by which a sailing misses each of the passage's dates, which is 0 if it's met.
pub fn Model.misses(self, index: Int, departure: Int) -> List<Int> {
  passage = @voyage.passages[index]
  passage.promises.map(promise => {
    day = departure + if promise.event == :arrive { passage.days } else { 0 }
    is_met = day == promise.day or (day > promise.day) == (promise.bound == :earliest)
    if is_met { 0 } else { (day - promise.day).abs() }
  })
}

fn Model.can_sail(self, index: Int, departure: Int) -> Bool {
  @is_open(index, departure, departure + @voyage.passages[index].days)
    and @misses(index, departure).sum() == 0
}

// Returns the names of the passage's seasons that have a day from `first` to `last`, once each.
pub fn Model.season_names(self, index: Int, first: Int, last: Int) -> List<Text> {
  met = @voyage.passages[index].forbidden.filter(
    season => not is_clear(days_of(season), first, last)
  )
  Set.of(met.map(season => season.name)).keys().filter(name => not name.is_empty())
}

// Returns every legal list of departures for the first `count` passages, earliest first.
pub fn Model.itineraries(self, count: Int) -> List<List<Int>> {
  if count == 0 { return [[]] }
  index = count - 1
  passage = @voyage.passages[index]
  var longer = List<List<Int>>()
  for earlier in @itineraries(index) {
    arrival: Int = if earlier.last() is some(left) {
      left + @voyage.passages[index - 1].days
    } else {
      @voyage.start.day_number()
    }

    for weeks in passage.stay.min_weeks..=passage.stay.max_weeks {
      departure = arrival + 7 * weeks
      if @can_sail(index, departure) { longer.push(earlier + [departure]) }
    }
  }

  longer
}

// Returns the days on which some itinerary is ready to leave on this passage. It keeps only the
// days, and not the itineraries, so it can follow a long voyage.
pub fn Model.ready_days(self, index: Int) -> List<Int> {
  arrivals: List<Int> = if index == 0 {
    [@voyage.start.day_number()]
  } else {
    days = @voyage.passages[index - 1].days
    @ready_days(index - 1).filter(day => @can_sail(index - 1, day)).map(day => day + days)
  }

  stay = @voyage.passages[index].stay
  var ready = Set<Int>()
  for arrival in arrivals {
    for weeks in stay.min_weeks..=stay.max_weeks { ready.add(arrival + 7 * weeks) }
  }

  ready.keys().sorted()
}

// Allows one more day's miss at a time, until some safe day on which we're ready will do.
pub fn Model.nearest(self, index: Int) -> NearMiss? {
  sailing_days = @voyage.passages[index].days
  safe = @ready_days(index).filter(day => @is_open(index, day, day + sailing_days))
  if safe.is_empty() { return none }
  misses = safe.map(day => @misses(index, day))
  var days = 0
  loop {
    if misses.find_where(of_day => of_day.all(miss => miss <= days)) is some(at) {
      return NearMiss { departure: safe[at], days }
    }

    days += 1
  }
}

pub fn Model.without_dates(self) -> Voyage {
  var free = copy @voyage
  for edit passage in free.passages { passage.promises.clear() }
  free
}

// Tries every itinerary of the voyage with its dates struck out.
pub fn Model.best_without_dates(self) -> Int? {
  free = @without_dates()
  if free == @voyage { return none }
  Model(free).itineraries(free.passages.size).map(departures => @total(departures)).max()
}

pub fn Model.score(self, index: Int, departure: Int) -> Int {
  passage = @voyage.passages[index]
  var score = 0
  for day in 0..passage.days {
    score += passage.scores[time.Date.from_day_number(departure + day).month - 1]
  }

  score
}

pub fn Model.total(self, departures: [Int]) -> Int {
  var total = 0
  for index, departure in departures { total += @score(index, departure) }
  total
}

// Returns the last day to leave before the passage meets a forbidden day, or none if it never does.
// Even February 29 comes round within nine years.
pub fn Model.last_departure(self, index: Int, planned: Int) -> Int? {
  if @forbidden[index].is_empty() { return none }
  days = @voyage.passages[index].days
  for departure in planned..planned + 9 * 366 {
    if not @is_open(index, departure + 1 + days, departure + 1 + days) { return departure }
  }

  panic("every season comes round")
}

// Leaves on this day, and then tries every stay in every later port. Returns the first season or
// date that none of those ways can keep.
fn Model.first_missed(self, deadlines: [Int?], delayed: Int, departure: Int) -> Limit? {
  var departures = Set.of([departure])
  for index in delayed..deadlines.size {
    if deadlines[index] is some(last) { departures.retain(day => day <= last) }
    if departures.is_empty() { return :season_of(index) }
    for promise_index, promise in @voyage.passages[index].promises {
      if promise.bound == :latest {
        departures.retain(day => @misses(index, day)[promise_index] == 0)
      }

      if departures.is_empty() { return :date_of(index, promise_index) }
    }

    next = @voyage.passages.get(index + 1) else break
    var later = Set<Int>()
    for day in departures {
      for weeks in next.stay.min_weeks..=next.stay.max_weeks {
        later.add(day + @voyage.passages[index].days + 7 * weeks)
      }
    }

    departures = later
  }

  none
}

// Leaves this many days late, and then leaves each later port on the planned day, or else as soon
// as its stay allows. Reports whether that keeps to the stays, the planned seasons and every date.
pub fn Model.can_finish(self, planned: [Int], delayed: Int, delay: Int) -> Bool {
  var arrival: Int = @voyage.start.day_number()
  for index, passage in @voyage.passages {
    wanted = planned[index] + if index == delayed { delay } else { 0 }
    departure = max(wanted, arrival + 7 * passage.stay.min_weeks)
    if departure - arrival > 7 * passage.stay.max_weeks { return false }
    arrival = departure + passage.days
    if not @is_open(index, planned[index], arrival) { return false }
    if @misses(index, departure).sum() > 0 { return false }
  }

  true
}

// The stay that began on `arrival` is only blamed if no season or date is missed.
fn Model.first_broken(
  self,
  deadlines: [Int?],
  delayed: Int,
  arrival: Int,
  departure: Int,
) -> Limit? {
  if @first_missed(deadlines, delayed, departure) is some(missed) { return missed }
  if departure - arrival > 7 * @voyage.passages[delayed].stay.max_weeks { return :longest_stay }
  none
}

// Delays each departure a week at a time, and then a day at a time, for as long as nothing gives.
// What one more day would break gets the blame.
pub fn Model.slips(self, planned: [Int]) -> List<Slip> {
  deadlines = List.filled_by(planned.size, index => @last_departure(index, planned[index]))
  var slips = List<Slip>(), arrival: Int = @voyage.start.day_number()
  for index, passage in @voyage.passages {
    var latest = planned[index]
    while @first_broken(deadlines, index, arrival, latest + 7) is none { latest += 7 }
    while @first_broken(deadlines, index, arrival, latest + 1) is none { latest += 1 }
    limit = @first_broken(deadlines, index, arrival, latest + 1) else panic("something gave")
    slips.push(Slip { days: latest - planned[index], limit })
    arrival = planned[index] + passage.days
  }

  slips
}
