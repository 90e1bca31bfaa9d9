// What the planner's ports hold, and why no itinerary can beat them.
part of planner

// Of all the ways to leave in this week, `arrival` comes from the best, and is none if there's
// none. Of equally good ways, it comes from the earliest.
spec fn is_best_arrival(before: Port, passage: Passage, week: Int, arrival: Arrival?) -> Bool {
  departure = before.first_day + 7 * (passage.stay.min_weeks + week)
  earliest = week - (passage.stay.max_weeks - passage.stay.min_weeks)
  is_reached = if arrival is some(found) {
    is_allowed_departure(passage, departure)
      and 0 <= found.previous_week < before.arrivals.size
      and earliest <= found.previous_week <= week
      and before.arrivals[found.previous_week] is some(previous)
      and found.total == previous.total + passage_score(passage, departure)
      and every sooner in max(earliest, 0)..found.previous_week {
        rank(before.arrivals[sooner]) < previous.total
      }
  } else {
    true
  }

  is_reached and every other_week, other in before.arrivals {
    if earliest <= other_week <= week
        and other is some(rival)
        and is_allowed_departure(passage, departure) {
      rank(arrival) >= rival.total + passage_score(passage, departure)
    }
  }
}

spec fn follows(before: Port, passage: Passage, after: Port) -> Bool {
  after.first_day == before.first_day + 7 * passage.stay.min_weeks + passage.days
    and after.arrivals.size
      == before.arrivals.size + passage.stay.max_weeks - passage.stay.min_weeks
    and every week, arrival in after.arrivals { is_best_arrival(before, passage, week, arrival) }
}

spec fn is_chain(voyage: Voyage, ports: [Port]) -> Bool {
  1 <= ports.size <= voyage.passages.size + 1
    and ports[0].first_day == time.epoch_day(voyage.start)
    and ports[0].arrivals.size == 1
    and rank(ports[0].arrivals[0]) == 0
    and every index in 0..ports.size - 1 {
      follows(ports[index], voyage.passages[index], ports[index + 1])
    }
}

// The port has an arrival on this day, with at least this total.
spec fn arrives(port: Port, day: Int, total: Int) -> Bool {
  week = (day - port.first_day) / 7
  day == port.first_day + 7 * week
    and 0 <= week < port.arrivals.size
    and rank(port.arrivals[week]) >= total >= 0
}

spec fn score_between(voyage: Voyage, departures: [Int], from: Int, to: Int) -> Int {
  range_list(max(from, 0), min(to, min(departures.size, voyage.passages.size)))
    .sum(index => passage_score(voyage.passages[index], departures[index]))
}

proof fn score_grows_backward(voyage: Voyage, before: [Int], after: [Int], index: Int) {
  require 0 <= index < before.size, before.size == after.size, after.size <= voyage.passages.size
  require every later in index + 1..after.size { before[later] == after[later] }
  claim score_between(voyage, after, index, after.size)
    == passage_score(voyage.passages[index], after[index])
      + score_between(voyage, before, index + 1, before.size)

  prove score_between(voyage, after, index + 1, after.size)
    == score_between(voyage, before, index + 1, before.size)
}

proof fn next_port_matches(
  before: Port,
  passage: Passage,
  after: Port,
  day: Int,
  total: Int,
  departure: Int,
) {
  require follows(before, passage, after), arrives(before, day, total)
  require is_allowed_departure(passage, departure), is_allowed_stay(passage.stay, departure - day)
  claim arrives(after, departure + passage.days, total + passage_score(passage, departure))
}

// Wherever a legal itinerary has got to after `count` passages, that port does at least as well.
proof fn ports_match(voyage: Voyage, ports: [Port], rival: [Int], count: Int) {
  require is_chain(voyage, ports), is_legal(voyage, rival)
  require 0 <= count <= rival.size, count < ports.size
  claim arrives(
    ports[count],
    arrival_before(voyage, rival, count),
    score_between(voyage, rival, 0, count),
  )
  decreases count

  if count > 0 {
    index = count - 1
    ports_match(voyage, ports, rival, index)
    next_port_matches(
      ports[index],
      voyage.passages[index],
      ports[count],
      arrival_before(voyage, rival, index),
      score_between(voyage, rival, 0, index),
      rival[index],
    )
  }
}

proof fn dead_end(voyage: Voyage, ports: [Port], next: Port, rival: [Int]) {
  require is_chain(voyage, ports), ports.size <= voyage.passages.size
  require follows(ports[ports.size - 1], voyage.passages[ports.size - 1], next)
  require every arrival in next.arrivals { arrival is none }
  claim if is_legal(voyage, rival) { rival.size < ports.size }

  if is_legal(voyage, rival) and rival.size >= ports.size {
    ports_match(voyage, ports + [next], rival, ports.size)
  }
}

proof fn last_port_bounds(voyage: Voyage, ports: [Port], best: Int, rival: [Int]) {
  require is_chain(voyage, ports)
  require every arrival in ports[ports.size - 1].arrivals { rank(arrival) <= best }
  claim if is_legal(voyage, rival) and rival.size == ports.size - 1 {
    total_score(voyage, rival) <= best
  }

  if is_legal(voyage, rival) and rival.size == ports.size - 1 {
    ports_match(voyage, ports, rival, rival.size)
  }
}

// A passage that leaves on `departure` is recorded as following the arrival on the day `arrived`.
spec fn is_link(before: Port, passage: Passage, after: Port, arrived: Int, departure: Int) -> Bool {
  week = (departure + passage.days - after.first_day) / 7
  departure + passage.days == after.first_day + 7 * week
    and 0 <= week < after.arrivals.size
    and after.arrivals[week] is some(arrival)
    and arrived == before.first_day + 7 * arrival.previous_week
}

spec fn is_traced(voyage: Voyage, ports: [Port], departures: [Int]) -> Bool {
  departures.size == ports.size - 1
    and departures.size <= voyage.passages.size
    and every index, departure in departures {
      is_link(
        ports[index],
        voyage.passages[index],
        ports[index + 1],
        arrival_before(voyage, departures, index),
        departure,
      )
    }
}

// A rival that arrives no sooner, and with the best total for its day, did the same in the port
// before. If it had been sooner there, the two itineraries would cross, and one of them would do
// better to swap beginnings with the other.
proof fn no_crossing(
  before: Port,
  passage: Passage,
  after: Port,
  arrived: Int,
  departure: Int,
  rival_arrived: Int,
  rival_departure: Int,
  total: Int,
) {
  require follows(before, passage, after), is_link(before, passage, after, arrived, departure)
  require arrives(before, rival_arrived, total), is_allowed_departure(passage, rival_departure)
  require is_allowed_stay(passage.stay, rival_departure - rival_arrived),
    departure <= rival_departure
  require not arrives(
    after,
    rival_departure + passage.days,
    total + passage_score(passage, rival_departure) + 1,
  )
  claim arrived <= rival_arrived and not arrives(before, rival_arrived, total + 1)
}

proof fn never_later(voyage: Voyage, ports: [Port], ours: [Int], rival: [Int], count: Int) {
  require is_chain(voyage, ports), is_traced(voyage, ports, ours), is_legal(voyage, rival)
  require rival.size == ours.size, 0 <= count <= ours.size
  require arrival_before(voyage, ours, count) <= arrival_before(voyage, rival, count)
  require not arrives(
    ports[count],
    arrival_before(voyage, rival, count),
    score_between(voyage, rival, 0, count) + 1,
  )
  claim every index in 0..count { ours[index] <= rival[index] }
  decreases count

  if count > 0 {
    last = count - 1
    ports_match(voyage, ports, rival, last)
    no_crossing(
      ports[last],
      voyage.passages[last],
      ports[count],
      arrival_before(voyage, ours, last),
      ours[last],
      arrival_before(voyage, rival, last),
      rival[last],
      score_between(voyage, rival, 0, last),
    )
    never_later(voyage, ports, ours, rival, last)
  }
}

proof fn ties_go_early(voyage: Voyage, ports: [Port], ours: [Int], week: Int, rival: [Int]) {
  require is_chain(voyage, ports), is_traced(voyage, ports, ours)
  require arrival_before(voyage, ours, ours.size) == ports[ours.size].first_day + 7 * week
  require is_legal(voyage, rival), rival.size == ours.size
  require every other, arrival in ports[ours.size].arrivals {
    rank(arrival) <= total_score(voyage, rival)
      and (other >= week or rank(arrival) < total_score(voyage, rival))
  }

  claim every index, departure in ours { departure <= rival[index] }

  ports_match(voyage, ports, rival, rival.size)
  never_later(voyage, ports, ours, rival, rival.size)
}
